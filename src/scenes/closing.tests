// Closing finished months.
import error
import sql
import tasks
import server/scenarios { anonymous, set_peer, wait }
import server/test_db
import ../main { with_server }
import ./helpers/client {
  activate, close, copy_of, group, merge, named, open_hotel, placed_in, refusal, shared_by, split,
  through,
}
import ./helpers/every_write { write }
import ./helpers/fixtures { laundries, laundry, set_clock }
import ./helpers/postgres { live_ids, send_to_database, stored, stored_budget }
import ./helpers/shown { drafted, lines_in, now_in }

with main

test "only the group closes months, and only forward, through one that has ended" {
  with_server(() => {
    expect group().get("/closed-months").body == `{}`
    porto = laundry()
    expect porto.client.put("/closed-months", through("2026-12")).status() == 403
    expect close("2026-11").status() == 204
    expect refusal(close("2026-10")) == "409 already_closed"
    for month in ["2027-01", "2099-12"] { expect refusal(close(month)) == "422 month_not_ended" }
    for month in ["1999-12", "2100-01", "2026-13"] { expect close(month).status() == 400 }
    expect group().put("/closed-months", `{}`).status() == 400
    expect porto.client.get("/closed-months").body == `{"through":"2026-11"}`
    expect anonymous().get("/closed-months").status() == 401
  })
}

test "a month can be closed from midnight in UTC" {
  with_server(() => {
    set_clock("2026-12-31T23:59:59Z")
    expect refusal(close("2026-12")) == "422 month_not_ended"
    wait(1s)
    expect close("2026-12").status() == 204
  })
}

test "nobody sets or deletes a closed month's line, even if nothing would change" {
  with_server(() => {
    (porto, braga) = (laundry(), open_hotel("Braga"))
    before = stored_budget()
    for desk in [copy porto, porto.used_by(group()), braga] {
      for line in ["2026-11/1", "2026-10/1", "2000-01/2", "2026-11/3", "2026-11/99"] {
        expect refusal(desk.put("/budget/{line}", `{"amount":600.00}`)) == "409 month_closed"
        expect refusal(desk.delete("/budget/{line}")) == "409 month_closed"
      }
    }

    expect stored_budget() == before
    expect lines_in(porto, "2026-11") == "2026-11 1 600.00; 2026-11 2 40.00"
    porto.set_budget("2026-12", 1, "901")
    expect porto.delete("/budget/2026-12/1").status() == 204
  })
}

test "a change repairs only the months that are open when it's activated" {
  with_server(() => {
    porto = laundry()
    porto.answer("1/budget", shared_by([(3, 1), (4, 2)]))
    expect drafted(porto).starts_with("2026-12 3 300.00; 2026-12 4 600.00; 2027-01")
    expect close("2026-12").status() == 204
    totals = porto.get("/budget").body
    expect activate(1).status() == 200 and porto.get("/budget").body == totals

    expect drafted(porto, "before") == "2027-01 1 3500.00; 2027-02 1 0.00; 2027-08 1 12000.01"
    expect drafted(porto).starts_with("2027-01 3 1166.67; 2027-01 4 2333.33; 2027-02")
    expect lines_in(porto, "2026-12") == "2026-12 1 900.00"
    expect live_ids() == "2; 3; 4"
    expect group().post("/categories", named("Limpeza e lavandaria")).status() == 201
  })
}

test "closing leaves the record of an earlier change as it was" {
  with_server(() => {
    porto = laundry()
    porto.answer("1/budget", shared_by([(3, 1)]))
    expect activate(1).status() == 200
    record = porto.get("/changes/1").body
    expect close("2026-12").status() == 204
    expect porto.get("/changes/1").body == record and drafted(porto).starts_with("2026-12 3 900.00")
  })
}

test "both budget reads say whether a month is closed" {
  with_server(() => {
    porto = laundry()
    first = porto.get("/budget?limit=1")
    expect first.json_at("items") == `[{"month":"2026-11","total":640.00,"is_closed":true}]`
    expect porto.get("/budget?limit=1&after={first.text_at("next")}").json_at("items")
      == `[{"month":"2026-12","total":900.00,"is_closed":false}]`
    for month in ["1999-12", "2000-01", "2026-11", "2026-12"] {
      expect porto.get("/budget/{month}").json_at("is_closed") == "{month is "2000-01" | "2026-11"}"
    }
  })
}

test "a closed line is now in what its category has become, through each activated change" {
  with_server(() => {
    porto = laundry()
    porto.answer("1/budget", shared_by([(3, 1)]))
    expect now_in(porto, "2026-11") == "[1] [2]"
    expect activate(1).status() == 200 and now_in(porto, "2026-11") == "[3,4] [2]"

    // The parts go different ways, and then meet again.
    _ = split(4, ["Roupa", "Fardas"])
    porto.answer("2/codes/6268", placed_in(5))
    expect activate(2).status() == 200 and now_in(porto, "2026-11") == "[3,5,6] [2]"
    meeting = merge([3, 5, 2], "Serviços").int_at("id")
    expect now_in(porto, "2026-11") == "[3,5,6] [2]"
    expect activate(meeting).status() == 200 and now_in(porto, "2026-11") == "[6,7] [7]"
    expect now_in(porto, "2027-01") == "[7]"
  })
}

const tampering: List<Sql> = [
  "update budget_line set month = '2026-10' where month = '2026-12'",
  "update closed_line set amount = 5",
  "delete from closed_line",
  "update closed_months set through = '2026-10'",
  "delete from closed_months",
]

test "the database itself keeps a closed month as it is" {
  with_server(() => {
    _ = laundry()
    before = test_db.read_rows()
    for statement in tampering {
      expect send_to_database(statement) fails error.Error { cause: :rejected, .. }
    }

    expect send_to_database(
      "insert into budget_line values (1, '2026-10', 1, 5)"
    ) fails error.Error { cause: :constraint(_), .. }
    expect test_db.read_rows() == before
  })
}

// ## Races and faults

test "a closing that races an activation comes before it at every hotel, or after it" {
  with_server(() => {
    desks = laundries(["Porto", "Faro"])
    for desk in desks { desk.answer("1/budget", shared_by([(3, 1), (4, 1)])) }
    (activation_delay, closing_delay) =
      each((1s, 0ms), (1ms, 0ms), (0ms, 0ms), (0ms, 5ms), (0ms, 20ms), (0ms, 1s))
    (status, when_closed) = tasks.all(
      () => {
        wait(activation_delay)
        activate(1).status()
      },
      () => {
        wait(closing_delay)
        expect close("2026-12").status() == 204
        desks.map(desk => lines_in(desk, "2026-12"))
      },
    )

    expect status == 200 and desks.map(desk => lines_in(desk, "2026-12")) == when_closed
    expect when_closed[0] == when_closed[1]
    expect when_closed[0] is "2026-12 1 900.00" | "2026-12 3 450.00; 2026-12 4 450.00"
  })
}

test "an edit that had begun is refused once its month is closed" {
  request = each(
    write("PUT", "/hotels/1/budget/2026-12/1", `{"amount":1}`),
    write("PUT", "/hotels/1/budget/2026-12/2", `{"amount":1}`),
    write("DELETE", "/hotels/1/budget/2026-12/1"),
    write("PUT", "/hotels/1/budget/2026-12", copy_of("2027-01")),
  )
  with_server(() => {
    porto = laundry()
    (status, _) = tasks.all(
      () => request.send_as(porto.client.with_slow_body(2s)),
      () => {
        wait(1s)
        expect close("2026-12").status() == 204
      },
    )

    expect status == 409 and lines_in(porto, "2026-12") == "2026-12 1 900.00"
  })
}

test "an edit that races a closing is either closed with its month or refused" {
  with_server(() => {
    porto = laundry()
    set_peer("sql", :slow(10ms))
    delay = each(0ms, 10ms, 30ms, 60ms, 1s)
    (when_closed, status) = tasks.all(
      () => {
        wait(30ms)
        expect close("2026-12").status() == 204
        lines_in(porto, "2026-12")
      },
      () => {
        wait(delay)
        porto.put("/budget/2026-12/1", `{"amount":1}`).status()
      },
    )

    expect status is 204 | 409 and lines_in(porto, "2026-12") == when_closed
    expect when_closed == if status == 204 { "2026-12 1 1.00" } else { "2026-12 1 900.00" }
  })
}

test "whatever fails, a closing loses no line, and can be sent again" {
  set_time_limit(10m)
  with_server(() => {
    porto = laundry()
    before = stored_budget()
    first = simulate(() => close("2026-12"))
    if first.end is :status(204) {
      expect stored("select through from closed_months") == "2026-12"
    }

    expect stored_budget() == before
    expect close("2026-12").status() == 204 and stored_budget() == before
    expect drafted(porto, "before").starts_with("2027-01")
  })
}
