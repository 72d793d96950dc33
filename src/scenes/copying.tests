// Copying one month's budget to another.
import tasks
import server/scenarios { set_peer, wait }
import server/test_db
import ../main { with_server }
import ./helpers/client {
  Desk, activate, add_category, by_month, close, group, merge, open_hotel, refusal, shared_by,
  shares_for, split,
}
import ./helpers/fixtures { evenly, laundry, set_clock }
import ./helpers/postgres { stored_budget }
import ./helpers/shown { lines_in }

with main

// Returns Porto and Faro. The categories are 1 (Luz), 2 (Gás) and 3 (Limpeza).
fn budgeted_hotels() -> (Desk, Desk) {
  (porto, faro) = (open_hotel("Porto"), open_hotel("Faro"))
  for name in ["Luz", "Gás", "Limpeza"] { _ = add_category(name) }
  porto.set_budget("2027-03", 1, "1200.50")
  porto.set_budget("2027-03", 2, "0.00")
  porto.set_budget("2028-03", 1, "5.00")
  porto.set_budget("2028-03", 3, "80.00")
  faro.set_budget("2027-03", 1, "700.00")
  (porto, faro)
}

// What `budgeted_hotels` becomes when Porto copies 2027-03 to 2028-03.
const copied_budget: Str =
  "1 2027-03 1 1200.50; 1 2027-03 2 0.00; 1 2028-03 1 1200.50; 1 2028-03 2 0.00; 2 2027-03 1 700.00"

test "a copy replaces all of a month's lines, and can be sent again" {
  with_server(() => {
    (porto, _) = budgeted_hotels()
    for _ in 0..2 {
      expect porto.copy_budget(from: "2027-03", to: "2028-03").status() == 204
      expect stored_budget() == copied_budget
      expect porto.get("/budget/2028-03").json_at("total") == "1200.50"
    }
  })
}

test "editing a month leaves its copy alone, and the other way around" {
  with_server(() => {
    (porto, _) = budgeted_hotels()
    expect porto.copy_budget(from: "2027-03", to: "2028-03").status() == 204
    porto.set_budget("2027-03", 1, "1300.00")
    expect porto.delete("/budget/2028-03/2").status() == 204
    expect lines_in(porto, "2028-03") == "2028-03 1 1200.50"
    expect lines_in(porto, "2027-03") == "2027-03 1 1300.00; 2027-03 2 0.00"
  })
}

test "whoever may set a hotel's lines may copy them, and no other hotel's are read or replaced" {
  with_server(() => {
    (porto, faro) = budgeted_hotels()
    faro_by_group = faro.used_by(group())
    expect faro_by_group.copy_budget(from: "2027-03", to: "2027-02").status() == 204
    expect faro.get("/budget").json_at("items")
      == `[{"month":"2027-02","total":700.00,"is_closed":false},`
        + `{"month":"2027-03","total":700.00,"is_closed":false}]`

    before = stored_budget()
    porto_by_faro = porto.used_by(faro.client)
    refused = porto_by_faro.copy_budget(from: "2027-03", to: "2028-03")
    expect refused.status() == 404
    expect refused.body == porto_by_faro.put("/budget/2028-03/1", `{"amount":1}`).body
    expect refusal(faro.copy_budget(from: "2028-03", to: "2027-03")) == "422 nothing_to_copy"
    expect stored_budget() == before

    expect faro.copy_budget(from: "2027-03", to: "2028-03").status() == 204
    expect stored_budget() == "{before}; 2 2028-03 1 700.00"
  })
}

test "a copy needs two different months of this century, and a line to copy" {
  with_server(() => {
    (porto, _) = budgeted_hotels()
    before = test_db.read_rows()
    for body in [`{}`, `{"copy_of":null}`, `{"copy_of":202703}`] {
      expect porto.put("/budget/2028-03", body).status() == 400
    }

    for from in ["2028-03", "2027-13", "2027-03-01", "1999-12", "2100-01"] {
      expect porto.copy_budget(from, to: "2028-03").status() == 400
    }

    for to in ["1999-12", "2100-01"] { expect porto.copy_budget("2027-03", to).status() == 400 }
    expect porto.copy_budget(from: "2027-03", to: "2028-13").status() == 404
    expect porto.copy_budget(from: "2027-05", to: "2027-05").status() == 400
    expect refusal(porto.copy_budget(from: "2027-05", to: "2028-03")) == "422 nothing_to_copy"
    expect test_db.read_rows() == before
  })
}

test "a month that has only a line of zero can be copied, to either end of the century" {
  with_server(() => {
    (porto, _) = budgeted_hotels()
    expect porto.delete("/budget/2027-03/1").status() == 204
    for (from, to) in [("2027-03", "2000-01"), ("2000-01", "2099-12"), ("2099-12", "2028-03")] {
      expect porto.copy_budget(from, to).status() == 204 and lines_in(porto, to) == "{to} 2 0.00"
    }
  })
}

test "a draft treats copied lines like typed ones, and each month keeps its own shares" {
  with_server(() => {
    (porto, faro) = budgeted_hotels()
    _ = split(1, ["Iluminação", "Climatização"])
    porto.answer("1/budget", by_month([
      shares_for("2027-03", [(4, 1), (5, 1)]),
      shares_for("2028-03", [(4, 1), (5, 4)]),
    ]))
    expect porto.get("/changes/1").json_at("questions") == "[]"
    for to in ["2028-03", "2029-03"] { expect porto.copy_budget("2027-03", to).status() == 204 }
    expect porto.get("/changes/1").json_at("questions")
      == `[{"about":"budget","months":["2029-03"]}]`

    expect porto.delete("/budget/2029-03/1").status() == 204
    faro.answer("1/budget", shared_by([(4, 1), (5, 1)]))
    expect activate(1).status() == 200
    expect lines_in(porto, "2027-03") == "2027-03 2 0.00; 2027-03 4 600.25; 2027-03 5 600.25"
    expect lines_in(porto, "2028-03") == "2028-03 2 0.00; 2028-03 4 240.10; 2028-03 5 960.40"
  })
}

test "a merged line is copied even if it's more than can be entered" {
  with_server(() => {
    (porto, _) = budgeted_hotels()
    for id in [1, 2] { porto.set_budget("2027-06", id, "1000000000.00") }
    _ = merge([1, 2], "Energia")
    expect activate(1).status() == 200
    expect porto.copy_budget(from: "2027-06", to: "2027-07").status() == 204
    expect lines_in(porto, "2027-07") == "2027-07 4 2000000000.00"
  })
}

test "nobody copies into a closed month, even an empty one" {
  with_server(() => {
    porto = laundry()
    before = test_db.read_rows()
    for desk in [copy porto, porto.used_by(group())] {
      for to in ["2026-11", "2026-10", "2000-01"] {
        expect refusal(desk.copy_budget("2027-01", to)) == "409 month_closed"
      }
    }

    expect porto.copy_budget(from: "2026-11", to: "2026-11").status() == 400
    expect refusal(porto.copy_budget(from: "2026-10", to: "2026-11")) == "422 nothing_to_copy"
    expect test_db.read_rows() == before
  })
}

test "a closed month can be copied until one of its amounts would have to be shared out" {
  with_server(() => {
    porto = laundry()
    expect porto.copy_budget(from: "2026-11", to: "2026-12").status() == 204
    expect lines_in(porto, "2026-12") == "2026-12 1 600.00; 2026-12 2 40.00"
    porto.answer("1/budget", shared_by(evenly))
    expect activate(1).status() == 200
    expect lines_in(porto, "2026-12") == "2026-12 2 40.00; 2026-12 3 300.00; 2026-12 4 300.00"
    expect lines_in(porto, "2026-11") == "2026-11 1 600.00; 2026-11 2 40.00"

    before = test_db.read_rows()
    expect refusal(porto.copy_budget(from: "2026-11", to: "2027-01")) == "422 category_not_live"
    expect refusal(porto.copy_budget(from: "2026-11", to: "2026-10")) == "409 month_closed"
    expect test_db.read_rows() == before

    // Neither another month's retired category is in the way, nor another hotel's.
    braga = open_hotel("Braga")
    braga.set_budget("2026-12", 3, "9")
    expect close("2026-12").status() == 204
    expect porto.copy_budget(from: "2026-12", to: "2027-01").status() == 204
    expect lines_in(porto, "2027-01") == "2027-01 2 40.00; 2027-01 3 300.00; 2027-01 4 300.00"
    _ = merge([2, 4], "Serviços externos")
    expect activate(2).status() == 200
    expect copied(porto, "2026-12", "2027-01") == "2027-01 3 300.00; 2027-01 5 340.00"
    expect braga.copy_budget(from: "2026-12", to: "2027-01").status() == 204
  })
}

test "a split category stops a copy unless its line is zero, even if a part has its name" {
  with_server(() => {
    (porto, _) = budgeted_hotels()
    set_clock("2027-04-01T09:00:00Z")
    porto.set_budget("2027-02", 2, "0.01")
    _ = split(2, ["Gás", "Butano"])
    expect close("2027-03").status() == 204 and activate(1).status() == 200
    refused = porto.copy_budget(from: "2027-02", to: "2028-03")
    expect refusal(refused) == "422 category_not_live" and refused.contains("category 2")
    expect lines_in(porto, "2028-03") == "2028-03 1 5.00; 2028-03 3 80.00"
    expect copied(porto, "2027-03", "2028-03")
      == "2028-03 1 1200.50; 2028-03 4 0.00; 2028-03 5 0.00"
  })
}

// Closes Porto's 2026-03 and 2026-04, and then merges 1 (Luz) and 2 (Gás) into 4. 3 is Limpeza.
fn merged_after_closing() -> Desk {
  porto = open_hotel("Porto")
  for name in ["Luz", "Gás", "Limpeza"] { _ = add_category(name) }
  porto.set_budget("2026-03", 3, "80.00")
  porto.set_budget("2026-03", 2, "0.00")
  porto.set_budget("2026-04", 1, "1200.50")
  porto.set_budget("2026-04", 2, "300.25")
  porto.set_budget("2026-04", 3, "80.00")
  expect close("2026-04").status() == 204
  expect activate(merge([1, 2], "Energia").int_at("id")).status() == 200
  porto
}

// Returns the lines that a copy leaves.
fn copied(hotel: Desk, from: Str, to: Str) -> Text {
  expect hotel.copy_budget(from, to).status() == 204
  lines_in(hotel, to)
}

test "a copy of a closed month follows a merge, and leaves that month as it is" {
  with_server(() => {
    porto = merged_after_closing()
    expect copied(porto, "2026-03", "2027-03") == "2027-03 3 80.00; 2027-03 4 0.00"
    expect copied(porto, "2026-04", "2027-04") == "2027-04 3 80.00; 2027-04 4 1500.75"
    expect lines_in(porto, "2026-04") == "2026-04 1 1200.50; 2026-04 2 300.25; 2026-04 3 80.00"
  })
}

test "a copy follows a split only with a line of zero, or once the parts have met again" {
  with_server(() => {
    porto = merged_after_closing()
    for month in ["03", "04"] { _ = copied(porto, "2026-{month}", "2027-{month}") }
    _ = split(4, ["Calor", "Frio"])
    porto.answer("2/budget", shared_by([(5, 1), (6, 1)]))
    expect activate(2).status() == 200
    three_lines = "2028-03 3 80.00; 2028-03 5 0.00; 2028-03 6 0.00"
    expect copied(porto, "2026-03", "2028-03") == three_lines
    expect refusal(porto.copy_budget("2026-04", "2028-03")) == "422 category_not_live"

    _ = merge([5, 6, 3], "Geral")
    expect refusal(porto.copy_budget("2026-04", "2028-03")) == "422 category_not_live"
    expect lines_in(porto, "2028-03") == three_lines
    expect activate(3).status() == 200
    expect copied(porto, "2026-04", "2028-03") == "2028-03 7 1580.75"
  })
}

test "copied lines that meet are added up, even to more than can be entered" {
  with_server(() => {
    (porto, _) = budgeted_hotels()
    for id in [1, 2] { porto.set_budget("2026-06", id, "1000000000.00") }
    _ = merge([1, 2], "Energia")
    expect close("2026-06").status() == 204 and activate(1).status() == 200
    expect copied(porto, "2026-06", "2027-06") == "2027-06 4 2000000000.00"
  })
}

// ## Races and faults

test "of two copies into a month at once, one replaces the whole of the other" {
  with_server(() => {
    (porto, _) = budgeted_hotels()
    set_peer("sql", :slow(10ms))
    sources = ["2027-03", "2028-03"]
    statuses = tasks.map_index(2, at => porto.copy_budget(sources[at], to: "2029-03").status())
    expect statuses == [204, 204]
    expect lines_in(porto, "2029-03") is "2029-03 1 1200.50; 2029-03 2 0.00"
      | "2029-03 1 5.00; 2029-03 3 80.00"
  })
}

test "a copy that races the deletion of the last line to copy never empties its month" {
  with_server(() => {
    (_, faro) = budgeted_hotels()
    faro.set_budget("2027-04", 2, "1")
    set_peer("sql", :slow(10ms))
    delay = each(0ms, 30ms, 60ms, 90ms, 1s)
    (status, _) = tasks.all(
      () => {
        wait(30ms)
        faro.copy_budget(from: "2027-03", to: "2027-04").status()
      },
      () => {
        wait(delay)
        expect faro.delete("/budget/2027-03/1").status() == 204
      },
    )

    expect (status, lines_in(faro, "2027-04")) is (204, "2027-04 1 700.00")
      | (422, "2027-04 2 1.00")
  })
}

test "a copy of a closed month that races an activation is either repaired or refused" {
  with_server(() => {
    porto = laundry()
    porto.answer("1/budget", shared_by(evenly))
    set_peer("sql", :slow(10ms))
    delay = each(0ms, 30ms, 60ms, 120ms, 1s)
    (_, status) = tasks.all(
      () => {
        wait(30ms)
        expect activate(1).status() == 200
      },
      () => {
        wait(delay)
        porto.copy_budget(from: "2026-11", to: "2026-12").status()
      },
    )

    expect (status, lines_in(porto, "2026-12")) is (
      204,
      "2026-12 2 40.00; 2026-12 3 300.00; 2026-12 4 300.00",
    ) | (422, "2026-12 3 450.00; 2026-12 4 450.00")
  })
}

test "whatever fails, a copy is all or nothing, and can be sent again" {
  set_time_limit(10m)
  with_server(() => {
    (porto, _) = budgeted_hotels()
    before = stored_budget()
    first = simulate(() => porto.copy_budget(from: "2027-03", to: "2028-03"))
    left = stored_budget()
    expect left == copied_budget or (left == before and first.end is not :status(204))

    expect porto.copy_budget(from: "2027-03", to: "2028-03").status() == 204
    expect stored_budget() == copied_budget
  })
}
