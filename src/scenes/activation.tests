// Activating a change at every hotel.
import sim
import sql
import tasks
import server/scenarios { wait }
import ../main { with_server }
import ./helpers/client {
  Desk, activate, add_category, approved_by, chosen, group, mapped, merge, open_hotel, refusal,
  shared_by, split,
}
import ./helpers/fixtures { merged_books, ready_merge, ready_split, split_books, stocked_hotels }
import ./helpers/postgres {
  add_slip, all_books, live_ids, remove_slip, send_to_database, stored, stored_codes, stored_rules,
}

with main

test "a merge waits for the last answer, and then reaches every hotel, once" {
  with_server(() => {
    (_, porto) = stocked_hotels()
    before = all_books()
    _ = merge([1, 2], "Energia")
    expect refusal(activate(1)) == "409 unanswered"
    porto.answer("1/approver", chosen("Ana"))
    expect porto.client.post("/changes/1/activate", "").status() == 403
    expect all_books() == before

    expect activate(1).text_at("status") == "active"
    expect refusal(activate(1)) == "409 already_active"
    expect refusal(group().delete("/changes/1")) == "409 already_active"
    expect refusal(porto.put("/changes/1/approver", chosen("Rui"))) == "409 already_active"
    expect porto.get("/questions").int_at("items.size") == 0
    expect all_books() == merged_books

    porto.set_rule(4, 800, "Ana")
    expect stored_rules() == "1 4 500.00 Ana; 2 4 800.00 Ana"
  })
}

test "a split follows each hotel's own answers, and a part may keep the old name" {
  with_server(() => {
    _ = ready_split()
    expect activate(1).status() == 200
    expect all_books() == split_books
  })
}

test "what's entered after the proposal is repaired too, even at a new hotel" {
  with_server(() => {
    (power, gas) = (add_category("Luz"), add_category("Gás"))
    _ = merge([power, gas], "Energia")
    braga = open_hotel("Braga")
    braga.set_code("6241", "Luz", power)
    braga.set_budget("2031-12", power, "1000000000")
    braga.set_budget("2031-12", gas, "1000000000")
    braga.set_rule(gas, 50, "Rui")
    expect activate(1).status() == 200
    expect all_books() == ["3", "1 6241 3", "", "1 2031-12 3 2000000000.00", "1 3 50.00 Rui"]
  })
}

test "an inactive code stays with its retired category, and needs a live one to come back" {
  with_server(() => {
    (faro, power) = (open_hotel("Faro"), add_category("Luz"))
    faro.set_inactive_code("6200", "Velho", power)
    _ = split(power, ["Rede", "Solar"])
    expect activate(1).status() == 200 and stored_codes() == "1 6200 1"
    faro.set_inactive_code("6200", "Velho", power)
    expect refusal(faro.put("/codes/6200", mapped("Velho", power))) == "422 category_not_live"
    faro.set_code("6200", "Velho", 2)
  })
}

test "what a hotel was shown is kept as the record, through later edits and changes" {
  with_server(() => {
    (_, porto) = stocked_hotels()
    _ = merge([1, 2], "Energia")
    porto.answer("1/approver", chosen("Rui"))
    shown = porto.get("/changes/1").json_at("repairs")
    expect activate(1).status() == 200

    porto.set_budget("2027-03", 4, "1")
    expect activate(merge([3, 4], "Serviços").int_at("id")).status() == 200
    record = porto.get("/changes/1")
    expect record.text_at("status") == "active" and record.json_at("repairs") == shown
    expect open_hotel("Braga").get("/changes/1").status() == 404
  })
}

// ## Races

test "of two activations and a cancellation at once, exactly one happens" {
  with_server(() => {
    _ = ready_merge()
    before = all_books()
    (activation_delay, cancel_delay) = each((1s, 0ms), (0ms, 0ms), (0ms, 1ms), (0ms, 1s))
    statuses = tasks.map_index(3, at => {
      wait(if at == 2 { cancel_delay } else { activation_delay })
      if at == 2 { group().delete("/changes/1").status() } else { activate(1).status() }
    })

    if statuses[2] == 204 {
      expect statuses == [404, 404, 204] and all_books() == before
    } else {
      expect statuses.sorted() == [200, 409, 409] and all_books() == merged_books
    }
  })
}

test "an edit that races an activation is either repaired or refused" {
  with_server(() => {
    (faro, porto) = ready_merge()
    delay = each(0ms, 1ms, 5ms, 20ms)
    statuses = tasks.map_index(4, at => {
      if at > 0 { wait(delay) }
      match at {
        0 => activate(1).status()
        1 => porto.put("/codes/6299", mapped("Novo", 1)).status()
        2 => porto.put("/budget/2027-05/2", `{"amount":9.99}`).status()
        else => faro.put("/approval-rules/2", approved_by("Ana", 10)).status()
      }
    })

    expect statuses[0] == 200 and statuses[1..].all(status => status is 204 | 422)
    code = stored("select category_id from local_code where code = '6299'")
    expect code == if statuses[1] == 204 { "4" } else { "" }
    line = stored("select category_id || ' ' || amount from budget_line where month = '2027-05'")
    expect line == if statuses[2] == 204 { "4 9.99" } else { "" }
    threshold = stored("select threshold from approval_rule where hotel_id = 1")
    expect threshold == if statuses[3] == 204 { "10.00" } else { "500.00" }
  })
}

test "an edit that opens a question either stops a split's activation or is refused" {
  with_server(() => {
    (faro, _) = ready_split()
    before = all_books()
    (activation_delay, edit_delay) = each((1s, 0ms), (0ms, 0ms), (0ms, 5ms), (0ms, 20ms), (0ms, 1s))
    statuses = tasks.map_index(2, at => {
      wait(if at == 0 { activation_delay } else { edit_delay })
      if at == 0 {
        activate(1).status()
      } else {
        faro.put("/codes/6299", mapped("Novo", 1)).status()
      }
    })

    if statuses[0] == 200 {
      expect statuses[1] == 422 and all_books() == split_books
    } else {
      expect statuses == [409, 204] and live_ids() == before[0] and all_books()[2..] == before[2..]
    }
  })
}

test "new shares that race a split's activation are either used or refused" {
  with_server(() => {
    (_, porto) = ready_split()
    (activation_delay, answer_delay) =
      each((1s, 0ms), (0ms, 0ms), (0ms, 5ms), (0ms, 20ms), (0ms, 1s))
    statuses = tasks.map_index(2, at => {
      wait(if at == 0 { activation_delay } else { answer_delay })
      if at == 0 {
        activate(1).status()
      } else {
        porto.put("/changes/1/budget", shared_by([(4, 3), (5, 1)])).status()
      }
    })

    expect statuses[0] == 200 and statuses[1] is 204 | 409
    march = stored("""
      select amount from budget_line
      where hotel_id = 2 and month = '2027-03' and category_id > 3 order by category_id
      """)
    expect march == if statuses[1] == 204 { "75.00; 25.00" } else { "33.33; 66.67" }
  })
}

// ## Faults

// Activates change 1 while things fail. It has to leave `finished`, or else change nothing.
fn activate_through_faults(hotels: [Desk], finished: [Text]) {
  before = all_books()
  shown = hotels.map(hotel => hotel.get("/changes/1").json_at("repairs"))
  first = simulate(() => activate(1))
  if first.end is :status(200) { expect all_books() == finished }

  // An activation goes on after its caller is cut off, for as long as its route's time limit.
  wait(5m)
  was_saved = all_books() != before
  if was_saved { expect all_books() == finished }

  expect activate(1).status() == if was_saved { 409 } else { 200 }
  expect all_books() == finished
  expect hotels.map(hotel => hotel.get("/changes/1").json_at("repairs")) == shown
}

test "whatever fails, a merge reaches every hotel or none, and can be sent again" {
  set_time_limit(10m)
  with_server(() => {
    (faro, porto) = ready_merge()
    activate_through_faults([faro, porto], merged_books)
  })
}

test "whatever fails, a split reaches every hotel or none, and can be sent again" {
  set_time_limit(10m)
  with_server(() => {
    (faro, porto) = ready_split()
    activate_through_faults([faro, porto], split_books)
  })
}

test "an activation whose caller has given up still happens, once" {
  with_server(() => {
    _ = ready_split()
    _ = group().with_timeout(1ms).post("/changes/1/activate", "")
    wait(1s)
    expect all_books() == split_books and refusal(activate(1)) == "409 already_active"
  })
}

// ## Checks at run time

fn database_refuses(statement: Sql) -> Bool {
  send_to_database(statement) catch e { return e.cause is :foreign_key(_) }
  false
}

test "the database itself keeps active rows off categories that aren't live" {
  with_server(() => {
    _ = ready_merge()
    expect database_refuses("update category set status = 'retired' where id = 1")
    expect database_refuses("update local_code set category_id = 4 where code = '6267'")
    expect database_refuses("update supplier_default set category_id = 4")
    expect database_refuses("update budget_line set category_id = 4 where category_id = 3")
    expect database_refuses("update approval_rule set category_id = 4 where category_id = 2")
  })
}

// Each is a table, and what goes wrong as a row is added to it.
const slips: List<(Sql, Sql)> = [
  ("approval_rule", "'begin new.threshold := new.threshold + 0.01; return new; end'"),
  ("approval_rule", "'begin new.threshold := new.threshold - 0.01; return new; end'"),
  ("approval_rule", "'begin return null; end'"),
  ("budget_line", "'begin new.amount := new.amount + 0.01; return new; end'"),
  ("budget_line", "'begin return null; end'"),
]

test "an activation is rolled back if it stores a wrong threshold or total" {
  sim.allow_panics(1)
  (table_name, slip) = each(slips)
  with_server(() => {
    _ = ready_merge()
    before = all_books()
    add_slip(table_name, slip)
    expect activate(1).status() == 500 and all_books() == before

    remove_slip()
    expect activate(1).status() == 200 and all_books() == merged_books
  })
}
