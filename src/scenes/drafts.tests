// What a draft settles by itself, and what it asks.
import ../main { with_server }
import ./helpers/client {
  Desk, activate, add_category, group, merge, open_hotel, placed_in, refusal, shared_by, split,
}
import ./helpers/fixtures { stocked_hotels }
import ./helpers/postgres { all_books, stored_budget, stored_suppliers }
import ./helpers/shown { placement }

with main

test "a merge asks only the hotel whose approvers differ" {
  with_server(() => {
    (faro, porto) = stocked_hotels()
    _ = merge([1, 2], "Energia")
    expect group().get("/changes/1/questions").body
      == `{"is_ready":false,"waiting_for":[{"hotel":{"id":2,"name":"Porto"},"questions":[{"about":"approver"}]}]}`
    expect faro.client.get("/changes/1/questions").status() == 403
    expect faro.get("/questions").json_at("items") == `[{"change_id":1,"questions":[]}]`
    expect porto.get("/questions").json_at("items.0.questions") == `[{"about":"approver"}]`

    shown = porto.get("/changes/1")
    expect shown.json_at("repairs.codes.1")
      == `{"key":"6242","name":"Gás","from":2,"to":4,"basis":"merged"}`
    expect shown.json_at("repairs.budget.after.0.amount") == "150.01"
    expect shown.json_at("repairs.approval.threshold") == "200.00"
  })
}

test "a draft follows the books as the hotel edits them" {
  with_server(() => {
    (faro, _) = stocked_hotels()
    _ = split(1, ["Rede", "Solar"])
    expect faro.get("/changes/1").json_at("questions") == "[]"

    faro.set_code("6249", "Diversos", 1)
    expect faro.get("/changes/1").json_at("questions")
      == `[{"about":"code","key":"6249"},{"about":"supplier","key":"PT500"},`
        + `{"about":"budget","months":["2027-03","2027-04"]}]`

    faro.set_inactive_code("6249", "Diversos", 1)
    expect faro.get("/changes/1").json_at("questions") == "[]"
  })
}

// ## Inactive codes

// Change 1 splits 1 (Energia) into 2 (Luz) and 3, where Porto's one active code is named Luz.
fn energy_split(inactive_name: Str, second_part: Str = "Gás") -> Desk {
  (porto, energy) = (open_hotel("Porto"), add_category("Energia"))
  porto.set_budget("2026-06", energy, "1000.00")
  porto.set_code("6241", "Luz", energy)
  porto.set_inactive_code("6242", inactive_name, energy)
  porto.set_supplier("F1", "Galp", energy)
  _ = split(energy, ["Luz", second_part])
  porto
}

test "a split asks about suppliers and the budget if an inactive code is named after another part" {
  with_server(() => {
    porto = energy_split(inactive_name: "GÁS")
    expect porto.get("/changes/1").json_at("questions")
      == `[{"about":"supplier","key":"F1"},{"about":"budget","months":["2026-06"]}]`
    expect placement(porto, "codes.0") == "2 same_name"
    expect refusal(activate(1)) == "409 unanswered"
    expect porto.put("/changes/1/codes/6242", placed_in(3)).status() == 404

    porto.answer("1/suppliers/F1", placed_in(3))
    porto.answer("1/budget", shared_by([(2, 3), (3, 1)]))
    expect activate(1).status() == 200
    expect all_books()
      == ["2; 3", "1 6241 2; 1 6242 1", "1 F1 3", "1 2026-06 2 750.00; 1 2026-06 3 250.00", ""]
    expect porto.get("/codes").json_at("items.1.is_active") == "false"
  })
}

test "any other inactive code makes no difference to a split" {
  (name, second_part) = each(("Água", "Gás"), ("Luz", "Gás"), ("Energia", "Energia"))
  with_server(() => {
    porto = energy_split(name, second_part)
    porto.set_inactive_code("6243", "Gás", add_category("Cozinha"))
    open_hotel("Faro").set_inactive_code("6242", "Gás", 1)
    expect porto.get("/changes/1").json_at("questions") == "[]"
    expect activate(1).status() == 200
    expect stored_suppliers() == "1 F1 2" and stored_budget() == "1 2026-06 2 1000.00"
  })
}
