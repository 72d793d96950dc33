// Answering a draft. A month's own shares are in month_shares.tests.
import tasks
import ../main { with_server }
import ./helpers/client {
  activate, add_category, chosen, group, merge, open_hotel, placed_in, refusal, shared_by, split,
}
import ./helpers/fixtures { answered_laundry, ready_split, stocked_hotels }
import ./helpers/postgres {
  all_books, stored, stored_budget, stored_codes, stored_rules, stored_suppliers,
}
import ./helpers/shown { placement }

with main

test "each answer closes its question, and can be replaced" {
  with_server(() => {
    (_, porto) = stocked_hotels()
    _ = split(1, ["Rede", "Solar"])
    porto.answer("1/codes/6243", placed_in(4))
    expect group().get("/changes/1/questions").json_at("is_ready") == "true"

    porto.answer("1/codes/6243", placed_in(5))
    expect porto.get("/changes/1").int_at("questions.size") == 2
    porto.answer("1/suppliers/PT500", placed_in(5))
    porto.answer("1/budget", shared_by([(5, 1)]))
    porto.answer("1/budget", shared_by([(4, 1), (5, 2)]))

    shown = porto.get("/changes/1")
    expect shown.int_at("questions.size") == 0 and shown.int_at("repairs.suppliers.0.to") == 5
    expect shown.json_at("repairs.budget.after.1.amount") == "66.67"
    expect group().delete("/changes/1").status() == 204
  })
}

test "an answer has to fit the change, and come from the hotel's own controller" {
  with_server(() => {
    (faro, porto) = stocked_hotels()
    _ = split(1, ["Rede", "Solar"])
    for (path, body, status) in [
      ("1/codes/6267", placed_in(4), 404),
      ("1/codes/6243", placed_in(3), 422),
      ("1/suppliers/PT999", placed_in(4), 404),
      ("1/suppliers/PT500", placed_in(1), 422),
      ("1/budget", shared_by([]), 400),
      ("1/budget", shared_by([(4, 0)]), 400),
      ("1/budget", shared_by([(4, 1), (4, 1)]), 400),
      ("1/budget", shared_by([(4, 1), (3, 1)]), 422),
      ("1/approver", chosen("Rui"), 422),
      ("2/codes/6243", placed_in(4), 404),
    ] {
      expect porto.put("/changes/{path}", body).status() == status
    }

    path = "/hotels/{porto.id}/changes/1/codes/6243"
    expect group().put(path, placed_in(4)).status() == 403
    expect faro.client.put(path, placed_in(4)).status() == 404
  })
}

test "the question comes back if the chosen approver is replaced" {
  with_server(() => {
    (_, porto) = stocked_hotels()
    _ = merge([1, 2], "Energia")
    porto.answer("1/approver", chosen("Ana"))
    expect porto.get("/changes/1").json_at("questions") == "[]"
    porto.set_rule(1, 500, "Inês")
    expect porto.get("/changes/1").json_at("questions") == `[{"about":"approver"}]`
  })
}

test "a choice of approver gives way if the rules agree on another, and returns if it fits again" {
  with_server(() => {
    (_, porto) = stocked_hotels()
    _ = merge([1, 2], "Energia")
    porto.answer("1/approver", chosen("Ana"))
    for approver in ["Rui", "Ana"] {
      porto.set_rule(1, 500, approver)
      expect porto.get("/changes/1").text_at("repairs.approval.after.0.approver") == approver
    }
  })
}

test "of two sets of shares at once, one replaces the other" {
  with_server(() => {
    (_, porto) = ready_split()
    tasks.each_index(2, at => porto.answer("1/budget", shared_by([(4 + at, 1)])))
    expect stored("select category_id from share_answer") is "4" | "5"
  })
}

// ## Whose answer it is

test "an approver is chosen for one merge at one hotel" {
  with_server(() => {
    (faro, porto) = (open_hotel("Faro"), open_hotel("Porto"))
    for name in ["Luz", "Gás", "Pão", "Café"] { _ = add_category(name) }
    for hotel in [copy faro, copy porto] {
      for at, approver in ["Ana", "Rui", "Ana", "Rui"] { hotel.set_rule(at + 1, 500, approver) }
    }

    (_, _) = (merge([1, 2], "Energia"), merge([3, 4], "Comida"))
    faro.answer("1/approver", chosen("Rui"))
    expect faro.get("/changes/1").json_at("questions") == "[]"
    expect faro.get("/changes/2").json_at("questions") == `[{"about":"approver"}]`
    expect porto.get("/changes/1").json_at("questions") == `[{"about":"approver"}]`

    faro.answer("2/approver", chosen("Ana"))
    porto.answer("1/approver", chosen("Ana"))
    porto.answer("2/approver", chosen("Ana"))
    porto.answer("2/approver", chosen("Rui"))
    expect activate(1).status() == 200 and activate(2).status() == 200
    expect stored_rules() == "1 5 500.00 Rui; 1 6 500.00 Ana; 2 5 500.00 Ana; 2 6 500.00 Rui"
  })
}

test "shares are given for one split at one hotel" {
  with_server(() => {
    (faro, porto) = (open_hotel("Faro"), open_hotel("Porto"))
    for category_id in [add_category("Luz"), add_category("Pão")] {
      faro.set_budget("2027-03", category_id, "12")
      porto.set_budget("2027-03", category_id, "12")
    }

    (_, _) = (split(1, ["Rede", "Solar"]), split(2, ["Trigo", "Milho"]))
    faro.answer("1/budget", shared_by([(3, 1), (4, 2)]))
    expect faro.get("/changes/2").json_at("questions")
      == `[{"about":"budget","months":["2027-03"]}]`
    expect porto.get("/changes/1").json_at("questions")
      == `[{"about":"budget","months":["2027-03"]}]`

    faro.answer("2/budget", shared_by([(5, 1), (6, 3)]))
    porto.answer("1/budget", shared_by([(4, 1)]))
    porto.answer("2/budget", shared_by([(5, 1)]))
    expect activate(1).status() == 200 and activate(2).status() == 200
    expect stored_budget()
      == "1 2027-03 3 4.00; 1 2027-03 4 8.00; 1 2027-03 5 3.00; 1 2027-03 6 9.00; "
        + "2 2027-03 4 12.00; 2 2027-03 5 12.00"
  })
}

test "a code and a supplier that have the same key are answered apart" {
  with_server(() => {
    (faro, power) = (open_hotel("Faro"), add_category("Luz"))
    for key in ["500", "600"] {
      faro.set_code(key, "Outros", power)
      faro.set_supplier(key, "EDP", power)
    }

    _ = split(power, ["Rede", "Solar"])
    faro.answer("1/codes/500", placed_in(2))
    faro.answer("1/suppliers/600", placed_in(2))
    expect faro.get("/changes/1").json_at("questions")
      == `[{"about":"code","key":"600"},{"about":"supplier","key":"500"}]`

    faro.answer("1/codes/600", placed_in(3))
    faro.answer("1/suppliers/500", placed_in(3))
    expect activate(1).status() == 200
    expect stored_codes() == "1 500 2; 1 600 3" and stored_suppliers() == "1 500 3; 1 600 2"
  })
}

test "a code that moves between two splits has its own answer in each" {
  with_server(() => {
    (faro, power, bread) = (open_hotel("Faro"), add_category("Luz"), add_category("Pão"))
    (_, _) = (split(power, ["Rede", "Solar"]), split(bread, ["Trigo", "Milho"]))
    faro.set_code("500", "Outros", power)
    faro.answer("1/codes/500", placed_in(4))
    faro.set_code("500", "Outros", bread)
    expect faro.get("/changes/2").json_at("questions") == `[{"about":"code","key":"500"}]`

    faro.answer("2/codes/500", placed_in(5))
    expect faro.get("/changes/2").int_at("repairs.codes.0.to") == 5
    faro.set_code("500", "Outros", power)
    expect faro.get("/changes/1").int_at("repairs.codes.0.to") == 4

    expect group().delete("/changes/2").status() == 204
    expect activate(1).status() == 200 and stored_codes() == "1 500 4"
  })
}

test "a supplier's number that's reused is asked about, until the old name comes back" {
  with_server(() => {
    porto = answered_laundry()
    expect porto.delete("/suppliers/F17").status() == 204
    porto.set_supplier("F17", "Detergentes Norte", 1)
    expect porto.get("/changes/1").json_at("questions") == `[{"about":"supplier","key":"F17"}]`
    expect refusal(activate(1)) == "409 unanswered"

    porto.set_supplier("F17", "LAVANDARIA SOL", 1)
    expect porto.get("/changes/1").json_at("questions") == "[]"
    expect placement(porto, "suppliers.0") == "3 answered"
  })
}

test "a renamed code is settled afresh if its case is clear" {
  with_server(() => {
    porto = answered_laundry()
    porto.set_code("6268", "Limpeza", 1)
    expect placement(porto, "codes.1") == "2 same_name"
    expect placement(porto, "suppliers.0") == "3 answered"
    expect porto.get("/changes/1").json_at("questions") == "[]"
    expect activate(1).status() == 200
    expect all_books() == ["2; 3", "1 6267 2; 1 6268 2", "1 F17 3", "", ""]
  })
}

test "an answer under a code's new name replaces the one under its old name" {
  with_server(() => {
    (porto, asked) = (answered_laundry(), `[{"about":"code","key":"6268"}]`)
    porto.set_code("6268", "Vidros", 1)
    expect porto.get("/changes/1").json_at("questions") == asked
    porto.answer("1/codes/6268", placed_in(2))
    expect placement(porto, "codes.1") == "2 answered"
    porto.set_code("6268", "Roupa", 1)
    expect porto.get("/changes/1").json_at("questions") == asked
  })
}
