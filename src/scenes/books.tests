// Editing a hotel's codes, budget lines, supplier defaults and approval rules.
import time { YearMonth }
import ../main { with_server }
import ./helpers/client { add_category, approved_by, mapped, open_hotel, refusal }

with main

test "a local code maps to one category, and setting it again replaces that" {
  with_server(() => {
    (faro, power, gas) = (open_hotel("Faro"), add_category("Luz"), add_category("Gás"))
    faro.set_code("62%2F41", "Luz", power)
    faro.set_code("62%2F41", "Gás", gas)
    expect faro.get("/codes").json_at("items")
      == `[{"code":"62/41","name":"Gás","category_id":2,"is_active":true}]`
    expect refusal(faro.put("/codes/6242", mapped("Água", 99))) == "422 category_not_live"
    expect faro.put("/codes/%20", mapped("Água", gas)).status() == 400
  })
}

test "a month's budget is the sum of its lines" {
  with_server(() => {
    (faro, power, gas) = (open_hotel("Faro"), add_category("Luz"), add_category("Gás"))
    faro.set_budget("2027-03", power, "5")
    faro.set_budget("2027-03", power, "0.10")
    faro.set_budget("2027-03", gas, "0.20")
    faro.set_budget("2027-04", gas, "1000000000")
    expect faro.get("/budget").json_at("items")
      == `[{"month":"2027-03","total":0.30,"is_closed":false},`
        + `{"month":"2027-04","total":1000000000.00,"is_closed":false}]`

    expect faro.delete("/budget/2027-03/{gas}").status() == 204
    expect faro.delete("/budget/2027-03/{gas}").status() == 404
    expect faro.get("/budget/2027-03").body
      == `{"total":0.10,"is_closed":false,`
        + `"lines":[{"month":"2027-03","category_id":1,"amount":0.10,"now_in":[1]}]}`
  })
}

test "a budget line is whole cents, in a real month and a live category" {
  with_server(() => {
    (faro, power) = (open_hotel("Faro"), add_category("Luz"))
    for body in [`{"amount":-0.01}`, `{"amount":0.001}`, `{"amount":1000000000.01}`, `{}`] {
      expect faro.put("/budget/2027-03/{power}", body).status() == 400
    }

    expect faro.put("/budget/2027-13/{power}", `{"amount":1}`).status() == 404
    expect refusal(faro.put("/budget/2027-03/99", `{"amount":1}`)) == "422 category_not_live"
  })
}

test "a budget line can be set only for 2000-01 to 2099-12" {
  with_server(() => {
    (faro, power) = (open_hotel("Faro"), add_category("Luz"))
    for month in ["2000-01", "2099-12"] { faro.set_budget(month, power, "1") }
    for month in ["1999-12", "2100-01", "0227-03"] {
      expect faro.put("/budget/{month}/{power}", `{"amount":1}`).status() == 400
    }
  })
}

test "any month can be read, but only one of this century is stored" (month: YearMonth) {
  with_server(() => {
    (faro, power) = (open_hotel("Faro"), add_category("Luz"))
    is_allowed = "{month}".starts_with("20")
    expect faro.put("/budget/{month}/{power}", `{"amount":1}`).status()
      == if is_allowed { 204 } else { 400 }
    expect faro.get("/budget/{month}").int_at("lines.size") == if is_allowed { 1 } else { 0 }
  })
}

test "a supplier has one default category at each hotel" {
  with_server(() => {
    (faro, porto) = (open_hotel("Faro"), open_hotel("Porto"))
    (power, gas) = (add_category("Luz"), add_category("Gás"))
    faro.set_supplier("PT500", "Galp", power)
    faro.set_supplier("PT500", "Galp", gas)
    porto.set_supplier("PT500", "Galp", power)
    expect porto.delete("/suppliers/PT500").status() == 204
    expect porto.get("/suppliers").int_at("items.size") == 0
    expect faro.get("/suppliers").json_at("items")
      == `[{"supplier":"PT500","name":"Galp","category_id":2}]`
    expect refusal(faro.put("/suppliers/PT500", mapped("Galp", 99))) == "422 category_not_live"
  })
}

test "a category has one approval rule at each hotel" {
  with_server(() => {
    (faro, porto, power) = (open_hotel("Faro"), open_hotel("Porto"), add_category("Luz"))
    faro.set_rule(power, 500, "Ana")
    faro.set_rule(power, 200, "Rui")
    porto.set_rule(power, 900, "Inês")
    expect porto.delete("/approval-rules/{power}").status() == 204
    expect porto.get("/approval-rules").int_at("items.size") == 0
    expect faro.get("/approval-rules").json_at("items")
      == `[{"category_id":1,"threshold":200.00,"approver":"Rui"}]`
    expect faro.put("/approval-rules/{power}", approved_by("Ana", -1)).status() == 400
    expect refusal(faro.put("/approval-rules/99", approved_by("Ana", 1))) == "422 category_not_live"
  })
}
