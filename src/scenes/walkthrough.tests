// One hotel's way through a merge and then a split. Each step builds on those before it.
import ../main { with_server }
import ./helpers/client {
  Desk, activate, add_category, add_group_controller, group, mapped, merge, named, open_hotel,
  placed_in, refusal, shared_by, split, with_new_token, with_token,
}
import ./helpers/every_write { write }
import ./helpers/postgres { stored_codes, stored_rules }
import ./helpers/shown { budget_basis, lines_in }

with main

test "a hotel goes from an empty database through a merge and a split" {
  with_server(() => {
    porto = open_hotel("Porto")
    propose_the_merge(porto)
    give_the_merge_shares(porto)
    activate_after_a_late_edit(porto)
    check_that_a_query_is_refused_first(porto)
    propose_the_split(porto)
    answer_and_activate_the_split(porto)
    signed_in_again = get_a_token_that_outlasts_its_issuer(porto)
    check_the_longest_inputs(signed_in_again)
  })
}

fn categories_that_are(status: Str) -> Text {
  group().get("/categories?status={status}").json_at("items")
}

// Change 1 merges 1 (Luz) and 2 (Gás) into 3.
fn propose_the_merge(porto: Desk) {
  (power, gas) = (add_category("Luz"), add_category("Gás"))
  porto.set_budget("2027-03", power, "100.00")
  porto.set_budget("2027-03", gas, "50.01")
  porto.set_rule(power, 500, "Ana")
  porto.set_rule(gas, 200, "Ana")
  expect merge([power, gas], "Energia").int_at("id") == 1

  expect categories_that_are("live")
    == `[{"id":1,"name":"Luz","status":"live","replaced_by":1},`
      + `{"id":2,"name":"Gás","status":"live","replaced_by":1}]`
  expect categories_that_are("proposed")
    == `[{"id":3,"name":"Energia","status":"proposed","made_by":1}]`
  expect categories_that_are("retired") == "[]"
}

fn give_the_merge_shares(porto: Desk) {
  expect refusal(porto.put("/changes/1/budget", shared_by([(1, 7)]))) == "422 not_a_target"
  porto.answer("1/budget", shared_by([(3, 7)]))
  expect budget_basis(porto) == "merged"
}

fn activate_after_a_late_edit(porto: Desk) {
  expect porto.used_by(group()).get("/changes/1").json_at("repairs.approval.threshold") == "200.00"
  expect porto.delete("/approval-rules/2").status() == 204
  expect activate(1).status() == 200

  expect lines_in(porto, "2027-03") == "2027-03 3 150.01" and stored_rules() == "1 3 500.00 Ana"
  expect porto.get("/changes/1").json_at("repairs.approval.before")
    == `[{"category_id":1,"threshold":500.00,"approver":"Ana"}]`
  expect categories_that_are("live") == `[{"id":3,"name":"Energia","status":"live","made_by":1}]`
  expect categories_that_are("proposed") == "[]"
  expect categories_that_are("retired")
    == `[{"id":1,"name":"Luz","status":"retired","replaced_by":1},`
      + `{"id":2,"name":"Gás","status":"retired","replaced_by":1}]`
}

fn check_that_a_query_is_refused_first(porto: Desk) {
  for (caller, request, status) in [
    (group(), write("POST", "/changes/1/activate"), 409),
    (group(), write("POST", "/changes/99/activate"), 404),
    (copy porto.client, write("PUT", "/hotels/1/budget/2027-03/1", `{"amount":1}`), 422),
  ] {
    expect request.send_as(caller) == status
    expect write(request.method, "{request.path}?x=1", request.body).send_as(caller) == 400
  }
}

// Change 2 splits 4 (Limpeza) into 5, 6 and 7.
fn propose_the_split(porto: Desk) {
  cleaning = add_category("Limpeza")
  porto.set_budget("2027-05", cleaning, "100.01")
  porto.set_code("6267", "Outros", cleaning)
  expect split(cleaning, ["Quartos", "Cozinha", "Piscina"]).int_at("id") == 2

  expect porto.get("/changes/2").json_at("repairs")
    == `{"codes":[{"key":"6267","name":"Outros","from":4,"basis":"unanswered"}],"suppliers":[],`
      + `"budget":{"before":[{"month":"2027-05","category_id":4,"amount":100.01}],`
      + `"basis":"unanswered"},"approval":{"before":[],"after":[],"basis":"nothing_to_decide"}}`
}

// The odd cents go to the change's first parts, though the shares list those last.
fn answer_and_activate_the_split(porto: Desk) {
  porto.answer("2/codes/6267", placed_in(7))
  porto.answer("2/budget", shared_by([(7, 1), (6, 1), (5, 1)]))
  expect activate(2).status() == 200 and stored_codes() == "1 6267 7"
  expect lines_in(porto, "2027-05") == "2027-05 5 33.34; 2027-05 6 33.34; 2027-05 7 33.33"
}

fn get_a_token_that_outlasts_its_issuer(porto: Desk) -> Desk {
  eva_id = add_group_controller("Eva")
  eva = with_new_token(eva_id)
  issued = eva.post("/accounts/{porto.account_id}/token", "").text_at("token")
  expect group().delete("/accounts/{eva_id}/token").status() == 204
  expect eva.get("/hotels").status() == 401

  signed_in_again = porto.used_by(with_token("Porto", issued))
  signed_in_again.set_budget("2027-06", 3, "1.00")
  signed_in_again
}

fn check_the_longest_inputs(porto: Desk) {
  for name in ["ç".repeat(200), "d'Ouro", "d’Ouro"] {
    expect group().post("/categories", named(name)).status() == 201
  }

  expect group().post("/categories", named("ç".repeat(201))).status() == 400
  for list in ["codes", "suppliers"] {
    expect porto.put("/{list}/{"7".repeat(60)}", mapped("Outros", 3)).status() == 204
    expect porto.put("/{list}/{"7".repeat(61)}", mapped("Outros", 3)).status() == 400
  }

  expect split(3, List.filled_by(101, at => "Parte {at}")).status() == 400
}
