// The requests that the scenes send, and their bodies.
import json
import server/scenarios { Reply, TestClient, as_user }
import ../../main { admin_token }

pub fn with_token(name: Str, token: Str) -> TestClient {
  as_user(name).with_header("authorization", "Bearer {token}")
}

pub fn group() -> TestClient { with_token("group", admin_token) }

pub fn named(name: Str) -> Text { json.object().put("name", name).finish() }

pub fn refusal(reply: Reply) -> Text { "{reply.status()} {reply.text_at("code")}" }

pub fn account_named(name: Str) -> Text {
  json.object().put("name", name).put("role", "group_controller").finish()
}

// Returns its account's id.
pub fn add_group_controller(name: Str) -> Int {
  group().post("/accounts", account_named(name)).int_at("id")
}

fn issue_token(account_id: Int) -> Text {
  group().post("/accounts/{account_id}/token", "").text_at("token")
}

pub fn with_new_token(account_id: Int) -> TestClient {
  with_token("account {account_id}", issue_token(account_id))
}

// A hotel, as its own controller reaches it.
pub data Desk { id: Int, account_id: Int, client: TestClient }

pub fn open_hotel(name: Str) -> Desk {
  id = group().post("/hotels", named(name)).int_at("id")
  account = json.object().put("name", name).put("role", "hotel_controller").put("hotel_id", id)
  account_id = group().post("/accounts", account.finish()).int_at("id")
  Desk { id, account_id, client: with_token(name, issue_token(account_id)) }
}

// The same hotel, as someone else reaches it.
pub fn Desk.used_by(self, client: TestClient) -> Desk { Desk { ..self, client } }

pub fn add_category(name: Str) -> Int { group().post("/categories", named(name)).int_at("id") }

pub fn Desk.get(self, path: Str) -> Reply { @client.get("/hotels/{@id}{path}") }
pub fn Desk.put(self, path: Str, body: Str) -> Reply { @client.put("/hotels/{@id}{path}", body) }
pub fn Desk.delete(self, path: Str) -> Reply { @client.delete("/hotels/{@id}{path}") }

pub fn mapped(name: Str, category_id: Int) -> Text {
  json.object().put("name", name).put("category_id", category_id).finish()
}

pub fn Desk.set_code(self, code: Str, name: Str, category_id: Int) {
  expect @put("/codes/{code}", mapped(name, category_id)).status() == 204
}

pub fn inactive(name: Str, category_id: Int) -> Text {
  json.object().put("name", name).put("category_id", category_id).put("is_active", false).finish()
}

pub fn Desk.set_inactive_code(self, code: Str, name: Str, category_id: Int) {
  expect @put("/codes/{code}", inactive(name, category_id)).status() == 204
}

pub fn Desk.set_budget(self, month: Str, category_id: Int, amount: Str) {
  expect @put("/budget/{month}/{category_id}", "\{\"amount\":{amount}}").status() == 204
}

pub fn copy_of(month: Str) -> Text { json.object().put("copy_of", month).finish() }

pub fn Desk.copy_budget(self, from: Str, to: Str) -> Reply { @put("/budget/{to}", copy_of(from)) }

pub fn Desk.set_supplier(self, supplier: Str, name: Str, category_id: Int) {
  expect @put("/suppliers/{supplier}", mapped(name, category_id)).status() == 204
}

pub fn approved_by(approver: Str, threshold: Int) -> Text {
  json.object().put("threshold", threshold).put("approver", approver).finish()
}

pub fn Desk.set_rule(self, category_id: Int, threshold: Int, approver: Str) {
  expect @put("/approval-rules/{category_id}", approved_by(approver, threshold)).status() == 204
}

pub fn merge(category_ids: List<Int>, into: Str) -> Reply {
  group()
    .post("/merges", json.object().put("category_ids", category_ids).put("into", into).finish())
}

pub fn split(category_id: Int, into: List<Text>) -> Reply {
  group().post("/splits", json.object().put("category_id", category_id).put("into", into).finish())
}

// Tries each route that gives a name to a category, a hotel or an account. 1 and 2 have to be free.
pub fn expect_taken(name: Str) {
  for reply in [
    group().post("/categories", named(name)),
    merge([1, 2], name),
    split(1, ["Outra", name]),
    group().post("/hotels", named(name)),
    group().post("/accounts", account_named(name)),
  ] {
    expect refusal(reply) == "409 name_taken"
  }
}

pub fn placed_in(category_id: Int) -> Text {
  json.object().put("category_id", category_id).finish()
}

pub fn chosen(approver: Str) -> Text { json.object().put("approver", approver).finish() }

// Each pair is a category and its weight.
fn shares_field(shares: [(Int, Int)]) -> Text {
  items = shares.map(((id, weight)) => "\{\"category_id\":{id},\"weight\":{weight}}")
  "\"shares\":[{items.join(",")}]"
}

pub fn shared_by(shares: [(Int, Int)]) -> Text { "\{{shares_field(shares)}}" }

pub data MonthSharesEntry { month: Text, shares: List<(Int, Int)> }

pub fn shares_for(month: Str, shares: [(Int, Int)]) -> MonthSharesEntry {
  MonthSharesEntry { month, shares }
}

// This leaves out `shares` if there are no general shares.
pub fn by_month(month_shares: [MonthSharesEntry], general: [(Int, Int)] = []) -> Text {
  entries = month_shares.map(own => "\{\"month\":\"{own.month}\",{shares_field(own.shares)}}")
  months = "\"months\":[{entries.join(",")}]"
  if general.is_empty() { "\{{months}}" } else { "\{{shares_field(general)},{months}}" }
}

pub fn Desk.answer(self, path: Str, body: Str) {
  expect @put("/changes/{path}", body).status() == 204
}

pub fn activate(change_id: Int) -> Reply { group().post("/changes/{change_id}/activate", "") }

pub fn through(month: Str) -> Text { json.object().put("through", month).finish() }

pub fn close(month: Str) -> Reply { group().put("/closed-months", through(month)) }
