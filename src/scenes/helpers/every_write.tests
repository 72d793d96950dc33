// Requests as data, for the scenes that try one rule on every route that writes.
import server/scenarios { TestClient }
import ./client {
  Desk, approved_by, chosen, copy_of, group, mapped, named, placed_in, shared_by, through,
}

pub data Write { method: Text, path: Text, body: Text }

pub fn write(method: Str, path: Str, body: Str = `{}`) -> Write { Write { method, path, body } }

pub fn Write.send_as(self, client: TestClient) -> Int {
  client.call(@method, @path, @body).status()
}

// These three have a request for each route that writes. After `ready_split`, they all succeed in
// this order, and leave that split ready.
pub fn porto_edits() -> List<Write> {
  [
    write("PUT", "/hotels/2/codes/6267", mapped("Higiene", 3)),
    write("PUT", "/hotels/2/suppliers/PT600", mapped("Limpa", 3)),
    write("DELETE", "/hotels/2/suppliers/PT600"),
    write("PUT", "/hotels/2/budget/2027-05/1", `{"amount":9.99}`),
    write("PUT", "/hotels/2/budget/2027-06", copy_of("2027-05")),
    write("DELETE", "/hotels/2/budget/2027-05/1"),
    write("PUT", "/hotels/2/approval-rules/3", approved_by("Rui", 10)),
    write("DELETE", "/hotels/2/approval-rules/3"),
  ]
}

pub fn porto_answers() -> List<Write> {
  [
    write("PUT", "/hotels/2/changes/1/codes/6243", placed_in(4)),
    write("PUT", "/hotels/2/changes/1/suppliers/PT500", placed_in(4)),
    write("PUT", "/hotels/2/changes/1/budget", shared_by([(4, 1), (5, 2)])),
    write("PUT", "/hotels/2/changes/1/approver", chosen("Ana")),
  ]
}

pub fn group_chores() -> List<Write> {
  [
    write("POST", "/categories", named("Água")),
    write("POST", "/hotels", named("Braga")),
    write("POST", "/accounts", `{"name":"Rui","role":"group_controller"}`),
    write("POST", "/accounts/2/token"),
    write("DELETE", "/accounts/2/token"),
    write("POST", "/merges", `{"category_ids":[2,3],"into":"Serviços"}`),
    write("DELETE", "/changes/2"),
    write("POST", "/splits", `{"category_id":2,"into":["Butano","Natural"]}`),
    write("PUT", "/closed-months", through("2026-12")),
  ]
}

// Returns who may send one of those three lists.
pub fn sender_of(writes: [Write], porto: Desk) -> TestClient {
  if writes[0].path.starts_with("/hotels/2/") { porto.client } else { group() }
}
