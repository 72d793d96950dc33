// Group controllers add accounts, and hand out their tokens.
import error
import json { Json }
import sql { Row }
import server/auth
import server/db { Page, Tx }
import server/http { Created }
import server/verbs { Verbs }
import ./access { GroupController, Identity, Role }
import ./hotels { Hotel }
import ./names { Name }
import ./paging { Paging }
import ./writes

pub fn add_routes(edit router: http.Router<Identity>) {
  router.read("GET /accounts", list_accounts)
  writes.add(edit router, "POST /accounts", add_account)
  writes.add(edit router, "POST /accounts/:id/token", replace_token)
  writes.add(edit router, "DELETE /accounts/:id/token", revoke_token)
}

data Account is Json, Row { id: Int, name: Text, role: Role, hotel_id: Int? }

fn list_accounts(group: GroupController, paging: Paging) -> Page<Account> {
  db.page<Account>(access.accounts(group), "id", paging.page())
}

data NewAccount is Json { name: Name, role: Role, hotel_id: Int? }

fn add_account(group: GroupController, edit tx: Tx, new: NewAccount) -> Created<Account> {
  error.check(
    (new.role == :hotel_controller) == (new.hotel_id is not none),
    "A hotel controller needs a hotel_id, and a group controller can't have one.",
  )

  if new.hotel_id is some(id) and tx.find<Hotel>(access.all_hotels(group), id) is none {
    fail error.new(422, "There's no such hotel.", code: "unknown_hotel")
  }

  Created(
    tx.execute_one<Account>("""
      insert into {access.accounts(group)} (name, name_key, role, hotel_id)
      values ({new.name}, {names.key(new.name)}, {new.role}, {new.hotel_id})
      on conflict do nothing returning *
      """)
      else fail error.conflict("Another account has that name.", code: "name_taken")
  )
}

// The account's last token stops working.
fn replace_token(group: GroupController, edit tx: Tx, id: Int) -> http.Response {
  token = auth.new_token()
  set_token(group, edit tx, id, token.hash)
  http.json_with_token(201, "token", token)
}

fn revoke_token(group: GroupController, edit tx: Tx, id: Int) {
  set_token(group, edit tx, id, none)
}

fn set_token(group: GroupController, edit tx: Tx, id: Int, hash: [u8; 32]?) {
  if id == access.admin_id {
    fail error.conflict(
      "The admin signs in by ADMIN_TOKEN alone. Change that setting, and restart every copy of the server.",
      code: "admin_token",
    )
  }

  tx.must_change("update {access.accounts(group)} set token_hash = {hash} where id = {id}")
}
