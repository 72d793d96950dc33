// Who is calling, and which rows they may reach. A statement takes each table from one of these
// functions, so a handler can't forget whose the rows are.

import keys
import sql
import server/auth
import server/http { Staff }
import server/tables

// ## Callers

// In order of rank, since the library knows a role by its number.
pub type Role = hotel_controller | group_controller

pub type GroupController = Staff<Text>

const admin_id: Str = "1"

// The first group controller's token is a setting.
pub fn sign_in(request: http.SignInRequest, admin_token: keys.Key) -> auth.SignIn<Text> {
  proof = auth.verify_key("ADMIN_TOKEN", request.bearer(), admin_token) catch e {
    return auth.key_unavailable(e)
  }

  auth.by_proof_lookup(proof, _ => :found(copy admin_id, Int(Role.group_controller)))
}

// ## The group's tables

pub type Categories {}
Categories is tables.Shared { name = "category" }

pub fn categories_to_edit(_: GroupController) -> sql.Writable<Categories, sql.Everyone> {
  Categories.rows()
}
