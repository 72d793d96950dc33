// Who is calling, and which rows they may reach. A statement takes each table from one of these
// functions, so a handler can't forget whose the rows are.

part queue_table

import error
import json { Json }
import keys
import sql { Row }
import server/auth
import server/db { Tx }
import server/http { MaybeStaff, SignedIn, Staff }
import server/tables
import server/verbs
import ./write_lock

// ## Callers

// In order of rank, since the library knows a role by its number.
pub type Role = hotel_controller | group_controller
pub Role is Json
pub Role is Row

// An account, and the stored token that signed it in. That's none for ADMIN_TOKEN.
pub type Identity { account_id: Int, token_hash: [u8; 32]? }

fn account_of(identity: Identity) -> Text { "{identity.account_id}" }

// A migration adds this account, which is the first group controller.
pub const admin_id = 1
const admin = Identity { account_id: admin_id, token_hash: none }

data TokenOwner is Row { id: Int, role: Role }

// The admin's token is a setting. Every other is stored, as its hash.
pub fn sign_in(request: http.SignInRequest, admin_token: keys.Key) -> auth.SignIn<Identity> {
  proof = auth.verify_key("ADMIN_TOKEN", request.bearer(), admin_token) catch e {
    return auth.key_unavailable(e)
  }

  if proof is not none {
    return auth.by_proof_lookup_with_id(
      proof,
      _ => :found(admin, Int(Role.group_controller)),
      account_of,
    )
  }

  auth.by_hash_with_id(request.bearer(), find_token, account_of)
}

fn find_token(hash: [u8; 32]) -> auth.LookupResult<Identity> {
  owner = Accounts.whole().find_by_token<TokenOwner>("token_hash", hash) else return :unknown
  :found(Identity { account_id: owner.id, token_hash: hash }, Int(owner.role))
}

// A handler needs one of the callers below to write to a table, and each of those calls this. It
// checks the token again, which may have been revoked since `sign_in` saw the request's headers.
fn let_in(edit tx: Tx, caller: SignedIn<Identity>) {
  // A write's token is checked under the lock, so it can't be revoked between here and the commit.
  claim before Tx.one { Tx.lock returned _ }

  // This doesn't wait: a write has the lock from `queue.check_turn`, and a read takes none. It's
  // asked for again so that the claim above holds without relying on the queue.
  write_lock.acquire(edit tx)

  hash = caller.id.token_hash else return
  own_account = Accounts.readable(caller.owner())
  if tx.one<Int>("select id from {own_account} where token_hash = {hash}") is none {
    fail error.new(401, "That token has been revoked or replaced.")
  }
}

pub check GroupController { staff: Staff<Identity> }

pub GroupController is verbs.Caller<Identity> {
  checks = ["group_controller"]

  fn admit(take by: Staff<Identity>, _given: (), edit tx: Tx) -> GroupController {
    let_in(edit tx, http.caller_of_staff(by))
    GroupController { staff: by }
  }
}

// A caller who may read and edit this hotel's books: one of its controllers, or the group's.
pub check AtHotel { pub id: Int }

data HotelPath { hotel_id: Int }

pub AtHotel is verbs.Caller<Identity> {
  checks = ["hotel"]

  fn admit(take by: MaybeStaff<Identity>, given: HotelPath, edit tx: Tx) -> AtHotel {
    enter_hotel(edit tx, by, given.hotel_id)
  }
}

// One of the hotel's own controllers. The group's can't answer in their place.
pub check HotelController { pub hotel: AtHotel }

pub HotelController is verbs.Caller<Identity> {
  checks = ["hotel", "hotel_controller"]

  fn admit(take by: MaybeStaff<Identity>, given: HotelPath, edit tx: Tx) -> HotelController {
    if by.staff is not none {
      fail error.forbidden("Only the hotel's controller may answer.")
    }

    HotelController { hotel: enter_hotel(edit tx, by, given.hotel_id) }
  }
}

// Another hotel gets 404, as if it didn't exist.
fn enter_hotel(edit tx: Tx, user: MaybeStaff<Identity>, id: Int) -> AtHotel {
  let_in(edit tx, user.caller)
  AtHotel { id: error.found(tx.one<Int>("select id from {visible_hotels(user)} where id = {id}")) }
}

pub fn at_hotel(_: GroupController, id: Int) -> AtHotel { AtHotel { id } }

// ## The group's tables

pub type Accounts {}

Accounts is tables.OfMember {
  name = "account"
  member_column = "id"
}

pub fn accounts(group: GroupController) -> sql.Writable<Accounts, sql.Everyone> {
  Accounts.whole().for_staff(group.staff)
}

pub type Hotels {}
Hotels is tables.Shared { name = "hotel" }

pub fn all_hotels(_: GroupController) -> sql.Writable<Hotels, sql.Everyone> { Hotels.rows() }

// A group controller sees every hotel, and a hotel's controller only their own.
pub fn visible_hotels(user: MaybeStaff<Identity>) -> sql.Rows<Hotels> {
  if user.staff is not none { return Hotels.rows().read_only() }
  own_account = Accounts.readable(user.caller.owner())
  Hotels.rows().where("id in (select account.hotel_id from {own_account})").read_only()
}

pub type Categories {}
Categories is tables.Shared { name = "category" }

// Everyone who is signed in may read these.
pub fn categories() -> sql.Rows<Categories> { Categories.rows().read_only() }

pub fn categories_to_edit(_: GroupController) -> sql.Writable<Categories, sql.Everyone> {
  Categories.rows()
}

// This takes no caller, so package.stet keeps it to name_keys.stet, which runs at startup.
pub fn tables_with_name_keys() -> (
  sql.Writable<Categories, sql.Everyone>,
  sql.Writable<Hotels, sql.Everyone>,
  sql.Writable<Accounts, sql.Everyone>,
) {
  (Categories.rows(), Hotels.rows(), Accounts.whole().shared())
}

pub type Changes {}
Changes is tables.Shared { name = "change" }

// Everyone who is signed in may read these.
pub fn changes() -> sql.Rows<Changes> { Changes.rows().read_only() }

pub fn changes_to_edit(_: GroupController) -> sql.Writable<Changes, sql.Everyone> { Changes.rows() }

pub type ClosedMonths {}
ClosedMonths is tables.Shared { name = "closed_months" }

// Everyone who is signed in may read this. It has one row once something is closed.
pub fn closed_months() -> sql.Rows<ClosedMonths> { ClosedMonths.rows().read_only() }

pub fn closed_months_to_edit(_: GroupController) -> sql.Writable<ClosedMonths, sql.Everyone> {
  ClosedMonths.rows()
}

// ## One hotel's tables

pub type Codes {}

Codes is tables.Shared {
  name = "local_code"
  fixed = ["hotel_id"]
}

pub fn codes(hotel: AtHotel) -> sql.Writable<Codes, sql.Everyone> {
  Codes.rows().restrict_to("hotel_id = {hotel.id}")
}

pub type BudgetLines {}

BudgetLines is tables.Shared {
  name = "budget_line"
  fixed = ["hotel_id"]
}

// These are only the open months' lines.
pub fn budget_lines(hotel: AtHotel) -> sql.Writable<BudgetLines, sql.Everyone> {
  BudgetLines.rows().restrict_to("hotel_id = {hotel.id}")
}

pub type ClosedLines {}
ClosedLines is tables.Shared { name = "closed_line" }

pub fn closed_lines(hotel: AtHotel) -> sql.Rows<ClosedLines> {
  ClosedLines.rows().where("hotel_id = {hotel.id}").read_only()
}

// Closing takes every hotel's lines from the first of these to the second.
pub fn all_open_lines(_: GroupController) -> sql.Writable<BudgetLines, sql.Everyone> {
  BudgetLines.rows()
}

pub fn all_closed_lines(_: GroupController) -> sql.Writable<ClosedLines, sql.Everyone> {
  ClosedLines.rows()
}

pub type SupplierDefaults {}

SupplierDefaults is tables.Shared {
  name = "supplier_default"
  fixed = ["hotel_id"]
}

pub fn supplier_defaults(hotel: AtHotel) -> sql.Writable<SupplierDefaults, sql.Everyone> {
  SupplierDefaults.rows().restrict_to("hotel_id = {hotel.id}")
}

pub type ApprovalRules {}

ApprovalRules is tables.Shared {
  name = "approval_rule"
  fixed = ["hotel_id"]
}

pub fn approval_rules(hotel: AtHotel) -> sql.Writable<ApprovalRules, sql.Everyone> {
  ApprovalRules.rows().restrict_to("hotel_id = {hotel.id}")
}

pub type PlacementAnswers {}
PlacementAnswers is tables.Shared { name = "placement_answer" }

pub fn placement_answers(hotel: AtHotel) -> sql.Writable<PlacementAnswers, sql.Everyone> {
  PlacementAnswers.rows().restrict_to("hotel_id = {hotel.id}")
}

pub type ShareAnswers {}
ShareAnswers is tables.Shared { name = "share_answer" }

pub fn share_answers(hotel: AtHotel) -> sql.Writable<ShareAnswers, sql.Everyone> {
  ShareAnswers.rows().restrict_to("hotel_id = {hotel.id}")
}

pub type MonthShareAnswers {}
MonthShareAnswers is tables.Shared { name = "month_share_answer" }

pub fn month_share_answers(hotel: AtHotel) -> sql.Writable<MonthShareAnswers, sql.Everyone> {
  MonthShareAnswers.rows().restrict_to("hotel_id = {hotel.id}")
}

pub type ApproverAnswers {}
ApproverAnswers is tables.Shared { name = "approver_answer" }

pub fn approver_answers(hotel: AtHotel) -> sql.Writable<ApproverAnswers, sql.Everyone> {
  ApproverAnswers.rows().restrict_to("hotel_id = {hotel.id}")
}

pub type AppliedRepairs {}
AppliedRepairs is tables.Shared { name = "applied_repair" }

pub fn applied_repairs(hotel: AtHotel) -> sql.Writable<AppliedRepairs, sql.Everyone> {
  AppliedRepairs.rows().restrict_to("hotel_id = {hotel.id}")
}
