// A hotel's controller answers a draft's questions, or overrules what the service inferred. Any
// answer can be replaced until the change is activated.
import error
import json { Json }
import sql { Row }
import server/db { Tx }
import server/http { WithSlashes }
import server/verbs { Verbs }
import ./access { AtHotel, HotelController, Identity }
import ./books
import ./changes
import ./core/approval
import ./core/budget { Share }
import ./core/draft { Answers, Mapping, Placed, Plan, Topic }
import ./names { AnyName }

pub fn add_routes(edit router: http.Router<Identity>) {
  router.change("PUT /hotels/:hotel_id/changes/:change_id/codes/:code*", place_code)
  router.change("PUT /hotels/:hotel_id/changes/:change_id/suppliers/:supplier*", place_supplier)
  router.change("PUT /hotels/:hotel_id/changes/:change_id/budget", share_budget)
  router.change("PUT /hotels/:hotel_id/changes/:change_id/approver", choose_approver)
}

data Placement is Json { category_id: Int }

fn place_code(by: HotelController, edit tx: Tx, change_id: Int, code: WithSlashes, to: Placement) {
  plan = changes.find_draft(edit tx, change_id)
  mapping = find_mapping(books.codes(edit tx, by.hotel, plan), code.text)
  check_target(plan, to.category_id)
  save_placement(edit tx, by.hotel, change_id, :code, mapping, to.category_id)
}

fn place_supplier(
  by: HotelController,
  edit tx: Tx,
  change_id: Int,
  supplier: WithSlashes,
  to: Placement,
) {
  plan = changes.find_draft(edit tx, change_id)
  mapping = find_mapping(books.suppliers(edit tx, by.hotel, plan), supplier.text)
  check_target(plan, to.category_id)
  save_placement(edit tx, by.hotel, change_id, :supplier, mapping, to.category_id)
}

fn find_mapping(mappings: [Mapping], key: Str) -> Mapping {
  mappings.first_where(mapping => mapping.key == key)
    else fail error.not_found("The change doesn't affect that.")
}

fn check_target(plan: Plan, category_id: Int) {
  if not plan.has_target(category_id) {
    fail error.new(422, "The change doesn't make category {category_id}.", code: "not_a_target")
  }
}

fn save_placement(
  edit tx: Tx,
  hotel: AtHotel,
  change_id: Int,
  about: Topic,
  subject: Mapping,
  category_id: Int,
) {
  tx.execute("""
    insert into {access.placement_answers(hotel)} (change_id, hotel_id, about, key, name, category_id)
    values ({change_id}, {hotel.id}, {about}, {subject.key}, {subject.name}, {category_id})
    on conflict (change_id, hotel_id, about, key) do update
    set name = excluded.name, category_id = excluded.category_id
    """)
}

data Shares is Json { shares: List<Share> }

fn share_budget(by: HotelController, edit tx: Tx, change_id: Int, body: Shares) {
  plan = changes.find_draft(edit tx, change_id)
  ids = body.shares.map(share => share.category_id)
  error.check(not ids.is_empty(), "At least one category needs a share.")
  error.check(Set.of(ids).size == ids.size, "A category is listed twice.")
  for id in ids { check_target(plan, id) }

  rows = access.share_answers(by.hotel)
  tx.execute("delete from {rows} where change_id = {change_id}")
  for share in body.shares {
    tx.execute("""
      insert into {rows} (change_id, hotel_id, category_id, weight)
      values ({change_id}, {by.hotel.id}, {share.category_id}, {share.weight})
      """)
  }
}

data Choice is Json { approver: AnyName }

fn choose_approver(by: HotelController, edit tx: Tx, change_id: Int, choice: Choice) {
  plan = changes.find_draft(edit tx, change_id)
  if not approval.is_approver(books.rules(edit tx, by.hotel, plan), choice.approver) {
    fail error.new(422, "Choose one of the old categories' approvers.", code: "not_an_approver")
  }

  tx.execute("""
    insert into {access.approver_answers(by.hotel)} (change_id, hotel_id, approver)
    values ({change_id}, {by.hotel.id}, {choice.approver})
    on conflict (change_id, hotel_id) do update set approver = excluded.approver
    """)
}

pub fn load(edit tx: Tx, hotel: AtHotel, change_id: Int) -> Answers {
  Answers {
    codes: load_placements(edit tx, hotel, change_id, :code),
    suppliers: load_placements(edit tx, hotel, change_id, :supplier),
    shares: tx.all<Share>(
      "select * from {access.share_answers(hotel)} where change_id = {change_id} order by category_id"
    ),
    approver: tx.one<Text>(
      "select approver from {access.approver_answers(hotel)} where change_id = {change_id}"
    ),
  }
}

data PlacedRow is Row { key: Text, placed: Placed }

fn load_placements(edit tx: Tx, hotel: AtHotel, change_id: Int, about: Topic) -> Map<Text, Placed> {
  rows = tx.all<PlacedRow>("""
    select * from {access.placement_answers(hotel)} where change_id = {change_id} and about = {about}
    """)
  Map.of(rows, row => (copy row.key, copy row.placed))
}
