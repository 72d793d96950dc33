// A hotel's controller answers a draft's questions, or overrules what the service inferred. Any
// answer can be replaced until the change is activated.
import error
import json { Json }
import sql { Row }
import time { YearMonth }
import server/db { Tx }
import server/http { WithSlashes }
import ./access { AtHotel, HotelController, Identity }
import ./books
import ./changes
import ./core/approval
import ./core/budget { MonthShares, Share }
import ./core/draft { Answers, Mapping, Placed, Plan, Topic }
import ./months
import ./names { AnyName }
import ./writes

pub fn add_routes(edit router: http.Router<Identity>) {
  writes.add(edit router, "PUT /hotels/:hotel_id/changes/:change_id/codes/:code*", place_code)
  writes.add(
    edit router,
    "PUT /hotels/:hotel_id/changes/:change_id/suppliers/:supplier*",
    place_supplier,
  )
  writes.add(edit router, "PUT /hotels/:hotel_id/changes/:change_id/approver", choose_approver)

  // Shares for 100 parts in each of 120 months come to 600 KB, or 1.5 MB if they're indented.
  large = http.Options { max_body: 2 << 20 }
  writes.add(edit router, "PUT /hotels/:hotel_id/changes/:change_id/budget", share_budget, large)
}

data Placement is Json { category_id: Int }

fn place_code(by: HotelController, edit tx: Tx, change_id: Int, code: WithSlashes, to: Placement) {
  plan = changes.find_draft(edit tx, change_id)
  mapping = find_mapping(books.codes(edit tx, by.hotel, plan), code.text)
  check_target(plan, to.category_id)
  save_placement(edit tx, by.hotel, change_id, :code, mapping, to.category_id)
}

fn place_supplier(
  by: HotelController,
  edit tx: Tx,
  change_id: Int,
  supplier: WithSlashes,
  to: Placement,
) {
  plan = changes.find_draft(edit tx, change_id)
  mapping = find_mapping(books.suppliers(edit tx, by.hotel, plan), supplier.text)
  check_target(plan, to.category_id)
  save_placement(edit tx, by.hotel, change_id, :supplier, mapping, to.category_id)
}

fn find_mapping(mappings: [Mapping], key: Str) -> Mapping {
  mappings.first_where(mapping => mapping.key == key)
    else fail error.not_found("The change doesn't affect that.")
}

fn check_target(plan: Plan, category_id: Int) {
  if not plan.has_target(category_id) {
    fail error.new(422, "The change doesn't make category {category_id}.", code: "not_a_target")
  }
}

fn save_placement(
  edit tx: Tx,
  hotel: AtHotel,
  change_id: Int,
  about: Topic,
  subject: Mapping,
  category_id: Int,
) {
  tx.execute("""
    insert into {access.placement_answers(hotel)} (change_id, hotel_id, about, key, name, category_id)
    values ({change_id}, {hotel.id}, {about}, {subject.key}, {subject.name}, {category_id})
    on conflict (change_id, hotel_id, about, key) do update
    set name = excluded.name, category_id = excluded.category_id
    """)
}

data MonthSharesEntry { month: YearMonth, shares: List<Share> }

type MonthSharesEntries = List<MonthSharesEntry>
  where 1 <= it.size <= 120, "must have 1 to 120 items"

data BudgetAnswer is Json { shares: List<Share>?, months: MonthSharesEntries? }

fn share_budget(by: HotelController, edit tx: Tx, change_id: Int, body: BudgetAnswer) {
  error.check(body.shares is not none or body.months is not none, "Give shares, months or both.")
  plan = changes.find_draft(edit tx, change_id)
  shares: [Share] = body.shares else []
  month_shares: [MonthSharesEntry] = body.months else []
  if body.shares is not none { check_shares(shares) }
  error.check(
    Set.of(month_shares.map(own => own.month)).size == month_shares.size,
    "A month is listed twice.",
  )
  for own in month_shares {
    months.check_in_range(own.month)
    check_shares(own.shares)
  }

  for share in shares + month_shares.flat_map(own => own.shares) {
    check_target(plan, share.category_id)
  }

  closed = months.closed(edit tx)
  for own in month_shares { closed.check_open(own.month) }

  save_shares(edit tx, by.hotel, change_id, shares, month_shares)
}

fn check_shares(shares: [Share]) {
  ids = shares.map(share => share.category_id)
  error.check(not ids.is_empty(), "At least one category needs a share.")
  error.check(Set.of(ids).size == ids.size, "A category is listed twice.")
}

data ShareRow is Row { change_id: Int, hotel_id: Int, share: Share }
data MonthShareRow is Row { change_id: Int, hotel_id: Int, month: YearMonth, share: Share }

// Replaces the whole of the hotel's last budget answer.
fn save_shares(
  edit tx: Tx,
  hotel: AtHotel,
  change_id: Int,
  shares: [Share],
  month_shares: [MonthSharesEntry],
) {
  hotel_id = hotel.id
  general_rows = shares.map(share => ShareRow { change_id, hotel_id, share })
  month_rows = month_shares.flat_map(own => {
    own.shares.map(share => MonthShareRow { change_id, hotel_id, month: own.month, share })
  })

  replace_rows(edit tx, access.share_answers(hotel), change_id, general_rows)
  replace_rows(edit tx, access.month_share_answers(hotel), change_id, month_rows)
}

fn replace_rows<T: sql.Named, R: Row>(
  edit tx: Tx,
  stored: sql.Writable<T, sql.Everyone>,
  change_id: Int,
  rows: [R],
) {
  tx.execute("delete from {stored} where change_id = {change_id}")
  _ = tx.insert_all(stored, rows)
}

data Choice is Json { approver: AnyName }

fn choose_approver(by: HotelController, edit tx: Tx, change_id: Int, choice: Choice) {
  plan = changes.find_draft(edit tx, change_id)
  if not approval.is_approver(books.rules(edit tx, by.hotel, plan), choice.approver) {
    fail error.new(422, "Choose one of the old categories' approvers.", code: "not_an_approver")
  }

  tx.execute("""
    insert into {access.approver_answers(by.hotel)} (change_id, hotel_id, approver)
    values ({change_id}, {by.hotel.id}, {choice.approver})
    on conflict (change_id, hotel_id) do update set approver = excluded.approver
    """)
}

pub fn load(edit tx: Tx, hotel: AtHotel, change_id: Int) -> Answers {
  Answers {
    codes: load_placements(edit tx, hotel, change_id, :code),
    suppliers: load_placements(edit tx, hotel, change_id, :supplier),
    shares: tx.all<Share>(
      "select * from {access.share_answers(hotel)} where change_id = {change_id} order by category_id"
    ),
    month_shares: load_month_shares(edit tx, hotel, change_id),
    approver: tx.one<Text>(
      "select approver from {access.approver_answers(hotel)} where change_id = {change_id}"
    ),
  }
}

// A month's shares stay stored once it's closed, but it has no line left for them to share out.
fn load_month_shares(edit tx: Tx, hotel: AtHotel, change_id: Int) -> MonthShares {
  rows = tx.all<MonthShareRow>("""
    select * from {access.month_share_answers(hotel)} where change_id = {change_id} order by category_id
    """)
  var month_shares: MonthShares = Map()
  for row in rows { month_shares.get_or_insert(row.month, []).push(row.share) }
  month_shares
}

data PlacedRow is Row { key: Text, placed: Placed }

fn load_placements(edit tx: Tx, hotel: AtHotel, change_id: Int, about: Topic) -> Map<Text, Placed> {
  rows = tx.all<PlacedRow>("""
    select * from {access.placement_answers(hotel)} where change_id = {change_id} and about = {about}
    """)
  Map.of(rows, row => (copy row.key, copy row.placed))
}
