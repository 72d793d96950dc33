// A plain version of the service, written from README.md's table without using src/core. `play`
// takes random steps on both, with several drafts open at once and few keys to choose from.
import json
import random { Rng }
import server/test_db
import ./scenes/helpers/client {
  Desk, activate, add_category, by_month, chosen, close, group, merge, open_hotel, placed_in,
  refusal, shared_by, shares_for, split,
}

// Category 7 is named "c7". A split always has two parts.
data Change { id: Int, sources: List<Int>, targets: List<Int> }
data Code { name: Text, category_id: Int, is_active: Bool }
data Supplier { name: Text, category_id: Int }
data Answer { name: Text, part: Int }
data Rule { threshold: Int, approver: Text }

data Hotel {
  desk: Desk,
  codes: Map<Text, Code> = Map(),
  suppliers: Map<Text, Supplier> = Map(),
  cents: Map<(Text, Int), Int> = Map(),  // by month and category
  rules: Map<Int, Rule> = Map(),
  closed: Set<Text> = Set(),
  // The answers, each by its change's id.
  code_answers: Map<(Int, Text), Answer> = Map(),
  supplier_answers: Map<(Int, Text), Answer> = Map(),
  shares: Map<Int, List<(Int, Int)>> = Map(),
  month_shares: Map<(Int, Text), List<(Int, Int)>> = Map(),
  approvers: Map<Int, Text> = Map(),
}

const keys: List<Text> = ["1", "2"]  // Codes and suppliers share these.
const months: List<Text> = ["2026-11", "2026-12", "2027-01"]
const people: List<Text> = ["Ana", "Rui"]
const other_names: List<Text> = ["Outros", "OUTROS", "Vidros"]  // No category has these.

// ## What a change does

// An answer is ignored while its subject has another name than it had then.
fn part_for(answer: Answer?, name: Str) -> Int? {
  given = try answer
  if given.name.lower_ascii() == name.lower_ascii() { given.part } else { none }
}

// Applies the change as far as it's settled, and returns the questions that are left.
fn Hotel.repair(edit self, change: Change) -> List<Text> {
  var asked = List<Text>(), destinations = List<Int?>()
  only_target: Int? = if change.targets.size == 1 { change.targets[0] } else { none }
  for key in keys {
    edit code = @codes.get(key) else continue
    if not code.is_active or not change.sources.has(code.category_id) { continue }
    namesake = change.targets.filter(id => code.name == "C{id}").first()
    to = only_target else part_for(@code_answers.get((change.id, key)), code.name) else namesake
    destinations.push(to)
    if to is some(id) { code.category_id = id } else { asked.push("code {key}") }
  }

  // An inactive code that's named after a part counts as going there, if there are active ones.
  for _, code in @codes {
    if code.is_active or destinations.is_empty() or not change.sources.has(code.category_id) {
      continue
    }

    for id in change.targets {
      if code.name == "C{id}" { destinations.push(id) }
    }
  }

  home = only_target else if Set.of(destinations).size == 1 { destinations[0] } else { none }
  for key in keys {
    edit supplier = @suppliers.get(key) else continue
    if not change.sources.has(supplier.category_id) { continue }
    to = only_target else part_for(@supplier_answers.get((change.id, key)), supplier.name) else home
    if to is some(id) { supplier.category_id = id } else { asked.push("supplier {key}") }
  }

  unsettled = @repair_budget(change, home)
  if not unsettled.is_empty() { asked.push("budget {json.encode(unsettled)}") }
  if not @repair_rules(change) { asked.push("approver") }
  asked
}

// Returns the months that are asked about.
fn Hotel.repair_budget(edit self, change: Change, home: Int?) -> List<Text> {
  var unsettled = List<Text>()
  for month in months {
    if @closed.has(month) { continue }
    var amounts = List<Int>()
    for id in change.sources { amounts.push(@cents.swap_remove((month, id)) else continue) }
    if amounts.is_empty() { continue }

    total = amounts.sum()
    shares: List<(Int, Int)> = if @month_shares.get((change.id, month)) is some(own) {
      own
    } else if @shares.get(change.id) is some(given) {
      given
    } else if home is some(id) {
      [(id, 1)]
    } else if total == 0 {
      change.targets.map(id => (id, 1))
    } else {
      unsettled.push(month)
      continue
    }

    whole = shares.sum(pair => pair.1)
    first = (2 * total * shares[0].1 + whole) / (2 * whole)  // Half a cent rounds up.
    @cents[(month, shares[0].0)] = first
    if shares.size == 2 { @cents[(month, shares[1].0)] = total - first }
  }

  unsettled
}

fn Hotel.repair_rules(edit self, change: Change) -> Bool {
  var old_rules = List<Rule>()
  for id in change.sources { old_rules.push(@rules.swap_remove(id) else continue) }
  threshold = old_rules.map(rule => rule.threshold).min() else return true
  named = Set.of(old_rules.map(rule => rule.approver)).keys()
  approver = if named.size == 1 { named[0] } else { @approvers.get(change.id) else return false }
  for id in change.targets { @rules[id] = Rule { threshold, approver } }
  named.has(approver)
}

fn Hotel.questions(self, change: Change) -> List<Text> {
  var scratch = copy self
  scratch.repair(change)
}

// ## Random steps

fn pick<T: Copy>(edit rng: Rng, choices: [T]) -> T { choices[rng.below(choices.size)] }

fn euros(cents: Int) -> Text { "{cents / 100}.{(cents % 100).zero_pad(2)}" }

fn Hotel.edit_books(edit self, edit rng: Rng, category_id: Int, parts: [Int]) {
  (key, month) = (pick(edit rng, keys), pick(edit rng, months))
  match rng.below(4) {
    0 => {
      name = pick(edit rng, parts.map(id => "C{id}") + other_names)
      is_active = rng.below(5) > 0
      body =
        json.object().put("name", name).put("category_id", category_id).put("is_active", is_active)
      expect @desk.put("/codes/{key}", body.finish()).status() == 204
      @codes[key] = Code { name, category_id, is_active }
    }
    1 => {
      name = pick(edit rng, other_names)
      @desk.set_supplier(key, name, category_id)
      @suppliers[key] = Supplier { name, category_id }
    }
    2 => {
      cents = pick(edit rng, [0, 1, 101, 99_999])
      reply = @desk.put("/budget/{month}/{category_id}", "\{\"amount\":{euros(cents)}}")
      expect reply.status() == if @closed.has(month) { 409 } else { 204 }
      if not @closed.has(month) { @cents[(month, category_id)] = cents }
    }
    else => {
      rule = Rule { threshold: rng.below(4), approver: pick(edit rng, people) }
      @desk.set_rule(category_id, rule.threshold, rule.approver)
      @rules[category_id] = rule
    }
  }
}

// Returns the live categories that this one has become through these changes.
fn now_in(activated: [Change], category_id: Int) -> List<Int> {
  var ids: List<Int> = [category_id]
  for change in activated {
    if ids.any(id => change.sources.has(id)) {
      ids = ids.filter(id => not change.sources.has(id)) + change.targets
    }
  }

  ids.sorted()
}

fn Hotel.copy_month(edit self, from: Str, to: Str, activated: [Change]) {
  ids = @cents.keys().filter(key => key.0 == from).map(key => key.1)
  reply = @desk.copy_budget(from, to)
  if from == to {
    expect reply.status() == 400
  } else if ids.is_empty() {
    expect refusal(reply) == "422 nothing_to_copy"
  } else if @closed.has(to) {
    expect refusal(reply) == "409 month_closed"
  } else if ids.any(id => @cents[(copy from, id)] > 0 and now_in(activated, id).size > 1) {
    expect refusal(reply) == "422 category_not_live"
  } else {
    expect reply.status() == 204
    @cents.retain((key, _) => key.0 != to)
    for id in ids {
      cents = @cents[(copy from, id)]
      for heir in now_in(activated, id) { @cents.get_or_insert((copy to, heir), 0) += cents }
    }
  }
}

// Sends some answers, whether or not they were asked for, and keeps those that should be accepted.
fn Hotel.answer(edit self, edit rng: Rng, change: Change) {
  path = "/changes/{change.id}"
  if change.targets.size == 1 {
    approver = pick(edit rng, people)
    fits = change.sources.any(id => @rules.get(id)?.approver == approver)
    expect @desk.put("{path}/approver", chosen(approver)).status() == if fits { 204 } else { 422 }
    if fits { @approvers[change.id] = approver }
    return
  }

  (key, part) = (pick(edit rng, keys), pick(edit rng, change.targets))
  if rng.below(2) == 0 {
    fits = @codes.get(key) is some(code) and code.is_active and change.sources.has(code.category_id)
    expect @desk.put("{path}/codes/{key}", placed_in(part)).status() == if fits { 204 } else { 404 }
    if fits {
      @code_answers[(change.id, key)] = Answer { name: @codes[key].name, part }
    }
  } else {
    fits = @suppliers.get(key) is some(supplier) and change.sources.has(supplier.category_id)
    expect @desk.put("{path}/suppliers/{key}", placed_in(part)).status()
      == if fits { 204 } else { 404 }
    if fits {
      @supplier_answers[(change.id, key)] = Answer { name: @suppliers[key].name, part }
    }
  }

  if rng.below(2) == 0 { @answer_budget(edit rng, change) }
}

// They may be empty.
fn some_shares(edit rng: Rng, change: Change) -> List<(Int, Int)> {
  change.targets.map(id => (id, rng.below(3))).filter(pair => pair.1 > 0)
}

fn Hotel.answer_budget(edit self, edit rng: Rng, change: Change) {
  general = if rng.below(3) > 0 { some_shares(edit rng, change) } else { [] }
  month_shares = months
    .filter(_ => rng.below(3) == 0)
    .map(month => shares_for(month, some_shares(edit rng, change)))
    .filter(own => not own.shares.is_empty())
  if general.is_empty() and month_shares.is_empty() { return }

  body = if month_shares.is_empty() {
    shared_by(general.reversed())
  } else {
    by_month(
      month_shares.map(own => shares_for(own.month, own.shares.reversed())),
      general.reversed(),
    )
  }

  fits = month_shares.all(own => not @closed.has(own.month))
  expect @desk.put("/changes/{change.id}/budget", body).status() == if fits { 204 } else { 409 }
  if not fits { return }
  if general.is_empty() { _ = @shares.swap_remove(change.id) } else { @shares[change.id] = general }

  @month_shares.retain((key, _) => key.0 != change.id)
  for own in month_shares { @month_shares[(change.id, own.month)] = own.shares }
}

data Group {
  hotels: List<Hotel>,
  live: List<Int>,
  drafts: List<Change> = [],
  activated: List<Change> = [],
  last_id: Int,
}

// The last month is left open.
fn Group.close_a_month(edit self) {
  month = months[min(@hotels[0].closed.size, months.size - 2)]
  expect close(month).status() == 204
  for edit hotel in @hotels { hotel.closed.add(month) }
}

fn Group.propose(edit self, edit rng: Rng) {
  var free = @live.filter(id => not @drafts.any(change => change.sources.has(id)))
  if free.is_empty() { return }
  rng.shuffle(edit free)
  is_merge = free.size > 1 and rng.below(2) == 0
  sources = copy free.first_items(if is_merge { 2 } else { 1 })
  targets: List<Int> = if is_merge { [@last_id + 1] } else { [@last_id + 1, @last_id + 2] }
  @last_id += targets.size
  names = targets.map(id => "c{id}")
  reply = if is_merge { merge(sources, names[0]) } else { split(sources[0], names) }
  @drafts.push(Change { id: reply.int_at("id"), sources, targets })
}

fn Group.try_to_activate(edit self, change: Change) {
  is_ready = @hotels.all(hotel => hotel.questions(change).is_empty())
  expect group().get("/changes/{change.id}/questions").json_at("is_ready") == "{is_ready}"
  expect activate(change.id).status() == if is_ready { 200 } else { 409 }
  if not is_ready { return }
  for edit hotel in @hotels { _ = hotel.repair(change) }
  @live = @live.filter(id => not change.sources.has(id)) + change.targets
  @activated.push(change)
  @drafts.retain(other => other.id != change.id)
}

fn Group.step(edit self, edit rng: Rng) {
  if rng.below(80) == 0 { @close_a_month() }
  if @drafts.size < 3 { @propose(edit rng) }
  change = pick(edit rng, @drafts)
  at = rng.below(@hotels.size)
  if rng.below(8) == 0 {
    @hotels[at].copy_month(pick(edit rng, months), pick(edit rng, months), @activated)
  }

  match rng.below(30) {
    0..=13 => @hotels[at].edit_books(edit rng, pick(edit rng, change.sources), change.targets)
    14..=15 => @hotels[at].edit_books(edit rng, pick(edit rng, @live), [])
    16..=25 => @hotels[at].answer(edit rng, change)
    26..=28 => @try_to_activate(change)
    else => {
      expect group().delete("/changes/{change.id}").status() == 204
      @drafts.retain(other => other.id != change.id)
    }
  }
}

// ## Comparing

fn Group.rows(self) -> List<Text> {
  var rows = @live.map(id => "live {id}")
  for hotel in @hotels {
    id = hotel.desk.id
    rows += hotel.codes.map(
      (key, code) => "code {id} {key} {code.name} {code.category_id} {code.is_active}"
    )
    rows += hotel.suppliers.map((key, supplier) => "supplier {id} {key} {supplier.category_id}")
    rows += hotel.cents.map((key, cents) => "line {id} {key.0} {key.1} {euros(cents)}")
    rows += hotel.rules.map((key, rule) => "rule {id} {key} {rule.threshold}.00 {rule.approver}")
  }

  rows.sorted()
}

fn stored_rows() -> List<Text> {
  rows = test_db.rows("""
    select 'live ' || id from category where status = 'live'
    union all select concat_ws(' ', 'code', hotel_id, code, name, category_id, is_active::text) from local_code
    union all select concat_ws(' ', 'supplier', hotel_id, supplier, category_id) from supplier_default
    union all select concat_ws(' ', 'line', hotel_id, month, category_id, amount) from budget_line
    union all select concat_ws(' ', 'line', hotel_id, month, category_id, amount) from closed_line
    union all select concat_ws(' ', 'rule', hotel_id, category_id, threshold, approver) from approval_rule
    """)
  rows.map(row => "{row[0] else "null"}").sorted()
}

// Returns what the server asks of this hotel, for each draft.
fn asked_of(desk: Desk) -> List<List<Text>> {
  listed = json.parse(desk.get("/questions").body)
  listed.at("items").items().map(item => {
    item.at("questions").items().map(question => {
      about = question.at("about").text()
      if about == "budget" { return "budget {question.at("months").json()}" }
      if question.at("key").opt_text() is some(key) { "{about} {key}" } else { "{about}" }
    })
  })
}

fn Group.check_month(self, hotel: Hotel, month: Str) {
  shown = hotel.desk.get("/budget/{month}")
  expect shown.json_at("is_closed") == "{hotel.closed.has(month)}"
  ids = hotel.cents.keys().filter(key => key.0 == month).map(key => key.1).sorted()
  expect shown.int_at("lines.size") == ids.size
  for at, id in ids {
    expect shown.json_at("lines.{at}.now_in") == json.encode(now_in(@activated, id))
  }
}

fn Group.new() -> Group {
  Group {
    hotels: [Hotel { desk: open_hotel("Faro") }, Hotel { desk: open_hotel("Porto") }],
    live: List.filled_by(4, at => add_category("c{at + 1}")),
    last_id: 4,
  }
}

pub fn play(seed: Int, steps: Int) {
  var rng = random.new(seed), model = Group.new()
  for done in 1..=steps {
    model.step(edit rng)
    expect stored_rows() == model.rows()
    if done % 10 == 0 {
      for hotel in model.hotels {
        expect asked_of(hotel.desk) == model.drafts.map(change => hotel.questions(change))
      }
    }
  }

  for hotel in model.hotels {
    for month in months { model.check_month(hotel, month) }
  }
}

// `play` seldom gets far from a closed month's categories. This closes two months at the start, and
// copies them again before each change.
pub fn copy_through_changes(seed: Int, changes: Int) {
  var rng = random.new(seed), model = Group.new()
  for month in months[..2] {
    for edit hotel in model.hotels {
      for id in model.live {
        cents = pick(edit rng, [none, some(0), some(0), some(1), some(99_999)]) else continue
        hotel.desk.set_budget(month, id, euros(cents))
        hotel.cents[(month, id)] = cents
      }
    }

    model.close_a_month()
  }

  for _ in 0..changes {
    model.propose(edit rng)
    change = copy model.drafts[0]
    for edit hotel in model.hotels {
      for month in months[..2] { hotel.copy_month(month, months[2], model.activated) }
      shares = change.targets.map(id => (id, 1))
      hotel.desk.answer("{change.id}/budget", shared_by(shares))
      hotel.shares[change.id] = shares
    }

    expect stored_rows() == model.rows()
    model.try_to_activate(change)
  }
}
