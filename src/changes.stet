// Proposing a merge or a split. It replaces live categories with new ones, but not until it's
// activated.
import error
import format
import json { Json }
import sql { Row }
import server/db { Page, Tx }
import server/http { Created, SignedIn }
import server/row
import server/verbs { Verbs }
import ./access { GroupController, Identity }
import ./categories
import ./core/draft { Category, Plan }
import ./names { Name }
import ./paging { Paging }
import ./writes

pub fn add_routes(edit router: http.Router<Identity>) {
  writes.add(edit router, "POST /merges", propose_merge)
  writes.add(edit router, "POST /splits", propose_split)
  router.query("GET /changes", list_changes)
  router.query("GET /changes/:change_id", show_change)
  writes.add(edit router, "DELETE /changes/:change_id", cancel)
}

pub type Kind = merge | split
pub Kind is Row

pub type Status = draft | active
pub Status is Row

pub data Summary is Json, Row {
  id: Int,
  kind: Kind,
  status: Status,
  proposed_at: Moment,
  activated_at: Moment?,
}

pub data Change is Json { summary: format.Flat<Summary>, plan: format.Flat<Plan> }

pub fn find(edit tx: Tx, id: Int) -> Change {
  summary = error.found(tx.find<Summary>(access.changes(), id))
  all = access.categories()
  plan = Plan {
    sources: tx.all<Category>("select * from {all} where replaced_by = {id} order by id"),
    targets: tx.all<Category>("select * from {all} where made_by = {id} order by id"),
  }

  Change { summary: format.Flat(summary), plan: format.Flat(plan) }
}

// Returns the plan of a change that can still be answered, canceled or activated.
pub fn find_draft(edit tx: Tx, id: Int) -> Plan {
  change = find(edit tx, id)
  if change.summary.value.status != :draft {
    fail error.conflict("That change has already been activated.", code: "already_active")
  }

  change.plan.value
}

data Filter is http.Query { status: Status? = none }

fn list_changes(
  _: SignedIn<Identity>,
  edit tx: Tx,
  filter: Filter,
  paging: Paging,
) -> Page<Summary> {
  var rows = access.changes()
  if filter.status is some(status) { rows = rows.where("status = {status}") }
  tx.page<Summary>(rows, "id", paging.page())
}

fn show_change(_: SignedIn<Identity>, edit tx: Tx, change_id: Int) -> Change {
  find(edit tx, change_id)
}

type Several<T> = List<T> where 2 <= it.size <= 100, "must have 2 to 100 items"

data NewMerge is Json { category_ids: Several<Int>, into: Name }
data NewSplit is Json { category_id: Int, into: Several<Name> }

fn propose_merge(group: GroupController, edit tx: Tx, new: NewMerge) -> Created<Change> {
  Created(propose(group, edit tx, :merge, new.category_ids, [new.into]))
}

fn propose_split(group: GroupController, edit tx: Tx, new: NewSplit) -> Created<Change> {
  Created(propose(group, edit tx, :split, [new.category_id], new.into))
}

fn propose(
  group: GroupController,
  edit tx: Tx,
  kind: Kind,
  source_ids: [Int],
  target_names: [Name],
) -> Change {
  error.check(Set.of(source_ids).size == source_ids.size, "A category is listed twice.")
  error.check(
    Set.of(target_names.map(name => names.key(name))).size == target_names.size,
    "Two parts have the same name.",
  )
  for source_id in source_ids { check_free(edit tx, source_id) }
  for name in target_names {
    categories.check_name_is_free(edit tx, name, leaving: source_ids)
  }

  id = row.required(tx.execute_one<Int>("""
    insert into {access.changes_to_edit(group)} (kind, status, proposed_at)
    values ({kind}, 'draft', now()) returning id
    """))

  all = access.categories_to_edit(group)
  tx.execute("update {all} set replaced_by = {id} where id = any({source_ids})")
  for name in target_names {
    tx.execute("""
      insert into {all} (name, name_key, status, made_by)
      values ({name}, {names.key(name)}, 'proposed', {id})
      """)
  }

  find(edit tx, id)
}

// A category is in one change at most, so no two drafts touch the same rows.
fn check_free(edit tx: Tx, category_id: Int) {
  categories.check_live(edit tx, category_id)
  other = tx.one<Int?>("select replaced_by from {access.categories()} where id = {category_id}")
  if row.required(other) is some(change_id) {
    fail error.conflict(
      "Category {category_id} is already in change {change_id}.",
      code: "category_in_change",
    )
  }
}

// The foreign keys free its sources, and delete all that was only there for the draft.
fn cancel(group: GroupController, edit tx: Tx, change_id: Int) {
  _ = find_draft(edit tx, change_id)
  tx.must_change("delete from {access.changes_to_edit(group)} where id = {change_id}")
}
