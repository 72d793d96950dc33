// The group's shared list of expense categories.
import error
import json { Json }
import sql { Row }
import server/db { Page, Tx }
import server/http { Created, SignedIn }
import server/row
import server/verbs { Verbs }
import ./access { GroupController, Identity }
import ./core/budget { NowIn }
import ./names { Name }
import ./paging { Paging }
import ./writes

pub fn add_routes(edit router: http.Router<Identity>) {
  router.read("GET /categories", list_categories)
  writes.add(edit router, "POST /categories", add_category)
}

// A category is proposed while the change that makes it is a draft, and retired once a change has
// replaced it.
pub type Status = proposed | live | retired
pub Status is Json
pub Status is Row

// `made_by` and `replaced_by` are changes, which may still be drafts.
data Category is Json, Row { id: Int, name: Text, status: Status, made_by: Int?, replaced_by: Int? }

data Filter is http.Query { status: Status = :live }

fn list_categories(_: SignedIn<Identity>, filter: Filter, paging: Paging) -> Page<Category> {
  db.page<Category>(access.categories().where("status = {filter.status}"), "id", paging.page())
}

data NewCategory is Json { name: Name }

fn add_category(group: GroupController, edit tx: Tx, new: NewCategory) -> Created<Category> {
  check_name_is_free(edit tx, new.name, leaving: [])
  Created(row.required(tx.execute_one<Category>("""
    insert into {access.categories_to_edit(group)} (name, name_key, status)
    values ({new.name}, {names.key(new.name)}, 'live') returning *
    """)))
}

// A proposed category reserves its name, so that its change can always be activated. A change may
// reuse the name of a category that it replaces, which is one of those `leaving`.
pub fn check_name_is_free(edit tx: Tx, name: Str, leaving: [Int]) {
  holder = tx.one<Int>("""
    select id from {access.categories()}
    where name_key = {names.key(name)} and status <> 'retired' and id <> all({leaving}) limit 1
    """)
  if holder is some(id) {
    fail error.conflict("Category {id} has that name.", code: "name_taken")
  }
}

pub fn status_of(edit tx: Tx, id: Int) -> Status? {
  tx.one<Status>("select status from {access.categories()} where id = {id}")
}

// The database would refuse the row too, but without a reason that a client could act on.
pub fn check_live(edit tx: Tx, id: Int) {
  if status_of(edit tx, id) != :live { fail not_live(id) }
}

pub fn not_live(id: Int) -> error.Error {
  error.new(422, "There's no live category {id}.", code: "category_not_live")
}

data NowInRow is Row { id: Int, now_in: List<Int> }

// Returns the live categories that each of these has become, in ascending order. A live one is
// itself. Each source of a change becomes all of its targets, so this goes from change to change.
pub fn now_in(edit tx: Tx, ids: [Int]) -> NowIn {
  all = access.categories()
  rows = tx.all<NowInRow>("""
    with recursive reached (first_id, change_id) as (
      select replaced_by, replaced_by from {all} where id = any({ids}) and status = 'retired'
      union
      select reached.first_id, part.replaced_by from reached
      join {all} part on part.made_by = reached.change_id and part.status = 'retired'
    )
    select source.id, array_agg(part.id order by part.id) as now_in from {all} source
    join reached on reached.first_id = source.replaced_by
    join {all} part on part.made_by = reached.change_id and part.status = 'live'
    where source.id = any({ids}) group by source.id
    union all
    select id, array[id] from {all} where id = any({ids}) and status = 'live'
    """)
  Map.of(rows, found => (found.id, copy found.now_in))
}
