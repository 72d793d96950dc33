// Reading and changing a scene's database directly, without going through the server.
import sql
import server/db
import server/test_db

// Returns a query's one column, with "; " between its rows.
pub fn stored(query: Sql) -> Text {
  test_db.rows(query).map(row => row[0] else "null").join("; ")
}

pub fn stored_codes() -> Text {
  stored("select concat_ws(' ', hotel_id, code, category_id) from local_code order by 1")
}

pub fn stored_suppliers() -> Text {
  stored("select concat_ws(' ', hotel_id, supplier, category_id) from supplier_default order by 1")
}

pub fn stored_budget() -> Text {
  stored("""
    select concat_ws(' ', hotel_id, month, category_id, amount)
    from (select * from budget_line union all select * from closed_line) line order by 1
    """)
}

pub fn stored_rules() -> Text {
  stored(
    "select concat_ws(' ', hotel_id, category_id, threshold, approver) from approval_rule order by 1"
  )
}

pub fn live_ids() -> Text {
  stored("select id from category where status = 'live' order by id")
}

pub fn all_books() -> List<Text> {
  [live_ids(), stored_codes(), stored_suppliers(), stored_budget(), stored_rules()]
}

pub fn send_to_database(statement: Sql) {
  with db.Pool = db.new_pool(), db.Db = test_db.of_scene() {
    _ = db.execute(db.unchecked(statement))
  }
}

// Stands in for a bug in saving, by a trigger that has this `body`. It's at hotel 2, which is the
// last that an activation reaches.
pub fn add_slip(table_name: Sql, body: Sql) {
  send_to_database("create function slip() returns trigger language plpgsql as {body}")
  send_to_database("""
    create trigger slip before insert on {table_name}
    for each row when (new.hotel_id = 2) execute function slip()
    """)
}

pub fn remove_slip() { send_to_database("drop function slip cascade") }
