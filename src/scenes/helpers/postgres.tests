// Reading and changing a scene's database directly, without going through the server.
import sql
import server/db
import server/test_db

// Returns a query's one column, with "; " between its rows.
pub fn stored(query: Sql) -> Text {
  test_db.rows(query).map(row => row[0] else "null").join("; ")
}

pub fn stored_codes() -> Text {
  stored("select concat_ws(' ', hotel_id, code, category_id) from local_code order by 1")
}

pub fn stored_suppliers() -> Text {
  stored("select concat_ws(' ', hotel_id, supplier, category_id) from supplier_default order by 1")
}

pub fn stored_budget() -> Text {
  stored("""
    select concat_ws(' ', hotel_id, month, category_id, amount)
    from (select * from budget_line union all select * from closed_line) line order by 1
    """)
}

pub fn stored_rules() -> Text {
  stored(
    "select concat_ws(' ', hotel_id, category_id, threshold, approver) from approval_rule order by 1"
  )
}

pub fn live_ids() -> Text {
  stored("select id from category where status = 'live' order by id")
}

pub fn all_books() -> List<Text> {
  [live_ids(), stored_codes(), stored_suppliers(), stored_budget(), stored_rules()]
}

pub fn send_to_database(statement: Sql) {
  with db.Pool = db.new_pool(), db.Db = test_db.of_scene() {
    _ = db.execute(db.unchecked(statement))
  }
}
