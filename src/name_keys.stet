// Brings the names' stored keys into line with `names.key`, which Postgres can't work out.
import sql { Row }
import server/db { Tx }
import ./access
import ./names
import ./write_lock

// This has no caller to check and doesn't join the queue, so only main may use it, before it
// serves.
pub fn refresh() {
  (categories, hotels, accounts) = access.tables_with_name_keys()
  refresh_table(categories)
  refresh_table(hotels)
  refresh_table(accounts)
}

data Keyed is Row { id: Int, name: Text, name_key: Text }

fn refresh_table<T: sql.Named>(rows: sql.Writable<T, sql.Everyone>) {
  for row in db.all<Keyed>("select id, name, name_key from {rows} order by id") {
    key = names.key(row.name)
    if key != row.name_key {
      db.transaction(tx => replace_key(edit tx, rows, row.id, key))
    }
  }
}

// A row that comes to share its key is marked as a twin, which the unique indexes leave out. The
// other row is still in them.
fn replace_key<T: sql.Named>(edit tx: Tx, rows: sql.Writable<T, sql.Everyone>, id: Int, key: Str) {
  lock_at_startup(edit tx)
  holder = tx.one<Int>(
    "select id from {rows} where name_key = {key} and not is_twin and id <> {id} limit 1"
  )
  tx.execute("update {rows} set name_key = {key}, is_twin = {holder is not none} where id = {id}")
}

// Other instances may be serving already. The claims in main.stet know these writes by this call.
fn lock_at_startup(edit tx: Tx) { write_lock.acquire(edit tx) }
