// Starts the real server beside a database, for the tests in scenes/, which has a file for each
// subject.
import sql
import server/db { Schema }
import server/test_db

pub fn with_server(scene: fn()) { test_db.run(main, database.Migrations.steps, scene) }

// Starts the server on a database that has only the first release's migrations, and these rows.
pub fn with_old_rows(rows: Sql, scene: fn()) {
  test_db.run(main, database.Migrations.steps[..10], inserts: [rows], scene)
}
