// These tests run the real server beside an empty database, on a simulated network and clock.
import keys { FakeKeys }
import server/db { Schema }
import server/scenarios { anonymous }
import server/test_db
import ./client { admin_token, group, named, refusal }

with scenarios

// The test database accepts any client, so its password is empty.
with Keys, KeyChecks =
  FakeKeys.with_keys([("DATABASE_URL", "".bytes), ("ADMIN_TOKEN", admin_token.bytes)])

fn with_server(scene: fn()) { test_db.run(main, database.Migrations.steps, scene) }

// ## The group's lists

test "no two live categories have the same name" {
  with_server(() => {
    expect anonymous().post("/categories", named("Manutenção")).status() == 401
    expect group().post("/categories", named("Manutenção")).text_at("status") == "live"
    expect refusal(group().post("/categories", named("MANUTENÇÃO"))) == "409 name_taken"
    expect group().post("/categories", named(" ")).status() == 400
  })
}
