// Runs the real server beside an empty database, on a simulated network and clock. The tests that
// do so are in scenes/, with a file for each subject, and each of those says `with main`.
import keys { FakeKeys }
import sql
import server/db { Schema }
import server/scenarios
import server/test_db

with scenarios

pub const admin_token: Str = "the admin's token for tests"

// The test database accepts any client, so its password is empty.
with Keys, KeyChecks =
  FakeKeys.with_keys([("DATABASE_URL", "".bytes), ("ADMIN_TOKEN", admin_token.bytes)])

pub fn with_server(rows: [Sql] = [], scene: fn()) {
  test_db.run(main, database.Migrations.steps, inserts: rows, scene)
}
