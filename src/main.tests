// Starts the real server beside a database, on a simulated network and clock, for the tests in
// scenes/. Each begins on 2027-03-01, unless its set-up says otherwise.
import keys { FakeKeys }
import sql
import server/db { Schema }
import server/test_db

pub const admin_token: Str = "the admin's token for tests"

// The test database accepts any client, so its password is empty.
pub fn fake_keys() -> FakeKeys {
  FakeKeys.with_keys([("DATABASE_URL", "".bytes), ("ADMIN_TOKEN", admin_token.bytes)])
}

pub fn with_server(scene: fn()) { test_db.run(main, database.Migrations.steps, scene) }

// Some of the steps in database.stet. A step's name is private, but its place never changes.
pub table Migration                | place: Size {
  void_is_final                    | 18
  checked_in_only_follows_its_term | 25
  add_claim_redated_to             | 30
  add_claim_fell_overdue_on        | 41
}

// The database has had the steps before that one, and has these rows. The server runs the rest.
pub fn with_old_database(before: Migration, rows: Sql, scene: fn()) {
  test_db.run(main, database.Migrations.steps[..before.place], inserts: [rows], scene)
}
