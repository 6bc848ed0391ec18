// What the tests in scenes/ share. They run the real server beside an empty database, on a
// simulated network and clock. clients.tests has the requests that they send.
import keys { FakeKeys }
import sql
import server/db { Schema }
import server/scenarios
import server/test_db
import ./clients { admin_token, stock_shelves }

with scenarios

// The test database accepts any client, so its password is empty.
with Keys, KeyChecks =
  FakeKeys.with_keys([("DATABASE_URL", "".bytes), ("ADMIN_TOKEN", admin_token.bytes)])

pub fn with_server(scene: fn()) {
  test_db.run(main, database.Migrations.steps, () => {
    stock_shelves()
    scene()
  })
}

// Whether the database commits a write that no route would send.
pub fn database_accepts(statement: sql.Statement) -> Bool {
  with db.Pool = db.new_pool(), db.Db = test_db.of_scene() {
    db.transaction(tx => tx.execute(statement)) catch e {
      expect e.cause is :constraint(_) | :duplicate(_) | :rejected
      return false
    }
  }

  true
}

// Packs every order without asking the server, and then puts them back.
pub fn database_packs() -> Bool {
  database_accepts("update orders set status = 'packed'")
    and database_accepts("update orders set status = 'picking'")
}
