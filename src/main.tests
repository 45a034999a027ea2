// Runs the real server beside a database, on a simulated network and clock. The tests of each
// subject are in scenes/, and the one here takes them all together.
import sql
import server/db { Schema }
import server/test_db
import ./field_day

with main

pub fn with_server(scene: fn()) { test_db.run(main, database.Migrations.steps, scene) }

// The database starts with just these migrations and rows, and the server runs the rest.
pub fn with_old_database(migrations: [db.Step], inserts: [Sql], autostart: Bool, scene: fn()) {
  test_db.run(main, migrations, autostart, inserts: inserts, scene)
}

test "crews who do as they're told keep every leak isolated, and the outage is as reported" {
  set_time_limit(5m)
  with_server(() => {
    with db.Pool = db.new_pool(), db.Db = test_db.of_scene() {
      field_day.play(u64(each(0..80)), steps: 70)
    }
  })
}
