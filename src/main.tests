// Starts the real server beside a database, on a simulated network and clock. The tests that do so
// are in scenes/, with a file for each subject.
import sql
import server/test_db

pub fn with_server(scene: fn()) { test_db.run(main, database.Migrations.steps, scene) }

// Starts the server on a database that has these rows, and has had only the first few migrations if
// `step_count` is given. The server runs the rest.
pub fn with_saved_rows(rows: Sql, step_count: Int = database.Migrations.steps.size, scene: fn()) {
  test_db.run(main, database.Migrations.steps[..step_count], inserts: [rows], scene)
}
