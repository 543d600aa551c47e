// What the scenes share. They run the real server beside an empty database, on a simulated network,
// and their clock starts on 2027-03-01 just after 09:00 UTC.
import json
import server/db { Schema }
import server/scenarios { Reply, anonymous }
import server/test_db
import ./database
import ./main

pub fn with_server(scene: fn()) {
  settings: [Str] = ["ADMIN_NAME=admin", "ADMIN_PASSWORD={password_of("admin")}"]
  test_db.run(main.main, database.Migrations.steps, settings: settings, scene)
}

pub fn password_of(name: Str) -> Text { "the password of {name}" }

pub fn try_login(name: Str, password: Str) -> Reply {
  anonymous().post("/login", json.object().put("name", name).put("password", password).finish())
}
