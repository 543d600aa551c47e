// What the scenes share. They run the real server beside an empty database, on a simulated network,
// and their clock starts on 2027-03-01 just after 09:00 UTC.
import json
import server/db { Schema }
import server/scenarios { Reply, TestClient, anonymous, as_user }
import server/test_db
import ./database
import ./main

pub fn with_server(scene: fn()) {
  settings: [Str] = ["ADMIN_NAME=admin", "ADMIN_PASSWORD={password_of("admin")}"]
  test_db.run(main.main, database.Migrations.steps, settings: settings, scene)
}

pub fn password_of(name: Str) -> Text { "the password of {name}" }

pub fn try_login(name: Str, password: Str) -> Reply {
  anonymous().post("/login", json.object().put("name", name).put("password", password).finish())
}

pub fn log_in(name: Str) -> TestClient {
  as_user(name).with_login(try_login(name, password_of(name)))
}

pub fn try_join(code: Str, password: Str) -> Reply {
  anonymous().post("/join", json.object().put("code", code).put("password", password).finish())
}

pub data Person { id: Text, client: TestClient }

fn join(name: Str, invitation: Reply) -> Person {
  expect try_join(invitation.text_at("code"), password_of(name)).status() == 204
  Person { id: invitation.text_at("id"), client: log_in(name) }
}

pub fn driver_invitation(name: Str, time_zone: Str = "America/Chicago") -> Reply {
  body = json.object().put("name", name).put("time_zone", time_zone).finish()
  log_in("admin").post("/drivers", body)
}

pub fn staff_invitation(name: Str) -> Reply {
  log_in("admin").post("/staff", json.object().put("name", name).finish())
}

pub fn add_driver(name: Str, time_zone: Str = "America/Chicago") -> Person {
  join(name, driver_invitation(name, time_zone))
}

pub fn add_staff(name: Str) -> Person { join(name, staff_invitation(name)) }
