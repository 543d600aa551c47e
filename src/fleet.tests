// What the scenes share. They run the real server beside an empty database, on a simulated network,
// and their clock starts on 2027-03-01 just after 09:00 UTC.
import json { Json }
import sql
import time
import zone
import server/db { Schema }
import server/scenarios { Reply, TestClient, anonymous, as_user }
import server/test_db
import ./database
import ./main

// ## The server and its database

pub fn with_server(scene: fn()) { with_settings([], scene) }

pub fn with_settings(extra: [Str], autostart: Bool = true, scene: fn()) {
  test_db.run(main.main, database.Migrations.steps, autostart, admin_settings + extra, scene)
}

// Starts the server on what an older build left: its first `step_count` migrations, and these rows.
pub fn with_old_database(step_count: Int, inserts: [Sql], scene: fn()) {
  steps = database.Migrations.steps[..step_count]
  test_db.run(main.main, steps, settings: admin_settings, inserts: inserts, scene)
}

const admin_settings: [Str; 2] = ["ADMIN_NAME=admin", "ADMIN_PASSWORD=the password of admin"]

// Goes around the server, straight to its database. Returns how many rows were changed.
pub fn run_sql(statement: sql.Statement) -> Int {
  with db.Pool = db.new_pool(), db.Db = test_db.of_scene() { db.execute(statement) }
}

// ## People

pub fn password_of(name: Str) -> Text { "the password of {name}" }

pub fn try_login(name: Str, password: Str) -> Reply {
  anonymous().post("/login", json.object().put("name", name).put("password", password).finish())
}

pub fn try_join(code: Str, password: Str) -> Reply {
  anonymous().post("/join", json.object().put("code", code).put("password", password).finish())
}

pub data Person { id: Text, client: TestClient }

// Returns someone who already has an account, in a new session.
fn sign_in(name: Str) -> Person {
  reply = try_login(name, password_of(name))
  Person { id: reply.text_at("id"), client: as_user(name).with_login(reply) }
}

pub fn log_in(name: Str) -> TestClient { sign_in(name).client }

// The admin whom the server is started with.
pub fn first_admin() -> Person { sign_in("admin") }

// The same person, sending this Idempotency-Key with every request.
pub fn Person.with_key(self, key: Str) -> Person {
  Person { ..self, client: @client.with_header("idempotency-key", key) }
}

pub const chicago: Str = "America/Chicago"

// With a `time_zone` this invites a driver, and otherwise staff.
pub fn Person.invite(self, name: Str, time_zone: Str? = none, again: Bool? = none) -> Reply {
  var body = json.object().put("name", name)
  if time_zone is some(home) { body = body.put("time_zone", home) }
  if again is some(asked) { body = body.put("again", asked) }
  @client.post(if time_zone is none { "/staff" } else { "/drivers" }, body.finish())
}

pub fn join(name: Str, invitation: Reply) -> Person {
  expect try_join(invitation.text_at("code"), password_of(name)).status() == 204
  Person { id: invitation.text_at("id"), client: log_in(name) }
}

// These two spell out `again`, since the access test only tries the fields that it has seen sent.
pub fn add_driver(name: Str, time_zone: Str = chicago) -> Person {
  join(name, first_admin().invite(name, time_zone, again: false))
}

pub fn add_staff(name: Str) -> Person { join(name, first_admin().invite(name, again: false)) }

// This restarts the server, which is the only way to add another.
pub fn add_admin(name: Str) -> Person {
  restart_with_admin(name, password_of(name))
  sign_in(name)
}

pub fn restart_with_admin(name: Str, password: Str) {
  scenarios.kill()
  scenarios.start(["ADMIN_NAME={name}", "ADMIN_PASSWORD={password}"])
}

// `action` is "disable" or "enable".
pub fn Person.try_manage(self, action: Str, other: Person, password: Str) -> Reply {
  @client.post("/accounts/{other.id}/{action}", json.object().put("password", password).finish())
}

pub fn Person.manage(self, action: Str, other: Person) {
  expect @try_manage(action, other, password_of(@client.name)).status() == 204
}

// ## Replies

// The status, and the code of a refusal that has one, such as "201" or "409 taken".
pub fn outcome(reply: Reply) -> Text {
  code = if reply.status() < 400 { none } else { json.parse(reply.body).at("code").opt_text() }
  if code is some(name) { "{reply.status()} {name}" } else { "{reply.status()}" }
}

// One field of each item in a list.
pub fn Person.listed(self, path: Str, field: Str) -> List<Text> {
  reply = @client.get(path)
  List.filled_by(reply.int_at("items.size"), at => reply.text_at("items.{at}.{field}"))
}

// The items on every page of a list.
pub fn Person.all_pages<T: Json + Owned>(self, path: Str, query: Str) -> List<T> {
  var items = List<T>(), after = ""
  loop {
    page = json.parse(@client.get("{path}?{query}&after={after}").body)
    items.append(page.at("items").decode<List<T>>())
    after = page.at("next").opt_text() else return items
  }
}

pub fn moment(text: Str) -> Moment { time.parse(text) else panic("not a time") }

// A list of periods in a reply, as each one's start in Chicago and its status.
pub fn periods_at(reply: Reply, path: Str) -> Text {
  List
    .filled_by(reply.int_at("{path}.size"), at => {
      start = moment(reply.text_at("{path}.{at}.start"))
      "{zone.format("%H:%M", start - 6h)} {reply.text_at("{path}.{at}.status")}"
    })
    .join(", ")
}

// ## Days

// The body that records a day. Each entry is when a period starts, and its status.
pub fn recording(entries: [(Text, Text)], end: Str) -> Text {
  periods = List.filled_by(entries.size, at => {
    until = entries.get(at + 1)?.0 else end
    json.object()
      .put("start", entries[at].0)
      .put("end", until)
      .put("status", entries[at].1)
      .finish()
  })

  "\{\"periods\":[{periods.join(",")}]\}"
}

// The body that gives one status to all of a winter's day in Chicago.
pub fn whole_day(date: Str, status: Str) -> Text {
  start = moment("{date}T00:00:00-06:00")
  recording([(time.format(start), status)], time.format(start + 24h))
}

// Adds the version that a correction replaces to the body of a recording.
pub fn replacing(version: Int, body: Str) -> Text { "\{\"version\":{version},{body[1..]}" }

// The date has to be in winter.
pub fn Person.try_record_off_duty(self, date: Str) -> Reply {
  @client.put("/days/{date}", whole_day(date, "off_duty"))
}

pub fn Person.record_off_duty(self, date: Str) { expect @try_record_off_duty(date).status() == 200 }

pub fn Person.try_certify(self, date: Str, version: Int) -> Reply {
  @client.post("/days/{date}/certify", json.object().put("version", version).finish())
}

// ## Proposals

// The times are in RFC 3339.
pub fn Person.try_propose(self, driver: Person, start: Str, end: Str, status: Str) -> Reply {
  body = json.object()
    .put("driver_id", driver.id)
    .object("span", json.object().put("start", start).put("end", end))
    .put("status", status)
    .put("reason", "the gate log for {driver.client.name}")
  @client.post("/proposals", body.finish())
}

// Returns the new proposal's id.
pub fn Person.propose(self, driver: Person, start: Str, end: Str, status: Str) -> Int {
  @try_propose(driver, start, end, status).int_at("id")
}

pub fn Person.answer(self, id: Int, answer: Str) -> Reply {
  @client.post("/proposals/{id}/{answer}", "")
}

pub fn Person.accept(self, id: Int) { expect @answer(id, "accept").text_at("state") == "accepted" }

pub data Change is Json { span: Times, status: Text, only: Text? = none }
pub data Times is Json { start: Text, end: Text }

pub fn Person.try_propose_changes(self, driver: Person, changes: [Change]) -> Reply {
  body = json.object()
    .put("driver_id", driver.id)
    .put("changes", changes)
    .put("reason", "the gate log for {driver.client.name}")
  @client.post("/proposals", body.finish())
}

pub fn Person.propose_changes(self, driver: Person, changes: [Change]) -> Int {
  @try_propose_changes(driver, changes).int_at("id")
}

pub fn Person.try_amend(self, id: Int, changes: [Change], reason: Str = "a typing slip") -> Reply {
  body = json.object().put("changes", changes).put("reason", reason)
  @client.post("/proposals/{id}/amend", body.finish())
}

// Returns the amended proposal's id.
pub fn Person.amend(self, id: Int, changes: [Change]) -> Int {
  @try_amend(id, changes).int_at("id")
}

// ## A log in Chicago in February 2027, whose days are given by number

// A time such as "27T08:00".
pub fn feb(time: Str) -> Text { "2027-02-{time}:00-06:00" }

// Off duty until 08:00, on duty until 09:00, driving until 17:00, and then off duty again.
pub fn usual_entries(day: Int) -> List<(Text, Text)> {
  [
    (feb("{day}T00:00"), "off_duty"),
    (feb("{day}T08:00"), "on_duty"),
    (feb("{day}T09:00"), "driving"),
    (feb("{day}T17:00"), "off_duty"),
  ]
}

pub fn usual_day(day: Int) -> Text { recording(usual_entries(day), feb("{day + 1}T00:00")) }

pub const usual_periods: Str = "00:00 off_duty, 08:00 on_duty, 09:00 driving, 17:00 off_duty"

pub fn Person.record(self, day: Int) {
  expect @client.put("/days/2027-02-{day}", usual_day(day)).status() == 200
}

pub fn Person.day(self, day: Int) -> Reply { @client.get("/days/2027-02-{day}") }

pub fn Person.certify(self, day: Int) {
  version = @day(day).int_at("version")
  expect @try_certify("2027-02-{day}", version).text_at("state") == "certified"
}

// A driver who has certified the usual day on each of `days`, and one of the staff.
pub fn certified_february(days: [Int] = [20, 21, 22, 23]) -> (Person, Person) {
  ann = add_driver("ann")
  for day in days {
    ann.record(day)
    ann.certify(day)
  }

  (ann, add_staff("sam"))
}
