// Compares the whole server with a plain model, which keeps one status for each hour. The model is
// written from SPEC.md and NOTES.md, and calls nothing of the server's.
import json
import random
import time
import server/scenarios { Reply }
import ./fleet { Person, add_driver, add_staff, recording, replacing, with_server }

with scenarios

// Hours are counted from the start of the first day in Chicago. The clocks go back on the second.
const dates: [Str; 3] = ["2025-11-01", "2025-11-02", "2025-11-03"]
const midnights: [Int; 4] = [0, 24, 49, 73]
const statuses: [Str; 3] = ["off_duty", "driving", "yard_move"]

fn time_of(hour: Int) -> Text {
  time.format((time.parse("2025-11-01T05:00:00Z") else panic("that's a time")) + 1h * hour)
}

data Edit { id: Int, start: Int, end: Int, status: Text, state: Text = "pending" }

data Model {
  hours: List<Text> = List.filled(73, "off_duty"),
  states: List<Text> = List.filled(3, "uncertified"),
  edits: List<Edit> = [],
}

fn Model.uncertify(edit self, hour: Int) {
  for day in 0..3 {
    if midnights[day] <= hour < midnights[day + 1] and @states[day] == "certified" {
      @states[day] = "reopened"
    }
  }
}

fn Model.mark_stale(edit self, hour: Int) {
  for edit other in @edits {
    if other.state == "pending" and other.start <= hour < other.end { other.state = "stale" }
  }
}

fn Model.set_hour(edit self, hour: Int, status: Str) {
  @hours[hour] = status
  @uncertify(hour)
  @mark_stale(hour)
}

fn Model.body_of(self, day: Int) -> Text {
  (start, end) = (midnights[day], midnights[day + 1])
  recording(
    List.filled_by(end - start, i => (time_of(start + i), copy @hours[start + i])),
    time_of(end),
  )
}

fn version_of(driver: Person, day: Int) -> Int {
  driver.client.get("/days/{dates[day]}").int_at("version")
}

fn Model.propose(edit self, staff: Person, driver: Person, start: Int, end: Int, status: Str) {
  body = json.object()
    .put("driver_id", driver.id)
    .object("span", json.object().put("start", time_of(start)).put("end", time_of(end)))
    .put("status", status)
    .put("reason", "a fuel receipt")
  reply = staff.client.post("/proposals", body.finish())
  changed = List.filled_by(end - start, i => start + i).filter(hour => @hours[hour] != status)
  expect reply.status() == if changed.is_empty() { 409 } else { 201 }
  if changed.last() is some(last) {
    @edits.push(Edit { id: reply.int_at("id"), start: changed[0], end: last + 1, status })
  }
}

fn Model.answer(edit self, driver: Person, at: Int, accepts: Bool) {
  chosen = copy @edits[at]
  reply = driver.answer(chosen.id, if accepts { "accept" } else { "reject" })
  expect reply.status() == if chosen.state == "pending" { 200 } else { 409 }
  if chosen.state != "pending" { return }

  @edits[at].state = if accepts { "accepted" } else { "rejected" }
  if accepts {
    for hour in chosen.start..chosen.end { @set_hour(hour, chosen.status) }
  }
}

fn Model.correct(edit self, driver: Person, day: Int, hour: Int, status: Str) {
  if @hours[hour] != status { @set_hour(hour, status) }
  body = replacing(version_of(driver, day), @body_of(day))
  expect driver.client.put("/days/{dates[day]}", body).status() == 200
}

fn Model.certify(edit self, driver: Person, day: Int) {
  body = json.object().put("version", version_of(driver, day)).finish()
  expect driver.client.post("/days/{dates[day]}/certify", body).status() == 200
  @states[day] = "certified"
}

// Reads a list of days back into hours, and fails at a gap or an overlap.
fn hours_in(days: Reply) -> List<Text> {
  var hours = List<Text>()
  for day in json.parse(days.body).at("items").items() {
    for period in day.at("periods").items() {
      expect period.at("start").text() == time_of(hours.size)
      while time_of(hours.size) < period.at("end").text() { hours.push(period.at("status").text()) }
      expect period.at("end").text() == time_of(hours.size)
    }
  }

  hours
}

test "the server agrees with the model" {
  set_time_limit(5m)
  var rng = random.new(each(1, 2, 3, 4))
  with_server(() => {
    (ann, sam) = (add_driver("ann"), add_staff("sam"))
    var model = Model {}
    for day in 0..3 {
      expect ann.client.put("/days/{dates[day]}", model.body_of(day)).status() == 200
    }

    for _ in 0..90 {
      (day, status) = (rng.below(3), statuses[rng.below(3)])

      // This is near a midnight, where most mistakes would be.
      hour = if rng.below(2) == 0 {
        midnights[day] + rng.below(3)
      } else {
        midnights[day + 1] - 1 - rng.below(3)
      }

      match rng.below(10) {
        0..=2 => model.propose(sam, ann, hour, min(hour + 1 + rng.below(4), 73), status)
        3 => model.propose(sam, ann, hour, hour + 1 + rng.below(73 - hour), status)
        4..=6 => if not model.edits.is_empty() {
          recent = model.edits.size - 1 - rng.below(min(model.edits.size, 4))
          model.answer(ann, recent, rng.below(4) > 0)
        }
        7 => model.correct(ann, day, hour, status)
        else => model.certify(ann, day)
      }

      expect hours_in(sam.client.get("/days")) == model.hours
      expect sam.listed("/days", "state") == model.states
      expect sam.listed("/proposals?limit=100", "state") == model.edits.map(each => copy each.state)
    }

    for state in ["accepted", "stale"] { expect model.edits.any(each => each.state == state) }
  })
}
