import json
import server/scenarios
import ./fleet {
  Person, add_driver, certified_february, feb, periods_at, usual_day, usual_periods, with_server,
}

with scenarios

test "a proposal waits for the driver, and leaves the log as it was" {
  with_server(() => {
    (ann, sam) = certified_february()
    before = ann.client.get("/days").body
    id = sam.propose(ann, feb("21T23:00"), feb("22T01:00"), "on_duty")
    expect ann.client.get("/days").body == before

    for person in [ann, sam] {
      pending = person.client.get("/proposals?state=pending")
      expect pending.int_at("items.size") == 1 and pending.int_at("items.0.id") == id
      expect pending.text_at("items.0.proposed_by") == "sam"
      expect pending.text_at("items.0.first_day") == "2027-02-21"
      expect pending.text_at("items.0.last_day") == "2027-02-22"
    }

    bo = add_driver("bo")
    expect bo.listed("/proposals", "state").is_empty()
    expect sam.listed("/proposals?driver_id={bo.id}", "state").is_empty()
    expect ann.try_propose(ann, feb("21T09:00"), feb("21T10:00"), "yard_move").status() == 403
  })
}

test "a proposal is cut down to what it changes" {
  with_server(() => {
    (ann, sam) = certified_february()
    proposed = sam.try_propose(ann, feb("20T22:00"), feb("21T08:30"), "off_duty")
    expect proposed.text_at("span.start") == "2027-02-21T14:00:00.000Z"
    expect proposed.text_at("span.end") == "2027-02-21T14:30:00.000Z"
    expect proposed.text_at("first_day") == "2027-02-21"
  })
}

test "a proposal has to change days that are recorded" {
  with_server(() => {
    (ann, sam) = certified_february()
    ann.record(25)
    for (start, end) in [
      ("19T23:00", "20T01:00"),
      ("23T23:00", "24T00:01"),
      ("23T12:00", "25T12:00"),
    ] {
      expect sam.try_propose(ann, feb(start), feb(end), "on_duty").text_at("code") == "not_recorded"
    }

    expect sam.try_propose(ann, feb("21T10:00"), feb("21T11:00"), "driving").text_at("code")
      == "no_change"
    expect sam.try_propose(ann, feb("21T10:00"), feb("21T10:00"), "on_duty").status() == 400
    expect sam.try_propose(ann, feb("21T11:00"), feb("21T10:00"), "on_duty").status() == 400
    expect sam.try_propose(sam, feb("21T10:00"), feb("21T11:00"), "on_duty").status() == 404
  })
}

test "a reason has 1 to 500 characters" {
  with_server(() => {
    (ann, sam) = certified_february()
    cases: [(Text, Int)] = [
      ("", 400),
      ("  ", 400),
      ("é".repeat(501), 400),
      ("é".repeat(500), 201),
      ("x", 201),
    ]
    for (reason, status) in cases {
      body = json.object()
        .put("driver_id", ann.id)
        .object("span", json.object().put("start", feb("21T07:00")).put("end", feb("21T08:00")))
        .put("status", "on_duty")
        .put("reason", reason)
      expect sam.client.post("/proposals", body.finish()).status() == status
    }
  })
}

// This is why `NewProposal` and `Amendment` don't share their fields.
test "a body with several faults is refused for its first" {
  with_server(() => {
    sam = fleet.add_staff("sam")
    expect sam.client.post("/proposals", `{}`).text_at("field") == "driver_id"
    for path in ["/proposals", "/proposals/1/amend"] {
      expect sam.client.post(path, `{"reason":"","extra":1}`).text_at("field") == "reason"
    }
  })
}

test "a pending proposal shows each day that it affects, before and after" {
  with_server(() => {
    (ann, sam) = certified_february()
    id = sam.propose(ann, feb("21T16:00"), feb("22T01:00"), "on_duty")
    shown = ann.client.get("/proposals/{id}")
    expect shown.text_at("state") == "pending" and shown.int_at("days.size") == 2
    expect periods_at(shown, "replaces") == "16:00 driving, 17:00 off_duty"

    expect shown.text_at("days.0.date") == "2027-02-21"
    expect periods_at(shown, "days.0.before") == usual_periods
    expect periods_at(shown, "days.0.after")
      == "00:00 off_duty, 08:00 on_duty, 09:00 driving, 16:00 on_duty"

    expect shown.text_at("days.1.date") == "2027-02-22"
    expect periods_at(shown, "days.1.before") == usual_periods
    expect periods_at(shown, "days.1.after")
      == "00:00 on_duty, 01:00 off_duty, 08:00 on_duty, 09:00 driving, 17:00 off_duty"

    // Another driver's days aren't mixed in, and that driver can't look.
    bo = add_driver("bo")
    bo.record(21)
    expect sam.client.get("/proposals/{id}").body == shown.body
    expect bo.client.get("/proposals/{id}").status() == 404
  })
}

// Returns the days that accepting this edit reopens, and certifies them again.
fn reopened_by(driver: Person, staff: Person, start: Str, end: Str, status: Str) -> List<Int> {
  driver.accept(staff.propose(driver, feb(start), feb(end), status))
  days = staff.listed("/days?state=reopened", "date")
    .map(date => date[8..].to_int() else panic("not a date"))
  expect staff.listed("/days?state=certified", "date").size == 4 - days.size
  for day in days { driver.certify(day) }
  days
}

test "an accepted edit reopens exactly the days that it touches at the home terminal" {
  with_server(() => {
    (ann, sam) = certified_february()

    // It crosses midnight in UTC.
    expect reopened_by(ann, sam, "21T17:30", "21T19:00", "on_duty") == [21]
    expect reopened_by(ann, sam, "21T23:00", "22T00:00", "on_duty") == [21]
    expect reopened_by(ann, sam, "22T00:00", "22T01:00", "on_duty") == [22]
    expect reopened_by(ann, sam, "22T23:59", "23T00:01", "on_duty") == [22, 23]

    // The 20th doesn't change.
    expect reopened_by(ann, sam, "20T23:00", "21T08:30", "off_duty") == [21]
    expect reopened_by(ann, sam, "20T12:00", "22T12:00", "sleeper_berth") == [20, 21, 22]
    expect periods_at(ann.day(21), "periods") == "00:00 sleeper_berth"
  })
}

test "accepting gives the days that were shown, and the driver has to certify those" {
  with_server(() => {
    (ann, sam) = certified_february()
    id = sam.propose(ann, feb("21T16:00"), feb("22T01:00"), "yard_move")
    shown = ann.client.get("/proposals/{id}")
    ann.accept(id)
    expect ann.day(21).json_at("periods") == shown.json_at("days.0.after")
    expect ann.day(22).json_at("periods") == shown.json_at("days.1.after")
    expect ann.try_certify("2027-02-21", 1).text_at("code") == "changed"
    expect not ann.day(21).contains("certified_at")

    // The original is kept.
    expect sam.client.get("/proposals/{id}").json_at("replaces") == shown.json_at("replaces")
  })
}

test "accepting a proposal makes those that overlap it stale, and no others" {
  with_server(() => {
    ((ann, sam), bo) = (certified_february(), add_driver("bo"))
    bo.record(22)
    chosen = sam.propose(ann, feb("21T23:00"), feb("22T01:00"), "on_duty")
    overlapping = sam.propose(ann, feb("22T00:59"), feb("22T02:00"), "sleeper_berth")
    adjacent = sam.propose(ann, feb("22T01:00"), feb("22T03:00"), "yard_move")
    _ = sam.propose(bo, feb("22T00:00"), feb("22T01:00"), "on_duty")

    ann.accept(chosen)
    expect sam.listed("/proposals", "state") == ["accepted", "stale", "pending", "pending"]
    expect ann.answer(overlapping, "accept").text_at("code") == "not_pending"
    ann.accept(adjacent)
    expect periods_at(ann.day(22), "periods")
      .starts_with("00:00 on_duty, 01:00 yard_move, 03:00 off_duty")

    // Staff can make the stale one again, against the log as it is now.
    ann.accept(sam.propose(ann, feb("22T00:59"), feb("22T02:00"), "sleeper_berth"))
  })
}

test "only the driver answers, and only once, and rejecting changes nothing" {
  with_server(() => {
    ((ann, sam), bo) = (certified_february(), add_driver("bo"))
    before = ann.client.get("/days").body
    first = sam.propose(ann, feb("21T07:00"), feb("21T08:00"), "on_duty")
    second = sam.propose(ann, feb("21T07:30"), feb("21T08:00"), "on_duty")
    for answer in ["accept", "reject"] {
      expect sam.answer(first, answer).status() == 403 and bo.answer(first, answer).status() == 404
    }

    expect ann.answer(first, "reject").text_at("state") == "rejected"
    expect ann.answer(first, "accept").status() == 409
    expect ann.client.get("/days").body == before

    ann.accept(second)
    expect ann.answer(second, "accept").status() == 409
      and ann.answer(second, "reject").status() == 409
    expect ann.listed("/proposals", "state") == ["rejected", "accepted"]
  })
}

test "a driver's own correction makes just the proposals under it stale" {
  with_server(() => {
    (ann, sam) = certified_february()
    _ = sam.propose(ann, feb("21T07:00"), feb("21T07:45"), "on_duty")
    _ = sam.propose(ann, feb("21T12:00"), feb("21T13:00"), "yard_move")
    _ = sam.propose(ann, feb("21T17:59"), feb("22T01:00"), "on_duty")
    _ = sam.propose(ann, feb("21T18:00"), feb("22T01:00"), "on_duty")

    longer = usual_day(21).replace("T08:00", "T07:30").replace("T17:00", "T18:00")
    expect ann.client.put("/days/2027-02-21", fleet.replacing(1, longer)).status() == 200
    expect sam.listed("/proposals", "state") == ["stale", "pending", "stale", "pending"]
  })
}
