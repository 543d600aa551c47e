import random
import server/scenarios { move_clock, wait }
import ./fleet {
  Person, add_driver, add_staff, feb, periods_at, recording, run_sql, usual_day, usual_periods,
  with_server,
}

with scenarios

test "a driver records a day in their own log, and staff can't" {
  with_server(() => {
    (ann, bo, sam) = (add_driver("ann"), add_driver("bo"), add_staff("sam"))
    ann.record(20)
    expect periods_at(ann.day(20), "periods") == usual_periods
    expect ann.day(20).text_at("state") == "uncertified"
    expect ann.day(21).status() == 404 and bo.day(20).status() == 404

    for staff in [sam.client, fleet.first_admin().client] {
      expect staff.put("/days/2027-02-20", usual_day(20)).status() == 403
    }
  })
}

test "the periods have to cover the day at the driver's home terminal" {
  with_server(() => {
    (ann, bo) = (add_driver("ann"), add_driver("bo", "America/Denver"))
    refused = bo.client.put("/days/2027-02-20", usual_day(20))
    expect refused.status() == 400 and refused.contains("from 2027-02-20T07:00:00")

    gap = usual_day(20).replace(`"end":"2027-02-20T09:00`, `"end":"2027-02-20T08:59`)
    overlap = usual_day(20).replace(`"end":"2027-02-20T09:00`, `"end":"2027-02-20T09:01`)
    empty_period = usual_day(20).replace("T09:00", "T08:00")
    for body in [gap, overlap, empty_period, `{"periods":[]}`] {
      expect ann.client.put("/days/2027-02-20", body).status() == 400
    }

    long_day = recording([("2025-11-02T00:00:00-05:00", "off_duty")], "2025-11-03T00:00:00-06:00")
    expect ann.client.put("/days/2025-11-02", long_day).status() == 200
  })
}

// It's 03:00 on March 1 in Chicago, and still February 28 in Honolulu.
test "a day can be recorded once it has begun" {
  with_server(() => {
    (ann, kai) = (add_driver("ann"), add_driver("kai", "Pacific/Honolulu"))
    today = recording([("2027-03-01T00:00:00-06:00", "off_duty")], "2027-03-02T00:00:00-06:00")
    expect ann.client.put("/days/2027-03-01", today).status() == 200
    expect kai.client.put("/days/2027-03-01", today.replace("-06:00", "-10:00")).status() == 409
  })
}

test "dates at the ends of the calendar are refused" {
  with_server(() => {
    ann = add_driver("ann", "UTC")
    first = recording([("0000-01-01T00:00:00Z", "off_duty")], "0000-01-02T00:00:00Z")
    expect ann.client.put("/days/0000-01-01", first).status() == 400
    expect ann.client.put("/days/9999-12-31", first).status() == 404
  })
}

test "only the driver certifies a day, and only the version that they saw" {
  with_server(() => {
    (ann, bo, sam) = (add_driver("ann"), add_driver("bo"), add_staff("sam"))
    for day in [20, 21] { ann.record(day) }
    expect sam.try_certify("2027-02-20", 1).status() == 403
      and bo.try_certify("2027-02-20", 1).status() == 404
    expect ann.try_certify("2027-02-20", 2).text_at("code") == "changed"
    expect ann.day(20).text_at("state") == "uncertified"

    ann.certify(20)
    expect ann.day(21).text_at("state") == "uncertified"

    first_time = ann.day(20).text_at("certified_at")
    wait(1m)
    expect ann.try_certify("2027-02-20", 1).text_at("certified_at") == first_time
  })
}

// It's 03:00 on March 1 in Chicago, and 23:00 on February 28 in Honolulu.
test "a day can be certified once it has ended at the home terminal" {
  with_server(() => {
    kai = add_driver("kai", "Pacific/Honolulu")
    body = recording([("2027-02-28T00:00:00-10:00", "off_duty")], "2027-03-01T00:00:00-10:00")
    expect kai.client.put("/days/2027-02-28", body).status() == 200
    expect kai.try_certify("2027-02-28", 1).text_at("code") == "not_ended"
    move_clock(1h)
    kai.certify(28)
  })
}

test "staff list every driver's days, and a driver only their own" {
  with_server(() => {
    (ann, bo, sam) = (add_driver("ann"), add_driver("bo"), add_staff("sam"))
    for day in [22, 20, 21] { ann.record(day) }
    bo.record(23)
    ann.certify(21)

    expect sam.listed("/days", "state")
      == ["uncertified", "certified", "uncertified", "uncertified"]
    expect sam.listed("/days?state=certified", "date") == ["2027-02-21"]
    expect sam.listed("/days?driver_id={bo.id}", "date") == ["2027-02-23"]
    expect sam.listed("/days?from=2027-02-21&to=2027-02-22", "date") == ["2027-02-21", "2027-02-22"]

    first = sam.client.get("/days?limit=3")
    expect periods_at(first, "items.0.periods") == usual_periods
    expect sam.listed("/days?after={first.text_at("next")}", "driver_id") == [bo.id]

    expect bo.listed("/days", "date") == ["2027-02-23"]
    expect bo.listed("/days?driver_id={ann.id}", "date").is_empty()
  })
}

test "a driver's own correction reopens the day, unless it changes nothing" {
  with_server(() => {
    ann = add_driver("ann")
    ann.record(20)
    ann.certify(20)
    expect ann.client.put("/days/2027-02-20", usual_day(20)).text_at("state") == "certified"

    later = usual_day(20).replace("T17:00", "T18:00")
    expect ann.client.put("/days/2027-02-20", later).text_at("code") == "changed"
    expect ann.client.put("/days/2027-02-20", fleet.replacing(2, later)).text_at("code")
      == "changed"
    expect ann.client.put("/days/2027-02-20", fleet.replacing(1, usual_day(21))).status() == 400

    corrected = ann.client.put("/days/2027-02-20", fleet.replacing(1, later))
    expect corrected.text_at("state") == "reopened" and corrected.int_at("version") == 2
    expect periods_at(corrected, "periods") == usual_periods.replace("17:00", "18:00")
  })
}

// Moving the driver, which no route can do, stands in for a change in their zone's rules.
fn change_rules(driver: Person, time_zone: Str) {
  expect run_sql("update driver set time_zone = {time_zone} where id = {driver.id}") == 1
}

test "an hour isn't logged twice when a zone's rules change" {
  with_server(() => {
    ann = add_driver("ann")
    ann.record(20)
    change_rules(ann, "America/New_York")

    // By the new rules, the 21st begins in what she has logged as the last hour of the 20th.
    end = "2027-02-22T00:00:00-05:00"
    overlapping = recording([("2027-02-21T00:00:00-05:00", "driving")], end)
    expect ann.client.put("/days/2027-02-21", overlapping).status() == 400
    following = recording([(feb("21T00:00"), "driving")], end)
    expect ann.client.put("/days/2027-02-21", following).status() == 200
  })
}

// Records a day of February as off duty, from and to wherever the server says that it has to run.
fn record_as_told(driver: Person, day: Int) {
  words = driver.client.put("/days/2027-02-{day}", `{"periods":[]}`).text_at("error").words().list()
  times = words.map(word => word.trim_suffix(",")).filter(word => time.parse(word) is not none)
  body = recording([(times[0], "off_duty")], times[1])
  expect driver.client.put("/days/2027-02-{day}", body).status() == 200
}

// Each zone's offset in February.
const zones: [(Str, Str); 4] = [
  ("America/Denver", "-07:00"),
  ("America/Chicago", "-06:00"),
  ("America/New_York", "-05:00"),
  ("America/St_Johns", "-03:30"),
]

test "a log has no gaps or overlaps, in whatever order its days are recorded and its rules change" {
  var rng = random.new(each(0..8))
  with_server(() => {
    (ann, bo, sam) = (add_driver("ann"), add_driver("bo", "UTC"), add_staff("sam"))
    for day in 10..=17 { record_as_told(bo, day) }

    // A midnight falls where the rules had it when the first day beside it was recorded.
    var order: List<Int> = [10, 11, 12, 13, 14, 15, 16, 17], midnights = Map<Int, Text>()
    rng.shuffle(edit order)
    for day in order {
      (name, offset) = zones[rng.below(4)]
      change_rules(ann, name)
      record_as_told(ann, day)
      for next in [day, day + 1] {
        _ = midnights.get_or_insert(next, "2027-02-{next}T00:00:00{offset}")
      }
    }

    for day in 10..=17 {
      shown = ann.day(day)
      expect time.parse(shown.text_at("periods.0.start")) == time.parse(midnights[day])
      expect time.parse(shown.text_at("periods.0.end")) == time.parse(midnights[day + 1])
    }

    // So the office can reach every moment of it.
    ann.accept(sam.propose(ann, midnights[10], midnights[18], "on_duty"))
    expect ann.listed("/days", "periods.0.status").count(status => status == "on_duty") == 8
  })
}

test "a recorded day keeps its start and end, even if it's out of step with those beside it" {
  with_server(() => {
    (ann, bo, sam) = (add_driver("ann"), add_driver("bo", "America/Denver"), add_staff("sam"))
    ann.record(20)
    change_rules(ann, "America/Denver")

    // An older build could save such days, so Bo's stand in for those. The 21st begins an hour
    // after the 20th ends, and the 19th ends an hour after it begins.
    for day in [19, 21] {
      body = usual_day(day).replace("-06:00", "-07:00")
      expect bo.client.put("/days/2027-02-{day}", body).status() == 200
    }

    expect run_sql("""
      insert into log_day (driver_id, date, starts_at, ends_at, timeline, version, state)
      select {ann.id}, date, starts_at, ends_at, timeline, version, state
      from log_day where driver_id = {bo.id}
      """)
      == 2

    for day in [19, 21] { ann.certify(day) }

    all_driving = recording([(feb("20T00:00"), "driving")], feb("21T00:00"))
    expect ann.client.put("/days/2027-02-20", fleet.replacing(1, all_driving)).status() == 200
    ann.certify(20)
    expect sam.try_propose(ann, feb("19T23:00"), feb("20T02:00"), "on_duty").text_at("code")
      == "not_recorded"
    expect sam.try_propose(ann, feb("20T23:00"), feb("21T02:00"), "on_duty").text_at("code")
      == "not_recorded"

    ann.accept(sam.propose(ann, feb("20T01:00"), feb("21T00:00"), "on_duty"))
    expect sam.listed("/days?driver_id={ann.id}", "state") == ["certified", "reopened", "certified"]
  })
}

test "a request's body can have 64 KiB" {
  with_server(() => {
    ann = add_driver("ann")
    expect ann.client.put("/days/2027-02-20", usual_day(20).pad_end(65_537)).status() == 413
    expect ann.client.put("/days/2027-02-20", usual_day(20).pad_end(65_536)).status() == 200
  })
}
