import json { Json }
import random
import time { Date }
import server/scenarios { Reply, anonymous, checkpoint, move_clock }
import ./fleet { Person, add_driver, add_staff, first_admin, moment, recording, with_server }
import ./terminals { Terminal }

with scenarios

fn set_clock(to: Moment) { move_clock(to - Moment.from_ms(checkpoint().at)) }

// The runs on one page, each like "02 to 05".
fn Person.runs(self, query: Str = "") -> List<Text> {
  json.parse(@client.get("/missing{query}").body)
    .at("items")
    .items()
    .map(run => "{run.at("first_day").text()[8..]} to {run.at("last_day").text()[8..]}")
}

test "a day that's never sent is owed once it has ended at the home terminal" {
  with_server(() => {
    set_clock(moment("2026-12-06T23:30:00-06:00"))
    (ann, sam) = (add_driver("ann"), add_staff("sam"))
    for date in ["2026-12-01", "2026-12-03"] { ann.record_off_duty(date) }
    for viewer in [ann, sam] { expect viewer.runs() == ["02 to 02", "04 to 05"] }
    expect sam.client.get("/missing").json_at("items.0")
      == "\{\"driver_id\":\"{ann.id}\",\"first_day\":\"2026-12-02\",\"last_day\":\"2026-12-02\"\}"

    set_clock(moment("2026-12-06T23:59:59-06:00"))
    expect ann.runs() == ["02 to 02", "04 to 05"]
    set_clock(moment("2026-12-07T00:00:00-06:00"))
    expect ann.runs() == ["02 to 02", "04 to 06"]
    ann.record_off_duty("2026-12-05")
    expect ann.runs() == ["02 to 02", "04 to 04", "06 to 06"]
  })
}

test "a driver sees only their own, and owes none before a first day or, if disabled, after a last" {
  with_server(() => {
    set_clock(moment("2026-12-07T00:00:00-06:00"))
    (admin, ann, bo) = (first_admin(), add_driver("ann"), add_driver("bo"))
    sam = add_staff("sam")
    for date in ["2026-12-01", "2026-12-03", "2026-12-05"] { ann.record_off_duty(date) }
    expect bo.runs() == [] and bo.runs("?driver_id={ann.id}") == []
    expect sam.runs("?driver_id={bo.id}") == []
    expect anonymous().get("/missing").status() == 401

    expect admin.client.post("/accounts/{ann.id}/disable", "").status() == 204
    for query in ["", "?driver_id={ann.id}"] { expect sam.runs(query) == ["02 to 02", "04 to 04"] }
    expect admin.client.post("/accounts/{ann.id}/enable", "").status() == 204
    expect sam.runs() == ["02 to 02", "04 to 04", "06 to 06"]
  })
}

test "a day that's too old to record is still missing" {
  fleet.with_settings(["DAYS_BACK=7"], () => {
    set_clock(moment("2026-12-04T12:00:00-06:00"))
    var ann = add_driver("ann")
    for date in ["2026-12-01", "2026-12-03"] { ann.record_off_duty(date) }

    set_clock(moment("2027-01-04T12:00:00-06:00"))
    ann.client = fleet.log_in("ann")  // Her session has run out.
    expect fleet.outcome(ann.try_record_off_duty("2026-12-02")) == "409 too_old"
    expect ann.listed("/missing", "first_day") == ["2026-12-02", "2026-12-04"]
    expect ann.listed("/missing", "last_day") == ["2026-12-02", "2027-01-03"]
  })
}

test "a page has 100 runs" {
  with_server(() => {
    ann = add_driver("ann", "America/Costa_Rica")  // Chicago's winter time, all year
    yesterday = Date.of(2027, 2, 28) else panic("a date")
    for n in 0..102 {
      ann.record_off_duty("{yesterday.plus_days(-2 * n) else panic("a date")}")
    }

    expect ann.listed("/missing", "first_day").size == 100
    expect ann.listed("/missing", "first_day") == ann.listed("/missing", "last_day")
    rest = "?after={ann.client.get("/missing").text_at("next")}"
    expect ann.runs(rest) == ["27 to 27"] and not ann.client.get("/missing{rest}").contains("next")
    expect ann.client.get("/missing?after=nonsense").status() == 400
  })
}

// Samoa went from 2011-12-29 to the 31st.
test "no run begins or ends with a date that the zone skipped" {
  with_server(() => {
    set_clock(moment("2012-01-02T12:00:00+14:00"))
    starts = [
      ("2011-12-28", "2011-12-28T10:00:00Z"),
      ("2011-12-29", "2011-12-29T10:00:00Z"),
      ("2011-12-31", "2011-12-30T10:00:00Z"),
    ]
    drivers = ["ann", "bo", "cy", "di"].map(name => add_driver(name, "Pacific/Apia"))
    for (who, day) in [(0, 0), (1, 1), (2, 0), (2, 2), (3, 1), (3, 2)] {
      (date, start) = starts[day]
      body = recording([(copy start, "off_duty")], time.format(moment(start) + 24h))
      expect drivers[who].client.put("/days/{date}", body).status() == 200
    }

    expect drivers.map(driver => driver.runs().join(", "))
      == ["29 to 01", "31 to 01", "29 to 29, 01 to 01", "01 to 01"]
  })
}

// ## A plain model, written from NOTES.md

data Listed is Json { driver_id: Text, first_day: Text, last_day: Text }

// Day i runs from `midnights[i]` to `midnights[i + 1]`.
data Calendar {
  driver: Person,
  dates: List<Text>,
  midnights: List<Moment>,
  never_sends: List<Int>,
  recorded: List<Int> = [],
  is_disabled: Bool = false,
}

fn Calendar.new(name: Str, home: Terminal, edit rng: random.Rng) -> Calendar {
  dates = home.dates()
  Calendar {
    driver: add_driver(name, home.zone),
    midnights: home.midnights(),
    never_sends: List.filled_by(3, _ => rng.below(dates.size)),
    dates,
  }
}

fn Calendar.owes(self, day: Int, now: Moment) -> Bool {
  not @recorded.has(day)
    and @recorded.any(each => each < day)
    and @midnights[day + 1] <= now
    and (not @is_disabled or @recorded.any(each => each > day))
}

fn Calendar.runs(self, now: Moment) -> List<Listed> {
  var runs = List<Listed>()
  for day, date in @dates {
    if not @owes(day, now) { continue }
    if @owes(day - 1, now) {
      runs[runs.size - 1].last_day = date
    } else {
      runs.push(Listed { driver_id: @driver.id, first_day: date, last_day: date })
    }
  }

  runs
}

// Records a day that has begun, which may be today, or is disabled or enabled.
fn Calendar.take_step(edit self, admin: Person, now: Moment, edit rng: random.Rng) {
  day = rng.below(@dates.size)
  if @is_disabled or rng.below(5) == 0 {
    action = if @is_disabled { "enable" } else { "disable" }
    expect admin.client.post("/accounts/{@driver.id}/{action}", "").status() == 204
    @is_disabled = not @is_disabled
    if not @is_disabled { @driver.client = fleet.log_in(@driver.client.name) }
  } else if @midnights[day] <= now and not @recorded.has(day) and not @never_sends.has(day) {
    (start, end) = (time.format(@midnights[day]), time.format(@midnights[day + 1]))
    body = recording([(start, "off_duty")], end)
    expect @driver.client.put("/days/{@dates[day]}", body).status() == 200
    @recorded.push(day)
  }
}

test "every ended day from a working driver's first is either recorded or missing, and never both" {
  set_time_limit(5m)
  (pair, seed) = (each(0..3), each(0..2))
  var rng = random.new(2 * pair + seed)
  with_server(() => {
    set_clock(moment("{terminals.six_days[2 * pair].dates()[0]}T00:00:00Z"))
    admin = first_admin()
    var calendars =
      List.filled_by(8, n => Calendar("driver {n}", terminals.six_days[2 * pair + n % 2], edit rng))
    midnights = (calendars[0].midnights + calendars[1].midnights).sorted()
    calendars.sort_by(calendar => copy calendar.driver.id)

    var most = 0
    for midnight in midnights {
      for now in [midnight - 1m, midnight] {
        set_clock(now)
        for edit calendar in calendars { calendar.take_step(admin, now, edit rng) }
        expected = calendars.flat_map(calendar => calendar.runs(now))
        expect admin.all_pages<Listed>("/missing", "limit={1 + rng.below(6)}") == expected
        most = max(most, expected.size)

        calendar = calendars[rng.below(calendars.size)]
        expect admin.all_pages<Listed>("/missing", "driver_id={calendar.driver.id}")
          == calendar.runs(now)
        if not calendar.is_disabled {
          expect calendar.driver.all_pages<Listed>("/missing", "limit=1") == calendar.runs(now)
        }
      }
    }

    expect most >= calendars.size
  })
}
