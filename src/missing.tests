import json { Json }
import random
import time { Date }
import server/scenarios { Reply, anonymous, checkpoint, move_clock }
import ./fleet { Person, add_driver, add_staff, first_admin, recording, whole_day, with_server }

with scenarios

fn moment(text: Str) -> Moment { time.parse(text) else panic("not a time") }

fn set_clock(to: Moment) { move_clock(to - Moment.from_ms(checkpoint().at)) }

fn Person.record_in_winter(self, date: Str) {
  expect @client.put("/days/{date}", whole_day(date, "off_duty")).status() == 200
}

// The runs on one page, each like "02 to 05".
fn Person.runs(self, query: Str = "") -> List<Text> {
  json.parse(@client.get("/missing{query}").body)
    .at("items")
    .items()
    .map(run => "{run.at("first_day").text()[8..]} to {run.at("last_day").text()[8..]}")
}

test "a day that's never sent is owed once it has ended at the home terminal" {
  with_server(() => {
    set_clock(moment("2026-12-06T23:30:00-06:00"))
    (ann, sam) = (add_driver("ann"), add_staff("sam"))
    for date in ["2026-12-01", "2026-12-03"] { ann.record_in_winter(date) }
    for viewer in [ann, sam] { expect viewer.runs() == ["02 to 02", "04 to 05"] }
    expect sam.client.get("/missing").json_at("items.0")
      == "\{\"driver_id\":\"{ann.id}\",\"first_day\":\"2026-12-02\",\"last_day\":\"2026-12-02\"\}"

    set_clock(moment("2026-12-06T23:59:59-06:00"))
    expect ann.runs() == ["02 to 02", "04 to 05"]
    set_clock(moment("2026-12-07T00:00:00-06:00"))
    expect ann.runs() == ["02 to 02", "04 to 06"]
    ann.record_in_winter("2026-12-05")
    expect ann.runs() == ["02 to 02", "04 to 04", "06 to 06"]
  })
}

test "a driver sees only their own, and owes none before a first day or, if disabled, after a last" {
  with_server(() => {
    set_clock(moment("2026-12-07T00:00:00-06:00"))
    (admin, ann, bo) = (first_admin(), add_driver("ann"), add_driver("bo"))
    sam = add_staff("sam")
    for date in ["2026-12-01", "2026-12-03", "2026-12-05"] { ann.record_in_winter(date) }
    expect bo.runs() == [] and bo.runs("?driver_id={ann.id}") == []
    expect sam.runs("?driver_id={bo.id}") == []
    expect anonymous().get("/missing").status() == 401

    expect admin.client.post("/accounts/{ann.id}/disable", "").status() == 204
    for query in ["", "?driver_id={ann.id}"] { expect sam.runs(query) == ["02 to 02", "04 to 04"] }
    expect admin.client.post("/accounts/{ann.id}/enable", "").status() == 204
    expect sam.runs() == ["02 to 02", "04 to 04", "06 to 06"]
  })
}

test "a page has 100 runs" {
  with_server(() => {
    ann = add_driver("ann", "America/Costa_Rica")  // Chicago's winter time, all year
    yesterday = Date.of(2027, 2, 28) else panic("a date")
    for n in 0..102 {
      ann.record_in_winter("{yesterday.plus_days(-2 * n) else panic("a date")}")
    }

    expect ann.listed("/missing", "first_day").size == 100
    expect ann.listed("/missing", "first_day") == ann.listed("/missing", "last_day")
    rest = "?after={ann.client.get("/missing").text_at("next")}"
    expect ann.runs(rest) == ["27 to 27"] and not ann.client.get("/missing{rest}").contains("next")
    expect ann.client.get("/missing?after=nonsense").status() == 400
  })
}

// Samoa went from 2011-12-29 to the 31st.
test "no run begins or ends with a date that the zone skipped" {
  with_server(() => {
    set_clock(moment("2012-01-02T12:00:00+14:00"))
    starts = [
      ("2011-12-28", "2011-12-28T10:00:00Z"),
      ("2011-12-29", "2011-12-29T10:00:00Z"),
      ("2011-12-31", "2011-12-30T10:00:00Z"),
    ]
    drivers = ["ann", "bo", "cy", "di"].map(name => add_driver(name, "Pacific/Apia"))
    for (who, day) in [(0, 0), (1, 1), (2, 0), (2, 2), (3, 1), (3, 2)] {
      (date, start) = starts[day]
      body = recording([(copy start, "off_duty")], time.format(moment(start) + 24h))
      expect drivers[who].client.put("/days/{date}", body).status() == 200
    }

    expect drivers.map(driver => driver.runs().join(", "))
      == ["29 to 01", "31 to 01", "29 to 29, 01 to 01", "01 to 01"]
  })
}

// ## A plain model, written from NOTES.md

// `starts` has when each of some days begins there, and then when the next one does. They're
// written out, and not taken from the server's time zone data.
data Terminal { zone: Str, starts: Str }

// Each pair of these has days that overlap in time.
const terminals: [Terminal; 6] = [
  // Havana skips a midnight, and Kiritimati's date is ahead of UTC's.
  Terminal {
    zone: "America/Havana",
    starts: """
      2026-03-05T00-05:00 2026-03-06T00-05:00 2026-03-07T00-05:00 2026-03-08T01-04:00
      2026-03-09T00-04:00 2026-03-10T00-04:00 2026-03-11T00-04:00
      """,
  },
  Terminal {
    zone: "Pacific/Kiritimati",
    starts: """
      2026-03-06T00+14:00 2026-03-07T00+14:00 2026-03-08T00+14:00 2026-03-09T00+14:00
      2026-03-10T00+14:00 2026-03-11T00+14:00 2026-03-12T00+14:00
      """,
  },

  // The clocks go back, and in Havana that makes two midnights.
  Terminal {
    zone: "America/Havana",
    starts: """
      2025-10-30T00-04:00 2025-10-31T00-04:00 2025-11-01T00-04:00 2025-11-02T00-04:00
      2025-11-03T00-05:00 2025-11-04T00-05:00 2025-11-05T00-05:00
      """,
  },
  Terminal {
    zone: "America/Chicago",
    starts: """
      2025-10-30T00-05:00 2025-10-31T00-05:00 2025-11-01T00-05:00 2025-11-02T00-05:00
      2025-11-03T00-06:00 2025-11-04T00-06:00 2025-11-05T00-06:00
      """,
  },

  // Samoa skips December 30, so nobody there can owe it.
  Terminal {
    zone: "Pacific/Apia",
    starts: """
      2011-12-27T00-10:00 2011-12-28T00-10:00 2011-12-29T00-10:00 2011-12-31T00+14:00
      2012-01-01T00+14:00 2012-01-02T00+14:00 2012-01-03T00+14:00
      """,
  },
  Terminal {
    zone: "Pacific/Honolulu",
    starts: """
      2011-12-27T00-10:00 2011-12-28T00-10:00 2011-12-29T00-10:00 2011-12-30T00-10:00
      2011-12-31T00-10:00 2012-01-01T00-10:00 2012-01-02T00-10:00
      """,
  },
]

data Listed is Json { driver_id: Text, first_day: Text, last_day: Text }

// Day i runs from `midnights[i]` to `midnights[i + 1]`.
data Model {
  driver: Person,
  dates: List<Text>,
  midnights: List<Moment>,
  never_sends: List<Int>,
  recorded: List<Int> = [],
  is_disabled: Bool = false,
}

fn Model.new(name: Str, home: Terminal, edit rng: random.Rng) -> Model {
  written = home.starts.words().list()
  Model {
    driver: add_driver(name, home.zone),
    dates: written[..written.size - 1].map(start => copy start[..10]),
    midnights: written.map(start => moment("{start[..13]}:00:00{start[13..]}")),
    never_sends: List.filled_by(3, _ => rng.below(written.size - 1)),
  }
}

fn Model.owes(self, day: Int, now: Moment) -> Bool {
  not @recorded.has(day)
    and @recorded.any(each => each < day)
    and @midnights[day + 1] <= now
    and (not @is_disabled or @recorded.any(each => each > day))
}

fn Model.runs(self, now: Moment) -> List<Listed> {
  var runs = List<Listed>()
  for day, date in @dates {
    if not @owes(day, now) { continue }
    if @owes(day - 1, now) {
      runs[runs.size - 1].last_day = date
    } else {
      runs.push(Listed { driver_id: @driver.id, first_day: date, last_day: date })
    }
  }

  runs
}

// Records a day that has begun, which may be today, or is disabled or enabled.
fn Model.take_step(edit self, admin: Person, now: Moment, edit rng: random.Rng) {
  day = rng.below(@dates.size)
  if @is_disabled or rng.below(5) == 0 {
    action = if @is_disabled { "enable" } else { "disable" }
    expect admin.client.post("/accounts/{@driver.id}/{action}", "").status() == 204
    @is_disabled = not @is_disabled
    if not @is_disabled { @driver.client = fleet.log_in(@driver.client.name) }
  } else if @midnights[day] <= now and not @recorded.has(day) and not @never_sends.has(day) {
    (start, end) = (time.format(@midnights[day]), time.format(@midnights[day + 1]))
    body = recording([(start, "off_duty")], end)
    expect @driver.client.put("/days/{@dates[day]}", body).status() == 200
    @recorded.push(day)
  }
}

// Reads every page.
fn Person.all_runs(self, query: Str) -> List<Listed> {
  var runs = List<Listed>(), after = ""
  loop {
    page = json.parse(@client.get("/missing?{query}&after={after}").body)
    runs.append(page.at("items").decode<List<Listed>>())
    after = page.at("next").opt_text() else return runs
  }
}

test "every ended day from a working driver's first is either recorded or missing, and never both" {
  set_time_limit(5m)
  (pair, seed) = (each(0..3), each(0..2))
  var rng = random.new(2 * pair + seed)
  with_server(() => {
    set_clock(moment("{terminals[2 * pair].starts[..10]}T00:00:00Z"))
    admin = first_admin()
    var models = List.filled_by(8, n => Model("driver {n}", terminals[2 * pair + n % 2], edit rng))
    midnights = (models[0].midnights + models[1].midnights).sorted()
    models.sort_by(model => copy model.driver.id)

    var most = 0
    for midnight in midnights {
      for now in [midnight - 1m, midnight] {
        set_clock(now)
        for edit model in models { model.take_step(admin, now, edit rng) }
        expected = models.flat_map(model => model.runs(now))
        expect admin.all_runs("limit={1 + rng.below(6)}") == expected
        most = max(most, expected.size)

        model = models[rng.below(models.size)]
        expect admin.all_runs("driver_id={model.driver.id}") == model.runs(now)
        if not model.is_disabled { expect model.driver.all_runs("limit=1") == model.runs(now) }
      }
    }

    expect most >= models.size
  })
}
