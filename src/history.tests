import server/scenarios { Reply, wait }
import ./december { dec }
import ./fleet {
  Person, add_driver, add_staff, feb, periods_at, recording, replacing, usual_periods, whole_day,
  with_old_database, with_server,
}

with scenarios

fn Person.history(self, date: Str) -> Reply { @client.get("/days/{date}/history") }

fn Person.send(self, date: Str, version: Int, body: Str) -> Int {
  @client.put("/days/{date}", replacing(version, body)).status()
}

// Each entry's fields, apart from its periods and the values of its times.
fn Person.outline(self, date: Str) -> List<Text> {
  json.parse(@history(date).body).at("items").items().map(entry => {
    var words = "{entry.at("version").int()} {entry.at("source").text()}"
    if entry.at("proposal_id").opt_int() is some(id) { words.add(" #{id}") }
    if entry.at("made_at").opt_text() is none { words.add(", undated") }
    if entry.at("certified_at").opt_text() is not none { words.add(", certified") }
    words
  })
}

test "a version says how and when it was made" {
  with_server(() => {
    (ann, sam) = (add_driver("ann"), add_staff("sam"))
    expect ann.send("2027-02-20", 0, whole_day("2027-02-20", "off_duty")) == 200
    expect ann.outline("2027-02-20") == ["1 recorded"]
    expect ann.history("2027-02-20").is_time_near("items.0.made_at", 0s)

    wait(1h)
    expect ann.send("2027-02-20", 1, whole_day("2027-02-20", "on_duty")) == 200
    expect ann.outline("2027-02-20") == ["1 recorded", "2 corrected"]
    expect ann.history("2027-02-20").is_time_near("items.1.made_at", 0s)

    id = sam.propose(ann, feb("20T07:00"), feb("20T08:00"), "driving")
    wait(1h)
    ann.accept(id)
    expect ann.outline("2027-02-20") == ["1 recorded", "2 corrected", "3 accepted #{id}"]
    for at, ago in [2h, 1h, 0s] {
      expect ann.history("2027-02-20").is_time_near("items.{at}.made_at", -ago)
    }
  })
}

test "staff name the driver whose history they want, and a driver gets only their own" {
  with_server(() => {
    (ann, bo, sam) = (add_driver("ann"), add_driver("bo"), add_staff("sam"))
    ann.record(20)
    expect ann.send("2027-02-20", 1, whole_day("2027-02-20", "driving")) == 200
    for version, status in ["on_duty", "off_duty", "on_duty"] {
      expect bo.send("2027-02-20", version, whole_day("2027-02-20", status)) == 200
    }

    expect ann.outline("2027-02-20") == ["1 recorded", "2 corrected"]
    anns = "/days/2027-02-20/history?driver_id={ann.id}"
    for client in [ann.client, sam.client, fleet.first_admin().client] {
      expect client.get(anns).body == ann.history("2027-02-20").body
    }

    expect periods_at(sam.client.get(anns), "items.0.periods") == usual_periods
    for query in ["", "?driver_id="] {
      expect sam.client.get("/days/2027-02-20/history{query}").status() == 400
    }

    never_recorded = "/days/2027-02-21/history?driver_id={ann.id}"
    for refused in [
      bo.client.get(anns),
      bo.client.get(never_recorded),
      sam.client.get(never_recorded),
      sam.client.get("/days/2027-02-20/history?driver_id={sam.id}"),
    ] {
      expect refused.status() == 404 and refused.body == ann.history("2027-02-21").body
    }
  })
}

const december_1: Str = "2026-12-01"

fn day_of_driving() -> Text {
  entries: [(Text, Text)] = [
    (dec("01T00:00"), "off_duty"),
    (dec("01T08:00"), "driving"),
    (dec("01T17:00"), "off_duty"),
  ]
  recording(entries, dec("02T00:00"))
}

// Ann certifies December 1, accepts an edit, certifies that, and then undoes it. Returns the
// proposal's id, and the two times of certifying.
fn accept_and_undo(ann: Person, sam: Person) -> (Int, Text, Text) {
  expect ann.client.put("/days/{december_1}", day_of_driving()).status() == 200
  first = ann.try_certify(december_1, 1).text_at("certified_at")
  wait(1m)
  id = sam.propose(ann, dec("01T07:30"), dec("01T08:00"), "on_duty")
  ann.accept(id)
  second = ann.try_certify(december_1, 2).text_at("certified_at")
  expect ann.send(december_1, 2, day_of_driving()) == 200
  (id, first, second)
}

test "an edit that's undone stays in the history, and each version keeps its certified_at" {
  with_server(() => {
    (ann, sam) = (add_driver("ann"), add_staff("sam"))
    (id, first, second) = accept_and_undo(ann, sam)
    expect ann.outline(december_1)
      == ["1 recorded, certified", "2 accepted #{id}, certified", "3 corrected"]

    history = ann.history(december_1)
    expect first != second
    expect history.text_at("items.0.certified_at") == first
    expect history.text_at("items.1.certified_at") == second
    expect [0, 1, 2].map(at => periods_at(history, "items.{at}.periods")) == [
      "00:00 off_duty, 08:00 driving, 17:00 off_duty",
      "00:00 off_duty, 07:30 on_duty, 08:00 driving, 17:00 off_duty",
      "00:00 off_duty, 08:00 driving, 17:00 off_duty",
    ]
    expect sam.listed("/proposals", "state") == ["accepted"]
  })
}

test "a request that's refused, retried or changes nothing adds no version" {
  with_server(() => {
    (ann, sam) = (add_driver("ann"), add_staff("sam"))
    (id, _, _) = accept_and_undo(ann, sam)
    before = ann.history(december_1).body

    for version in [2, 3] {
      expect ann.send(december_1, version, day_of_driving()) == 200
    }

    expect ann.send(december_1, 1, whole_day(december_1, "on_duty")) == 409
    expect ann.answer(id, "accept").status() == 409
    another = sam.propose(ann, dec("01T17:00"), dec("01T18:00"), "on_duty")
    expect ann.answer(another, "reject").status() == 200
    expect ann.history(december_1).body == before

    first_time = ann.try_certify(december_1, 3).text_at("certified_at")
    wait(1m)
    expect ann.try_certify(december_1, 3).text_at("certified_at") == first_time
    expect ann.outline(december_1)[2..] == ["3 corrected, certified"]
    expect ann.history(december_1).text_at("items.2.certified_at") == first_time
  })
}

test "an acceptance adds a version to every day that it touches, even one that it leaves the same" {
  with_server(() => {
    (ann, sam) = (add_driver("ann"), add_staff("sam"))
    for day in 10..=13 {
      status = if day == 11 { "sleeper_berth" } else { "off_duty" }
      expect ann.send("2026-12-{day}", 0, whole_day("2026-12-{day}", status)) == 200
    }

    id = sam.propose(ann, dec("10T22:00"), dec("12T02:00"), "sleeper_berth")
    keyed = ann.with_key("k")
    for _ in 0..2 { keyed.accept(id) }
    for day in 10..=12 {
      expect ann.outline("2026-12-{day}") == ["1 recorded", "2 accepted #{id}"]
    }

    expect ann.outline("2026-12-13") == ["1 recorded"]

    middle = ann.history("2026-12-11")
    expect middle.json_at("items.0.periods") == middle.json_at("items.1.periods")
  })
}

test "a history comes in pages of 100, oldest first" {
  with_server(() => {
    ann = add_driver("ann")
    for version in 0..=120 {
      status = if version % 2 == 0 { "off_duty" } else { "on_duty" }
      expect ann.send(december_1, version, whole_day(december_1, status)) == 200
    }

    path = "/days/{december_1}/history"
    second = "{path}?after={ann.client.get(path).text_at("next")}"
    expect ann.listed(path, "version") == List.filled_by(100, at => "{1 + at}")
    expect ann.listed(second, "version") == List.filled_by(21, at => "{101 + at}")
    expect json.parse(ann.client.get(second).body).at("next").opt_text() is none
  })
}

// The migrations that had shipped before days had histories.
const steps_before_histories = 14

const day_certified_at_version_4: [Sql; 1] = [
  """
    insert into st_member (id, name, login_name, stamp, login)
      values ('old', 'ann', 'ann', 'unset$' || repeat('a', 64), 'invited');
    insert into driver values ('old', 'ann', 'America/Chicago');
    insert into log_day values ('old', '2026-12-01', '2026-12-01T06:00Z', '2026-12-02T06:00Z',
      '\{"periods": [\{"start": "2026-12-01T06:00:00.000Z", "end": "2026-12-02T06:00:00.000Z",
        "status": "on_duty"\}]\}',
      4, 'certified', '2026-12-02T15:00Z')
    """,
]

test "a day from before histories starts its own with the version that it holds" {
  with_old_database(steps_before_histories, day_certified_at_version_4, () => {
    ann = fleet.join("ann", fleet.first_admin().invite("ann", fleet.chicago, again: true))
    expect ann.outline(december_1) == ["4 earlier, undated, certified"]
    before = ann.history(december_1)
    expect before.text_at("items.0.certified_at") == "2026-12-02T15:00:00.000Z"
    expect periods_at(before, "items.0.periods") == "00:00 on_duty"

    expect ann.send(december_1, 4, day_of_driving()) == 200
    expect ann.outline(december_1) == ["4 earlier, undated, certified", "5 corrected"]
    expect ann.history(december_1).json_at("items.0") == before.json_at("items.0")
  })
}
