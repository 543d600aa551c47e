// Compares the whole server with a plain model, which cuts a driver's log into slots and keeps one
// status for each. The model is written from SPEC.md and NOTES.md, and calls nothing of the
// server's.
import json
import random
import time
import server/scenarios
import ./fleet { Person, add_driver, add_staff, recording, replacing, with_settings }

with scenarios

// `starts` has when each of three days begins there, and then when the next one does. They're
// written out, and not taken from the server's time zone data.
data Terminal { zone: Str, starts: Str }

// Each pair of these has days that overlap in time.
const terminals: [Terminal; 8] = [
  // The clocks go back, and in Havana that makes two midnights.
  Terminal {
    zone: "America/Chicago",
    starts: "2025-11-01T00-05:00 2025-11-02T00-05:00 2025-11-03T00-06:00 2025-11-04T00-06:00",
  },
  Terminal {
    zone: "America/Havana",
    starts: "2025-11-01T00-04:00 2025-11-02T00-04:00 2025-11-03T00-05:00 2025-11-04T00-05:00",
  },

  // They go forward, and in Havana that skips midnight.
  Terminal {
    zone: "America/Chicago",
    starts: "2026-03-07T00-06:00 2026-03-08T00-06:00 2026-03-09T00-05:00 2026-03-10T00-05:00",
  },
  Terminal {
    zone: "America/Havana",
    starts: "2026-03-07T00-05:00 2026-03-08T01-04:00 2026-03-09T00-04:00 2026-03-10T00-04:00",
  },

  // East of Greenwich, one moves by half an hour, and the other stays at an odd offset.
  Terminal {
    zone: "Australia/Lord_Howe",
    starts: "2025-10-04T00+10:30 2025-10-05T00+10:30 2025-10-06T00+11:00 2025-10-07T00+11:00",
  },
  Terminal {
    zone: "Asia/Kathmandu",
    starts: "2025-10-04T00+05:45 2025-10-05T00+05:45 2025-10-06T00+05:45 2025-10-07T00+05:45",
  },

  // Samoa skips December 30, so these have the same midnights and different dates.
  Terminal {
    zone: "Pacific/Apia",
    starts: "2011-12-29T00-10:00 2011-12-31T00+14:00 2012-01-01T00+14:00 2012-01-02T00+14:00",
  },
  Terminal {
    zone: "Pacific/Honolulu",
    starts: "2011-12-29T00-10:00 2011-12-30T00-10:00 2011-12-31T00-10:00 2012-01-01T00-10:00",
  },
]

const statuses: [Str; 3] = ["off_duty", "driving", "yard_move"]

data Edit {
  id: Int,
  start: Int,
  end: Int,
  status: Text,
  replaces: List<Text>,
  state: Text = "pending",
}

data Version {
  slots: List<Text>,
  source: Text,
  proposal_id: Int? = none,
  certified_at: Text? = none,
}

// One driver's log. Slot i runs from `ticks[i]` to `ticks[i + 1]`, and `midnights` are positions
// in `ticks`.
data Model {
  driver: Person,
  dates: List<Text>,
  ticks: List<Moment>,
  midnights: List<Int>,
  slots: List<Text>,
  states: List<Text> = List.filled(3, "uncertified"),
  versions: List<Int> = List.filled(3, 1),
  edits: List<Edit> = [],
  histories: List<List<Version>> = [[], [], []],
}

fn moment(text: Str) -> Moment { time.parse(text) else panic("not a time") }

// A day is cut at each hour, and more finely at both of its ends.
fn Model.new(name: Str, home: Terminal) -> Model {
  written = home.starts.words().list()
  starts = written.map(start => moment("{start[..13]}:00:00{start[13..]}"))
  var ticks = List<Moment>(), midnights = List<Int>()
  for day in 0..3 {
    (start, end) = (starts[day], starts[day + 1])
    midnights.push(ticks.size)
    ticks.extend([start, start + 1us, start + 433s])
    for hour in 1..=24 {
      if start + 1h * hour < end { ticks.push(start + 1h * hour) }
    }

    ticks.extend([end - 433s, end - 1us])
  }

  midnights.push(ticks.size)
  ticks.push(starts[3])
  Model {
    driver: add_driver(name, home.zone),
    dates: List.filled_by(3, day => copy written[day][..10]),
    slots: List.filled(ticks.size - 1, "off_duty"),
    ticks,
    midnights,
  }
}

fn Model.time_of(self, tick: Int) -> Text { time.format(@ticks[tick]) }

fn Model.slots_of(self, day: Int) -> List<Text> {
  copy @slots[@midnights[day]..@midnights[day + 1]]
}

fn Model.days_of(self, start: Int, end: Int) -> List<Int> {
  [0, 1, 2].filter(day => @midnights[day] < end and start < @midnights[day + 1])
}

fn Model.relabel(edit self, start: Int, end: Int, status: Str) {
  for slot in start..end {
    @slots[slot] = status
    for edit other in @edits {
      if other.state == "pending" and other.start <= slot < other.end { other.state = "stale" }
    }
  }

  for day in @days_of(start, end) {
    @versions[day] += 1
    if @states[day] == "certified" { @states[day] = "reopened" }
  }
}

fn Model.add_version(edit self, day: Int, source: Str, proposal_id: Int? = none) {
  @histories[day].push(Version { slots: @slots_of(day), source, proposal_id })
}

// ## Steps

fn Model.send_day(self, day: Int, version: Int) -> Int {
  (start, end) = (@midnights[day], @midnights[day + 1])
  entries = List.filled_by(end - start, i => (@time_of(start + i), copy @slots[start + i]))
  body = replacing(version, recording(entries, @time_of(end)))
  @driver.client.put("/days/{@dates[day]}", body).status()
}

fn Model.propose(edit self, staff: Person, start: Int, end: Int, status: Str) {
  reply = staff.try_propose_between(@driver, @time_of(start), @time_of(end), status)
  changed = List.filled_by(end - start, i => start + i).filter(slot => @slots[slot] != status)
  expect reply.status() == if changed.is_empty() { 409 } else { 201 }
  if changed.last() is some(last) {
    replaces = copy @slots[changed[0]..last + 1]
    @edits.push(Edit { id: reply.int_at("id"), start: changed[0], end: last + 1, status, replaces })
  }
}

fn Model.answer(edit self, at: Int, accepts: Bool) {
  chosen = copy @edits[at]
  @check_view(chosen)
  reply = @driver.answer(chosen.id, if accepts { "accept" } else { "reject" })
  expect reply.status() == if chosen.state == "pending" { 200 } else { 409 }
  if chosen.state != "pending" { return }

  @edits[at].state = if accepts { "accepted" } else { "rejected" }
  if not accepts { return }
  @relabel(chosen.start, chosen.end, chosen.status)
  for day in @days_of(chosen.start, chosen.end) { @add_version(day, "accepted", chosen.id) }
}

fn Model.correct(edit self, day: Int, slot: Int, status: Str) {
  seen = @versions[day]
  if @slots[slot] != status {
    @relabel(slot, slot + 1, status)
    @add_version(day, "corrected")
    expect @send_day(day, seen - 1) == 409
  }

  expect @send_day(day, seen) == 200
}

fn Model.certify(edit self, day: Int) {
  for (version, status) in [(@versions[day] - 1, 409), (@versions[day], 200)] {
    body = json.object().put("version", version).finish()
    reply = @driver.client.post("/days/{@dates[day]}/certify", body)
    expect reply.status() == status
    if status == 200 and @states[day] != "certified" {
      @histories[day][version - 1].certified_at = reply.text_at("certified_at")
    }
  }

  @states[day] = "certified"
}

fn Model.take_step(edit self, staff: Person, edit rng: random.Rng) {
  (day, status, size) = (rng.below(3), statuses[rng.below(3)], @slots.size)

  // This is near a midnight, where most mistakes would be.
  slot = if rng.below(2) == 0 {
    @midnights[day] + rng.below(5)
  } else {
    @midnights[day + 1] - 1 - rng.below(5)
  }

  match rng.below(10) {
    0..=2 => @propose(staff, slot, min(slot + 1 + rng.below(8), size), status)
    3 => @propose(staff, slot, slot + 1 + rng.below(size - slot), status)
    4..=6 => if not @edits.is_empty() {
      recent = @edits.size - 1 - rng.below(min(@edits.size, 4))
      @answer(recent, rng.below(4) > 0)
    }
    7 => @correct(day, slot, status)
    else => @certify(day)
  }
}

// ## Checks

// Reads periods that begin at tick `first` back into slots. It fails at a gap or an overlap, and at
// neighbors that should have been joined.
fn Model.slots_in(self, periods: json.Node, first: Int) -> List<Text> {
  var slots = List<Text>()
  for period in periods.items() {
    (status, end) = (period.at("status").text(), moment(period.at("end").text()))
    expect period.at("start").text() == @time_of(first + slots.size)
    expect slots.last() != status
    while @ticks[first + slots.size] < end { slots.push(status) }
    expect end == @ticks[first + slots.size]
  }

  slots
}

fn Model.check_lists(self, staff: Person) {
  listed = json.parse(staff.client.get("/days?driver_id={@driver.id}").body)
  expect listed.at("items").items().count() == 3
  for day in 0..3 {
    shown = listed.at("items").item(day)
    expect (shown.at("date").text(), shown.at("state").text(), shown.at("version").int())
      == (@dates[day], @states[day], @versions[day])
    expect @slots_in(shown.at("periods"), @midnights[day]) == @slots_of(day)
  }

  expect @driver.listed("/proposals?limit=100", "state") == @edits.map(each => copy each.state)
}

fn Model.check_histories(self, staff: Person) {
  for day, versions in @histories {
    shown = json.parse(staff.client.get("/days/{@dates[day]}/history?driver_id={@driver.id}").body)
    expect shown.at("items").items().count() == versions.size
    for at, version in versions {
      entry = shown.at("items").item(at)
      expect entry.at("version").int() == at + 1
      expect version == Version {
        slots: @slots_in(entry.at("periods"), @midnights[day]),
        source: entry.at("source").text(),
        proposal_id: entry.at("proposal_id").opt_int(),
        certified_at: entry.at("certified_at").opt_text(),
      }
    }
  }
}

fn Model.check_view(self, proposed: Edit) {
  Edit { id, start, end, .. } = proposed
  (shown, touched) = (json.parse(@driver.client.get("/proposals/{id}").body), @days_of(start, end))
  expect shown.at("span").at("start").text() == @time_of(start)
  expect shown.at("span").at("end").text() == @time_of(end)
  expect shown.at("first_day").text() == @dates[touched[0]]
  expect shown.at("last_day").text() == @dates[touched[touched.size - 1]]
  expect @slots_in(shown.at("replaces"), start) == proposed.replaces
  if proposed.state != "pending" { return }

  var after = copy self
  after.relabel(start, end, proposed.status)
  expect shown.at("days").items().count() == touched.size
  for at, day in touched {
    compared = shown.at("days").item(at)
    expect (compared.at("date").text(), compared.at("state").text()) == (@dates[day], @states[day])
    expect @slots_in(compared.at("before"), @midnights[day]) == @slots_of(day)
    expect @slots_in(compared.at("after"), @midnights[day]) == after.slots_of(day)
  }
}

test "the server agrees with the model" {
  set_time_limit(5m)
  (pair, seed) = (each(0..4), each(0..2))
  var rng = random.new(2 * pair + seed)
  with_settings(["DAYS_BACK=36500"], () => {  // Samoa's days are from 2011.
    sam = add_staff("sam")
    var models = [Model("ann", terminals[2 * pair]), Model("bo", terminals[2 * pair + 1])]
    for edit model in models {
      for day in 0..3 {
        expect model.send_day(day, 0) == 200
        model.add_version(day, "recorded")
      }
    }

    for step in 0..180 {
      models[step % 2].take_step(sam, edit rng)
      for model in models { model.check_lists(sam) }

      // An entry that's wrong stays wrong, so these needn't be read at every step.
      if step % 30 == 29 {
        for model in models { model.check_histories(sam) }
      }
    }

    for model in models {
      for state in ["accepted", "stale"] { expect model.edits.any(each => each.state == state) }
    }
  })
}
