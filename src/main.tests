// Compares the whole server with a plain model, which cuts a driver's log into slots and keeps one
// status for each. The model is written from SPEC.md and NOTES.md, and calls nothing of the
// server's.
import json { Json }
import random
import time
import server/scenarios { Reply }
import ./fleet {
  Change, Person, Times, add_driver, add_staff, moment, recording, replacing, with_settings,
}
import ./terminals { Terminal }

with scenarios

const statuses: [Str; 3] = ["off_duty", "driving", "yard_move"]

// A change that staff ask for, from one slot up to another.
data Ask { start: Int, end: Int, status: Text, only: Text? = none }

data Cause is Json { proposal_id: Int? = none, date: Text? = none, version: Int? = none }
data Outcome is Json { state: Text, note: Text?, stale_because: Cause?, superseded_by: Int? }

// `gives` and `replaces` have an entry for each of the log's slots, which is none outside the
// parts.
data Edit {
  id: Int,
  gives: List<Text?>,
  replaces: List<Text?>,
  state: Text = "pending",
  note: Text? = none,
  stale_because: Cause? = none,
  superseded_by: Int? = none,
}

data Version {
  slots: List<Text>,
  source: Text,
  proposal_id: Int? = none,
  certified_at: Text? = none,
}

// One driver's log. Slot i runs from `ticks[i]` to `ticks[i + 1]`, and `midnights` are positions
// in `ticks`.
data Model {
  driver: Person,
  dates: List<Text>,
  ticks: List<Moment>,
  midnights: List<Int>,
  slots: List<Text>,
  states: List<Text> = List.filled(3, "uncertified"),
  versions: List<Int> = List.filled(3, 1),
  edits: List<Edit> = [],
  histories: List<List<Version>> = [[], [], []],
}

// A day is cut at each hour, and more finely at both of its ends.
fn Model.new(name: Str, home: Terminal) -> Model {
  starts = home.midnights()
  var ticks = List<Moment>(), midnights = List<Int>()
  for day in 0..3 {
    (start, end) = (starts[day], starts[day + 1])
    midnights.push(ticks.size)
    ticks.extend([start, start + 1us, start + 433s])
    for hour in 1..=24 {
      if start + 1h * hour < end { ticks.push(start + 1h * hour) }
    }

    ticks.extend([end - 433s, end - 1us])
  }

  midnights.push(ticks.size)
  ticks.push(starts[3])
  Model {
    driver: add_driver(name, home.zone),
    dates: home.dates(),
    slots: List.filled(ticks.size - 1, "off_duty"),
    ticks,
    midnights,
  }
}

fn Model.time_of(self, tick: Int) -> Text { time.format(@ticks[tick]) }

fn Model.slots_of(self, day: Int) -> List<Text> {
  copy @slots[@midnights[day]..@midnights[day + 1]]
}

fn Model.days_of(self, gives: [Text?]) -> List<Int> {
  [0, 1, 2].filter(day => gives[@midnights[day]..@midnights[day + 1]].any(each => each is not none))
}

fn Model.relabel(edit self, gives: [Text?], cause: Cause) {
  for slot, given in gives {
    @slots[slot] = given else continue
    for edit other in @edits {
      if other.state == "pending" and other.gives[slot] is not none {
        other.state = "stale"
        other.stale_because = copy cause
      }
    }
  }

  for day in @days_of(gives) {
    @versions[day] += 1
    if @states[day] == "certified" { @states[day] = "reopened" }
  }
}

fn Model.nothing(self) -> List<Text?> { List.filled_by(@slots.size, _ => none) }

fn Model.add_version(edit self, day: Int, source: Str, proposal_id: Int? = none) {
  @histories[day].push(Version { slots: @slots_of(day), source, proposal_id })
}

// ## Steps

fn Model.send_day(self, day: Int, version: Int) -> Int {
  (start, end) = (@midnights[day], @midnights[day + 1])
  entries = List.filled_by(end - start, i => (@time_of(start + i), copy @slots[start + i]))
  body = replacing(version, recording(entries, @time_of(end)))
  @driver.client.put("/days/{@dates[day]}", body).status()
}

// Uses the form that has a span and a status.
fn Model.propose(edit self, staff: Person, start: Int, end: Int, status: Str) {
  reply = staff.try_propose(@driver, @time_of(start), @time_of(end), status)
  @add_edit([Ask { start, end, status }], reply)
}

fn Model.changes_of(self, asks: [Ask]) -> List<Change> {
  asks.map(ask => Change {
    span: Times { start: @time_of(ask.start), end: @time_of(ask.end) },
    status: ask.status,
    only: ask.only,
  })
}

fn Model.propose_changes(edit self, staff: Person, asks: [Ask]) {
  @add_edit(asks, staff.try_propose_changes(@driver, @changes_of(asks)))
}

fn Model.amend(edit self, staff: Person, at: Int, asks: [Ask]) {
  @add_edit(asks, staff.try_amend(@edits[at].id, @changes_of(asks)), amends: at)
  @check_view(@edits[at])
}

// `amends` is a position in `edits`.
fn Model.add_edit(edit self, asks: [Ask], reply: Reply, amends: Int? = none) {
  var gives = @nothing(), replaces = @nothing(), asked = List<Int>()
  for ask in asks {
    inside = List.filled_by(ask.end - ask.start, i => ask.start + i)
    asked.extend(inside)
    changed = inside.filter(slot => @slots[slot] != ask.status)
    for slot in inside {
      is_in_part = if ask.only is some(only) {
        @slots[slot] == only
      } else {
        changed.any(each => each <= slot) and changed.any(each => each >= slot)
      }

      if is_in_part {
        gives[slot] = ask.status
        replaces[slot] = @slots[slot]
      }
    }
  }

  if Set.of(asked).size < asked.size {
    expect (reply.status(), reply.text_at("code")) == (400, "overlapping_changes")
  } else if amends is some(at) and @edits[at].state != "pending" {
    expect (reply.status(), reply.text_at("code")) == (409, "not_pending")
  } else if gives == @nothing() {
    expect (reply.status(), reply.text_at("code")) == (409, "no_change")
  } else {
    expect reply.status() == if amends is none { 201 } else { 200 }
    @edits.push(Edit { id: reply.int_at("id"), gives, replaces })
    if amends is some(at) {
      @edits[at].state = "superseded"
      @edits[at].superseded_by = reply.int_at("id")
    }
  }
}

fn Model.answer(edit self, at: Int, accepts: Bool, note: Text?) {
  chosen = copy @edits[at]
  @check_view(chosen)
  reply = if not accepts and note is some(why) {
    @driver.client.post("/proposals/{chosen.id}/reject", json.object().put("note", why).finish())
  } else {
    @driver.answer(chosen.id, if accepts { "accept" } else { "reject" })
  }

  expect reply.status() == if chosen.state == "pending" { 200 } else { 409 }
  if chosen.state != "pending" { return }

  @edits[at].state = if accepts { "accepted" } else { "rejected" }
  if not accepts {
    @edits[at].note = note
    return
  }

  @relabel(chosen.gives, Cause { proposal_id: chosen.id })
  for day in @days_of(chosen.gives) { @add_version(day, "accepted", chosen.id) }
}

fn Model.correct(edit self, day: Int, slot: Int, status: Str) {
  seen = @versions[day]
  if @slots[slot] != status {
    var gives = @nothing()
    gives[slot] = copy status
    @relabel(gives, Cause { date: @dates[day], version: seen + 1 })
    @add_version(day, "corrected")
    expect @send_day(day, seen - 1) == 409
  }

  expect @send_day(day, seen) == 200
}

fn Model.certify(edit self, day: Int) {
  for (version, status) in [(@versions[day] - 1, 409), (@versions[day], 200)] {
    reply = @driver.try_certify(@dates[day], version)
    expect reply.status() == status
    if status == 200 and @states[day] != "certified" {
      @histories[day][version - 1].certified_at = reply.text_at("certified_at")
    }
  }

  @states[day] = "certified"
}

// Up to five changes from `first` on, in any order. They often meet, and now and then overlap.
fn Model.draw_asks(self, first: Int, edit rng: random.Rng) -> List<Ask> {
  var asks = List<Ask>(), start = first
  for _ in 0..2 + rng.below(4) {
    if start >= @slots.size { break }
    (end, status) = (min(start + [1, 2, 3, 5, 40][rng.below(5)], @slots.size), rng.below(3))
    only: Text? = if rng.below(3) == 0 {
      copy statuses[(status + 1 + rng.below(2)) % 3]
    } else {
      none
    }

    asks.push(Ask { start, end, status: statuses[status], only })
    start = end + if rng.below(20) == 0 { -1 } else { [0, 0, 1, 2, 4, 20, 35][rng.below(7)] }
  }

  rng.shuffle(edit asks)
  asks
}

// The position of one of the last few proposals.
fn Model.draw_recent(self, edit rng: random.Rng) -> Int {
  @edits.size - 1 - rng.below(min(@edits.size, 4))
}

fn Model.take_step(edit self, staff: Person, edit rng: random.Rng) {
  (day, status, size) = (rng.below(3), statuses[rng.below(3)], @slots.size)

  // This is near a midnight, where most mistakes would be.
  slot = if rng.below(2) == 0 {
    @midnights[day] + rng.below(5)
  } else {
    @midnights[day + 1] - 1 - rng.below(5)
  }

  match rng.below(16) {
    0..=2 => @propose(staff, slot, min(slot + 1 + rng.below(8), size), status)
    3 => @propose(staff, slot, slot + 1 + rng.below(size - slot), status)
    4..=6 => @propose_changes(staff, @draw_asks(slot, edit rng))
    7..=10 => if not @edits.is_empty() {
      recent = @draw_recent(edit rng)
      note: Text? = if rng.below(2) == 0 { "about slot {slot}" } else { none }
      @answer(recent, rng.below(4) > 0, note)
    }
    11 => @correct(day, slot, status)
    12..=13 => if not @edits.is_empty() {
      @amend(staff, @draw_recent(edit rng), @draw_asks(slot, edit rng))
    }
    else => @certify(day)
  }
}

// ## Checks

// Reads periods that begin at tick `first` back into slots. It fails at a gap or an overlap, and at
// neighbors that should have been joined.
fn Model.slots_in(self, periods: json.Node, first: Int) -> List<Text> {
  var slots = List<Text>()
  for period in periods.items() {
    (status, end) = (period.at("status").text(), moment(period.at("end").text()))
    expect period.at("start").text() == @time_of(first + slots.size)
    expect slots.last() != status
    while @ticks[first + slots.size] < end { slots.push(status) }
    expect end == @ticks[first + slots.size]
  }

  slots
}

fn Model.check_lists(self, staff: Person) {
  listed = json.parse(staff.client.get("/days?driver_id={@driver.id}").body)
  expect listed.at("items").items().count() == 3
  for day in 0..3 {
    shown = listed.at("items").item(day)
    expect (shown.at("date").text(), shown.at("state").text(), shown.at("version").int())
      == (@dates[day], @states[day], @versions[day])
    expect @slots_in(shown.at("periods"), @midnights[day]) == @slots_of(day)
  }

  proposals = json.parse(@driver.client.get("/proposals?limit=100").body)
  expect proposals.at("items").items().map(shown => shown.decode<Outcome>()) == @edits.map(each => {
    Outcome {
      state: each.state,
      note: each.note,
      stale_because: each.stale_because,
      superseded_by: each.superseded_by,
    }
  })
}

// The start, the end and the status of each unbroken stretch of one status.
fn Model.stretches(self, slots: [Text?]) -> List<(Text, Text, Text)> {
  var found = List<(Text, Text, Text)>()
  for slot, given in slots {
    status = given else continue
    if slot == 0 or slots[slot - 1] != given { found.push((@time_of(slot), "", status)) }
    found[found.size - 1].1 = @time_of(slot + 1)
  }

  found
}

fn stretch(span: json.Node, status: json.Node) -> (Text, Text, Text) {
  (span.at("start").text(), span.at("end").text(), status.text())
}

fn Model.check_histories(self, staff: Person) {
  for day, versions in @histories {
    shown = json.parse(staff.client.get("/days/{@dates[day]}/history?driver_id={@driver.id}").body)
    expect shown.at("items").items().count() == versions.size
    for at, version in versions {
      entry = shown.at("items").item(at)
      expect entry.at("version").int() == at + 1
      expect version == Version {
        slots: @slots_in(entry.at("periods"), @midnights[day]),
        source: entry.at("source").text(),
        proposal_id: entry.at("proposal_id").opt_int(),
        certified_at: entry.at("certified_at").opt_text(),
      }
    }
  }
}

fn Model.check_view(self, proposed: Edit) {
  shown = json.parse(@driver.client.get("/proposals/{proposed.id}").body)
  (parts, touched) = (@stretches(proposed.gives), @days_of(proposed.gives))
  expect shown.at("parts").items().map(each => stretch(each.at("span"), each.at("status"))) == parts
  expect shown.at("status").opt_text() == if parts.size == 1 { some(parts[0].2) } else { none }
  expect shown.at("span").at("start").text() == parts[0].0
  expect shown.at("span").at("end").text() == parts[parts.size - 1].1
  expect shown.at("first_day").text() == @dates[touched[0]]
  expect shown.at("last_day").text() == @dates[touched[touched.size - 1]]
  expect shown.at("replaces").items().map(each => stretch(each, each.at("status")))
    == @stretches(proposed.replaces)
  if proposed.state != "pending" { return }

  var after = copy self
  after.relabel(proposed.gives, Cause {})
  expect shown.at("days").items().count() == touched.size
  for at, day in touched {
    compared = shown.at("days").item(at)
    expect (compared.at("date").text(), compared.at("state").text()) == (@dates[day], @states[day])
    expect @slots_in(compared.at("before"), @midnights[day]) == @slots_of(day)
    expect @slots_in(compared.at("after"), @midnights[day]) == after.slots_of(day)
  }
}

test "the server agrees with the model" {
  set_time_limit(5m)
  (pair, seed) = (each(0..4), each(0..2))
  var rng = random.new(2 * pair + seed)
  with_settings(["DAYS_BACK=36500"], () => {  // Samoa's days are from 2011.
    sam = add_staff("sam")
    var models = [
      Model("ann", terminals.three_days[2 * pair]),
      Model("bo", terminals.three_days[2 * pair + 1]),
    ]
    for edit model in models {
      for day in 0..3 {
        expect model.send_day(day, 0) == 200
        model.add_version(day, "recorded")
      }
    }

    for step in 0..270 {
      models[step % 2].take_step(sam, edit rng)
      for model in models { model.check_lists(sam) }

      // An entry that's wrong stays wrong, so these needn't be read at every step.
      if step % 30 == 29 {
        for model in models { model.check_histories(sam) }
      }
    }

    for model in models {
      for state in ["accepted", "stale", "superseded"] {
        expect model.edits.any(each => each.state == state)
      }
    }

    for state in ["accepted", "stale"] {
      expect models.any(model => {
        model.edits.any(each => each.state == state and model.stretches(each.gives).size > 1)
      })

      // An amendment has ended that way too.
      expect models.any(model => model.edits.any(each => {
        each.state == state and model.edits.any(earlier => earlier.superseded_by == each.id)
      }))
    }
  })
}
