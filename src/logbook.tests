// Which rows a change loads, calls that race, and calls that meet faults.
import json
import tasks
import time
import server/scenarios
import server/test_db
import ./december { certified_december, change, standings }
import ./fleet {
  Person, add_driver, certified_february, feb, moment, periods_at, recording, replacing, usual_day,
  usual_entries, with_server,
}

with scenarios

// Times around the midnight between February 21 and 22, which is at position 3.
fn tick(at: Int) -> Text {
  time.format(moment(feb("22T00:00")) + [-24h, -1h, -1us, 0s, 1us, 1h, 24h][at])
}

// Every span between two of those.
fn all_spans() -> List<(Int, Int)> {
  var spans = List<(Int, Int)>()
  for end in 0..7 {
    for start in 0..end { spans.push((start, end)) }
  }

  spans
}

// A driver who has certified February 20 to 23, and has a proposal pending for each of the spans.
fn set_up_every_span() -> (Person, List<Int>) {
  (ann, sam) = certified_february()
  ids = all_spans().map(((start, end)) => { sam.propose(ann, tick(start), tick(end), "yard_move") })

  (ann, ids)
}

fn expected_day_states(start: Int, end: Int) -> List<Text> {
  [false, start < 3, end > 3, false].map(is_touched => if is_touched {
    "reopened"
  } else {
    "certified"
  })
}

// No proof can see what the queries in `update` return, so these try each way that spans can lie.
test "an acceptance reaches each day and proposal that it overlaps, even by a microsecond" {
  chosen = each(0..21)
  with_server(() => {
    (ann, ids) = set_up_every_span()
    ann.accept(ids[chosen])

    (start, end) = all_spans()[chosen]
    expect ann.listed("/days", "state") == expected_day_states(start, end)
    expect ann.listed("/proposals?limit=100", "state").map(state => state[..])
      == all_spans().map(((from, to)) => {
        if (from, to) == (start, end) { return "accepted" }
        if from < end and start < to { "stale" } else { "pending" }
      })
  })
}

test "a correction reaches each proposal that it overlaps, even by a microsecond" {
  start = each(2, 3)
  with_server(() => {
    (ann, _) = set_up_every_span()

    // Only the last microsecond of the 21st changes, or the first of the 22nd.
    (day, body) = if start == 2 {
      (21, recording(usual_entries(21) + [(tick(2), "driving")], tick(3)))
    } else {
      (
        22,
        recording([(tick(3), "driving"), (tick(4), "off_duty")] + usual_entries(22)[1..], tick(6)),
      )
    }

    expect ann.client.put("/days/2027-02-{day}", replacing(1, body)).status() == 200
    expect ann.listed("/days", "state") == expected_day_states(start, start + 1)
    expect ann.listed("/proposals?limit=100", "state").map(state => state[..])
      == all_spans().map(((from, to)) => if from <= start < to { "stale" } else { "pending" })
  })
}

test "of overlapping proposals that are accepted at once, exactly one applies" {
  set_time_limit(5m)
  with_server(() => {
    (ann, sam) = certified_february([21, 22])
    statuses = ["on_duty", "yard_move", "sleeper_berth"]
    ids = statuses.map(status => sam.propose(ann, feb("21T23:00"), feb("22T01:00"), status))
    replies =
      simulate(only: [], () => tasks.map_index(3, i => ann.answer(ids[i], "accept").status()))
    expect replies.sorted() == [200, 409, 409]

    expect sam.listed("/proposals", "state").sorted() == ["accepted", "stale", "stale"]
    winner = statuses[replies.find(200) else panic("one was accepted")]
    expect periods_at(ann.day(21), "periods").ends_with("23:00 {winner}")
    expect periods_at(ann.day(22), "periods").starts_with("00:00 {winner}")
  })
}

test "separate edits to one day that are accepted at once both apply" {
  set_time_limit(5m)
  with_server(() => {
    (ann, sam) = certified_february([21, 22])
    ids = [
      sam.propose(ann, feb("21T07:00"), feb("21T08:00"), "on_duty"),
      sam.propose(ann, feb("21T16:00"), feb("21T17:00"), "yard_move"),
    ]
    _ = simulate(only: [], () => tasks.map_index(2, i => ann.accept(ids[i])))
    expect periods_at(ann.day(21), "periods")
      == "00:00 off_duty, 07:00 on_duty, 09:00 driving, 16:00 yard_move, 17:00 off_duty"
    expect ann.listed("/days/2027-02-21/history", "source") == ["recorded", "accepted", "accepted"]
  })
}

test "certifying while an edit is accepted never leaves the edit certified" {
  set_time_limit(5m)
  with_server(() => {
    (ann, sam) = certified_february([21, 22])
    ann.record(23)
    id = sam.propose(ann, feb("23T07:00"), feb("23T08:00"), "on_duty")
    (certified, _) = simulate(
      only: [],
      () => tasks.all(() => ann.try_certify("2027-02-23", 1), () => ann.accept(id)),
    )
    expect ann.day(23).text_at("state")
      == if certified.status() == 200 { "reopened" } else { "uncertified" }

    // If she was told that it's certified, the history says when.
    history = json.parse(ann.client.get("/days/2027-02-23/history").body)
    expect history.at("items").item(0).at("certified_at").opt_text()
      == json.parse(certified.body).at("certified_at").opt_text()
  })
}

test "a proposal that's made while another is accepted is stale, or is against the edited log" {
  set_time_limit(5m)
  with_server(() => {
    (ann, sam) = certified_february([21, 22])
    first = sam.propose(ann, feb("21T09:00"), feb("21T10:00"), "yard_move")
    (second, _) = simulate(only: [], () => {
      tasks.all(
        () => sam.propose(ann, feb("21T09:00"), feb("21T10:00"), "on_duty"),
        () => ann.accept(first),
      )
    })

    shown = sam.client.get("/proposals/{second}")
    outcome = "{shown.text_at("state")} over {shown.text_at("replaces.0.status")}"
    expect outcome is "stale over driving" | "pending over yard_move"
  })
}

fn Person.correct_to_sleeper(self) -> Int {
  body = replacing(1, usual_day(21).replace("driving", "sleeper_berth"))
  @client.put("/days/2027-02-21", body).status()
}

test "a proposal that's made during a correction is stale, or is against the corrected log" {
  set_time_limit(5m)
  with_server(() => {
    (ann, sam) = certified_february([21, 22])
    (id, corrected) = simulate(only: [], () => {
      tasks.all(
        () => sam.propose(ann, feb("21T09:00"), feb("21T10:00"), "on_duty"),
        () => ann.correct_to_sleeper(),
      )
    })

    expect corrected == 200
    shown = sam.client.get("/proposals/{id}")
    outcome = "{shown.text_at("state")} over {shown.text_at("replaces.0.status")}"
    expect outcome is "stale over driving" | "pending over sleeper_berth"
  })
}

test "of an acceptance and a correction under it that are sent at once, exactly one applies" {
  set_time_limit(5m)
  with_server(() => {
    (ann, sam) = certified_february([21, 22])
    id = sam.propose(ann, feb("21T09:00"), feb("21T17:00"), "yard_move")
    (accepted, corrected) = simulate(only: [], () => {
      tasks.all(() => ann.answer(id, "accept").status(), () => ann.correct_to_sleeper())
    })

    (state, status) =
      (sam.listed("/proposals", "state")[0], ann.day(21).text_at("periods.2.status"))
    outcome = "{accepted} {corrected} {state} {status}"
    expect outcome is "200 409 accepted yard_move" | "409 200 stale sleeper_berth"
  })
}

test "when two devices record a day at once, the one that's told so is kept" {
  set_time_limit(5m)
  with_server(() => {
    ann = add_driver("ann")
    bodies = [usual_day(20), usual_day(20).replace("driving", "yard_move")]
    replies = simulate(
      only: [],
      () => tasks.map_index(2, i => ann.client.put("/days/2027-02-20", bodies[i])),
    )
    expect replies.map(reply => reply.status()).sorted() == [200, 409]
    expect replies.any(reply => reply.body == ann.day(20).body)
  })
}

test "an acceptance happens in full or not at all, whatever fails" {
  set_time_limit(10m)
  with_server(() => {
    (ann, sam) = certified_february([21, 22])
    id = sam.propose(ann, feb("21T23:00"), feb("22T01:00"), "on_duty")
    _ = sam.propose(ann, feb("22T00:00"), feb("22T02:00"), "yard_move")
    reply = simulate(() => ann.answer(id, "accept"))

    // One statement, since the acceptance may still be on its way.
    stored = test_db.rows("""
      select (select string_agg(state, ' ' order by id) from proposal),
        (select string_agg(state || version, ' ' order by date) from log_day),
        (select string_agg(state || version, ' ' order by date) from past_day)
      """)[0]
    is_done =
      stored == [some("accepted stale"), some("reopened2 reopened2"), some("certified1 certified1")]
    expect is_done or stored == [some("pending pending"), some("certified1 certified1"), none]
    expect is_done or reply.end is not :status(200)
  })
}

test "a retry under the same key doesn't propose twice, even if a reply is lost" {
  set_time_limit(5m)
  with_server(() => {
    (ann, sam) = certified_february([21, 22])
    keyed = sam.with_key("k")
    _ = simulate(
      only: [:lost_reply],
      () => keyed.try_propose(ann, feb("21T07:00"), feb("21T08:00"), "on_duty"),
    )
    expect keyed.try_propose(ann, feb("21T07:00"), feb("21T08:00"), "on_duty").status() == 201
    expect ann.listed("/proposals", "state") == ["pending"]
  })
}

// Proposes this status for an hour of the night on each of these days in December.
fn Person.propose_nights(self, driver: Person, days: [Int], status: Str) -> Int {
  changes = days.map(day => change("0{day}T01:00", "0{day}T02:00", status))
  @propose_changes(driver, changes)
}

// The status at 01:00 on each day, given that it's `driving` from 06:00.
fn Person.nights(self) -> List<Text> {
  @listed("/days", "periods.1.status")
    .map(status => if status == "driving" { "off_duty" } else { copy status })
}

test "of proposals that share one part and are accepted at once, one applies whole" {
  set_time_limit(5m)
  with_server(() => {
    (ann, sam) = certified_december()
    ids = [
      sam.propose_nights(ann, [1, 3], "on_duty"),
      sam.propose_nights(ann, [3, 5], "yard_move"),
      sam.propose_nights(ann, [2], "sleeper_berth"),  // This lies between the first one's parts.
    ]
    replies =
      simulate(only: [], () => tasks.map_index(3, i => ann.answer(ids[i], "accept").status()))
    expect replies is [200, 409, 200] | [409, 200, 200]

    (winner, loser) = if replies[0] == 200 { (ids[0], ids[1]) } else { (ids[1], ids[0]) }
    expect sam.client.get("/proposals/{loser}").int_at("stale_because.proposal_id") == winner
    expect ann.nights().join(" ")
      == if winner == ids[0] {
        "on_duty sleeper_berth on_duty off_duty"
      } else {
        "off_duty sleeper_berth yard_move yard_move"
      }

    expect standings(ann).count(each => each == "reopened 2") == 3
  })
}

test "an acceptance that races a correction under one part, and a rejection, is whole or absent" {
  set_time_limit(5m)
  with_server(() => {
    (ann, sam) = certified_december()
    id = sam.propose_nights(ann, [1, 5], "on_duty")
    asleep = replacing(1, december.shift(5, [("01:00", "sleeper_berth")]))
    replies = simulate(only: [], () => tasks.map_index(3, i => match i {
      0 => ann.answer(id, "accept").status()
      1 => ann.client.put("/days/2026-12-05", asleep).status()
      else => ann.client.post("/proposals/{id}/reject", `{"note":"No."}`).status()
    }))

    shown = sam.client.get("/proposals/{id}")
    (state, nights) = (shown.text_at("state"), ann.nights())
    outcome = "{replies[0]} {replies[1]} {replies[2]} {state} {nights[0]} {nights[3]}"
    expect outcome is "200 409 409 accepted on_duty on_duty"
      | "409 200 409 stale off_duty sleeper_berth" | "409 200 200 rejected off_duty sleeper_berth"
    expect shown.contains(`"note"`) == (state == "rejected")
    expect shown.contains("stale_because") == (state == "stale")
  })
}

test "all of a proposal's parts are applied or none is, whatever fails" {
  set_time_limit(10m)
  with_server(() => {
    (ann, sam) = certified_december()
    id = sam.propose_nights(ann, [1, 3, 5], "sleeper_berth")
    _ = sam.propose_nights(ann, [2, 5], "yard_move")
    _ = sam.propose_nights(ann, [2], "yard_move")
    reply = simulate(() => ann.answer(id, "accept"))

    // One statement, since the acceptance may still be on its way.
    stored = test_db.rows("""
      select (select string_agg(concat(state, stale_because ->> 'proposal_id'), ' ' order by id) from proposal),
        (select string_agg(concat(version, timeline #>> '\{periods,1,status\}'), ' ' order by date) from log_day),
        (select string_agg(to_char(date, 'DD'), ' ' order by date) from past_day)
      """)[0]
    is_done = stored == [
      some("accepted stale{id} pending"),
      some("2sleeper_berth 1driving 2sleeper_berth 2sleeper_berth"),
      some("01 03 05"),
    ]
    expect is_done
      or stored
        == [some("pending pending pending"), some("1driving 1driving 1driving 1driving"), none]
    expect is_done or reply.end is not :status(200)
  })
}
