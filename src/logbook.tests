// Which rows an action loads, calls that race, and calls that meet faults.
import json
import tasks
import time
import server/scenarios
import server/test_db
import ./fleet {
  Person, add_driver, certified_february, feb, moment, periods_at, recording, replacing, usual_day,
  usual_entries, with_server,
}

with scenarios

// Times around the midnight between February 21 and 22, which is at position 3.
fn tick(at: Int) -> Text {
  time.format(moment(feb("22T00:00")) + [-24h, -1h, -1us, 0s, 1us, 1h, 24h][at])
}

// Every span between two of those.
fn all_spans() -> List<(Int, Int)> {
  var spans = List<(Int, Int)>()
  for end in 0..7 {
    for start in 0..end { spans.push((start, end)) }
  }

  spans
}

// A driver who has certified February 20 to 23, and has a proposal pending for each of the spans.
fn set_up_every_span() -> (Person, List<Int>) {
  (ann, sam) = certified_february()
  ids = all_spans().map(((start, end)) => { sam.propose(ann, tick(start), tick(end), "yard_move") })

  (ann, ids)
}

fn expected_day_states(start: Int, end: Int) -> List<Text> {
  [false, start < 3, end > 3, false].map(is_touched => if is_touched {
    "reopened"
  } else {
    "certified"
  })
}

// No proof can see what the queries in `update` return, so these try each way that spans can lie.
test "an acceptance reaches each day and proposal that it overlaps, even by a microsecond" {
  chosen = each(0..21)
  with_server(() => {
    (ann, ids) = set_up_every_span()
    ann.accept(ids[chosen])

    (start, end) = all_spans()[chosen]
    expect ann.listed("/days", "state") == expected_day_states(start, end)
    expect ann.listed("/proposals?limit=100", "state").map(state => state[..])
      == all_spans().map(((from, to)) => {
        if (from, to) == (start, end) { return "accepted" }
        if from < end and start < to { "stale" } else { "pending" }
      })
  })
}

test "a correction reaches each proposal that it overlaps, even by a microsecond" {
  start = each(2, 3)
  with_server(() => {
    (ann, _) = set_up_every_span()

    // Only the last microsecond of the 21st changes, or the first of the 22nd.
    (day, body) = if start == 2 {
      (21, recording(usual_entries(21) + [(tick(2), "driving")], tick(3)))
    } else {
      (
        22,
        recording([(tick(3), "driving"), (tick(4), "off_duty")] + usual_entries(22)[1..], tick(6)),
      )
    }

    expect ann.client.put("/days/2027-02-{day}", replacing(1, body)).status() == 200
    expect ann.listed("/days", "state") == expected_day_states(start, start + 1)
    expect ann.listed("/proposals?limit=100", "state").map(state => state[..])
      == all_spans().map(((from, to)) => if from <= start < to { "stale" } else { "pending" })
  })
}

test "of overlapping proposals that are accepted at once, exactly one applies" {
  set_time_limit(5m)
  with_server(() => {
    (ann, sam) = certified_february([21, 22])
    statuses = ["on_duty", "yard_move", "sleeper_berth"]
    ids = statuses.map(status => sam.propose(ann, feb("21T23:00"), feb("22T01:00"), status))
    replies =
      simulate(only: [], () => tasks.map_index(3, i => ann.answer(ids[i], "accept").status()))
    expect replies.sorted() == [200, 409, 409]

    expect sam.listed("/proposals", "state").sorted() == ["accepted", "stale", "stale"]
    winner = statuses[replies.find(200) else panic("one was accepted")]
    expect periods_at(ann.day(21), "periods").ends_with("23:00 {winner}")
    expect periods_at(ann.day(22), "periods").starts_with("00:00 {winner}")
  })
}

test "separate edits to one day that are accepted at once both apply" {
  set_time_limit(5m)
  with_server(() => {
    (ann, sam) = certified_february([21, 22])
    ids = [
      sam.propose(ann, feb("21T07:00"), feb("21T08:00"), "on_duty"),
      sam.propose(ann, feb("21T16:00"), feb("21T17:00"), "yard_move"),
    ]
    _ = simulate(only: [], () => tasks.map_index(2, i => ann.accept(ids[i])))
    expect periods_at(ann.day(21), "periods")
      == "00:00 off_duty, 07:00 on_duty, 09:00 driving, 16:00 yard_move, 17:00 off_duty"
    expect ann.listed("/days/2027-02-21/history", "source") == ["recorded", "accepted", "accepted"]
  })
}

test "certifying while an edit is accepted never leaves the edit certified" {
  set_time_limit(5m)
  with_server(() => {
    (ann, sam) = certified_february([21, 22])
    ann.record(23)
    id = sam.propose(ann, feb("23T07:00"), feb("23T08:00"), "on_duty")
    (certified, _) = simulate(
      only: [],
      () => tasks.all(() => ann.try_certify("2027-02-23", 1), () => ann.accept(id)),
    )
    expect ann.day(23).text_at("state")
      == if certified.status() == 200 { "reopened" } else { "uncertified" }

    // If she was told that it's certified, the history says when.
    history = json.parse(ann.client.get("/days/2027-02-23/history").body)
    expect history.at("items").item(0).at("certified_at").opt_text()
      == json.parse(certified.body).at("certified_at").opt_text()
  })
}

test "a proposal that's made while another is accepted is stale, or is against the edited log" {
  set_time_limit(5m)
  with_server(() => {
    (ann, sam) = certified_february([21, 22])
    first = sam.propose(ann, feb("21T09:00"), feb("21T10:00"), "yard_move")
    (second, _) = simulate(only: [], () => {
      tasks.all(
        () => sam.propose(ann, feb("21T09:00"), feb("21T10:00"), "on_duty"),
        () => ann.accept(first),
      )
    })

    shown = sam.client.get("/proposals/{second}")
    outcome = "{shown.text_at("state")} over {shown.text_at("replaces.0.status")}"
    expect outcome is "stale over driving" | "pending over yard_move"
  })
}

fn Person.correct_to_sleeper(self) -> Int {
  body = replacing(1, usual_day(21).replace("driving", "sleeper_berth"))
  @client.put("/days/2027-02-21", body).status()
}

test "a proposal that's made during a correction is stale, or is against the corrected log" {
  set_time_limit(5m)
  with_server(() => {
    (ann, sam) = certified_february([21, 22])
    (id, corrected) = simulate(only: [], () => {
      tasks.all(
        () => sam.propose(ann, feb("21T09:00"), feb("21T10:00"), "on_duty"),
        () => ann.correct_to_sleeper(),
      )
    })

    expect corrected == 200
    shown = sam.client.get("/proposals/{id}")
    outcome = "{shown.text_at("state")} over {shown.text_at("replaces.0.status")}"
    expect outcome is "stale over driving" | "pending over sleeper_berth"
  })
}

test "of an acceptance and a correction under it that are sent at once, exactly one applies" {
  set_time_limit(5m)
  with_server(() => {
    (ann, sam) = certified_february([21, 22])
    id = sam.propose(ann, feb("21T09:00"), feb("21T17:00"), "yard_move")
    (accepted, corrected) = simulate(only: [], () => {
      tasks.all(() => ann.answer(id, "accept").status(), () => ann.correct_to_sleeper())
    })

    (state, status) =
      (sam.listed("/proposals", "state")[0], ann.day(21).text_at("periods.2.status"))
    outcome = "{accepted} {corrected} {state} {status}"
    expect outcome is "200 409 accepted yard_move" | "409 200 stale sleeper_berth"
  })
}

test "when two devices record a day at once, the one that's told so is kept" {
  set_time_limit(5m)
  with_server(() => {
    ann = add_driver("ann")
    bodies = [usual_day(20), usual_day(20).replace("driving", "yard_move")]
    replies = simulate(
      only: [],
      () => tasks.map_index(2, i => ann.client.put("/days/2027-02-20", bodies[i])),
    )
    expect replies.map(reply => reply.status()).sorted() == [200, 409]
    expect replies.any(reply => reply.body == ann.day(20).body)
  })
}

test "an acceptance happens in full or not at all, whatever fails" {
  set_time_limit(10m)
  with_server(() => {
    (ann, sam) = certified_february([21, 22])
    id = sam.propose(ann, feb("21T23:00"), feb("22T01:00"), "on_duty")
    _ = sam.propose(ann, feb("22T00:00"), feb("22T02:00"), "yard_move")
    reply = simulate(() => ann.answer(id, "accept"))

    // One statement, since the acceptance may still be on its way.
    stored = test_db.rows("""
      select (select string_agg(state, ' ' order by id) from proposal),
        (select string_agg(state || version, ' ' order by date) from log_day),
        (select string_agg(state || version, ' ' order by date) from past_day)
      """)[0]
    is_done =
      stored == [some("accepted stale"), some("reopened2 reopened2"), some("certified1 certified1")]
    expect is_done or stored == [some("pending pending"), some("certified1 certified1"), none]
    expect is_done or reply.end is not :status(200)
  })
}

test "a retry under the same key doesn't propose twice, even if a reply is lost" {
  set_time_limit(5m)
  with_server(() => {
    (ann, sam) = certified_february([21, 22])
    keyed = sam.with_key("k")
    _ = simulate(
      only: [:lost_reply],
      () => keyed.try_propose(ann, feb("21T07:00"), feb("21T08:00"), "on_duty"),
    )
    expect keyed.try_propose(ann, feb("21T07:00"), feb("21T08:00"), "on_duty").status() == 201
    expect ann.listed("/proposals", "state") == ["pending"]
  })
}
