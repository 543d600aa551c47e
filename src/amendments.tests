// Staff amend a proposal that's still pending.
import json { Json }
import tasks
import server/scenarios { Reply }
import server/test_db
import ./december {
  certified_december, change, dec, parts_of, shift, standings, stop_and_go, times_of, untouched,
}
import ./fleet { Change, Person, add_staff, outcome, periods_at, replacing, with_server }

with scenarios

data Numbered is Json { id: Int }

fn Person.pending(self) -> List<Int> {
  @all_pages<Numbered>("/proposals", "state=pending").map(each => each.id)
}

// The driver signs in afresh, and opens their one pending proposal.
fn open_pending(driver: Person) -> Reply {
  again = Person { id: driver.id, client: fleet.log_in(driver.client.name) }
  [id] = again.pending() else panic("one is pending")
  again.client.get("/proposals/{id}")
}

fn from_half_past_five() -> List<Change> { [change("05:30", "06:00", "on_duty")] }

test "an amendment puts a mistyped time right, and leaves the log for the driver to change" {
  with_server(() => {
    (ann, sam) = certified_december()
    id = sam.propose(ann, dec("05:00"), dec("06:00"), "on_duty")
    (log, reason) = (ann.client.get("/days").body, "The gate log says 05:30.")
    body = json
      .object()
      .object("span", json.object().put("start", dec("05:30")).put("end", dec("06:00")))
      .put("status", "on_duty")
      .put("reason", reason)
    amended = sam.client.post("/proposals/{id}/amend", body.finish())
    expect (amended.status(), amended.text_at("state")) == (200, "pending")
    expect amended.text_at("reason") == reason and parts_of(amended) == ["05:30-06:00 on_duty"]
    expect sam.client.get("/proposals?state=pending").json_at("items.0") == amended.body
    expect ann.client.get("/days").body == log and standings(ann)[0] == "certified 1"

    shown = open_pending(ann)
    expect shown.int_at("replaces.size") == 1 and shown.text_at("replaces.0.status") == "off_duty"
    expect times_of(json.parse(shown.body).at("replaces").item(0)) == "05:30-06:00"
    ann.accept(shown.int_at("id"))
    expect standings(ann) == ["reopened 2", "certified 1", "certified 1", "certified 1"]
    expect periods_at(ann.client.get("/days/2026-12-01"), "periods")
      .starts_with("00:00 off_duty, 05:30 on_duty, 06:00 driving")
  })
}

test "any of the staff can amend a proposal, to several changes on another day" {
  with_server(() => {
    ((ann, sam), tia) = (certified_december(), add_staff("tia"))
    made = sam.try_propose_changes(ann, from_half_past_five())
    scenarios.wait(1m)
    amended = tia.try_amend(made.int_at("id"), [
      change("02T05:30", "02T06:00", "on_duty"),
      change("02T06:00", "02T09:00", "yard_move", only: "driving"),
    ])
    expect parts_of(amended)
      == ["02T05:30-02T06:00 on_duty", "02T06:00-02T07:00 yard_move", "02T08:00-02T09:00 yard_move"]
    expect json.parse(amended.body).at("status").opt_text() is none
    for field in ["first_day", "last_day"] { expect amended.text_at(field) == "2026-12-02" }
    expect amended.text_at("proposed_by") == "tia"
    expect amended.text_at("proposed_at") > made.text_at("proposed_at")

    ann.accept(open_pending(ann).int_at("id"))
    expect standings(ann) == ["certified 1", "reopened 2", "certified 1", "certified 1"]
  })
}

test "an amended proposal overlaps only what its new parts do" {
  with_server(() => {
    (ann, sam) = certified_december()
    a = sam.propose(ann, dec("09:00"), dec("10:00"), "on_duty")
    b = sam.propose(ann, dec("09:30"), dec("09:45"), "yard_move")
    c = sam.propose(ann, dec("14:15"), dec("14:30"), "yard_move")
    amended = sam.amend(a, [change("14:00", "15:00", "on_duty")])
    expect ann.pending() == [b, c, amended]

    ann.accept(b)
    expect ann.pending() == [c, amended]
    ann.accept(c)
    shown = ann.client.get("/proposals/{amended}")
    expect (shown.text_at("state"), shown.int_at("stale_because.proposal_id")) == ("stale", c)
  })
}

test "a driver who opened a proposal before it was amended can't answer what they haven't seen" {
  with_server(() => {
    (ann, sam) = certified_december()
    id = sam.propose(ann, dec("05:00"), dec("06:00"), "on_duty")
    seen = ann.client.get("/proposals/{id}")
    amended = sam.amend(id, [change("02T09:00", "02T17:00", "yard_move")])
    _ = open_pending(ann)  // She does this on another device.

    for reply in [
      ann.answer(id, "accept"),
      ann.answer(id, "reject"),
      sam.try_amend(id, from_half_past_five()),
    ] {
      expect outcome(reply) == "409 not_pending"
    }

    expect standings(ann) == untouched
    expect ann.pending() == [amended]

    // The old one is kept as she saw it, and leads to the new one.
    kept = ann.client.get("/proposals/{id}")
    expect (kept.text_at("state"), kept.int_at("superseded_by")) == ("superseded", amended)
    expect kept.contains("settled_at") and not kept.contains(`"days"`)
    for field in ["parts", "replaces", "reason", "proposed_by", "proposed_at"] {
      expect kept.json_at(field) == seen.json_at(field)
    }

    expect sam.listed("/proposals?state=superseded", "reason") == [seen.text_at("reason")]
  })
}

test "an amendment that's refused changes nothing" {
  with_server(() => {
    (ann, sam) = certified_december()
    id = sam.propose(ann, dec("05:00"), dec("06:00"), "on_duty")
    expect ann.client.put("/days/2026-12-03", replacing(1, stop_and_go(3, 101))).status() == 200
    paths: [Text] = ["/proposals", "/proposals/{id}", "/days"]
    before = paths.map(path => ann.client.get(path).body)

    nine = change("09:00", "10:00", "on_duty")
    far = Change { ..nine, span: fleet.Times { start: dec("09:00"), end: "2027-01-02T00:00:00Z" } }
    cases: [(List<Change>, Str)] = [
      ([nine, change("09:59", "11:00", "on_duty")], "400 overlapping_changes"),
      ([change("04T09:00", "04T10:00", "on_duty")], "409 not_recorded"),
      ([change("01:00", "02:00", "off_duty")], "409 no_change"),
      ([far], "400 too_long"),
      ([change("03T00:00", "04T00:00", "yard_move", only: "driving")], "409 too_many_parts"),
      ([], "400"),
    ]
    for (changes, expected) in cases {
      refused = sam.try_amend(id, changes)
      expect outcome(refused) == expected
      expect refused.body == sam.try_propose_changes(ann, changes).body
      expect paths.map(path => ann.client.get(path).body) == before
    }

    // It can't be moved to another driver, or have both forms.
    for (name, value) in [("driver_id", ann.id[..]), ("status", "on_duty"[..])] {
      body = json.object().put("changes", [copy nine]).put("reason", "gate").put(name, value)
      expect sam.client.post("/proposals/{id}/amend", body.finish()).status() == 400
    }

    for reason in ["  ", "a\0b"] { expect sam.try_amend(id, [nine], reason).status() == 400 }
    expect ann.try_amend(id, [nine]).status() == 403
    expect sam.try_amend(id + 100, [nine]).status() == 404
    expect paths.map(path => ann.client.get(path).body) == before
    expect ann.pending() == [id]
  })
}

test "a proposal that's accepted, rejected or stale can't be amended" {
  with_server(() => {
    (ann, sam) = certified_december()
    ids = [1, 2, 3].map(
      day => sam.propose(ann, dec("0{day}T05:30"), dec("0{day}T06:00"), "on_duty")
    )
    ann.accept(ids[0])
    expect ann.client.post("/proposals/{ids[1]}/reject", `{"note":"No."}`).status() == 200
    earlier = replacing(1, shift(3).replace("T06:00", "T05:45"))
    expect ann.client.put("/days/2026-12-03", earlier).status() == 200

    for id in ids {
      before = ann.client.get("/proposals/{id}").body

      // The log already shows the first of these.
      for changes in [from_half_past_five(), [change("09:00", "10:00", "on_duty")]] {
        expect outcome(sam.try_amend(id, changes)) == "409 not_pending"
      }

      expect ann.client.get("/proposals/{id}").body == before
    }

    expect ann.listed("/proposals", "state") == ["accepted", "rejected", "stale"]
  })
}

test "an amendment's body is checked before the proposal that it names" {
  with_server(() => {
    (ann, sam) = certified_december()
    rejected = sam.propose(ann, dec("05:00"), dec("06:00"), "on_duty")
    expect ann.answer(rejected, "reject").status() == 200

    overlapping = [change("09:00", "10:00", "on_duty"), change("09:30", "11:00", "on_duty")]
    for (id, if_valid) in [(rejected + 1, "404"), (rejected, "409 not_pending")] {
      expect outcome(sam.try_amend(id, overlapping)) == "400 overlapping_changes"
      expect outcome(sam.try_amend(id, from_half_past_five())) == if_valid
    }
  })
}

test "with 200 pending, one can be amended, retried and amended again" {
  set_time_limit(2m)
  with_server(() => {
    (ann, sam) = certified_december()
    ids = List.filled_by(200, _ => sam.propose(ann, dec("05:00"), dec("06:00"), "on_duty"))
    keyed = sam.with_key("k")
    (first, repeat) = (
      keyed.try_amend(ids[0], from_half_past_five()),
      keyed.try_amend(ids[0], from_half_past_five()),
    )
    expect (first.status(), repeat.status()) == (200, 200) and repeat.body == first.body

    // This changes only the reason.
    again = sam.try_amend(first.int_at("id"), from_half_past_five(), "The gate log.")
    expect (again.status(), again.text_at("reason")) == (200, "The gate log.")
    expect ann.pending().size == 200
    expect outcome(sam.try_propose_changes(ann, from_half_past_five())) == "409 too_many"
  })
}

// ## Races and faults

test "of two amendments and an acceptance that are sent at once, exactly one applies" {
  set_time_limit(5m)
  with_server(() => {
    ((ann, sam), tia) = (certified_december([1, 2, 3]), add_staff("tia"))
    id = sam.propose(ann, dec("05:00"), dec("06:00"), "on_duty")
    replies = simulate(only: [], () => tasks.map_index(3, i => match i {
      0 => ann.answer(id, "accept")
      1 => sam.try_amend(id, [change("02T05:30", "02T06:00", "on_duty")])
      else => tia.try_amend(id, [change("03T05:30", "03T06:00", "on_duty")])
    }))

    expect replies.map(reply => outcome(reply)).sorted()
      == ["200", "409 not_pending", "409 not_pending"]
    winner = replies.find_where(reply => reply.status() == 200) else panic("one applied")
    if winner == 0 {
      expect ann.listed("/proposals", "state") == ["accepted"]
      expect standings(ann) == ["reopened 2", "certified 1", "certified 1"]
    } else {
      expect ann.listed("/proposals", "state") == ["superseded", "pending"]
      expect ann.pending() == [replies[winner].int_at("id")]
      expect standings(ann) == untouched[..3]
    }
  })
}

test "an amendment that races a change under its new parts is stale, or is against the new log" {
  set_time_limit(5m)
  accepts = each(true, false)
  with_server(() => {
    (ann, sam) = certified_december([1, 2, 3])
    id = sam.propose(ann, dec("05:00"), dec("06:00"), "on_duty")
    other = sam.propose(ann, dec("02T08:00"), dec("02T17:00"), "yard_move")
    corrected = replacing(1, shift(2).replace("driving", "yard_move"))
    (amended, changed) = simulate(
      only: [],
      () => tasks.all(
        () => sam.amend(id, [change("02T09:00", "02T10:00", "on_duty")]),
        () => if accepts {
          ann.answer(other, "accept")
        } else {
          ann.client.put("/days/2026-12-02", corrected)
        },
      ),
    )

    expect changed.status() == 200
    shown = sam.client.get("/proposals/{amended}")
    result = "{shown.text_at("state")} over {shown.text_at("replaces.0.status")}"
    expect result is "stale over driving" | "pending over yard_move"
  })
}

test "an amendment happens in full or not at all, and leaves the log alone, whatever fails" {
  set_time_limit(10m)
  with_server(() => {
    (ann, sam) = certified_december([1, 2, 3])
    id = sam.propose(ann, dec("05:00"), dec("06:00"), "on_duty")
    log = test_db.rows("select * from log_day order by date")
    reply = simulate(() => sam.try_amend(id, from_half_past_five()))

    // One statement, since the amendment may still be on its way.
    states = test_db.rows("select string_agg(state, ' ' order by id) from proposal")[0]
    is_done = states == [some("superseded pending")]
    expect is_done or states == [some("pending")]
    expect is_done or reply.end is not :status(200)
    expect test_db.rows("select * from log_day order by date") == log
    expect test_db.rows("select * from past_day").is_empty()
  })
}

test "a retry under the same key doesn't amend twice, even if a reply is lost" {
  set_time_limit(5m)
  with_server(() => {
    (ann, sam) = certified_december([1, 2, 3])
    id = sam.propose(ann, dec("05:00"), dec("06:00"), "on_duty")
    keyed = sam.with_key("k")
    _ = simulate(only: [:lost_reply], () => keyed.try_amend(id, from_half_past_five()))
    amended = keyed.amend(id, from_half_past_five())
    expect ann.listed("/proposals", "state") == ["superseded", "pending"]
    expect ann.pending() == [amended]
  })
}
