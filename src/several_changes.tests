// Proposals of several changes, from making them to accepting them.
import json
import tasks
import server/scenarios { Reply }
import server/test_db
import ./december {
  certified_december, change, dec, moved_break, parts_of, shift, standings, stop_and_go, times_of,
  untouched,
}
import ./fleet { Change, Person, Times, outcome, periods_at, replacing, with_server }

with scenarios

fn replaces_of(proposal: Reply) -> List<Text> {
  json.parse(proposal.body)
    .at("replaces")
    .items()
    .map(period => { "{times_of(period)} {period.at("status").text()}" })
}

test "a break is moved by one proposal, which makes one version" {
  with_server(() => {
    (ann, sam) = certified_december()
    made = sam.try_propose_changes(ann, moved_break())
    expect made.status() == 201
    expect parts_of(made) == ["12:00-12:30 driving", "13:00-13:30 off_duty"]
    expect times_of(json.parse(made.body).at("span")) == "12:00-13:30"
    expect json.parse(made.body).at("status").opt_text() is none
    expect ann.client.get("/proposals").json_at("items.0.parts") == made.json_at("parts")

    shown = ann.client.get("/proposals/{made.int_at("id")}")
    expect replaces_of(shown) == ["12:00-12:30 off_duty", "13:00-13:30 driving"]
    ann.accept(made.int_at("id"))
    first = ann.client.get("/days/2026-12-01")
    expect (first.text_at("state"), first.int_at("version")) == ("reopened", 2)
    expect periods_at(first, "periods")
      .ends_with("07:00 on_duty, 08:00 driving, 13:00 off_duty, 13:30 driving, 17:00 off_duty")
    expect first.json_at("periods") == shown.json_at("days.0.after")
    expect ann.listed("/days/2026-12-01/history", "source") == ["recorded", "accepted"]
  })
}

test "a day between parts is left as it was, and needn't be recorded" {
  with_server(() => {
    (ann, sam) = certified_december()
    apart = [change("23:00", "02T00:00", "on_duty"), change("05T05:30", "05T06:00", "on_duty")]

    refused = sam.try_propose_changes(ann, apart + [change("04T01:00", "04T02:00", "on_duty")])
    expect (refused.status(), refused.text_at("code")) == (409, "not_recorded")

    id = sam.propose_changes(ann, apart)
    shown = ann.client.get("/proposals/{id}")
    expect (shown.text_at("first_day"), shown.text_at("last_day")) == ("2026-12-01", "2026-12-05")
    expect json.parse(shown.body).at("days").items().map(each => each.at("date").text())
      == ["2026-12-01", "2026-12-05"]

    between = ann.client.get("/days?from=2026-12-02&to=2026-12-04").body
    expect ann.answer(sam.propose_changes(ann, apart), "reject").status() == 200
    ann.accept(id)
    expect standings(ann) == ["reopened 2", "certified 1", "certified 1", "reopened 2"]
    expect ann.client.get("/days?from=2026-12-02&to=2026-12-04").body == between
  })
}

test "only an acceptance or a correction inside a part makes a proposal stale" {
  accepts = each(true, false)
  with_server(() => {
    (ann, sam) = certified_december()
    a = sam.propose_changes(ann, moved_break())
    b = sam.propose_changes(ann, [change("12:30", "13:00", "on_duty")])
    late = [change("13:15", "13:45", "on_duty"), change("02T05:30", "02T06:00", "on_duty")]
    c = sam.propose_changes(ann, late)

    if accepts {
      ann.accept(a)
      expect sam.listed("/proposals", "state") == ["accepted", "pending", "stale"]
      expect sam.client.get("/proposals/{c}").int_at("stale_because.proposal_id") == a
      expect standings(ann) == ["reopened 2", "certified 1", "certified 1", "certified 1"]
      ann.accept(b)
    } else {
      december.correct_first(ann, [("13:00", "on_duty"), ("13:10", "driving")])
      expect sam.listed("/proposals", "state") == ["stale", "pending", "pending"]
      expect sam.client.get("/proposals/{a}").json_at("stale_because")
        == json.object().put("date", "2026-12-01").put("version", 2).finish()
    }
  })
}

test "each change is cut down to what it changes, and parts that meet are joined" {
  with_server(() => {
    (ann, sam) = certified_december()
    idle = change("05T20:00", "05T21:00", "off_duty")
    for also in [change("20:00", "21:00", "off_duty"), idle] {
      cut = sam.try_propose_changes(ann, [change("06:30", "07:30", "on_duty"), also])
      expect parts_of(cut) == ["06:30-07:00 on_duty"] and cut.text_at("status") == "on_duty"
      expect cut.text_at("last_day") == "2026-12-01"
    }

    expect sam.try_propose_changes(ann, [idle]).text_at("code") == "no_change"

    nine = change("09:00", "10:00", "on_duty")
    joined = sam.try_propose_changes(ann, [nine, change("10:00", "11:00", "on_duty")])
    expect parts_of(joined) == ["09:00-11:00 on_duty"]
    unlike = sam.try_propose_changes(ann, [nine, change("10:00", "11:00", "yard_move")])
    expect parts_of(unlike) == ["09:00-10:00 on_duty", "10:00-11:00 yard_move"]
    for made in [joined, unlike] {
      expect replaces_of(ann.client.get("/proposals/{made.int_at("id")}"))
        == ["09:00-11:00 driving"]
    }

    for made in [
      sam.try_propose_changes(ann, [change("06:00", "09:00", "on_duty")]),
      sam.try_propose(ann, dec("06:00"), dec("09:00"), "on_duty"),
    ] {
      expect parts_of(made) == ["06:00-09:00 on_duty"]
    }
  })
}

// Yard moves for the first minute of each hour on the 1st.
fn hourly(count: Int) -> List<Change> {
  List.filled_by(
    count,
    hour => change("{hour.zero_pad(2)}:00", "{hour.zero_pad(2)}:01", "yard_move"),
  )
}

test "changes that are too many, overlap or run too long are 400, and store nothing" {
  with_server(() => {
    (ann, sam) = certified_december()
    for count in [0, 21] {
      expect sam.try_propose_changes(ann, hourly(count)).status() == 400
    }

    nine = change("09:00", "10:00", "on_duty")
    for other in [nine, change("09:59", "11:00", "on_duty"), change("08:00", "11:00", "driving")] {
      refused = sam.try_propose_changes(ann, [other, change("20:00", "21:00", "on_duty"), nine])
      expect (refused.status(), refused.text_at("code")) == (400, "overlapping_changes")
    }

    var last = change("31T23:00", "31T23:30", "on_duty")
    last.span.end = "2027-01-01T00:01:00-06:00"
    refused = sam.try_propose_changes(ann, [last, change("00:00", "01:00", "on_duty")])
    expect (refused.status(), refused.text_at("code")) == (400, "too_long")
    expect sam.listed("/proposals", "id").is_empty() and standings(ann) == untouched

    // These are just within the limits.
    expect sam.try_propose_changes(ann, hourly(20)).int_at("parts.size") == 20
    last.span.end = "2027-01-01T00:00:00-06:00"
    ann.record_off_duty("2026-12-31")
    expect sam.try_propose_changes(ann, [last, change("00:00", "01:00", "on_duty")]).status() == 201
  })
}

test "31 calendar days are too long if the clocks go back in them" {
  with_server(() => {
    (ann, sam) = (fleet.add_driver("ann"), fleet.add_staff("sam"))
    midnight = "2026-10-15T00:00:00-05:00"
    in_summer = fleet.recording([(midnight, "off_duty")], "2026-10-16T00:00:00-05:00")
    expect ann.client.put("/days/2026-10-15", in_summer).status() == 200
    ann.record_off_duty("2026-11-14")

    first = Change {
      span: Times { start: midnight, end: "2026-10-15T01:00:00-05:00" },
      status: "on_duty",
    }

    var last = Change {
      span: Times { start: "2026-11-14T22:00:00-06:00", end: "2026-11-15T00:00:00-06:00" },
      status: "on_duty",
    }

    expect outcome(sam.try_propose_changes(ann, [first, last])) == "400 too_long"
    last.span.end = "2026-11-14T23:00:00-06:00"
    made = sam.try_propose_changes(ann, [first, last])
    expect (made.status(), made.int_at("parts.size")) == (201, 2)
  })
}

fn Person.send_fields(self, driver: Person, fields: Str) -> Reply {
  @client.post("/proposals", "\{\"driver_id\":\"{driver.id}\",\"reason\":\"gate\"{fields}\}")
}

test "a proposal has either changes, or a span and a status" {
  with_server(() => {
    (ann, sam) = certified_december()
    nine = change("09:00", "10:00", "on_duty")
    (listed, span, status) = (
      `"changes":` + json.encode([copy nine]),
      `"span":` + json.encode(nine.span),
      `"status":"on_duty"`,
    )
    cases: [(Text, Int)] = [
      ("", 400),
      (",{span}", 400),
      (",{status}", 400),
      (",{listed},{span}", 400),
      (",{listed},{status}", 400),
      (",{listed},{span},{status}", 400),
      (",{listed}", 201),
      (",{span},{status}", 201),
    ]
    for (fields, expected) in cases { expect sam.send_fields(ann, fields).status() == expected }
    expect sam.send_fields(ann, ",{span}").text_at("field") == "status"
    expect sam.send_fields(ann, ",{status}").text_at("field") == "span"
    expect sam.listed("/proposals", "id").size == 2
  })
}

test "a change with `only` leaves alone what lies between its parts, even if that's corrected" {
  with_server(() => {
    (ann, sam) = certified_december()
    made = sam.try_propose_changes(ann, [change("05:00", "09:00", "yard_move", only: "driving")])
    expect parts_of(made) == ["06:00-07:00 yard_move", "08:00-09:00 yard_move"]
    expect json.parse(made.body).at("status").opt_text() is none

    december.correct_first(ann, [("07:15", "driving"), ("07:30", "on_duty")])
    shown = ann.client.get("/proposals/{made.int_at("id")}")
    expect shown.text_at("state") == "pending" and parts_of(shown) == parts_of(made)
    expect replaces_of(shown) == ["06:00-07:00 driving", "08:00-09:00 driving"]

    ann.accept(made.int_at("id"))
    first = ann.client.get("/days/2026-12-01")
    expect first.int_at("version") == 3
    expect periods_at(first, "periods")
      == "00:00 off_duty, 06:00 yard_move, 07:00 on_duty, 07:15 driving, 07:30 on_duty, "
        + "08:00 yard_move, 09:00 driving, 12:00 off_duty, 12:30 driving, 17:00 off_duty"
  })
}

test "`only` finds a stretch across midnight, and has to name another status that's there" {
  with_server(() => {
    (ann, sam) = certified_december()
    absent = sam.try_propose_changes(ann, [change("00:00", "06:00", "yard_move", only: "driving")])
    expect (absent.status(), absent.text_at("code")) == (409, "no_change")
    same = change("05:00", "09:00", "driving", only: "driving")
    expect sam.try_propose_changes(ann, [same]).status() == 400
    expect sam.listed("/proposals", "id").is_empty()

    night = change("16:00", "02T06:30", "on_duty", only: "off_duty")
    expect parts_of(sam.try_propose_changes(ann, [night])) == ["17:00-02T06:00 on_duty"]
  })
}

test "a proposal can have 100 parts, once those that meet are joined" {
  with_server(() => {
    (ann, sam) = certified_december()
    all_driving = [change("00:00", "02T00:00", "yard_move", only: "driving")]
    expect ann.client.put("/days/2026-12-01", replacing(1, stop_and_go(1, 101))).status() == 200
    refused = sam.try_propose_changes(ann, all_driving)
    expect (refused.status(), refused.text_at("code")) == (409, "too_many_parts")
    expect sam.listed("/proposals", "id").is_empty()

    // These give 102, and the first three of those meet.
    bridged = [
      change("00:00", "00:06", "yard_move", only: "driving"),
      change("00:06", "00:15", "yard_move"),
      change("00:15", "02T00:00", "yard_move", only: "driving"),
    ]
    expect sam.try_propose_changes(ann, bridged).int_at("parts.size") == 100

    expect ann.client.put("/days/2026-12-01", replacing(2, stop_and_go(1, 100))).status() == 200
    made = sam.try_propose_changes(ann, all_driving)
    expect (made.status(), made.int_at("parts.size")) == (201, 100)
  })
}

// ## Races and faults

// Proposes this status for an hour of the night on each of these days in December.
fn Person.propose_nights(self, driver: Person, days: [Int], status: Str) -> Int {
  changes = days.map(day => change("0{day}T01:00", "0{day}T02:00", status))
  @propose_changes(driver, changes)
}

// The status at 01:00 on each day, given that it's `driving` from 06:00.
fn Person.nights(self) -> List<Text> {
  @listed("/days", "periods.1.status")
    .map(status => if status == "driving" { "off_duty" } else { copy status })
}

test "of proposals that share one part and are accepted at once, one applies whole" {
  set_time_limit(5m)
  with_server(() => {
    (ann, sam) = certified_december()
    ids = [
      sam.propose_nights(ann, [1, 3], "on_duty"),
      sam.propose_nights(ann, [3, 5], "yard_move"),
      sam.propose_nights(ann, [2], "sleeper_berth"),  // This lies between the first one's parts.
    ]
    replies =
      simulate(only: [], () => tasks.map_index(3, i => ann.answer(ids[i], "accept").status()))
    expect replies is [200, 409, 200] | [409, 200, 200]

    (winner, loser) = if replies[0] == 200 { (ids[0], ids[1]) } else { (ids[1], ids[0]) }
    expect sam.client.get("/proposals/{loser}").int_at("stale_because.proposal_id") == winner
    expect ann.nights().join(" ")
      == if winner == ids[0] {
        "on_duty sleeper_berth on_duty off_duty"
      } else {
        "off_duty sleeper_berth yard_move yard_move"
      }

    expect standings(ann).count(each => each == "reopened 2") == 3
  })
}

test "an acceptance that races a correction under one part, and a rejection, is whole or absent" {
  set_time_limit(5m)
  with_server(() => {
    (ann, sam) = certified_december()
    id = sam.propose_nights(ann, [1, 5], "on_duty")
    asleep = replacing(1, shift(5, [("01:00", "sleeper_berth")]))
    replies = simulate(only: [], () => tasks.map_index(3, i => match i {
      0 => ann.answer(id, "accept").status()
      1 => ann.client.put("/days/2026-12-05", asleep).status()
      else => ann.client.post("/proposals/{id}/reject", `{"note":"No."}`).status()
    }))

    shown = sam.client.get("/proposals/{id}")
    (state, nights) = (shown.text_at("state"), ann.nights())
    result = "{replies[0]} {replies[1]} {replies[2]} {state} {nights[0]} {nights[3]}"
    expect result is "200 409 409 accepted on_duty on_duty"
      | "409 200 409 stale off_duty sleeper_berth" | "409 200 200 rejected off_duty sleeper_berth"
    expect shown.contains(`"note"`) == (state == "rejected")
    expect shown.contains("stale_because") == (state == "stale")
  })
}

test "all of a proposal's parts are applied or none is, whatever fails" {
  set_time_limit(10m)
  with_server(() => {
    (ann, sam) = certified_december()
    id = sam.propose_nights(ann, [1, 3, 5], "sleeper_berth")
    _ = sam.propose_nights(ann, [2, 5], "yard_move")
    _ = sam.propose_nights(ann, [2], "yard_move")
    reply = simulate(() => ann.answer(id, "accept"))

    // One statement, since the acceptance may still be on its way.
    stored = test_db.rows("""
      select (select string_agg(concat(state, stale_because ->> 'proposal_id'), ' ' order by id) from proposal),
        (select string_agg(concat(version, timeline #>> '\{periods,1,status\}'), ' ' order by date) from log_day),
        (select string_agg(to_char(date, 'DD'), ' ' order by date) from past_day)
      """)[0]
    is_done = stored == [
      some("accepted stale{id} pending"),
      some("2sleeper_berth 1driving 2sleeper_berth 2sleeper_berth"),
      some("01 03 05"),
    ]
    expect is_done
      or stored
        == [some("pending pending pending"), some("1driving 1driving 1driving 1driving"), none]
    expect is_done or reply.end is not :status(200)
  })
}
