import json
import server/access_test { Customer }
import server/scenarios
import server/test_db
import server/two_worlds
import ./fleet {
  Change, Times, add_driver, add_staff, feb, recording, replacing, usual_day, with_server,
}

with scenarios

fn set_up_driver(name: Str) -> Customer {
  (driver, staff, admin) =
    (add_driver(name), add_staff("{name}-office"), fleet.first_admin().client)
  for day in 20..=22 { driver.record(day) }
  for day in [16, 18] { driver.record(day) }
  driver.certify(20)
  for version, status in [
    "sleeper_berth", "driving", "on_duty", "yard_move", "personal_conveyance",
  ] {
    body = recording([(feb("23T00:00"), status)], feb("24T00:00"))
    _ = driver.client.put("/days/2027-02-23", replacing(version, body))
  }

  driver.accept(staff.propose(driver, feb("21T07:00"), feb("21T08:00"), "on_duty"))
  _ = driver.answer(staff.propose(driver, feb("21T09:00"), feb("21T10:00"), "yard_move"), "reject")
  changes = [
    Change { span: Times { start: feb("20T09:00"), end: feb("20T10:00") }, status: "on_duty" },
    Change {
      span: Times { start: feb("22T00:00"), end: feb("23T00:00") },
      status: "yard_move",
      only: "driving",
    },
  ]
  noted = staff.propose_changes(driver, changes)
  _ = driver.client.post(
    "/proposals/{noted}/reject",
    json.object().put("note", "not {name}").finish(),
  )
  mistyped = staff.propose(driver, feb("20T06:00"), feb("20T08:00"), "on_duty")
  _ = staff.amend(mistyped, changes)
  for day in 20..=22 {
    _ = staff.propose(driver, feb("{day}T17:00"), feb("{day}T18:00"), "driving")
  }

  for list in ["/days", "/days/2027-02-23/history", "/missing", "/proposals"] {
    _ = driver.client.get("{list}?after={driver.client.get("{list}?limit=1").text_at("next")}")
  }

  office = [admin, copy staff.client]
  Customer {
    people: [driver.client],
    staff: copy office,
    staff_only: [
      "/drivers",
      "/staff",
      "/accounts/*",
      "POST /proposals",
      "POST /proposals/:id/amend",
    ],
    never_changes: [
      (copy office, "select * from log_day"),
      (copy office, "select * from past_day"),
      (copy office, "select * from proposal where id = {mistyped}"),
      (office, "select * from proposal where state not in ('pending', 'superseded')"),
    ],
  }
}

// This finds each route by itself, including any that's added later.
test "no route lets a driver reach another's log, or staff change one" {
  set_time_limit(5m)
  access_test.run(
    with_server,
    set_up_driver,
    [:shared_input("POST /join", "code")],
    read_rows: test_db.rows,
  )
}

// The access test looks for Ann's data in Bo's replies. This also finds a count, a version or a
// refusal that depends on it. Proposals are numbered across the fleet, so Bo's are made first.
test "nothing that a driver is sent depends on another's log" {
  set_time_limit(5m)
  two_worlds.run(with_server, worlds => {
    (ann, bo, sam) = (add_driver("ann"), add_driver("bo"), add_staff("sam"))
    for day in [20, 21] { bo.record(day) }
    _ = sam.propose(bo, feb("21T07:00"), feb("21T08:00"), "on_duty")
    own = sam.propose(bo, feb("20T07:00"), feb("20T08:00"), "on_duty")

    hidden = worlds.secretly(owner: ann.client, outsiders: [bo.client], () => {
      for day in 20..=22 {
        ann.record(day)
        ann.certify(day)
      }

      ann.accept(sam.propose(ann, feb("20T07:00"), feb("21T08:00"), "sleeper_berth"))
      sam.try_propose(ann, feb("21T07:00"), feb("22T08:00"), "yard_move")
    })

    for answer in ["accept", "reject"] { _ = bo.answer(hidden.int_at("id"), answer) }
    _ = bo.client.get("/proposals/{hidden.int_at("id")}")
    _ = bo.try_certify("2027-02-22", 1)
    _ = bo.day(22)
    _ = bo.client.put("/days/2027-02-22", usual_day(22))
    _ = bo.answer(own, "accept")
    worlds.also_get([
      "/days?driver_id={ann.id}",
      "/missing?driver_id={ann.id}",
      "/missing?limit=1",
      "/proposals?driver_id={ann.id}",
      "/days/2027-02-20/history?driver_id={ann.id}",
      "/days/2027-02-20/history?limit=1",
      "/days/2027-02-21/history",
      "/days?limit=3",
      "/proposals?limit=2",
    ])
  })
}
