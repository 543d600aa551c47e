import server/access_test { Customer }
import server/scenarios
import server/test_db
import ./fleet { add_driver, add_staff, feb, recording, replacing, with_server }

with scenarios

fn set_up_driver(name: Str) -> Customer {
  (driver, staff, admin) = (add_driver(name), add_staff("{name}-office"), fleet.log_in("admin"))
  for day in 20..=22 { driver.record(day) }
  driver.certify(20)
  for version, status in [
    "sleeper_berth", "driving", "on_duty", "yard_move", "personal_conveyance",
  ] {
    body = recording([(feb("23T00:00"), status)], feb("24T00:00"))
    _ = driver.client.put("/days/2027-02-23", replacing(version, body))
  }

  driver.accept(staff.propose(driver, "21T07:00", "21T08:00", "on_duty"))
  _ = driver.answer(staff.propose(driver, "21T09:00", "21T10:00", "yard_move"), "reject")
  for day in 20..=22 {
    _ = staff.propose(driver, "{day}T17:00", "{day}T18:00", "driving")
  }

  for list in ["/days", "/proposals"] {
    _ = driver.client.get("{list}?after={driver.client.get("{list}?limit=1").text_at("next")}")
  }

  office = [admin, copy staff.client]
  Customer {
    people: [driver.client],
    staff: copy office,
    staff_only: ["/drivers", "/staff", "/accounts/*", "POST /proposals"],
    never_changes: [
      (copy office, "select * from log_day"),
      (office, "select * from proposal where state <> 'pending'"),
    ],
  }
}

// This finds each route by itself, including any that's added later.
test "no route lets a driver reach another's log, or staff change one" {
  set_time_limit(5m)
  access_test.run(
    with_server,
    set_up_driver,
    [:shared_input("POST /join", "code")],
    read_rows: test_db.rows,
  )
}
