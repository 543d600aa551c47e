import server/scenarios
import ./fleet { add_driver, add_staff, first_admin, run_sql, with_server }

with scenarios

test "only staff list the drivers" {
  with_server(() => {
    (ann, sam) = (add_driver("ann"), add_staff("sam"))
    expect ann.client.get("/drivers").status() == 403
    drivers = sam.client.get("/drivers")
    expect drivers.int_at("items.size") == 1 and drivers.text_at("items.0.id") == ann.id
    expect drivers.text_at("items.0.time_zone") == "America/Chicago"
  })
}

test "a driver who was stored with EST keeps that zone and its midnights" {
  with_server(() => {
    ann = add_driver("ann")
    expect run_sql("update driver set time_zone = 'EST'") == 1

    day = fleet.recording([("2026-07-01T05:00:00Z", "off_duty")], "2026-07-02T05:00:00Z")
    expect ann.client.put("/days/2026-07-01", day).status() == 200
    expect ann.try_certify("2026-07-01", 1).status() == 200
    expect ann.client.get("/me").text_at("time_zone") == "EST"
    expect first_admin().client.get("/drivers").text_at("items.0.time_zone") == "EST"
  })
}
