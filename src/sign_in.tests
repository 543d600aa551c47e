import server/scenarios { kill, move_clock, start }
import ./fleet { add_driver, add_staff, password_of, try_login, with_server }

with scenarios

test "the first admin signs in, but only with their password" {
  with_server(() => {
    expect try_login("admin", "a wrong guess").status() == 401
    expect not try_login("admin", password_of("admin")).text_at("token").is_empty()
  })
}

test "each device has its own session, which outlasts a restart" {
  with_server(() => {
    (desk, phone) = (add_staff("sam").client, fleet.log_in("sam"))
    kill()
    start([])
    expect phone.post("/logout", "").status() == 204
    expect phone.get("/drivers").status() == 401 and desk.get("/drivers").status() == 200
  })
}

test "a session lasts 30 days, even if it's in use" {
  with_server(() => {
    desk = add_staff("sam").client
    move_clock(24h * 30 - 1m)
    expect desk.get("/drivers").status() == 200
    move_clock(2m)
    expect desk.get("/drivers").status() == 401
  })
}

test "a 21st login ends the first session, if none has been used" {
  with_server(() => {
    code = fleet.first_admin().invite("ann", fleet.chicago).text_at("code")
    expect fleet.try_join(code, password_of("ann")).status() == 204
    devices = List.filled_by(21, _ => fleet.log_in("ann"))
    expect devices.map(device => device.get("/me").status()) == [401] + List.filled(20, 200)
  })
}

test "a new password ends the old sessions" {
  with_server(() => {
    (desk, phone) = (add_staff("sam").client, fleet.log_in("sam"))
    form = json.object().put("old_password", password_of("sam")).put("password", "a new secret")
    expect desk.post("/password", form.finish()).status() == 200
    expect phone.get("/drivers").status() == 401
    expect try_login("sam", "a new secret").status() == 200
  })
}

test "people can look up their own role, and a driver their time zone" {
  with_server(() => {
    (ann, sam) = (add_driver("ann").client.get("/me"), add_staff("sam").client.get("/me"))
    expect ann.text_at("role") == "driver" and ann.text_at("time_zone") == "America/Chicago"
    expect sam.text_at("role") == "staff" and not sam.contains("time_zone")
  })
}
