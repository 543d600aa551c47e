import json
import tasks
import server/scenarios { Reply, move_clock }
import ./fleet {
  Person, add_admin, add_driver, add_staff, driver_invitation, staff_invitation, log_in, run_sql,
  try_join, try_login, with_server,
}

with scenarios

test "only an admin invites people, and only staff list the drivers" {
  with_server(() => {
    (ann, sam) = (add_driver("ann"), add_staff("sam"))
    for person in [ann, sam] {
      expect person.client.post("/drivers", `{"name":"bo","time_zone":"UTC"}`).status() == 403
      expect person.client.post("/staff", `{"name":"bo"}`).status() == 403
    }

    expect ann.client.get("/drivers").status() == 403
    drivers = sam.client.get("/drivers")
    expect drivers.int_at("items.size") == 1 and drivers.text_at("items.0.id") == ann.id
    expect drivers.text_at("items.0.time_zone") == "America/Chicago"
  })
}

test "a code works once, and the office can't take over an account by inviting it again" {
  with_server(() => {
    code = driver_invitation("ann").text_at("code")
    expect try_join(code, "what ann chose").status() == 204
    expect try_join(code, "what the office chose").status() == 403
    for again in [false, true] {
      expect driver_invitation("ann", again: again).status() == 409
    }

    expect try_login("ann", "what ann chose").status() == 200
  })
}

test "a code lasts a week" {
  with_server(() => {
    (early, late) = (driver_invitation("ann"), driver_invitation("bo"))
    move_clock(24h * 7 - 1m)
    expect try_join(early.text_at("code"), "what ann chose").status() == 204
    move_clock(2m)
    expect try_join(late.text_at("code"), "what bo chose").status() == 403
  })
}

test "inviting someone again replaces their code and time zone, but not their role" {
  with_server(() => {
    first = driver_invitation("ann")
    second = driver_invitation("ann", "America/Denver", again: true)
    expect staff_invitation("ann").status() == 409
    expect try_join(first.text_at("code"), "what ann chose").status() == 403
    expect try_join(second.text_at("code"), "what ann chose").status() == 204
    expect log_in("admin").get("/drivers").text_at("items.0.time_zone") == "America/Denver"

    expect staff_invitation("sam").status() == 201 and driver_invitation("sam").status() == 409
  })
}

test "a driver needs a real time zone" {
  with_server(() => expect driver_invitation("ann", "Central Time").status() == 400)
}

test "a driver's zone has to be UTC or a place, and not an abbreviation or an offset" {
  with_server(() => {
    for name in ["EST", "MST", "CST6CDT", "GMT", "Etc/GMT-6", "Etc/UTC"] {
      refused = driver_invitation("ann", name)
      expect refused.status() == 400 and refused.contains("America/Chicago")
    }

    expect log_in("admin").get("/accounts").int_at("items.size") == 1
    for at, name in ["UTC", "America/Phoenix", "US/Central", "America/Indiana/Knox"] {
      expect driver_invitation("driver {at}", name).status() == 201
    }
  })
}

// The continents, oceans and countries under which the tz database names its places.
const regions: Str = """
  Africa America Antarctica Arctic Asia Atlantic Australia Europe Indian Pacific
  Brazil Canada Chile Mexico US
  """

// Only a place's clocks follow its law. A newer Stet may bring other names, and this tries those
// too.
test "of all the known zones, an invitation takes just UTC and the places in a region" {
  misjudged = tzdata.names().filter(name => {
    (region, place) = name.cut('/')
    is_place = regions.words().has(region) and place is not none
    body = json.object().put("name", "ann").put("time_zone", name).finish()
    (json.try_decode<NewDriver>(body) is not none) != (is_place or name == "UTC")
  })

  expect misjudged == []
}

test "a driver who was stored with EST keeps that zone and its midnights" {
  with_server(() => {
    ann = add_driver("ann")
    expect run_sql("update driver set time_zone = 'EST'") == 1

    day = fleet.recording([("2026-07-01T05:00:00Z", "off_duty")], "2026-07-02T05:00:00Z")
    expect ann.client.put("/days/2026-07-01", day).status() == 200
    expect ann.client.post("/days/2026-07-01/certify", `{"version":1}`).status() == 200
    expect ann.client.get("/me").text_at("time_zone") == "EST"
    expect log_in("admin").get("/drivers").text_at("items.0.time_zone") == "EST"
  })
}

test "a disabled account is shut out until an admin enables it" {
  with_server(() => {
    (admin, ann, sam) = (log_in("admin"), add_driver("ann"), add_staff("sam"))
    expect sam.client.post("/accounts/{ann.id}/disable", "").status() == 403

    expect admin.post("/accounts/{sam.id}/disable", "").status() == 204
    expect sam.client.get("/drivers").status() == 401
    expect try_login("sam", fleet.password_of("sam")).status() == 403

    expect admin.post("/accounts/{sam.id}/enable", "").status() == 204
    expect log_in("sam").get("/drivers").status() == 200
  })
}

test "a disabled driver's log stays, and so do a disabled person's proposals" {
  with_server(() => {
    (ann, sam, admin) = (add_driver("ann"), add_staff("sam"), log_in("admin"))
    ann.record(20)
    id = sam.propose(ann, "20T07:00", "20T08:00", "on_duty")
    paths = ["/days", "/proposals", "/proposals/{id}"]
    before = paths.map(path => admin.get(path).body)
    for person in [ann, sam] {
      expect admin.post("/accounts/{person.id}/disable", "").status() == 204
    }

    expect ann.answer(id, "accept").status() == 401
    expect paths.map(path => admin.get(path).body) == before
  })
}

test "people can look up their own role, and a driver their time zone" {
  with_server(() => {
    (ann, sam) = (add_driver("ann").client.get("/me"), add_staff("sam").client.get("/me"))
    expect ann.text_at("role") == "driver" and ann.text_at("time_zone") == "America/Chicago"
    expect sam.text_at("role") == "staff" and not sam.contains("time_zone")
  })
}

test "only an admin lists the accounts" {
  with_server(() => {
    sam = add_staff("sam")
    _ = driver_invitation("ann")
    expect sam.client.get("/accounts").status() == 403

    accounts = log_in("admin").get("/accounts")
    expect accounts.int_at("items.size") == 3
    expect accounts.text_at("items.1.id") == sam.id and accounts.text_at("items.1.role") == "staff"
    expect accounts.json_at("items.1.has_joined") == "true"
    expect accounts.json_at("items.2.has_joined") == "false"
  })
}

// `action` is "disable" or "enable".
fn Person.manage(self, action: Str, other: Person, password_of: Str) -> Reply {
  body = json.object().put("password", fleet.password_of(password_of)).finish()
  @client.post("/accounts/{other.id}/{action}", body)
}

fn login_status(name: Str) -> Int { try_login(name, fleet.password_of(name)).status() }

test "disabling or enabling another admin takes the caller's own password" {
  with_server(() => {
    (al, vi) = (add_admin("al"), add_admin("vi"))
    for (action, login_before, login_after) in [("disable", 200, 403), ("enable", 403, 200)] {
      for body in ["", `{}`, `{"password":null}`, `{"password":""}`] {
        expect vi.client.post("/accounts/{al.id}/{action}", body).status() == 403
      }

      expect vi.manage(action, al, password_of: "al").status() == 403
      expect al.client.get("/days").status() == if action == "disable" { 200 } else { 401 }
      expect login_status("al") == login_before

      expect vi.manage(action, al, password_of: "vi").status() == 204
      expect al.client.get("/days").status() == 401
      expect login_status("al") == login_after
    }
  })
}

test "a disabled admin isn't let back by ADMIN_NAME, or by an invitation" {
  with_server(() => {
    (al, vi) = (add_admin("al"), add_admin("vi"))
    expect vi.manage("disable", al, password_of: "vi").status() == 204
    for name in ["al", "AL"] {
      for password in [fleet.password_of("al"), "a new password"] {
        fleet.restart_with_admin(name, password)
        expect login_status("al") == 403 and try_login(name, "a new password").status() == 401
      }
    }

    expect al.client.get("/days").status() == 401
    expect staff_invitation("al").status() == 409
  })
}

test "an admin can't disable themselves, and staff can't disable an admin" {
  with_server(() => {
    (vi, sam) = (add_admin("vi"), add_staff("sam"))
    for action in ["disable", "enable"] {
      expect vi.manage(action, vi, password_of: "vi").status() == 403
      expect sam.manage(action, vi, password_of: "sam").status() == 403
      expect vi.client.post("/accounts/nobody/{action}", "").status() == 404
    }

    expect vi.client.get("/accounts").status() == 200
  })
}

// The whole seconds that ten wrong guesses in a row take.
fn time_ten_guesses(guess: fn(Int)) -> Int {
  began = scenarios.now()
  for at in 0..10 { guess(at) }
  (scenarios.now() - began) / 1_000
}

test "a stolen session's guesses are slowed as a login's are, and refused for a while after ten" {
  with_server(() => {
    (al, vi) = (add_admin("al"), add_admin("vi"))
    at_login = time_ten_guesses(at => expect try_login("admin", "guess {at}").status() == 401)
    by_session = time_ten_guesses(at => {
      action = if at % 2 == 0 { "disable" } else { "enable" }
      expect vi.manage(action, al, password_of: "guess {at}").status() == 403
    })

    expect (at_login, by_session) == (7, 7)
    expect vi.manage("disable", al, password_of: "vi").status() == 429
    scenarios.wait(30s)
    expect vi.manage("disable", al, password_of: "vi").status() == 204
  })
}

test "if two admins disable each other at once, only one succeeds" {
  set_time_limit(5m)
  is_third_left = each(false, true)
  with_server(() => {
    admins = [add_admin("admin"), add_admin("al"), add_admin("vi")]
    (al, vi) = (admins[1], admins[2])
    if not is_third_left { expect al.manage("disable", admins[0], "al").status() == 204 }

    (by_al, by_vi) = simulate(only: [], () => {
      tasks.all(
        () => al.manage("disable", vi, password_of: "al").status(),
        () => vi.manage("disable", al, password_of: "vi").status(),
      )
    })

    outcome = "{by_al} {by_vi}, then {login_status("al")} {login_status("vi")}"
    expect outcome is "204 401, then 200 403" | "401 204, then 403 200"
  })
}

test "a retry under the same key doesn't disable anyone again" {
  with_server(() => {
    (al, vi, sam) = (add_admin("al"), add_admin("vi"), add_staff("sam"))
    keyed = vi.client.with_header("idempotency-key", "for sam")
    expect keyed.post("/accounts/{sam.id}/disable", "").status() == 204
    expect vi.client.post("/accounts/{sam.id}/enable", "").status() == 204
    expect keyed.post("/accounts/{sam.id}/disable", "").status() == 204
    expect login_status("sam") == 200

    // No hash of a request with a password is kept, so another password looks like a repeat.
    again = Person { ..vi, client: vi.client.with_header("idempotency-key", "for al") }
    expect again.manage("disable", al, password_of: "vi").status() == 204
    expect vi.manage("enable", al, password_of: "vi").status() == 204
    for name in ["vi", "al"] {
      expect again.manage("disable", al, password_of: name).text_at("code") == "already_done"
    }

    expect login_status("al") == 200
  })
}
