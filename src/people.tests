import server/scenarios { move_clock }
import ./fleet {
  add_driver, add_staff, driver_invitation, staff_invitation, log_in, try_join, try_login,
  with_server,
}

with scenarios

test "only an admin invites people, and only staff list the drivers" {
  with_server(() => {
    (ann, sam) = (add_driver("ann"), add_staff("sam"))
    for person in [ann, sam] {
      expect person.client.post("/drivers", `{"name":"bo","time_zone":"UTC"}`).status() == 403
      expect person.client.post("/staff", `{"name":"bo"}`).status() == 403
    }

    expect ann.client.get("/drivers").status() == 403
    drivers = sam.client.get("/drivers")
    expect drivers.int_at("items.size") == 1 and drivers.text_at("items.0.id") == ann.id
    expect drivers.text_at("items.0.time_zone") == "America/Chicago"
  })
}

test "a code works once, and the office can't take over an account by inviting it again" {
  with_server(() => {
    code = driver_invitation("ann").text_at("code")
    expect try_join(code, "what ann chose").status() == 204
    expect try_join(code, "what the office chose").status() == 403
    expect driver_invitation("ann").status() == 409
    expect try_login("ann", "what ann chose").status() == 200
  })
}

test "a code lasts a week" {
  with_server(() => {
    (early, late) = (driver_invitation("ann"), driver_invitation("bo"))
    move_clock(24h * 7 - 1m)
    expect try_join(early.text_at("code"), "what ann chose").status() == 204
    move_clock(2m)
    expect try_join(late.text_at("code"), "what bo chose").status() == 403
  })
}

test "inviting someone again replaces their code and time zone, but not their role" {
  with_server(() => {
    (first, second) = (driver_invitation("ann"), driver_invitation("ann", "America/Denver"))
    expect staff_invitation("ann").status() == 409
    expect try_join(first.text_at("code"), "what ann chose").status() == 403
    expect try_join(second.text_at("code"), "what ann chose").status() == 204
    expect log_in("admin").get("/drivers").text_at("items.0.time_zone") == "America/Denver"

    expect staff_invitation("sam").status() == 201 and driver_invitation("sam").status() == 409
  })
}

test "a driver needs a real time zone" {
  with_server(() => expect driver_invitation("ann", "Central Time").status() == 400)
}

test "a disabled account is shut out until an admin enables it" {
  with_server(() => {
    (admin, ann, sam) = (log_in("admin"), add_driver("ann"), add_staff("sam"))
    expect sam.client.post("/accounts/{ann.id}/disable", "").status() == 403

    expect admin.post("/accounts/{sam.id}/disable", "").status() == 204
    expect sam.client.get("/drivers").status() == 401
    expect try_login("sam", fleet.password_of("sam")).status() == 403

    expect admin.post("/accounts/{sam.id}/enable", "").status() == 204
    expect log_in("sam").get("/drivers").status() == 200
  })
}

test "a disabled driver's log stays, and so do a disabled person's proposals" {
  with_server(() => {
    (ann, sam, admin) = (add_driver("ann"), add_staff("sam"), log_in("admin"))
    ann.record(20)
    id = sam.propose(ann, "20T07:00", "20T08:00", "on_duty")
    paths = ["/days", "/proposals", "/proposals/{id}"]
    before = paths.map(path => admin.get(path).body)
    for person in [ann, sam] {
      expect admin.post("/accounts/{person.id}/disable", "").status() == 204
    }

    expect ann.answer(id, "accept").status() == 401
    expect paths.map(path => admin.get(path).body) == before
  })
}

test "people can look up their own role, and a driver their time zone" {
  with_server(() => {
    (ann, sam) = (add_driver("ann").client.get("/me"), add_staff("sam").client.get("/me"))
    expect ann.text_at("role") == "driver" and ann.text_at("time_zone") == "America/Chicago"
    expect sam.text_at("role") == "staff" and not sam.contains("time_zone")
  })
}

test "only an admin lists the accounts" {
  with_server(() => {
    sam = add_staff("sam")
    _ = driver_invitation("ann")
    expect sam.client.get("/accounts").status() == 403

    accounts = log_in("admin").get("/accounts")
    expect accounts.int_at("items.size") == 3
    expect accounts.text_at("items.1.id") == sam.id and accounts.text_at("items.1.role") == "staff"
    expect accounts.json_at("items.1.has_joined") == "true"
    expect accounts.json_at("items.2.has_joined") == "false"
  })
}
