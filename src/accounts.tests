import tasks
import server/scenarios
import ./fleet {
  add_admin, add_driver, add_staff, chicago, feb, first_admin, log_in, password_of, try_login,
  with_server,
}

with scenarios

test "a disabled account is shut out until an admin enables it" {
  with_server(() => {
    (admin, ann, sam) = (first_admin().client, add_driver("ann"), add_staff("sam"))
    expect sam.client.post("/accounts/{ann.id}/disable", "").status() == 403

    expect admin.post("/accounts/{sam.id}/disable", "").status() == 204
    expect sam.client.get("/drivers").status() == 401
    expect try_login("sam", password_of("sam")).status() == 403

    expect admin.post("/accounts/{sam.id}/enable", "").status() == 204
    expect log_in("sam").get("/drivers").status() == 200
  })
}

test "a disabled driver's log stays, and so do a disabled person's proposals" {
  with_server(() => {
    (ann, sam, admin) = (add_driver("ann"), add_staff("sam"), first_admin().client)
    ann.record(20)
    id = sam.propose(ann, feb("20T07:00"), feb("20T08:00"), "on_duty")
    paths = ["/days", "/proposals", "/proposals/{id}"]
    before = paths.map(path => admin.get(path).body)
    for person in [ann, sam] {
      expect admin.post("/accounts/{person.id}/disable", "").status() == 204
    }

    expect ann.answer(id, "accept").status() == 401
    expect paths.map(path => admin.get(path).body) == before
  })
}

test "a proposal can be accepted after its author is disabled" {
  with_server(() => {
    (ann, sam) = fleet.certified_february([20])
    id = sam.propose(ann, feb("20T07:00"), feb("20T08:00"), "on_duty")
    first_admin().manage("disable", sam)

    accepted = ann.answer(id, "accept")
    expect (accepted.status(), accepted.text_at("proposed_by")) == (200, "sam")
    expect (ann.day(20).text_at("state"), ann.day(20).int_at("version")) == ("reopened", 2)
  })
}

test "only an admin lists the accounts" {
  with_server(() => {
    sam = add_staff("sam")
    _ = first_admin().invite("ann", chicago)
    expect sam.client.get("/accounts").status() == 403

    accounts = first_admin().client.get("/accounts")
    expect accounts.int_at("items.size") == 3
    expect accounts.text_at("items.1.id") == sam.id and accounts.text_at("items.1.role") == "staff"
    expect accounts.json_at("items.1.has_joined") == "true"
    expect accounts.json_at("items.2.has_joined") == "false"
  })
}

fn login_status(name: Str) -> Int { try_login(name, password_of(name)).status() }

test "disabling or enabling another admin takes the caller's own password" {
  with_server(() => {
    (al, vi) = (add_admin("al"), add_admin("vi"))
    for (action, login_before, login_after) in [("disable", 200, 403), ("enable", 403, 200)] {
      for body in ["", `{}`, `{"password":null}`, `{"password":""}`] {
        expect vi.client.post("/accounts/{al.id}/{action}", body).status() == 403
      }

      expect vi.try_manage(action, al, password_of("al")).status() == 403
      expect al.client.get("/days").status() == if action == "disable" { 200 } else { 401 }
      expect login_status("al") == login_before

      vi.manage(action, al)
      expect al.client.get("/days").status() == 401
      expect login_status("al") == login_after
    }
  })
}

test "a disabled admin isn't let back by ADMIN_NAME, or by an invitation" {
  with_server(() => {
    (al, vi) = (add_admin("al"), add_admin("vi"))
    vi.manage("disable", al)
    for name in ["al", "AL"] {
      for password in [password_of("al"), "a new password"] {
        fleet.restart_with_admin(name, password)
        expect login_status("al") == 403 and try_login(name, "a new password").status() == 401
      }
    }

    expect al.client.get("/days").status() == 401
    expect first_admin().invite("al").status() == 409
  })
}

test "an admin can't disable themselves, and staff can't disable an admin" {
  with_server(() => {
    (vi, sam) = (add_admin("vi"), add_staff("sam"))
    for action in ["disable", "enable"] {
      expect vi.try_manage(action, vi, password_of("vi")).status() == 403
      expect sam.try_manage(action, vi, password_of("sam")).status() == 403
      expect vi.client.post("/accounts/nobody/{action}", "").status() == 404
    }

    expect vi.client.get("/accounts").status() == 200
  })
}

// The whole seconds that ten wrong guesses in a row take.
fn time_ten_guesses(guess: fn(Int)) -> Int {
  began = scenarios.now()
  for at in 0..10 { guess(at) }
  (scenarios.now() - began) / 1_000
}

test "a stolen session's guesses are slowed as a login's are, and refused for a while after ten" {
  with_server(() => {
    (al, vi) = (add_admin("al"), add_admin("vi"))
    at_login = time_ten_guesses(at => expect try_login("admin", "guess {at}").status() == 401)
    by_session = time_ten_guesses(at => {
      action = if at % 2 == 0 { "disable" } else { "enable" }
      expect vi.try_manage(action, al, "guess {at}").status() == 403
    })

    expect (at_login, by_session) == (7, 7)
    expect vi.try_manage("disable", al, password_of("vi")).status() == 429
    scenarios.wait(30s)
    vi.manage("disable", al)
  })
}

test "if two admins disable each other at once, only one succeeds" {
  set_time_limit(5m)
  is_third_left = each(false, true)
  with_server(() => {
    admins = [first_admin(), add_admin("al"), add_admin("vi")]
    (al, vi) = (admins[1], admins[2])
    if not is_third_left { al.manage("disable", admins[0]) }

    (by_al, by_vi) = simulate(only: [], () => {
      tasks.all(
        () => al.try_manage("disable", vi, password_of("al")).status(),
        () => vi.try_manage("disable", al, password_of("vi")).status(),
      )
    })

    outcome = "{by_al} {by_vi}, then {login_status("al")} {login_status("vi")}"
    expect outcome is "204 401, then 200 403" | "401 204, then 403 200"
  })
}

test "a retry under the same key doesn't disable anyone again" {
  with_server(() => {
    (al, vi, sam) = (add_admin("al"), add_admin("vi"), add_staff("sam"))
    keyed = vi.with_key("for sam").client
    expect keyed.post("/accounts/{sam.id}/disable", "").status() == 204
    expect vi.client.post("/accounts/{sam.id}/enable", "").status() == 204
    expect keyed.post("/accounts/{sam.id}/disable", "").status() == 204
    expect login_status("sam") == 200

    // No hash of a request with a password is kept, so another password looks like a repeat.
    again = vi.with_key("for al")
    again.manage("disable", al)
    vi.manage("enable", al)
    for name in ["vi", "al"] {
      expect again.try_manage("disable", al, password_of(name)).text_at("code") == "already_done"
    }

    expect login_status("al") == 200
  })
}
