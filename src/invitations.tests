// Whose code works, and when an invitation may replace another.
import json
import tasks
import server/scenarios { Reply, move_clock }
import ./fleet { Person, add_admin, log_in, password_of, try_join, with_server }

with scenarios

// With a `time_zone` this invites a driver, and otherwise staff.
fn Person.invite(self, name: Str, time_zone: Str? = none, again: Bool? = none) -> Reply {
  var body = json.object().put("name", name)
  if time_zone is some(home) { body = body.put("time_zone", home) }
  if again is some(asked) { body = body.put("again", asked) }
  @client.post(if time_zone is none { "/staff" } else { "/drivers" }, body.finish())
}

// The status, and a refusal's code.
fn outcome(reply: Reply) -> Text {
  if reply.status() < 400 { "{reply.status()}" } else { "{reply.status()} {reply.text_at("code")}" }
}

fn join(name: Str, invitation: Reply) -> Text {
  outcome(try_join(invitation.text_at("code"), password_of(name)))
}

fn zone_of(name: Str) -> Text { log_in(name).get("/me").text_at("time_zone") }

// ## Inviting again

test "a namesake's invitation is refused, and changes nothing" {
  with_server(() => {
    admin = add_admin("admin")
    first = admin.invite("John Smith", "America/Chicago")
    for again in [none, some(false)] {
      expect outcome(admin.invite("john smith", "America/Denver", again)) == "409 already_invited"
    }

    for again in [none, some(true)] {
      expect outcome(admin.invite("john smith", again: again)) == "409 taken"
    }

    expect join("John Smith", first) == "204" and zone_of("John Smith") == "America/Chicago"
    expect outcome(admin.invite("John Smith", "America/Chicago", again: true)) == "409 taken"
  })
}

test "`again` replaces a code and a zone, and adds nobody" {
  with_server(() => {
    admin = add_admin("admin")
    first = admin.invite("kim", "America/Chicago")
    second = admin.invite("kim", "America/Denver", again: true)
    expect second.status() == 201 and second.text_at("id") == first.text_at("id")
    expect join("kim", first) == "403 bad_code"
    expect join("kim", second) == "204" and zone_of("kim") == "America/Denver"

    expect admin.invite("kym", "America/Denver", again: true).status() == 404
    expect admin.invite("kym", again: true).status() == 404
    expect admin.listed("/accounts", "name") == ["admin", "kim"]
  })
}

test "a retry under the same key doesn't replace an invitation" {
  time_zone: Str? = each(none, some("UTC"))
  with_server(() => {
    admin = add_admin("admin")
    keyed = Person { ..admin, client: admin.client.with_header("idempotency-key", "k") }
    first = keyed.invite("kim", time_zone)
    expect outcome(keyed.invite("kim", time_zone)) == "409 already_invited"
    expect join("kim", first) == "204"
  })
}
