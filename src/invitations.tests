// Who can be invited, whose code works, and when an invitation may replace another.
import json
import random
import tasks
import server/scenarios { Reply, TestClient, move_clock }
import ./fleet {
  Person, add_admin, chicago, first_admin, log_in, outcome, password_of, try_join, try_login,
  with_server,
}

with scenarios

fn join_outcome(name: Str, invitation: Reply) -> Text {
  outcome(try_join(invitation.text_at("code"), password_of(name)))
}

fn zone_of(name: Str) -> Text { log_in(name).get("/me").text_at("time_zone") }

// ## Inviting

test "only an admin invites people" {
  with_server(() => {
    for person in [fleet.add_driver("ann"), fleet.add_staff("sam")] {
      expect person.invite("bo", "UTC").status() == 403 and person.invite("bo").status() == 403
    }
  })
}

test "a driver needs a real time zone" {
  with_server(() => expect first_admin().invite("ann", "Central Time").status() == 400)
}

test "a driver's zone has to be UTC or a place, and not an abbreviation or an offset" {
  with_server(() => {
    for name in ["EST", "MST", "CST6CDT", "GMT", "Etc/GMT-6", "Etc/UTC"] {
      refused = first_admin().invite("ann", name)
      expect refused.status() == 400 and refused.contains("America/Chicago")
    }

    expect first_admin().client.get("/accounts").int_at("items.size") == 1
    for at, name in ["UTC", "America/Phoenix", "US/Central", "America/Indiana/Knox"] {
      expect first_admin().invite("driver {at}", name).status() == 201
    }
  })
}

// The continents, oceans and countries under which the tz database names its places.
const regions: Str = """
  Africa America Antarctica Arctic Asia Atlantic Australia Europe Indian Pacific
  Brazil Canada Chile Mexico US
  """

// Only a place's clocks follow its law. A newer Stet may bring other names, and this tries those
// too.
test "of all the known zones, an invitation takes just UTC and the places in a region" {
  misjudged = tzdata.names().filter(name => {
    (region, place) = name.cut('/')
    is_place = regions.words().has(region) and place is not none
    body = json.object().put("name", "ann").put("time_zone", name).finish()
    (json.try_decode<NewDriver>(body) is not none) != (is_place or name == "UTC")
  })

  expect misjudged == []
}

// ## Joining

test "a code works once, and the office can't take over an account by inviting it again" {
  with_server(() => {
    code = first_admin().invite("ann", chicago).text_at("code")
    expect try_join(code, "what ann chose").status() == 204
    expect try_join(code, "what the office chose").status() == 403
    for again in [false, true] {
      expect first_admin().invite("ann", chicago, again: again).status() == 409
    }

    expect try_login("ann", "what ann chose").status() == 200
  })
}

test "a code lasts a week" {
  with_server(() => {
    (early, late) = (first_admin().invite("ann", chicago), first_admin().invite("bo", chicago))
    move_clock(24h * 7 - 1m)
    expect try_join(early.text_at("code"), "what ann chose").status() == 204
    move_clock(2m)
    expect try_join(late.text_at("code"), "what bo chose").status() == 403
  })
}

test "a retry of a join is told that the code is bad, though the first one worked" {
  with_server(() => {
    admin = first_admin()
    invitation = admin.invite("ann", chicago)
    expect join_outcome("ann", invitation) == "204"
    expect join_outcome("ann", invitation) == "403 bad_code"
    expect try_login("ann", password_of("ann")).status() == 200

    accounts = admin.client.get("/accounts")
    expect (accounts.text_at("items.1.name"), accounts.json_at("items.1.has_joined"))
      == ("ann", "true")
  })
}

test "disabling an invitee ends their code for good, and they can be invited again once enabled" {
  with_server(() => {
    admin = first_admin()
    first = admin.invite("bo", chicago)
    id = first.text_at("id")
    expect admin.client.post("/accounts/{id}/disable", "").status() == 204
    expect join_outcome("bo", first) == "403 bad_code"
    expect outcome(admin.invite("bo", chicago, again: true)) == "409 taken"

    expect admin.client.post("/accounts/{id}/enable", "").status() == 204
    expect join_outcome("bo", first) == "403 bad_code"
    second = admin.invite("bo", chicago, again: true)
    expect (second.status(), second.text_at("id")) == (201, id)
    expect join_outcome("bo", second) == "204"
  })
}

// ## Inviting again

test "a namesake's invitation is refused, and changes nothing" {
  with_server(() => {
    admin = first_admin()
    first = admin.invite("John Smith", chicago)
    for again in [none, some(false)] {
      expect outcome(admin.invite("john smith", "America/Denver", again)) == "409 already_invited"
    }

    for again in [none, some(true)] {
      expect outcome(admin.invite("john smith", again: again)) == "409 taken"
    }

    expect outcome(admin.invite("sam")) == "201"
    expect outcome(admin.invite("sam", chicago)) == "409 taken"

    expect join_outcome("John Smith", first) == "204" and zone_of("John Smith") == "America/Chicago"
    expect outcome(admin.invite("John Smith", chicago, again: true)) == "409 taken"
  })
}

test "`again` replaces a code and a zone, and adds nobody" {
  with_server(() => {
    admin = first_admin()
    first = admin.invite("kim", chicago)
    second = admin.invite("kim", "America/Denver", again: true)
    expect second.status() == 201 and second.text_at("id") == first.text_at("id")
    expect join_outcome("kim", first) == "403 bad_code"
    expect join_outcome("kim", second) == "204" and zone_of("kim") == "America/Denver"

    expect admin.invite("kym", "America/Denver", again: true).status() == 404
    expect admin.invite("kym", again: true).status() == 404
    expect admin.listed("/accounts", "name") == ["admin", "kim"]
  })
}

test "a retry under the same key doesn't replace an invitation" {
  time_zone: Str? = each(none, some("UTC"))
  with_server(() => {
    admin = first_admin()
    keyed = admin.with_key("k")
    first = keyed.invite("kim", time_zone)
    expect outcome(keyed.invite("kim", time_zone)) == "409 already_invited"
    expect join_outcome("kim", first) == "204"
  })
}

test "of several invitations of one name that are sent at once, one is made, and its code joins" {
  set_time_limit(5m)
  time_zone: Str? = each(none, some("UTC"))
  with_server(() => {
    admins = [first_admin(), add_admin("vi"), add_admin("al")]
    replies = simulate(only: [], () => tasks.map(admins, admin => admin.invite("kim", time_zone)))
    expect replies.map(reply => outcome(reply)).sorted()
      == ["201", "409 already_invited", "409 already_invited"]
    made = replies.first_where(reply => reply.status() == 201) else panic("one was made")
    expect join_outcome("kim", made) == "204"
  })
}

// ## Disabling an admin

test "disabling an admin cancels their unused codes for good, and nobody else's" {
  with_server(() => {
    (admin, vi) = (first_admin(), add_admin("vi"))
    (sam, bo) = (vi.invite("sam"), vi.invite("bo", "UTC"))
    (_, di) = (vi.invite("cy", "UTC"), fleet.join("di", vi.invite("di", "UTC")))
    (ed, cy) = (admin.invite("ed", "UTC"), admin.invite("cy", "UTC", again: true))
    for action in ["disable", "enable"] {
      admin.manage(action, vi)
      expect join_outcome("sam", sam) == "403 bad_code" and join_outcome("bo", bo) == "403 bad_code"
    }

    expect join_outcome("ed", ed) == "204" and join_outcome("cy", cy) == "204"
    expect di.client.get("/days").status() == 200 and zone_of("di") == "UTC"

    expect outcome(admin.invite("bo", "UTC")) == "409 already_invited"
    renewed = admin.invite("bo", "UTC", again: true)
    expect join_outcome("bo", renewed) == "204"
    expect log_in("bo").get("/me").text_at("id") == bo.text_at("id")
  })
}

test "once an admin is disabled, no code of theirs works, whatever was under way" {
  set_time_limit(5m)
  again = each(false, true)
  with_server(() => {
    (admin, vi) = (first_admin(), add_admin("vi"))
    if again { expect outcome(admin.invite("sam")) == "201" }
    (made, _) = simulate(
      only: [],
      () => tasks.all(() => vi.invite("sam", again: again), () => admin.manage("disable", vi)),
    )
    expect made.status() == 401 or join_outcome("sam", made) == "403 bad_code"
  })
}

test "a join that races the disabling is done before it and stands, or is refused" {
  set_time_limit(5m)
  with_server(() => {
    (admin, vi) = (first_admin(), add_admin("vi"))
    invitation = vi.invite("sam")
    (joined, had_joined) = simulate(
      only: [],
      () => tasks.all(
        () => join_outcome("sam", invitation),
        () => {
          admin.manage("disable", vi)
          admin.client.get("/accounts").json_at("items.2.has_joined")
        },
      ),
    )
    login = try_login("sam", password_of("sam")).status()
    expect "{joined} {had_joined} {login}" is "204 true 200" | "403 bad_code false 401"
  })
}

test "an admin is never disabled with their code still working, whatever fails" {
  set_time_limit(10m)
  with_server(() => {
    (admin, vi) = (first_admin(), add_admin("vi"))
    invitation = vi.invite("sam")
    _ = simulate(() => admin.try_manage("disable", vi, password_of("admin")))
    scenarios.wait(2m)  // The request may still be on its way.
    expect "{vi.client.get("/me").status()} {join_outcome("sam", invitation)}" is "401 403 bad_code"
      | "200 204"
  })
}

// ## A plain model, written from NOTES.md

// Staff have no `time_zone`, and `by` is a position in `admins`.
// They log in as they join.
data Invitee { id: Text, time_zone: Text?, session: TestClient? = none }
data Code { text: Text, name: Text, by: Int, age: Duration = 0s, has_ended: Bool = false }

data Office {
  admins: List<Person>,
  disabled: Set<Int> = Set(),
  invitees: Map<Text, Invitee> = Map(),  // By name, in lower case.
  codes: List<Code> = [],
  outcomes: Set<Text> = Set(),
}

fn Office.expect_outcome(edit self, reply: Reply, expected: Str) {
  expect outcome(reply) == expected
  @outcomes.add(expected)
}

fn Office.invite(edit self, by: Int, spelled: Str, time_zone: Str?, again: Bool?) {
  (name, reply) = (spelled.lower_ascii(), @admins[by].invite(spelled, time_zone, again))
  if @invitees.get(name) is some(known) {
    if known.session is not none or (known.time_zone is none) != (time_zone is none) {
      return @expect_outcome(reply, "409 taken")
    }

    if again != true { return @expect_outcome(reply, "409 already_invited") }
    expect reply.text_at("id") == known.id
  } else if again == true {
    return @expect_outcome(reply, "404")
  }

  @expect_outcome(reply, "201")
  for edit code in @codes {
    if code.name == name { code.has_ended = true }
  }

  @codes.push(Code { text: reply.text_at("code"), name, by })
  @invitees[name] = Invitee { id: reply.text_at("id"), time_zone }
}

fn Office.try_code(edit self, at: Int) {
  code = copy @codes[at]
  reply = try_join(code.text, password_of(code.name))
  if code.has_ended or code.age > 24h * 7 { return @expect_outcome(reply, "403 bad_code") }

  @expect_outcome(reply, "204")
  @codes[at].has_ended = true
  edit invitee = @invitees.get(code.name) else panic("a code is for someone")
  invitee.session = log_in(code.name)
}

// Disables an admin other than the first, or enables one who is disabled.
fn Office.switch_admin(edit self, at: Int) {
  if @disabled.has(at) {
    @admins[0].manage("enable", @admins[at])
    @admins[at].client = log_in(@admins[at].client.name)
    _ = @disabled.swap_remove(at)
  } else {
    @admins[0].manage("disable", @admins[at])
    @disabled.add(at)
    for edit code in @codes {
      if code.by == at { code.has_ended = true }
    }

    for _, invitee in @invitees {
      if invitee.session is some(client) { expect client.get("/me").status() == 200 }
    }
  }
}

fn Office.let_four_days_pass(edit self) {
  move_clock(24h * 4)
  for edit code in @codes { code.age += 24h * 4 }
}

// The names drift with `step`, so that there are always some that haven't joined.
fn Office.take_step(edit self, step: Int, edit rng: random.Rng) {
  by = rng.below(@admins.size)
  if @disabled.has(by) or (by > 0 and rng.below(6) == 0) {
    @switch_admin(by)
  } else if rng.below(3) > 0 {
    name = "{["kim", "KIM"][rng.below(2)]} {step / 6 + rng.below(3)}"
    time_zone = [none, some("America/Chicago"), some("America/Denver")][rng.below(3)]
    @invite(by, name, time_zone, again: [none, some(false), some(true), some(true)][rng.below(4)])
  } else if not @codes.is_empty() {
    @try_code(@codes.size - 1 - rng.below(min(@codes.size, 8)))
  }

  if step % 25 == 24 { @let_four_days_pass() }
}

fn Office.check_lists(self) {
  admin = @admins[0]
  expect admin.listed("/accounts", "id").size == @admins.size + @invitees.size
  drivers = json.parse(admin.client.get("/drivers").body).at("items").items()
  expect drivers.map(shown => (shown.at("id").text(), shown.at("time_zone").text())).sorted()
    == @invitees.filter_map((_, invitee) => (copy invitee.id, copy try invitee.time_zone)).sorted()
}

test "invitations and codes agree with the model" {
  set_time_limit(5m)
  var rng = random.new(each(0..4))
  with_server(() => {
    var office = Office { admins: [first_admin(), add_admin("vi"), add_admin("al")] }
    for step in 0..140 {
      office.take_step(step, edit rng)
      office.check_lists()
    }

    for at in 0..office.codes.size { office.try_code(at) }
    expect office.outcomes.keys().sorted()
      == ["201", "204", "403 bad_code", "404", "409 already_invited", "409 taken"]
  })
}
