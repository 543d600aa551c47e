// An admin invites drivers and office staff, and hands each a code to join with. Someone who
// leaves is disabled and not removed, so that the logs and proposals which name them are kept.
import error
import json { Json }
import sql { Row }
import tzdata
import client/new_token { NewToken }
import server/account
import server/auth
import server/db { Page, Tx }
import server/http { SignedIn, Staff }
import server/members
import server/members_sql
import server/owned
import server/password_reset
import server/verbs { Verbs }
import ./access { Admin, Role }
import ./accounts
import ./invitations

pub fn add_routes(edit router: http.Router<Text>) {
  router.query("GET /me", show_caller)
  router.query("GET /drivers", list_drivers)

  // A code is never stored, so a retry can't be sent the same one. With `again` it gets a new one.
  router.change("POST /drivers", invite_driver, key: :ignored)
  router.change("POST /staff", invite_staff, key: :ignored)

  router.read("GET /accounts", list_accounts)

  // These may check a password. The library keeps nothing of a request that has one, and marking
  // the others as sensitive would stop a retry from getting its first reply.
  router.with(http.Options { ..members.slow, sensitive: false }, group => {
    group.change_after("POST /accounts/:id/disable", check_target, disable)
    group.change_after("POST /accounts/:id/enable", check_target, enable)
  })
}

data Profile is Json, Row { id: Text, name: Text, time_zone: Text }

data Me is Json { id: Text, role: Role, time_zone: Text? }

// A driver's device needs their time zone to tell where their days begin.
fn show_caller(caller: SignedIn<Text>, edit tx: Tx) -> Me {
  Me {
    id: caller.id,
    role: Role.all[caller.role],
    time_zone: tx.one<Text>("select time_zone from {access.own_profile(caller)}"),
  }
}

fn list_drivers(staff: Staff<Text>, edit tx: Tx, paging: owned.Wanted<100>) -> Page<Profile> {
  tx.page<Profile>(access.drivers_for_staff(staff), "name, id", paging.page())
}

// A name such as EST or Etc/GMT-6 is a fixed offset, which a terminal's clocks needn't keep to.
type ZoneName = Text
  where tzdata.tzif(it) is not none
      and (it == "UTC" or (it.has('/') and not it.starts_with("Etc/"))),
    "must be UTC, or a city's name such as America/Chicago"

data NewDriver is Json { name: Text, time_zone: ZoneName, again: Bool = false }
data NewStaff is Json { name: Text, again: Bool = false }

// Until they've joined, inviting someone `again` replaces their code, and a driver's time zone.
fn invite_driver(admin: Admin, edit tx: Tx, new: NewDriver) -> http.Response {
  code = auth.new_token()
  member = invite(admin, edit tx, new.name, :driver, new.again, code)
  tx.execute("""
    insert into {access.drivers_for_admin(admin)} (id, name, time_zone)
    values ({member.id}, {member.name}, {new.time_zone})
    on conflict (id) do update set time_zone = excluded.time_zone
    """)
  invitation(member, code)
}

fn invite_staff(admin: Admin, edit tx: Tx, new: NewStaff) -> http.Response {
  code = auth.new_token()
  member = invite(admin, edit tx, new.name, :staff, new.again, code)
  members.set_role(edit tx, member.id, Int(Role.staff), members.as_staff(admin.staff), accounts.all)
  invitation(member, code)
}

// Only the library knows which names are the same, so it's asked first. A refusal then undoes what
// it did, along with the rest of the transaction.
fn invite(
  admin: Admin,
  edit tx: Tx,
  name: Str,
  role: Role,
  again: Bool,
  code: NewToken,
) -> members.Member {
  claim if succeeds {
    check_repeat(_, role, again) returned _ and invitations.record returned _
  }

  permission = members.as_staff(admin.staff)
  member = password_reset.invite_by_hand(edit tx, name, code, permission, accounts.all)
  check_repeat(earlier_role(admin, edit tx, member), role, again)
  invitations.record(admin, edit tx, member)
  member
}

// Returns none for a member who has just been added. They have a driver's rank, but no profile yet.
fn earlier_role(admin: Admin, edit tx: Tx, member: members.Member) -> Role? {
  role = Role.all[member.role]
  is_new = role == :driver and tx.find<Profile>(access.drivers_for_admin(admin), member.id) is none
  if is_new { none } else { role }
}

fn check_repeat(earlier: Role?, role: Role, again: Bool) {
  claim succeeds == if again { earlier == role } else { earlier is none }

  if earlier is none {
    if again {
      fail error.not_found("Nobody has been invited by that name.")
    }
  } else if earlier != role {
    // Nobody is both a driver and staff, or they could accept their own proposals.
    fail error.conflict("That name has been invited in another role.", code: "taken")
  } else if not again {
    fail error.conflict(
      "That name has been invited. If this is the same person, set again to true.",
      code: "already_invited",
    )
  }
}

fn invitation(member: members.Member, code: NewToken) -> http.Response {
  http.json(201, json.object().put("id", member.id).finish()).with_token("code", code)
}

data Account is Json { id: Text, name: Text, role: Role, has_joined: Bool, is_disabled: Bool }
data Position is http.Query { after: Text = "" }

fn list_accounts(_: Admin, position: Position) -> Page<Account> {
  page = members_sql.list(position.after, limit: 100)
  items = page.items.map(member => Account {
    id: member.id,
    name: member.name,
    role: Role.all[member.role],
    has_joined: not member.invited,
    is_disabled: member.disabled,
  })

  Page { items, next: page.next }
}

// An account that the caller may disable or enable.
type Target { id: Text, permission: members.Permission }

// Another admin's account takes the caller's own password, so that a stolen session isn't enough.
// The library refuses the change if the caller has been disabled since this check.
fn check_target(admin: Admin, take _key: http.CallKey, request: http.Request, id: Str) -> Target {
  claim before members.allowed_by_app() { members.confirm_caller returned _ }
  claim if succeeds { result.id != admin.staff.id }

  member = error.found(members_sql.get(id))
  if member.id == admin.staff.id {
    fail error.forbidden("You can't do that to your own account.")
  }

  if member.role < Int(Role.admin) {
    return Target { id: member.id, permission: members.as_staff(admin.staff) }
  }

  caller = http.caller_of_staff(admin.staff)
  members.confirm_caller(request, caller, account.password_if_sent(request), accounts.all)
  Target { id: member.id, permission: members.allowed_by_app() }
}

fn disable(admin: Admin, edit tx: Tx, target: Target) {
  members.disable(edit tx, target.id, target.permission, accounts.all)
  invitations.cancel_made_by(admin, edit tx, target.id)
}

fn enable(_: Admin, edit tx: Tx, target: Target) {
  members.enable(edit tx, target.id, target.permission, accounts.all)
}
