// An admin invites drivers and office staff, and hands each a code to join with.
import error
import json { Json }
import tzdata
import client/new_token { NewToken }
import server/account
import server/auth
import server/db { Tx }
import server/http { Anyone, NoLimit, Request }
import server/members
import server/password_reset
import server/verbs { Verbs }
import ./access { Admin, Role }
import ./accounts
import ./drivers { Profile }

pub fn add_routes(edit router: http.Router<Text>) {
  // A code is never stored, so a retry can't be sent the same one. With `again` it gets a new one.
  router.change("POST /drivers", invite_driver, key: :ignored)
  router.change("POST /staff", invite_staff, key: :ignored)

  router.with(members.slow, group => group.write("POST /join", join))
}

// ## Inviting

// A name such as EST or Etc/GMT-6 is a fixed offset, which a terminal's clocks needn't keep to.
type ZoneName = Text
  where tzdata.tzif(it) is not none
      and (it == "UTC" or (it.has('/') and not it.starts_with("Etc/"))),
    "must be UTC, or a city's name such as America/Chicago"

data NewDriver is Json { name: Text, time_zone: ZoneName, again: Bool = false }
data NewStaff is Json { name: Text, again: Bool = false }

// Until they've joined, inviting someone `again` replaces their code, and a driver's time zone.
fn invite_driver(admin: Admin, edit tx: Tx, new: NewDriver) -> http.Response {
  code = auth.new_token()
  member = invite(admin, edit tx, new.name, :driver, new.again, code)
  tx.execute("""
    insert into {access.drivers_for_admin(admin)} (id, name, time_zone)
    values ({member.id}, {member.name}, {new.time_zone})
    on conflict (id) do update set time_zone = excluded.time_zone
    """)
  invitation(member, code)
}

fn invite_staff(admin: Admin, edit tx: Tx, new: NewStaff) -> http.Response {
  code = auth.new_token()
  member = invite(admin, edit tx, new.name, :staff, new.again, code)
  members.set_role(edit tx, member.id, Int(Role.staff), members.as_staff(admin.staff), accounts.all)
  invitation(member, code)
}

// Only the library knows which names are the same, so it's asked first. A refusal then undoes what
// it did, along with the rest of the transaction.
fn invite(
  admin: Admin,
  edit tx: Tx,
  name: Str,
  role: Role,
  again: Bool,
  code: NewToken,
) -> members.Member {
  claim if succeeds {
    check_repeat(_, role, again) returned _ and record returned _
  }

  permission = members.as_staff(admin.staff)
  member = password_reset.invite_by_hand(edit tx, name, code, permission, accounts.all)
  check_repeat(earlier_role(admin, edit tx, member), role, again)
  record(admin, edit tx, member)
  member
}

// Returns none for a member who has just been added. They have a driver's rank, but no profile yet.
fn earlier_role(admin: Admin, edit tx: Tx, member: members.Member) -> Role? {
  role = Role.all[member.role]
  is_new = role == :driver and tx.find<Profile>(access.drivers_for_admin(admin), member.id) is none
  if is_new { none } else { role }
}

fn check_repeat(earlier: Role?, role: Role, again: Bool) {
  claim succeeds == if again { earlier == role } else { earlier is none }

  if earlier is none {
    if again {
      fail error.not_found("Nobody has been invited by that name.")
    }
  } else if earlier != role {
    // Nobody is both a driver and staff, or they could accept their own proposals.
    fail error.conflict("That name has been invited in another role.", code: "taken")
  } else if not again {
    fail error.conflict(
      "That name has been invited. If this is the same person, set again to true.",
      code: "already_invited",
    )
  }
}

fn invitation(member: members.Member, code: NewToken) -> http.Response {
  http.json(201, json.object().put("id", member.id).finish()).with_token("code", code)
}

// ## Joining

data Joining is Json { code: Text, password: account.Password }

// Someone who was invited chooses their own password, so the office never knows it.
fn join(_: Anyone<NoLimit>, request: Request, form: Joining) -> http.Response {
  password_reset.finish(request, form.code, form.password, accounts.all, (tx, member) => {
    close(edit tx, member)
    http.empty(204)
  })
}

// ## Who made each code

// This table has the admin who made each code that's waiting to be used, so that the code doesn't
// outlast them. The codes themselves are the library's.

// A new code ends the invitee's last one, whoever made that.
fn record(admin: Admin, edit tx: Tx, invitee: members.Member) {
  tx.execute("""
    insert into {access.invitations_for_admin(admin)} (member_id, admin_id)
    values ({invitee.id}, {admin.staff.id})
    on conflict (member_id) do update set admin_id = excluded.admin_id
    """)
}

fn close(edit tx: Tx, joined: members.Member) {
  tx.execute("delete from {access.own_invitation(joined)}")
}

pub fn cancel_made_by(admin: Admin, edit tx: Tx, maker_id: Str) {
  made = access.invitations_for_admin(admin).where("admin_id = {maker_id}")
  for id in tx.all<Text>("select member_id from {made} order by member_id") {
    // An invitee has no sessions, but this also ends their code.
    members.end_sessions(edit tx, id, members.as_staff(admin.staff), accounts.all)
  }

  tx.execute("delete from {made}")
}
