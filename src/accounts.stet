// An admin lists, disables and enables everyone's accounts. Someone who leaves is disabled and not
// removed, so that the logs and proposals which name them are kept.
import error
import json { Json }
import server/account
import server/db { Page, Tx }
import server/http
import server/members
import server/members_sql
import server/verbs { Verbs }
import ./access { Admin, Role }
import ./invitations

pub const all = members_sql.Accounts { options: members.Options { token_transport: :bearer } }

pub fn add_routes(edit router: http.Router<Text>) {
  router.read("GET /accounts", list_accounts)

  // These may check a password. The library keeps nothing of a request that has one, and marking
  // the others as sensitive would stop a retry from getting its first reply.
  router.with(http.Options { ..members.slow, sensitive: false }, group => {
    group.change_after("POST /accounts/:id/disable", check_target, disable)
    group.change_after("POST /accounts/:id/enable", check_target, enable)
  })
}

data Account is Json { id: Text, name: Text, role: Role, has_joined: Bool, is_disabled: Bool }
data Position is http.Query { after: Text = "" }

fn list_accounts(_: Admin, position: Position) -> Page<Account> {
  page = members_sql.list(position.after, limit: 100)
  items = page.items.map(member => Account {
    id: member.id,
    name: member.name,
    role: Role.all[member.role],
    has_joined: not member.invited,
    is_disabled: member.disabled,
  })

  Page { items, next: page.next }
}

// An account that the caller may disable or enable.
type Target { id: Text, permission: members.Permission }

// Another admin's account takes the caller's own password, so that a stolen session isn't enough.
// The library refuses the change if the caller has been disabled since this check.
fn check_target(admin: Admin, take _key: http.CallKey, request: http.Request, id: Str) -> Target {
  claim before members.allowed_by_app() { members.confirm_caller returned _ }
  claim if succeeds { result.id != admin.staff.id }

  member = error.found(members_sql.get(id))
  if member.id == admin.staff.id {
    fail error.forbidden("You can't do that to your own account.")
  }

  if member.role < Int(Role.admin) {
    return Target { id: member.id, permission: members.as_staff(admin.staff) }
  }

  caller = http.caller_of_staff(admin.staff)
  members.confirm_caller(request, caller, account.password_if_sent(request), all)
  Target { id: member.id, permission: members.allowed_by_app() }
}

fn disable(admin: Admin, edit tx: Tx, target: Target) {
  members.disable(edit tx, target.id, target.permission, all)
  invitations.cancel_made_by(admin, edit tx, target.id)
}

fn enable(_: Admin, edit tx: Tx, target: Target) {
  members.enable(edit tx, target.id, target.permission, all)
}
