// Which admin made each code that's waiting to be used, so that it doesn't outlast them. The codes
// themselves are the library's.
import server/db { Tx }
import server/members
import ./access { Admin }
import ./accounts

// A new code ends the invitee's last one, whoever made that.
pub fn record(admin: Admin, edit tx: Tx, invitee: members.Member) {
  tx.execute("""
    insert into {access.invitations_for_admin(admin)} (member_id, admin_id)
    values ({invitee.id}, {admin.staff.id})
    on conflict (member_id) do update set admin_id = excluded.admin_id
    """)
}

pub fn close(edit tx: Tx, joined: members.Member) {
  tx.execute("delete from {access.own_invitation(joined)}")
}

pub fn cancel_made_by(admin: Admin, edit tx: Tx, maker_id: Str) {
  made = access.invitations_for_admin(admin).where("admin_id = {maker_id}")
  for id in tx.all<Text>("select member_id from {made} order by member_id") {
    // An invitee has no sessions, but this also ends their code.
    members.end_sessions(edit tx, id, members.as_staff(admin.staff), accounts.all)
  }

  tx.execute("delete from {made}")
}
