// Who is calling, and which rows they may reach. A statement takes each table from one of these
// functions, and the library adds the owner's condition, so a handler can't forget it.
import error
import json { Json }
import sql
import server/http { Staff }
import server/tables
import server/verbs

// ## Callers

// In order of rank, since the library knows a role by its number.
pub type Role = driver | staff | admin
pub Role is Json

// One of the office staff who also manages the accounts.
pub check Admin { pub readonly staff: Staff<Text> }

pub Admin is verbs.Caller<Text> {
  checks = ["admin"]

  fn admit(take by: Staff<Text>, _given: (), edit _tx: verbs.NoDatabase) -> Admin {
    if by.role < Int(Role.admin) { fail error.forbidden("Only an admin can do that.") }
    Admin { staff: by }
  }
}

// ## Tables

pub type Drivers {}

Drivers is tables.OfMember {
  name = "driver"
  member_column = "id"
}

pub fn drivers_for_admin(admin: Admin) -> sql.Writable<Drivers, sql.Everyone> {
  Drivers.whole().for_staff(admin.staff)
}

pub fn drivers_for_staff(staff: Staff<Text>) -> sql.Rows<Drivers> {
  Drivers.whole().for_staff(staff).read_only()
}
