// Who is calling, and which rows they may reach. A statement takes each table from one of these
// functions, and the library adds the owner's condition, so a handler can't forget it.
import error
import json { Json }
import sql
import tzdata
import zone { Zone }
import server/auth
import server/db { Tx }
import server/http { MaybeStaff, SignedIn, Staff }
import server/members
import server/row
import server/tables
import server/verbs

// ## Callers

// In order of rank, since the library knows a role by its number.
pub type Role = driver | staff | admin
pub Role is Json

// One of the office staff who also manages the accounts.
pub check Admin { pub readonly staff: Staff<Text> }

pub Admin is verbs.Caller<Text> {
  checks = ["admin"]

  fn admit(take by: Staff<Text>, _given: (), edit _tx: verbs.NoDatabase) -> Admin {
    if by.role < Int(Role.admin) { fail error.forbidden("Only an admin can do that.") }
    Admin { staff: by }
  }
}

// A driver, acting on their own log. Staff outrank drivers, but they can never be one.
pub check Driver { pub readonly id: Text, pub readonly time_zone: Text, owner: auth.Owner }

pub Driver is verbs.Caller<Text> {
  checks = ["driver"]

  fn admit(take by: SignedIn<Text>, _given: (), edit tx: Tx) -> Driver {
    if by.role != Int(Role.driver) { fail error.forbidden("Only the driver can do that.") }
    time_zone = row.required(tx.one<Text>("select time_zone from {own_profile(by)}"))
    Driver { id: by.id, time_zone, owner: by.owner() }
  }
}

// The time zone of the driver's home terminal.
pub fn Driver.home(self) -> Zone { home_in(@time_zone) }

// `time_zone` is a driver's.
pub fn home_in(time_zone: Str) -> Zone {
  tzdata.load(time_zone) else panic("the zone was checked when the driver was invited")
}

// ## Tables

pub type Drivers {}

Drivers is tables.OfMember {
  name = "driver"
  member_column = "id"
}

// Staff have none.
pub fn own_profile(caller: SignedIn<Text>) -> sql.Rows<Drivers> { Drivers.readable(caller.owner()) }

pub fn drivers_for_admin(admin: Admin) -> sql.Writable<Drivers, sql.Everyone> {
  Drivers.whole().for_staff(admin.staff)
}

pub fn drivers_for_staff(staff: Staff<Text>) -> sql.Rows<Drivers> {
  Drivers.whole().for_staff(staff).read_only()
}

pub fn visible_drivers(user: MaybeStaff<Text>) -> sql.Rows<Drivers> {
  if user.staff is some(staff) { return drivers_for_staff(staff) }
  own_profile(user.caller)
}

// There's one for each code that hasn't been used, replaced or canceled.
pub type Invitations {}

Invitations is tables.Shared { name = "invitation" }

pub fn invitations_for_admin(_admin: Admin) -> sql.Writable<Invitations, sql.Everyone> {
  Invitations.rows()
}

// Someone who is joining has shown their code, but isn't signed in.
pub fn own_invitation(joining: members.Member) -> sql.Writable<Invitations, sql.Everyone> {
  Invitations.rows().where("member_id = {joining.id}")
}

pub type Days {}

Days is tables.OfMember {
  name = "log_day"
  member_column = "driver_id"
}

// This is the only way to write to a log.
pub fn own_days(driver: Driver) -> sql.Writable<Days> { Days.writable(driver.owner) }

// Staff see every driver's, and a driver only their own.
pub fn visible_days(user: MaybeStaff<Text>) -> sql.Rows<Days> {
  if user.staff is some(staff) { return Days.whole().for_staff(staff).read_only() }
  Days.readable(user.caller.owner())
}

pub fn days_of(staff: Staff<Text>, driver_id: Str) -> sql.Rows<Days> {
  Days.whole().for_staff(staff).read_only().where("driver_id = {driver_id}")
}

// The versions of days that later ones have replaced.
pub type PastDays {}

PastDays is tables.OfMember {
  name = "past_day"
  member_column = "driver_id"
}

pub fn own_past_days(driver: Driver) -> sql.Writable<PastDays> { PastDays.writable(driver.owner) }

pub fn visible_past_days(user: MaybeStaff<Text>) -> sql.Rows<PastDays> {
  if user.staff is some(staff) { return PastDays.whole().for_staff(staff).read_only() }
  PastDays.readable(user.caller.owner())
}

pub type Proposals {}

Proposals is tables.OfMember {
  name = "proposal"
  member_column = "driver_id"
  may_cross = ["author_id"]
  fixed = ["starts_at", "ends_at", "status", "parts", "reason", "replaces", "author_id"]
}

// This is how staff add or supersede a proposal.
pub fn proposals_for_staff(staff: Staff<Text>) -> sql.Writable<Proposals, sql.Everyone> {
  tables.any_owner_references<Proposals>()  // Its author is one of the staff, and not its driver.
  Proposals.whole().for_staff(staff)
}

pub fn fleet_proposals(staff: Staff<Text>) -> sql.Rows<Proposals> {
  proposals_for_staff(staff).read_only()
}

pub fn visible_proposals(user: MaybeStaff<Text>) -> sql.Rows<Proposals> {
  if user.staff is some(staff) { return fleet_proposals(staff) }
  Proposals.readable(user.caller.owner())
}

// This is how a driver answers a proposal.
pub fn own_proposals(driver: Driver) -> sql.Writable<Proposals> { Proposals.writable(driver.owner) }

pub fn proposals_to(driver: Driver) -> sql.Rows<Proposals> { Proposals.readable(driver.owner) }
