// The route that lists the days which drivers owe, and have never sent.
import json { Json }
import sql { Row }
import time { Date }
import zone { Zone }
import server/db { Page, Tx }
import server/http { MaybeStaff }
import server/members_sql
import server/owned
import server/verbs { Verbs }
import ./access { Days, Drivers }
import ./day

pub fn add_routes(edit router: http.Router<Text>) { router.read("GET /missing", list_missing) }

// Unrecorded days with no break between them. Both ends are included.
data Run is Json, Row { driver_id: Text, first_day: Date, last_day: Date }

data Found is Row { run: Run, time_zone: Text }

data Filter is http.Query { driver_id: Text? }

fn list_missing(user: MaybeStaff<Text>, filter: Filter, paging: owned.Wanted<100>) -> Page<Run> {
  var drivers = access.visible_drivers(user)
  if filter.driver_id is some(id) { drivers = drivers.where("id = {id}") }

  // A driver sees only their own, and couldn't ask if they were disabled.
  disabled = if user.staff is none { [] } else { disabled_ids() }
  page = db.snapshot(tx => {
    query = query_for_runs(edit tx, drivers, access.visible_days(user), disabled)
    tx.page<Found>(query, "driver_id, first_day", paging.page())
  })

  items = page.items.filter_map(each => without_skipped(each.run, access.home_in(each.time_zone)))
  Page { items, next: page.next }
}

// Who is disabled is kept in the library's table of members, which no statement of ours may read.
// The library can't be asked inside a transaction, so call this before one begins.
fn disabled_ids() -> List<Text> {
  members_sql.list().items.filter(member => member.disabled).map(member => copy member.id)
}

// Returns a query for the caller to page through. A run begins after a recorded day, and stops
// short of the next one, or of today.
fn query_for_runs(
  edit tx: Tx,
  drivers: sql.Rows<Drivers>,
  days: sql.Rows<Days>,
  disabled: [Text],
) -> sql.Rows<Found> {
  // The database's own zone rules may differ from ours, so it's told each terminal's date.
  (zones, now) = (tx.all<Text>("select distinct time_zone from {drivers}"), Clock.now())
  todays = zones.map(name => access.home_in(name).to_local(now).date)
  """
    select driver.id as driver_id, driver.time_zone, gap.first_day,
      least(gap.next_recorded, home.today) - 1 as last_day
    from {drivers}
      join unnest({zones}::text[], {todays}::date[]) home (time_zone, today) using (time_zone)
      cross join lateral (
        select date + 1 as first_day, lead(date) over (order by date) as next_recorded
        from {days} where log_day.driver_id = driver.id) gap
    where gap.first_day < least(gap.next_recorded, home.today)
      and (gap.next_recorded is not null or driver.id <> all({disabled}))
    """
}

// A date that the zone skipped can't be recorded, so no run begins or ends with one.
fn without_skipped(run: Run, home: Zone) -> Run? {
  var first_day = run.first_day, last_day = run.last_day
  if was_skipped(first_day, home) { first_day = try first_day.plus_days(1) }
  if was_skipped(last_day, home) { last_day = try last_day.plus_days(-1) }
  if first_day <= last_day { Run { ..run, first_day, last_day } } else { none }
}

fn was_skipped(date: Date, home: Zone) -> Bool { day.span_of(date, home, none, none) is none }
