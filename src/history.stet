// The route that lists every version that a day has had.
import error
import format
import json { Json }
import sql
import time { Date }
import server/db { Page, Tx }
import server/http { MaybeStaff }
import server/owned
import server/verbs { Verbs }
import ./access
import ./day { Day, Origin }
import ./timeline { Period }

pub fn add_routes(edit router: http.Router<Text>) {
  router.query("GET /days/:date/history", list_versions)
}

data VersionView is Json {
  version: Int,
  origin: format.Flat<Origin>,
  certified_at: Moment?,
  periods: List<Period>,
}

fn view(day: Day) -> VersionView {
  VersionView {
    version: day.version,
    origin: format.Flat(day.origin),
    certified_at: day.certified_at,
    periods: day.timeline.value.periods,
  }
}

data Whose is http.Query { driver_id: Text? }

fn list_versions(
  user: MaybeStaff<Text>,
  edit tx: Tx,
  date: Date,
  whose: Whose,
  paging: owned.Wanted<100>,
) -> Page<VersionView> {
  if user.staff is not none and whose.driver_id is none {
    fail error.bad_request("Staff have to give a driver_id.")
  }

  driver_id = whose.driver_id else user.caller.id
  current = access.visible_days(user).where("driver_id = {driver_id} and date = {date}")
  _ = error.found(tx.one<Int>("select version from {current}"))

  // The last entry is the day's own row, so the two can't differ.
  past = access.visible_past_days(user).where("driver_id = {driver_id} and date = {date}")
  versions: sql.Rows<Day> = "select * from {past} union all select * from {current}"
  page = tx.page<Day>(versions, "version", paging.page())
  Page { items: page.items.map(day => view(day)), next: page.next }
}
