// The routes for the days of a log.
import error
import json { Json }
import settings
import sql { Row }
import time { Date }
import server/db { Page, Tx }
import server/http { MaybeStaff }
import server/owned
import server/row_ids
import server/verbs { Verbs }
import ./access { Driver }
import ./age_limit { AgeLimit }
import ./day { Day, DayState }
import ./logbook
import ./timeline { Period, Span, Timeline }

pub fn add_routes(edit router: http.Router<Text>) {
  router.query("GET /days", list_days)
  router.query("GET /days/:date", show_day)
  router.change("PUT /days/:date", record_day)
  router.change("POST /days/:date/certify", certify_day)
}

data DayView is Json {
  driver_id: Text,
  date: Date,
  state: DayState,
  certified_at: Moment?,
  version: Int,
  periods: List<Period>,
}

// Neither a day nor a driver is ever deleted, so a repeated reply can't show one that was.
DayView is row_ids.Searchable {
  skip driver_id
  skip date
}

fn view(driver_id: Str, day: Day) -> DayView {
  DayView {
    driver_id,
    date: day.date,
    state: day.state,
    certified_at: day.certified_at,
    version: day.version,
    periods: day.timeline.value.periods,
  }
}

// `from` and `to` are both included.
data Filter is http.Query { driver_id: Text?, state: DayState?, from: Date?, to: Date? }
data Listed is Row { driver_id: Text, day: Day }

fn list_days(
  user: MaybeStaff<Text>,
  edit tx: Tx,
  filter: Filter,
  paging: owned.Wanted<100>,
) -> Page<DayView> {
  var rows = access.visible_days(user)
  if filter.driver_id is some(id) { rows = rows.where("driver_id = {id}") }
  if filter.state is some(state) { rows = rows.where("state = {state}") }
  if filter.from is some(from) { rows = rows.where("date >= {from}") }
  if filter.to is some(to) { rows = rows.where("date <= {to}") }

  page = tx.page<Listed>(rows, "date, driver_id", paging.page())
  Page { items: page.items.map(row => view(row.driver_id, row.day)), next: page.next }
}

fn show_day(driver: Driver, edit tx: Tx, date: Date) -> DayView {
  view(driver.id, own_day(edit tx, driver, date))
}

fn own_day(edit tx: Tx, driver: Driver, date: Date) -> Day {
  error.found(logbook.find_day(edit tx, driver, date))
}

// `version` is needed to replace a day, so that a device with an old copy can't undo an edit.
data Recording is Json { periods: List<Period>, version: Int? }

fn record_day(driver: Driver, edit tx: Tx, date: Date, sent: Recording) -> DayView {
  claim before logbook.add_day(_, _, added, _, _) { AgeLimit.check(_, added, _) returned _ }

  now = Clock.now()

  // A day keeps the span that it was recorded with, even if its zone's rules have since changed.
  if logbook.find_day(edit tx, driver, date) is some(stored) {
    timeline = covering(stored.span, sent.periods)
    logbook.update(edit tx, driver, stored.span, excerpt => {
      excerpt.correct(date, sent.version, timeline, now)
    })
  } else {
    settings.Given<AgeLimit>.get().check(date, today: driver.home().to_local(now).date)
    span = error.found(logbook.span_of_new_day(edit tx, driver, date))
    if now < span.start {
      fail error.conflict("That day hasn't begun.", code: "not_begun")
    }

    logbook.add_day(edit tx, driver, date, covering(span, sent.periods), now)
  }

  view(driver.id, own_day(edit tx, driver, date))
}

fn covering(span: Span, periods: [Period]) -> Timeline {
  Timeline.covering(span, periods) else fail error.bad_request(
    "The periods have to run in order from {span.start} to {span.end}, with no gaps or overlaps.",
    code: "not_contiguous",
  )
}

data Certifying is Json { version: Int }

fn certify_day(driver: Driver, edit tx: Tx, date: Date, sent: Certifying) -> DayView {
  (span, now) = (own_day(edit tx, driver, date).span, Clock.now())
  logbook.update(edit tx, driver, span, excerpt => excerpt.certify(date, sent.version, now))
  view(driver.id, own_day(edit tx, driver, date))
}
