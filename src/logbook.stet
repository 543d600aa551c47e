// Loads and saves a driver's own log.
import error
import sql
import time { Date }
import server/db { Tx }
import server/db_group
import ./access { Days, Driver }
import ./day { Day }
import ./excerpt { Excerpt }
import ./log_rules
import ./proposal { Proposal }
import ./timeline { Span, Timeline }

pub fn find_day(edit tx: Tx, driver: Driver, date: Date) -> Day? {
  tx.one<Day>("select * from {access.own_days(driver)} where date = {date}")
}

pub fn span_of_new_day(edit tx: Tx, driver: Driver, date: Date) -> Span? {
  days = access.own_days(driver)
  before = tx.one<Day>("select * from {days} where date = {date}::date - 1")
  after = tx.one<Day>("select * from {days} where date = {date}::date + 1")
  day.span_of(date, driver.home(), before, after)
}

pub fn add_day(edit tx: Tx, driver: Driver, date: Date, timeline: Timeline, now: Moment) {
  // A day that's already recorded can only be changed by `update`.
  claim never uses db.Db.write except [db.Tx.insert]

  tx.insert(access.own_days(driver), Day(date, timeline, now))
}

// Locks the driver's log, calls `action` on the days that overlap `span` and the pending proposals
// whose extents do, and saves the result, along with each version that it replaces.
// src/log_rules.stet proves that the action has no need of any other row.
//
// A log grows for years, so each row is a group of its own, and they all share the driver's lock.
// The transaction is serializable, so it's run again if another one changes which rows those are.
pub fn update(
  edit tx: Tx,
  driver: Driver,
  span: Span,
  action: pure fn(edit Excerpt) fails error.Error,
) {
  claim never uses db.Db.write except [db_group.update_several, add_to_history]
  claim if succeeds { log_rules.keep_rules returned _ }
  claim if succeeds { add_to_history returned _ }

  (days, proposals) = (access.own_days(driver), access.own_proposals(driver))
  found = Excerpt {
    span,
    days: days_touching(edit tx, days.read_only(), span),
    proposals: tx.all<Proposal>("""
      select * from {proposals}
      where state = 'pending' and starts_at < {span.end} and ends_at > {span.start} order by id
      """),
  }

  tables = db_group.owned_tables(days).with_table(proposals)
  (replaced, _) = db_group.update_several(
    edit tx,
    found,
    (excerpt, groups) => {
      for edit day in excerpt.days {
        groups.add(tables.key(["{day.date}"]), edit day, day_table, _ => true)
      }

      for edit proposal in excerpt.proposals {
        groups.add(tables.key(["{proposal.id}"]), edit proposal, proposal_table, _ => true)
      }
    },
    excerpt => log_rules.keep_versions(edit excerpt, action),
  )
  add_to_history(edit tx, driver, replaced)
}

fn add_to_history(edit tx: Tx, driver: Driver, replaced: [Day]) {
  claim never uses db.Db.write except [db.Tx.insert]

  for version in replaced { tx.insert(access.own_past_days(driver), version) }
}

// `days` are one driver's.
pub fn days_touching(edit tx: Tx, days: sql.Rows<Days>, span: Span) -> List<Day> {
  tx.all<Day>(
    "select * from {days} where starts_at < {span.end} and ends_at > {span.start} order by date"
  )
}

fn day_table(edit day: Day, edit tables: db_group.Tables) {
  tables.required_row("log_day (driver_id, date)", edit day)
  tables.lock_by(["driver_id"])
}

fn proposal_table(edit proposal: Proposal, edit tables: db_group.Tables) {
  tables.required_row("proposal (driver_id, id)", edit proposal)
  tables.lock_by(["driver_id"])
}
