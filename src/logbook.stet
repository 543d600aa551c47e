// Loads and saves a driver's own log.
import error
import sql
import time { Date }
import server/db { Tx }
import server/db_group
import ./access { Days, Driver }
import ./day { Day }
import ./excerpt { Excerpt }
import ./timeline { Span }

pub fn find_day(edit tx: Tx, driver: Driver, date: Date) -> Day? {
  tx.one<Day>("select * from {access.own_days(driver)} where date = {date}")
}

pub fn add_day(edit tx: Tx, driver: Driver, day: Day) { tx.insert(access.own_days(driver), day) }

// Locks the driver's log, calls `change` on the part that overlaps `span`, and saves the result.
//
// A log grows for years, so each row is a group of its own, and they all share the driver's lock.
// The transaction is serializable, so it's run again if another one changes which rows those are.
pub fn update(
  edit tx: Tx,
  driver: Driver,
  span: Span,
  change: pure fn(edit Excerpt) fails error.Error,
) {
  found = Excerpt { days: days_touching(edit tx, access.own_days(driver).read_only(), span) }
  tables = db_group.owned_tables(access.own_days(driver))
  _ = db_group.update_several(
    edit tx,
    found,
    (excerpt, groups) => {
      for edit day in excerpt.days {
        groups.add(tables.key(["{day.date}"]), edit day, day_table, _ => true)
      }
    },
    excerpt => keep_rules(edit excerpt, change),
  )
}

// `days` are one driver's.
pub fn days_touching(edit tx: Tx, days: sql.Rows<Days>, span: Span) -> List<Day> {
  tx.all<Day>(
    "select * from {days} where starts_at < {span.end} and ends_at > {span.start} order by date"
  )
}

fn day_table(edit day: Day, edit tables: db_group.Tables) {
  tables.required_row("log_day (driver_id, date)", edit day)
  tables.lock_by(["driver_id"])
}

// These are proved of every change that's passed to `update`, including any that's added later.
fn keep_rules(edit excerpt: Excerpt, change: pure fn(edit Excerpt) fails error.Error) {
  // No day is added, dropped or moved.
  claim if succeeds {
    excerpt.days.size == (old excerpt.days).size and every at, was in old excerpt.days {
      excerpt.days[at].date == was.date and excerpt.days[at].span == was.span
    }
  }

  // A day that changes isn't certified, and can't be certified by a driver who saw it earlier.
  claim if succeeds {
    every at, was in old excerpt.days {
      is_now = excerpt.days[at]
      is_now.version >= was.version
        and (is_now.timeline == was.timeline
          or (is_now.state != :certified and is_now.version > was.version))
    }
  }

  change(edit excerpt)
}
