// Loads and saves a driver's own log.
import error
import sql
import time { Date }
import server/db { Tx }
import server/db_group
import ./access { Days, Driver }
import ./day { Day }
import ./excerpt { Excerpt }
import ./proposal { Proposal }
import ./timeline { Span, Status, Timeline }

pub fn find_day(edit tx: Tx, driver: Driver, date: Date) -> Day? {
  tx.one<Day>("select * from {access.own_days(driver)} where date = {date}")
}

pub fn span_of_new_day(edit tx: Tx, driver: Driver, date: Date) -> Span? {
  days = access.own_days(driver)
  before = tx.one<Day>("select * from {days} where date = {date}::date - 1")
  after = tx.one<Day>("select * from {days} where date = {date}::date + 1")
  day.span_of(date, driver.home(), before, after)
}

pub fn add_day(edit tx: Tx, driver: Driver, date: Date, timeline: Timeline, now: Moment) {
  // A day that's already recorded can only be changed by `update`.
  claim never uses db.Db.write except [db.Tx.insert]

  tx.insert(access.own_days(driver), Day(date, timeline, now))
}

// Locks the driver's log, calls `action` on the days that overlap `span` and the pending proposals
// whose extents do, and saves the result, along with each version that it replaces. `keep_rules`
// proves that the action has no need of any other row.
//
// A log grows for years, so each row is a group of its own, and they all share the driver's lock.
// The transaction is serializable, so it's run again if another one changes which rows those are.
pub fn update(
  edit tx: Tx,
  driver: Driver,
  span: Span,
  action: pure fn(edit Excerpt) fails error.Error,
) {
  claim never uses db.Db.write except [db_group.update_several, add_to_history]
  claim if succeeds { keep_rules returned _ }
  claim if succeeds { add_to_history returned _ }

  (days, proposals) = (access.own_days(driver), access.own_proposals(driver))
  found = Excerpt {
    span,
    days: days_touching(edit tx, days.read_only(), span),
    proposals: tx.all<Proposal>("""
      select * from {proposals}
      where state = 'pending' and starts_at < {span.end} and ends_at > {span.start} order by id
      """),
  }

  tables = db_group.owned_tables(days).with_table(proposals)
  (replaced, _) = db_group.update_several(
    edit tx,
    found,
    (excerpt, groups) => {
      for edit day in excerpt.days {
        groups.add(tables.key(["{day.date}"]), edit day, day_table, _ => true)
      }

      for edit proposal in excerpt.proposals {
        groups.add(tables.key(["{proposal.id}"]), edit proposal, proposal_table, _ => true)
      }
    },
    excerpt => keep_versions(edit excerpt, action),
  )
  add_to_history(edit tx, driver, replaced)
}

// Takes the action, and returns the versions that it replaced.
fn keep_versions(
  edit excerpt: Excerpt,
  action: pure fn(edit Excerpt) fails error.Error,
) -> List<Day> {
  claim if succeeds { keep_rules returned _ }
  claim if succeeds { excerpt.days.size == (old excerpt.days).size }

  // No version is lost, altered or skipped. Each is returned whole, or else it still stands.
  claim if succeeds {
    every at, was in old excerpt.days {
      is_now = excerpt.days[at]
      is_now.is_same_version_as(was) or (is_now.version == was.version + 1 and result.has(was))
    }
  }

  // Nothing else goes into a history.
  claim if succeeds {
    every kept in result {
      any at, was in old excerpt.days { kept == was and excerpt.days[at].version > was.version }
    }
  }

  before = copy excerpt.days
  keep_rules(edit excerpt, action)
  replaced_versions(before, excerpt.days)
}

fn replaced_versions(before: [Day], after: [Day]) -> List<Day> {
  proved require before.size == after.size
  claim every at, was in before {
    if after[at].version != was.version { result.has(was) }
  }

  claim every kept in result {
    any at, was in before { kept == was and after[at].version != was.version }
  }

  var replaced = List<Day>()
  for at, was in before {
    if after[at].version != was.version { replaced.push(was) }
  }

  replaced
}

fn add_to_history(edit tx: Tx, driver: Driver, replaced: [Day]) {
  claim never uses db.Db.write except [db.Tx.insert]

  for version in replaced { tx.insert(access.own_past_days(driver), version) }
}

// `days` are one driver's.
pub fn days_touching(edit tx: Tx, days: sql.Rows<Days>, span: Span) -> List<Day> {
  tx.all<Day>(
    "select * from {days} where starts_at < {span.end} and ends_at > {span.start} order by date"
  )
}

fn day_table(edit day: Day, edit tables: db_group.Tables) {
  tables.required_row("log_day (driver_id, date)", edit day)
  tables.lock_by(["driver_id"])
}

fn proposal_table(edit proposal: Proposal, edit tables: db_group.Tables) {
  tables.required_row("proposal (driver_id, id)", edit proposal)
  tables.lock_by(["driver_id"])
}

// These are proved of every action that's passed to `update`, including any that's added later.
fn keep_rules(edit excerpt: Excerpt, action: pure fn(edit Excerpt) fails error.Error) {
  spec loaded = old excerpt.span

  // No day is added, dropped or moved.
  claim if succeeds {
    excerpt.days.size == (old excerpt.days).size and every at, was in old excerpt.days {
      excerpt.days[at].date == was.date and excerpt.days[at].span == was.span
    }
  }

  // A day that changes isn't certified, and can't be certified by a driver who saw it earlier.
  claim if succeeds {
    every at, was in old excerpt.days {
      is_now = excerpt.days[at]
      is_now.version >= was.version
        and (is_now.timeline == was.timeline
          or (is_now.state != :certified and is_now.version > was.version))
    }
  }

  // A certified day stays as it is until an edit reopens it, and only such a day is called
  // reopened.
  claim if succeeds {
    every at, was in old excerpt.days {
      is_now = excerpt.days[at]
      is_now == was
        or is_now.is_edited_form_of(was)
        or (was.state != :certified and is_now.state == :certified)
    }
  }

  // A version is never altered, or skipped.
  claim if succeeds {
    every at, was in old excerpt.days {
      excerpt.days[at].is_same_version_as(was) or excerpt.days[at].version == was.version + 1
    }
  }

  // A proposal is never altered, and its outcome is final.
  claim if succeeds {
    excerpt.proposals.size == (old excerpt.proposals).size
      and every at, was in old excerpt.proposals {
        is_now = excerpt.proposals[at]
        is_now == was
          or (was.is_pending()
            and not is_now.is_pending()
            and (is_now.id, is_now.parts) == (was.id, was.parts))
      }
  }

  // A proposal that goes stale says why.
  claim if succeeds {
    every at, was in old excerpt.proposals {
      is_now = excerpt.proposals[at]
      if was.is_pending() and is_now.state == :stale { is_now.stale_because is not none }
    }
  }

  // A proposal is only accepted along with all of its parts, which leave no day that they touch
  // certified.
  claim if succeeds {
    every at, was in old excerpt.proposals {
      every day in excerpt.days {
        if was.is_pending()
            and excerpt.proposals[at].state == :accepted
            and was.parts.value.touches(day.span) {
          day.state != :certified and every moment: Moment, status: Status {
            if was.parts.value.gives(moment, status) and day.span.has(moment) {
              day.shows(moment, status)
            }
          }
        }
      }
    }
  }

  // No part of an accepted edit is lost for want of a day to put it in.
  claim if succeeds {
    every at, was in old excerpt.proposals {
      every moment: Moment {
        if was.is_pending()
            and excerpt.proposals[at].state == :accepted
            and was.parts.value.has(moment) {
          any day in old excerpt.days { day.span.has(moment) }
        }
      }
    }
  }

  // Once a proposal is accepted, no other that overlaps it is, or still can be.
  claim if succeeds {
    every at, one in old excerpt.proposals {
      every other_at, other in old excerpt.proposals {
        if at != other_at
            and one.is_pending()
            and other.is_pending()
            and one.parts.value.overlaps(other.parts.value)
            and excerpt.proposals[at].state == :accepted {
          excerpt.proposals[other_at].state == :stale
        }
      }
    }
  }

  // The log never changes under a proposal that stays pending.
  claim if succeeds {
    every waiting in excerpt.proposals {
      every at, was in old excerpt.days {
        every moment: Moment, status: Status {
          if waiting.is_pending() and waiting.parts.value.has(moment) {
            excerpt.days[at].shows(moment, status) == was.shows(moment, status)
          }
        }
      }
    }
  }

  // The action stays inside the span that was loaded. Even if it were given the driver's whole log,
  // it would leave alone each row that `update` doesn't load.
  claim if succeeds {
    every at, was in old excerpt.days {
      (was.span.overlaps(loaded) or excerpt.days[at] == was)
        and every moment: Moment, status: Status {
          loaded.has(moment) or excerpt.days[at].shows(moment, status) == was.shows(moment, status)
        }
    }
  }

  claim if succeeds {
    every at, was in old excerpt.proposals {
      excerpt.proposals[at] == was
        or if excerpt.proposals[at].state == :stale {
          was.parts.value.touches(loaded)
        } else {
          every each in was.parts.value.items { loaded.contains(each.span) }
        }
    }
  }

  action(edit excerpt)
}
