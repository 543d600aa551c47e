// Works out a proposal from what staff asked for, and the days that it's about.
import error
import time { Date }
import ./changes { Change, Changes }
import ./day { Day }
import ./parts { Parts }
import ./timeline { Period, Status }

pub data Draft { parts: Parts, first_day: Date, last_day: Date, replaces: List<Period> }

// `days` are the driver's days that overlap the extent of `asked`, in order.
pub fn Draft.new(days: [Day], asked: Changes) -> Draft {
  claim succeeds
    == ((every change in asked.items { is_recorded(days, change) }) and any change in asked.items {
      any moment: Moment { alters(days, change, moment) }
    })

  // Its parts are just what the changes take in, each with its own change's status.
  claim every moment: Moment, status: Status {
    if succeeds {
      result.parts.gives(moment, status)
        == any change in asked.items { change.status == status and takes_in(days, change, moment) }
    }
  }

  // It names the days of its first moment and its last, and keeps what the parts hold now.
  claim if succeeds {
    (any first in days {
      first.date == result.first_day and first.span.has(result.parts.extent().start)
    })
      and (any last in days {
        last.date == result.last_day and last.span.has(result.parts.extent().end - 1us)
      })
  }

  claim every moment: Moment, shown: Status {
    if succeeds {
      timeline.shows(result.replaces, moment, shown)
        == (result.parts.has(moment) and day.any_shows(days, moment, shown))
    }
  }

  var proposed = List<Period>(), replaces = List<Period>()
  for change in asked.items {
    for period in replaced_by(days, change) {
      timeline.append(edit proposed, period.start, period.end, change.status)
      timeline.append(edit replaces, period.start, period.end, period.status)
    }
  }

  if proposed.is_empty() {
    fail error.conflict("The log already shows that.", code: "no_change")
  }

  changed = Parts(proposed)
  span = changed.extent()
  first_touched = days.first_where(each => each.span.overlaps(span)) else panic("the days cover it")
  last_touched = days.last_where(each => each.span.overlaps(span)) else panic("the days cover it")
  Draft { parts: changed, first_day: first_touched.date, last_day: last_touched.date, replaces }
}

// Returns what the log now holds in the parts that one change gives.
fn replaced_by(days: [Day], change: Change) -> List<Period> {
  log = day.join(days.filter(each => each.span.overlaps(change.span)), change.span)
    else fail error.conflict(
      "The driver hasn't recorded every day in that span.",
      code: "not_recorded",
    )
  if change.only is some(only) {
    return log.within(change.span).filter(period => period.status == only)
  }

  log.within(log.changed_span(change.span, change.status) else return [])
}

// Whether the days run on without a break over the change's span.
spec fn is_recorded(days: [Day], change: Change) -> Bool {
  day.covers(days.filter(each => each.span.overlaps(change.span)), change.span)
}

// Whether the change asks for this moment to have another status than it has.
spec fn alters(days: [Day], change: Change, moment: Moment) -> Bool {
  change.span.has(moment) and any shown: Status {
    shown != change.status
      and (change.only else shown) == shown
      and day.any_shows(days, moment, shown)
  }
}

// Whether the moment is in one of the change's parts. Without `only` there's at most one, from the
// first moment that it alters to the last.
spec fn takes_in(days: [Day], change: Change, moment: Moment) -> Bool {
  if change.only is not none { return alters(days, change, moment) }
  (any first: Moment { first <= moment and alters(days, change, first) })
    and any last: Moment { moment <= last and alters(days, change, last) }
}
