// Works out a proposal from what staff asked for, and the days that it's about.
import error
import time { Date }
import ./changes { Change, Changes }
import ./day { Day }
import ./parts { Parts }
import ./timeline { Period, Span, Status }

pub data Draft { parts: Parts, first_day: Date, last_day: Date, replaces: List<Period> }

// `days` are the driver's days that overlap the extent of `asked`, in order.
pub fn Draft.new(days: [Day], asked: Changes) -> Draft {
  claim succeeds
    == ((every change in asked.items { is_recorded(days, change) }) and any change in asked.items {
      any moment: Moment { alters(days, change, moment) }
    })

  // Its parts are just what the changes take in, each with its own change's status.
  claim every moment: Moment, status: Status {
    if succeeds {
      result.parts.gives(moment, status)
        == any change in asked.items { change.status == status and takes_in(days, change, moment) }
    }
  }

  // No time is relabeled that staff didn't ask about, or that an `only` was to leave alone.
  claim every moment: Moment {
    if succeeds and result.parts.has(moment) {
      any change in asked.items {
        change.span.has(moment)
          and if change.only is some(only) { day.any_shows(days, moment, only) }
      }
    }
  }

  // It names the days of its first moment and its last, and keeps what the parts hold now.
  claim if succeeds {
    (any first in days {
      first.date == result.first_day and first.span.has(result.parts.extent().start)
    })
      and (any last in days {
        last.date == result.last_day and last.span.has(result.parts.extent().end - 1us)
      })
  }

  claim every moment: Moment, shown: Status {
    if succeeds {
      timeline.shows(result.replaces, moment, shown)
        == (result.parts.has(moment) and day.any_shows(days, moment, shown))
    }
  }

  (proposed, replaces) = gather(days, asked)
  if proposed.is_empty() {
    fail error.conflict("The log already shows that.", code: "no_change")
  }

  parts = Parts(proposed)
  Span { start, end } = parts.extent()
  prove timeline.shows(proposed, proposed[0].start, proposed[0].status)
  prove every moment: Moment {
    parts.has(moment) == any status: Status { parts.gives(moment, status) }
  }

  Draft { parts, first_day: date_at(days, start), last_day: date_at(days, end - 1us), replaces }
}

fn date_at(days: [Day], moment: Moment) -> Date {
  found = days.first_where(each => each.span.start <= moment < each.span.end)
    else panic("the days cover each part")
  found.date
}

// Returns what the changes would put in the log, and what it holds there now.
fn gather(days: [Day], asked: Changes) -> (List<Period>, List<Period>) {
  claim succeeds == every change in asked.items { is_recorded(days, change) }
  claim if succeeds { timeline.is_tidy(result.0) and timeline.is_tidy(result.1) }
  claim if succeeds { are_gathered(result.0, result.1, days, asked.items) }

  var proposed = List<Period>(), replaces = List<Period>()
  for at, change in asked.items {
    invariant if at < asked.items.size {
      timeline.ends_by(proposed, asked.items[at].span.start)
        and timeline.ends_by(replaces, asked.items[at].span.start)
    }

    invariant are_gathered(proposed, replaces, days, asked.items[..at])

    held = replaced_by(days, change)
    timeline.append_all(edit proposed, held.map(period => Period {
      ..period,
      status: change.status,
    }))

    timeline.append_all(edit replaces, held)
  }

  (proposed, replaces)
}

// Whether the two lists cover just what these changes take in, with the new statuses and the old.
spec fn are_gathered(proposed: [Period], replaces: [Period], days: [Day], asked: [Change]) -> Bool {
  every moment: Moment, status: Status {
    timeline.shows(proposed, moment, status)
        == (any change in asked { change.status == status and takes_in(days, change, moment) })
      and timeline.shows(replaces, moment, status)
        == (day.any_shows(days, moment, status)
          and any change in asked { takes_in(days, change, moment) })
  }
}

// Returns what the log now holds in the parts that one change gives.
fn replaced_by(days: [Day], change: Change) -> List<Period> {
  claim succeeds == is_recorded(days, change)
  claim if succeeds {
    timeline.is_tidy(result) and every period in result { change.span.contains(period.span()) }
  }

  claim every moment: Moment, shown: Status {
    if succeeds {
      timeline.shows(result, moment, shown)
        == (takes_in(days, change, moment) and day.any_shows(days, moment, shown))
    }
  }

  claim every moment: Moment {
    if succeeds and takes_in(days, change, moment) {
      any period in result { period.span().has(moment) }
    }
  }

  proof day.filter_keeps_what_a_span_shows(days, change.span)
  log = day.join(days.filter(each => each.span.overlaps(change.span)), change.span)
    else fail error.conflict(
      "The driver hasn't recorded every day in that span.",
      code: "not_recorded",
    )
  if change.only is some(only) {
    return log.within(change.span).filter(period => period.status == only)
  }

  part_span = log.changed_span(change.span, change.status) else return []
  prove alters(days, change, part_span.start) and alters(days, change, part_span.end - 1us)
  prove every moment: Moment { takes_in(days, change, moment) == part_span.has(moment) }
  proof log.has_no_gap()
  log.within(part_span)
}

// Whether the days run on without a break over the change's span.
spec fn is_recorded(days: [Day], change: Change) -> Bool {
  day.covers(days.filter(each => each.span.overlaps(change.span)), change.span)
}

// Whether the change asks for this moment to have another status than it has.
spec fn alters(days: [Day], change: Change, moment: Moment) -> Bool {
  change.span.has(moment) and any shown: Status {
    shown != change.status
      and (change.only else shown) == shown
      and day.any_shows(days, moment, shown)
  }
}

// Whether the moment is in one of the change's parts. Without `only` there's at most one, from the
// first moment that it alters to the last.
spec fn takes_in(days: [Day], change: Change, moment: Moment) -> Bool {
  if change.only is not none { return alters(days, change, moment) }
  (any first: Moment { first <= moment and alters(days, change, first) })
    and any last: Moment { moment <= last and alters(days, change, last) }
}
