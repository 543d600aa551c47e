// Works out a proposal from what staff asked for, and the days that it's about.
import error
import time { Date }
import ./day { Day }
import ./timeline { Period, Span, Status }

pub data Draft { span: Span, first_day: Date, last_day: Date, replaces: List<Period> }

// `days` are the driver's days that overlap `asked`, in order.
pub fn Draft.new(days: [Day], asked: Span, status: Status) -> Draft {
  claim succeeds
    == (day.covers(days, asked)
      and any moment: Moment { asked.has(moment) and differs(days, moment, status) })

  // Its span runs from the first moment that would change to the last.
  claim if succeeds {
    asked.start <= result.span.start
      and result.span.end <= asked.end
      and differs(days, result.span.start, status)
      and differs(days, result.span.end - 1us, status)
  }

  claim every moment: Moment {
    if succeeds and asked.has(moment) and differs(days, moment, status) { result.span.has(moment) }
  }

  // It names the days that those two moments are in, and keeps what the span holds now.
  claim if succeeds {
    (any first in days {
      first.date == result.first_day and first.span.has(result.span.start)
    })
      and (any last in days {
        last.date == result.last_day and last.span.has(result.span.end - 1us)
      })
  }

  claim every moment: Moment, shown: Status {
    if succeeds {
      timeline.shows(result.replaces, moment, shown)
        == (result.span.has(moment) and day.any_shows(days, moment, shown))
    }
  }

  log = day.join(days, asked) else fail error.conflict(
    "The driver hasn't recorded every day in that span.",
    code: "not_recorded",
  )
  span = log.changed_span(asked, status)
    else fail error.conflict("The log already shows that.", code: "no_change")

  prove asked.has(span.start) and differs(days, span.start, status)
  prove differs(days, span.end - 1us, status)
  first_touched = days.first_where(each => each.span.overlaps(span)) else panic("the days cover it")
  last_touched = days.last_where(each => each.span.overlaps(span)) else panic("the days cover it")
  Draft {
    span,
    first_day: first_touched.date,
    last_day: last_touched.date,
    replaces: log.within(span),
  }
}

// Whether the log gives this moment some other status.
spec fn differs(days: [Day], moment: Moment, status: Status) -> Bool {
  any shown: Status { shown != status and day.any_shows(days, moment, shown) }
}
