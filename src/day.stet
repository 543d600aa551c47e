// One calendar day of a driver's log.
import json { Json }
import sql { Row }
import time { Date }
import zone { Zone }
import ./timeline { Span, Timeline }

// A day is `reopened` if it was certified, and has been changed since.
pub type DayState = uncertified | certified | reopened
pub DayState is Json, Row

pub type Day {
  pub readonly date: Date,
  pub readonly span: Span,  // From midnight to midnight at the driver's home terminal.
  pub readonly timeline: json.AsText<Timeline>,
  pub readonly version: Int = 1,
  pub readonly state: DayState = :uncertified,
  pub readonly certified_at: Moment? = none,
}
  // The duty periods cover the whole day, and nothing else.
  claim @timeline.value.span() == @span
  claim (@certified_at is not none) == (@state == :certified)

pub Day is Row

pub fn Day.new(date: Date, take timeline: Timeline) -> Day {
  Day { date, span: timeline.span(), timeline: json.AsText(timeline) }
}

// When the clocks change, a day isn't 24 hours long. This returns none for a date that the zone
// skipped, and for the calendar's last.
pub fn span_of(date: Date, home: Zone) -> Span? {
  (start, end) = (home.start_of_day(date), home.start_of_day(try date.plus_days(1)))
  if start < end { Span { start, end } } else { none }
}
