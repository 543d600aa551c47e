// Spans, periods and days for the tests that need no server. They're counted in hours or days from
// the start of 1970, in UTC.
import time
import ./day { Day }
import ./timeline { Period, Span, Status, Timeline }

pub fn hour(number: Int) -> Moment { Moment.epoch() + 1h * number }

pub fn hours(start: Int, end: Int) -> Span { Span { start: hour(start), end: hour(end) } }

pub fn period(start: Int, end: Int, status: Status) -> Period {
  Period { start: hour(start), end: hour(end), status }
}

pub fn timeline_of(periods: [Period]) -> Timeline {
  span = Span { start: periods[0].start, end: periods[periods.size - 1].end }
  Timeline.covering(span, periods) else panic("these have a gap or an overlap")
}

pub fn day_off(number: Int) -> Day {
  all_day = period(24 * number, 24 * number + 24, :off_duty)
  Day(time.date(all_day.start), timeline_of([all_day]), now: all_day.start)
}
