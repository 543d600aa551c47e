// The part of one driver's log that a change can affect, and the changes that can be made to it.
import error
import time { Date }
import ./day { Day }

pub data Excerpt { days: List<Day> }

// `version` is the one that the driver was shown.
pub fn Excerpt.certify(edit self, date: Date, version: Int, now: Moment) {
  // Only the day that the driver named is touched, and only as they saw it.
  claim @days.size == (old @days).size
  claim every at, was in old @days {
    @days[at] == was or (was.date == date and was.version == version and was.span.end <= now)
  }

  edit day = @days.first_where(each => each.date == date) else fail error.not_found()
  day.certify(version, now)
}
