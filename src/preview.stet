// The before-and-after view of a proposal.
import json { Json }
import time { Date }
import ./day { Day, DayState }
import ./excerpt { Excerpt }
import ./parts { Parts }
import ./timeline { Period }

pub data Comparison { date: Date, state: DayState, before: List<Period>, after: List<Period> }
pub Comparison is Json

pub fn compare(day: Day, parts: Parts) -> Comparison {
  claim (result.date, result.state) == (day.date, day.state)
  claim result.before == day.timeline.value.periods

  before = day.timeline.value
  after = if parts.touches(day.span) { parts.applied_to(before) } else { before }
  Comparison { date: day.date, state: day.state, before: before.periods, after: after.periods }
}

// Nothing calls this. It proves that accepting leaves each day with exactly the periods that the
// view shows as `after`.
pub fn accepting_gives_what_is_shown(edit log: Excerpt, id: Int, at: Size, now: Moment) -> Bool {
  require at < log.days.size
  claim succeeds and result

  chosen =
    copy log.proposals.first_where(each => each.id == id and each.is_pending()) else return true
  shown = compare(log.days[at], chosen.parts.value)
  log.accept(id, now)
  log.days[at].timeline.value.periods == shown.after
}
