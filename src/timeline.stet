// Duty periods that follow one another with no gaps or overlaps.
import json { Json }
import sql { Row }

part proofs/timeline

pub type Status = off_duty | sleeper_berth | driving | on_duty | yard_move | personal_conveyance
pub Status is Json, Row

// A span includes its start and not its end, so one that ends at midnight stays in its day.
pub data Span { start: Moment, end: Moment } where start < end, "must end after it starts"
pub Span is Json

pub Span is Row {
  start as "starts_at"
  end as "ends_at"
}

pub spec fn Span.has(self, moment: Moment) -> Bool { @start <= moment < @end }

pub fn Span.overlaps(self, other: Span) -> Bool {
  claim result == any moment: Moment { @has(moment) and other.has(moment) }

  @start < other.end and other.start < @end
}

pub fn Span.contains(self, other: Span) -> Bool {
  claim result == every moment: Moment {
    if other.has(moment) { @has(moment) }
  }

  @start <= other.start and other.end <= @end
}

// A stretch of a log that has one status. A proposal has `Part`s, whose JSON has another shape.
pub data Period { start: Moment, end: Moment, status: Status }
  where start < end, "must end after it starts"

pub Period is Json

pub fn Period.span(self) -> Span { Span { start: @start, end: @end } }

// Whether one of the periods gives this status to this moment.
pub spec fn shows(periods: [Period], moment: Moment, status: Status) -> Bool {
  any period in periods {
    period.start <= moment < period.end and period.status == status
  }
}

// Whether each period begins as the one before it ends, all the way from `start` to `end`.
pub spec fn runs(periods: [Period], start: Moment, end: Moment) -> Bool {
  if periods.size == 0 { return start == end }
  periods[0].start == start
    and periods[periods.size - 1].end == end
    and every i in 1..periods.size { periods[i - 1].end == periods[i].start }
}

pub spec fn ends_by(periods: [Period], moment: Moment) -> Bool {
  periods.size == 0 or periods[periods.size - 1].end <= moment
}

// Whether neighbors always have different statuses.
spec fn is_joined(periods: [Period]) -> Bool {
  every i in 1..periods.size { periods[i - 1].status != periods[i].status }
}

pub type Timeline { pub readonly periods: List<Period> }
  claim @periods.size > 0
  claim every i in 1..@periods.size { @periods[i - 1].end == @periods[i].start }
  claim @periods[0].start < @periods[@periods.size - 1].end
  claim every i in 1..@periods.size { @periods[i - 1].status != @periods[i].status }

pub Timeline is Json { is_saved = true }

pub fn Timeline.span(self) -> Span {
  Span { start: @periods[0].start, end: @periods[@periods.size - 1].end }
}

pub spec fn Timeline.shows(self, moment: Moment, status: Status) -> Bool {
  shows(@periods, moment, status)
}

// Returns none unless the periods are in order and cover exactly this span. Neighbors that have the
// same status are joined.
pub fn Timeline.covering(span: Span, periods: [Period]) -> Timeline? {
  claim (result is not none) == runs(periods, span.start, span.end)
  claim if result is some(timeline) { timeline.span() == span }
  claim every moment: Moment, status: Status {
    if result is some(timeline) {
      shows(timeline.periods, moment, status) == shows(periods, moment, status)
    }
  }

  var joined = List<Period>(), reached = span.start
  for at, period in periods {
    invariant runs(periods[..at], span.start, reached) and runs(joined, span.start, reached)

    if period.start != reached { return none }
    append(edit joined, period.start, period.end, period.status)
    reached = period.end
  }

  if reached != span.end { return none }
  Timeline { periods: joined }
}

// Returns this timeline with `status` throughout the part of it that's in `span`.
pub fn Timeline.relabeled(self, span: Span, status: Status) -> Timeline {
  claim result.span() == @span()
  claim every moment: Moment, shown: Status {
    shows(result.periods, moment, shown)
      == if span.has(moment) and @span().has(moment) {
        shown == status
      } else {
        shows(@periods, moment, shown)
      }
  }

  var periods = List<Period>()
  for at, period in @periods {
    invariant runs(periods, @span().start, reached(@periods, at)) and is_joined(periods)

    invariant every moment: Moment, shown: Status {
      shows(periods, moment, shown)
        == if span.has(moment) and @span().start <= moment < reached(@periods, at) {
          shown == status
        } else {
          shows(@periods[..at], moment, shown)
        }
    }

    from = min(max(span.start, period.start), period.end)
    to = min(max(span.end, period.start), period.end)
    append(edit periods, period.start, from, period.status)
    append(edit periods, from, to, status)
    append(edit periods, to, period.end, period.status)
  }

  Timeline { periods }
}

// Returns the shortest span that holds all that relabeling would change, or none if it would change
// nothing.
pub fn Timeline.changed_span(self, span: Span, status: Status) -> Span? {
  // Nothing outside it changes.
  claim every moment: Moment, shown: Status {
    if span.has(moment) and shows(@periods, moment, shown) and shown != status {
      result is some(changed) and changed.has(moment)
    }
  }

  // It's part of what was asked for, and both its first moment and its last do change.
  claim if result is some(changed) {
    span.start <= changed.start
      and changed.end <= span.end
      and (any period in @periods {
        period.status != status and period.start <= changed.start < period.end
      })
      and (any period in @periods {
        period.status != status and period.start < changed.end <= period.end
      })
  }

  differing = @periods.filter(period => period.status != status and period.span().overlaps(span))
  first = try differing.min_by(period => period.start)
  last = try differing.max_by(period => period.end)
  Span { start: max(first.start, span.start), end: min(last.end, span.end) }
}

// Returns the periods that overlap `span`, cut to fit it.
pub fn Timeline.within(self, span: Span) -> List<Period> {
  claim every moment: Moment, status: Status {
    shows(result, moment, status) == (span.has(moment) and shows(@periods, moment, status))
  }

  claim is_tidy(result)

  proof is_always_tidy(self)
  @periods.filter(period => period.span().overlaps(span)).map(period => Period {
    ..period,
    start: max(period.start, span.start),
    end: min(period.end, span.end),
  })
}

// Whether the two give each moment of `span` the same status.
pub fn Timeline.agrees_with(self, other: Timeline, span: Span) -> Bool {
  claim result == every moment: Moment, status: Status {
    if span.has(moment) {
      shows(@periods, moment, status) == shows(other.periods, moment, status)
    }
  }

  (mine, theirs) = (@within(span), other.within(span))
  proof has_one_form(mine, theirs)
  mine == theirs
}

// Where the first `count` periods end.
spec fn reached(periods: [Period], count: Int) -> Moment {
  require 0 <= count <= periods.size, periods.size > 0

  if count == 0 { periods[0].start } else { periods[count - 1].end }
}

// Adds a stretch of time, which may be empty, to the last period if it meets that and has the same
// status, and otherwise as a new period.
fn append(edit periods: List<Period>, start: Moment, end: Moment, status: Status) {
  proved require start <= end
  proved require ends_by(periods, start)
  claim ends_by(periods, end)
  claim every first: Moment {
    if runs(old periods, first, start) { runs(periods, first, end) }
  }

  claim every first: Moment {
    if runs(old periods, first, start) and is_joined(old periods) { is_joined(periods) }
  }

  claim if is_tidy(old periods) { is_tidy(periods) }
  claim every moment: Moment, shown: Status {
    shows(periods, moment, shown)
      == (shows(old periods, moment, shown) or (start <= moment < end and shown == status))
  }

  if start == end { return }
  if periods.last() is some(last) and last.end == start and last.status == status {
    periods[periods.size - 1] = Period { ..last, end }
  } else {
    periods.push(Period { start, end, status })
  }
}

// Appends periods that are in order.
pub fn append_all(edit periods: List<Period>, more: [Period]) {
  proved require is_tidy(periods)
  proved require more.size == 0 or ends_by(periods, more[0].start)
  proved require every i in 1..more.size { more[i - 1].end <= more[i].start }
  claim is_tidy(periods)
  claim if more.size == 0 {
    periods == old periods
  } else {
    ends_by(periods, more[more.size - 1].end)
  }

  claim every moment: Moment, shown: Status {
    shows(periods, moment, shown)
      == (shows(old periods, moment, shown) or shows(more, moment, shown))
  }

  for period in more {
    append(edit periods, period.start, period.end, period.status)
  }
}

// No moment of a timeline is left without a status, or has two.
pub proof fn has_one_period_at(timeline: Timeline, moment: Moment) {
  claim timeline.periods.count(period => period.start <= moment < period.end)
    == if timeline.span().has(moment) { 1 } else { 0 }
}
