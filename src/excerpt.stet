// The actions that a driver can take on their log, and the piece of it that one can affect.
import error
import time { Date }
import ./day { Day, Origin }
import ./proposal { Proposal, StaleCause }
import ./timeline { Span, Status, Timeline }

// It has the days that overlap `span`, and the pending proposals whose extents do.
pub data Excerpt { span: Span, days: List<Day>, proposals: List<Proposal> }

// `version` is the one that the driver was shown.
pub fn Excerpt.certify(edit self, date: Date, version: Int, now: Moment) {
  spec named = (old @days).find_where(each => each.date == date)

  // A day can be certified exactly if it has ended, and is as the driver saw it.
  claim succeeds
    == (named is some(at)
      and (old @days)[at].version == version
      and (old @days)[at].span.end <= now)

  // That day is certified, and nothing else is touched.
  claim @days.size == (old @days).size and @proposals == old @proposals
  claim every at, was in old @days {
    if succeeds and named == at {
      @days[at].is_certified_form_of(was, now)
    } else {
      @days[at] == was
    }
  }

  at = @find_day(date)
  @days[at].certify(version, now)
}

// The driver replaces a day's periods. A proposal goes stale if that changes one of its parts.
pub fn Excerpt.correct(edit self, date: Date, version: Int?, sent: Timeline, now: Moment) {
  spec named = (old @days).find_where(each => each.date == date)
  claim @days.size == (old @days).size and @proposals.size == (old @proposals).size

  // It's refused only if there's no such day, or it would change a version that they haven't seen.
  claim succeeds
    == (named is some(at)
      and ((old @days)[at].version == version or (old @days)[at].timeline.value == sent))

  // The day holds what the driver sent, and the other days are as they were.
  claim if succeeds and named is some(at) { @days[at].timeline.value == sent }
  claim every at, was in old @days {
    if succeeds and named == at and was.timeline.value != sent {
      @days[at].is_edited_form_of(was)
        and @days[at].origin == Origin { source: :corrected, made_at: now }
    } else {
      @days[at] == was
    }
  }

  // No moment outside the excerpt's span changes.
  claim if succeeds and named is some(at) { (old @span).contains((old @days)[at].span) }
  claim every at, was in old @days {
    every moment: Moment, status: Status {
      (old @span).has(moment) or @days[at].shows(moment, status) == was.shows(moment, status)
    }
  }

  // A pending proposal goes stale exactly if some moment of a part has changed, and then it names
  // the version that was made.
  claim if succeeds and named is some(day_at) {
    made = StaleCause { date, version: @days[day_at].version }
    every at, was in old @proposals {
      is_unaffected = every moment: Moment, status: Status {
        if was.parts.value.has(moment) {
          (old @days)[day_at].shows(moment, status) == sent.shows(moment, status)
        }
      }

      @proposals[at]
        == if was.is_pending() and not is_unaffected { was.made_stale(made, now) } else { was }
    }
  }

  at = @find_day(date)
  was = copy @days[at].timeline.value
  proof was.stays_in_its_span()
  proof sent.stays_in_its_span()
  if sent.span() != was.span() { panic("the periods were checked against this day's span") }
  @days[at].correct(version, sent, now)
  cause = StaleCause { date, version: @days[at].version }
  for edit waiting in @proposals {
    if waiting.is_pending() and not waiting.parts.value.is_same_in(was, sent) {
      waiting.make_stale(cause, now)
    }
  }
}

pub fn Excerpt.accept(edit self, id: Int, now: Moment) {
  spec named = (old @proposals).find_where(each => each.id == id and each.is_pending())
  spec chosen = (old @proposals).first_where(each => each.id == id and each.is_pending())
  claim succeeds == (chosen is not none)

  // All of each part was loaded.
  claim if chosen is some(accepted) {
    every moment: Moment {
      if accepted.parts.value.has(moment) {
        (old @span).has(moment) and any was in old @days { was.span.has(moment) }
      }
    }
  }

  claim @days.size == (old @days).size and @proposals.size == (old @proposals).size

  // It reopens exactly the days that its parts touch, and leaves the others as they were.
  claim if chosen is some(accepted) {
    every at, was in old @days {
      if accepted.parts.value.touches(was.span) {
        @days[at].is_edited_form_of(was)
          and @days[at].origin == Origin { source: :accepted, made_at: now, proposal_id: id }
          and @days[at].timeline.value == accepted.parts.value.applied_to(was.timeline.value)
      } else {
        @days[at] == was
      }
    }
  }

  // The log gets each part's status throughout that part, and is the same everywhere else.
  claim if chosen is some(accepted) {
    every at, was in old @days {
      every moment: Moment, status: Status {
        @days[at].shows(moment, status)
          == if accepted.parts.value.has(moment) and was.span.has(moment) {
            accepted.parts.value.gives(moment, status)
          } else {
            was.shows(moment, status)
          }
      }
    }
  }

  // It's accepted, and exactly the pending proposals that overlap it go stale, and name it.
  claim if chosen is some(accepted) {
    every at, was in old @proposals {
      @proposals[at]
        == if named == at {
          was.settled(:accepted, now)
        } else if was.is_pending() and was.parts.value.overlaps(accepted.parts.value) {
          was.made_stale(StaleCause { proposal_id: id }, now)
        } else {
          was
        }
    }
  }

  at = @find_pending(id)
  parts = copy @proposals[at].parts.value
  @proposals[at].settle(:accepted, now)
  origin = Origin { source: :accepted, made_at: now, proposal_id: id }
  for edit day in @days { day.relabel(parts, origin) }
  cause = StaleCause { proposal_id: id }
  for edit other in @proposals {
    if other.is_pending() and other.parts.value.overlaps(parts) { other.make_stale(cause, now) }
  }
}

pub fn Excerpt.reject(edit self, id: Int, note: Text?, now: Moment) {
  spec named = (old @proposals).find_where(each => each.id == id and each.is_pending())
  claim succeeds == (named is not none)

  // That proposal is rejected with that note, and nothing else changes.
  claim @days == old @days and @proposals.size == (old @proposals).size
  claim every at, was in old @proposals {
    @proposals[at] == if named == at { was.rejected(note, now) } else { was }
  }

  at = @find_pending(id)
  @proposals[at].settle(:rejected, now)
  @proposals[at].note = note
}

fn Excerpt.find_day(self, date: Date) -> Size {
  at = @days.find_where(each => each.date == date) else fail error.not_found()
  @check_is_loaded(@days[at].span)
  at
}

fn Excerpt.find_pending(self, id: Int) -> Size {
  at = @proposals.find_where(each => each.id == id and each.is_pending())
    else fail proposal.not_pending()
  for each in @proposals[at].parts.value.items { @check_is_loaded(each.span) }
  at
}

// A row that's only partly in the excerpt's span may overlap others that weren't loaded. And a
// proposal's parts only lie in recorded days, so if one is missing, the query has lost it.
fn Excerpt.check_is_loaded(self, needed: Span) {
  if not @span.contains(needed) { panic("the action reaches outside the span that was loaded") }
  if not day.hold_all_of(@days, needed) { panic("a day that the action reaches wasn't loaded") }
}
