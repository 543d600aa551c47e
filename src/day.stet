// One calendar day of a driver's log.
import error
import json { Json }
import sql { Row }
import time { Date }
import zone { Zone }
import ./parts { Parts }
import ./timeline { Period, Span, Status, Timeline }

part proofs/day

// A day is `reopened` if it was certified, and has been changed since.
pub type DayState = uncertified | certified | reopened
pub DayState is Json, Row

// A version is `earlier` if it was stored before days had histories.
pub type Source = recorded | corrected | accepted | earlier
pub Source is Json, Row

// How one version of a day came to be.
pub data Origin { source: Source, made_at: Moment?, proposal_id: Int? = none }
  where (made_at is none) == (source == :earlier),
    (proposal_id is not none) == (source == :accepted)

pub Origin is Json, Row

pub type Day {
  pub readonly date: Date,
  pub readonly span: Span,  // From midnight to midnight at the driver's home terminal.
  pub readonly timeline: json.AsText<Timeline>,
  pub readonly version: Int = 1,
  pub readonly origin: Origin,
  pub readonly state: DayState = :uncertified,
  pub readonly certified_at: Moment? = none,
}
  // The duty periods cover the whole day, and nothing else.
  claim @timeline.value.span() == @span
  claim (@certified_at is not none) == (@state == :certified)

pub Day is Row

pub fn Day.new(date: Date, take timeline: Timeline, now: Moment) -> Day {
  claim result.state == :uncertified
  claim result.date == date and result.timeline.value == old timeline
  claim result.version == 1 and result.origin == Origin { source: :recorded, made_at: now }

  origin = Origin { source: :recorded, made_at: now }
  Day { date, span: timeline.span(), timeline: json.AsText(timeline), origin }
}

pub spec fn Day.shows(self, moment: Moment, status: Status) -> Bool {
  timeline.shows(@timeline.value.periods, moment, status)
}

// Whether this is `was` with nothing changed but that it's certified. Certifying a day again keeps
// the first time.
pub spec fn Day.is_certified_form_of(self, was: Day, now: Moment) -> Bool {
  @state == :certified
    and @certified_at == some(was.certified_at else now)
    and (@date, @span, @timeline, @version) == (was.date, was.span, was.timeline, was.version)
    and @origin == was.origin
}

// Whether this still shows all that `was` did in the day's history.
pub spec fn Day.is_same_version_as(self, was: Day) -> Bool {
  (@version, @timeline, @origin) == (was.version, was.timeline, was.origin)
    and (was.certified_at is none or @certified_at == was.certified_at)
}

// Whether this is the version after `was`, and so has to be certified anew.
pub spec fn Day.is_edited_form_of(self, was: Day) -> Bool {
  @state == (if was.state == :uncertified { :uncertified } else { :reopened })
    and (@date, @span) == (was.date, was.span)
    and @version == was.version + 1
}

// `version` is the one that the driver was shown.
pub fn Day.certify(edit self, version: Int, now: Moment) {
  claim succeeds == (version == old @version and old @span.end <= now)
  claim if succeeds { @is_certified_form_of(old self, now) } else { self == old self }

  if now < @span.end {
    fail error.conflict("That day hasn't ended.", code: "not_ended")
  }

  @check_version(version)
  if @state == :certified { return }
  @state = :certified
  @certified_at = now
}

// Applies an edit that the driver has accepted. If any of its parts touch this day, the day gets
// one new version, which has to be certified.
pub fn Day.relabel(edit self, parts: Parts, origin: Origin) {
  claim if parts.touches(old @span) {
    @is_edited_form_of(old self)
      and @origin == origin
      and @timeline.value == parts.applied_to((old @timeline).value)
  } else {
    self == old self
  }

  if parts.touches(@span) { @replace(parts.applied_to(@timeline.value), origin) }
}

// Applies the driver's own correction to the version that they saw. Sending what the day already
// holds changes nothing, so a retry is harmless.
pub fn Day.correct(edit self, version: Int?, take sent: Timeline, now: Moment) {
  proved require sent.span() == @span
  spec is_same = every moment: Moment, status: Status {
    (old self).shows(moment, status) == (old sent).shows(moment, status)
  }

  claim succeeds == (is_same or version == old @version)
  claim if succeeds and not is_same { @is_edited_form_of(old self) } else { self == old self }
  claim if succeeds { @timeline.value == old sent }
  claim if succeeds and not is_same { @origin == Origin { source: :corrected, made_at: now } }

  proof sent.is_equal_if_it_shows_the_same(@timeline.value)
  if sent == @timeline.value { return }
  @check_version(version)
  @replace(sent, Origin { source: :corrected, made_at: now })
}

fn Day.replace(edit self, take timeline: Timeline, origin: Origin) {
  proved require timeline.span() == @span

  self = Day {
    ..self,
    timeline: json.AsText(timeline),
    version: @version + 1,
    origin,
    state: if @state == :uncertified { :uncertified } else { :reopened },
    certified_at: none,
  }
}

fn Day.check_version(self, seen: Int?) {
  if seen != @version {
    fail error.conflict("That day is at version {@version}. Look at it again.", code: "changed")
  }
}

// Where a new day begins and ends. When the clocks change, it isn't 24 hours long. This returns
// none for a date that the zone skipped, and for the calendar's last.
//
// `before` and `after` are the days on either side, if they're recorded. Those keep their midnights
// even if the zone's rules have since changed, so the new day has to meet them.
pub fn span_of(date: Date, home: Zone, before: Day?, after: Day?) -> Span? {
  start = before?.span.end else home.start_of_day(date)
  end = after?.span.start else home.start_of_day(try date.plus_days(1))
  if start < end { Span { start, end } } else { none }
}

pub spec fn any_shows(days: [Day], moment: Moment, status: Status) -> Bool {
  any day in days { day.shows(moment, status) }
}

// Whether each day begins as the one before it ends.
spec fn are_consecutive(days: [Day]) -> Bool {
  every i in 1..days.size { days[i - 1].span.end == days[i].span.start }
}

pub spec fn covers(days: [Day], span: Span) -> Bool {
  days.size > 0
    and are_consecutive(days)
    and days[0].span.start <= span.start
    and span.end <= days[days.size - 1].span.end
}

// Whether these days, which are in order, leave out no part of `span`. Unlike in `join`, they may
// overlap, as they can once a zone's rules have changed.
pub fn hold_all_of(days: [Day], span: Span) -> Bool {
  claim if result {
    every moment: Moment {
      if span.has(moment) {
        any day in days { day.span.has(moment) }
      }
    }
  }

  var reached = span.start
  for day in days {
    invariant every moment: Moment {
      if span.start <= moment < reached {
        any each in days { each.span.has(moment) }
      }
    }

    if day.span.start <= reached { reached = max(reached, day.span.end) }
  }

  span.end <= reached
}

// Joins days that are in order into one timeline. Returns none if any part of `span` is missing.
pub fn join(days: [Day], span: Span) -> Timeline? {
  claim (result is not none) == covers(days, span)
  claim if result is some(joined) { joined.span().contains(span) }
  claim every moment: Moment, status: Status {
    if result is some(joined) {
      joined.shows(moment, status) == any_shows(days, moment, status)
    }
  }

  (start, end) = ((try days.first()).span.start, (try days.last()).span.end)
  if span.start < start or end < span.end { return none }
  proof run_on_if_consecutive(days)
  proof show_what_their_periods_do(days)
  Timeline.covering(Span { start, end }, days.flat_map(day => day.timeline.value.periods))
}
