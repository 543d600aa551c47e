// Lemmas about lists of periods.
part of timeline

// Whether each period is over before any later one begins, and those that meet differ in status.
pub spec fn is_tidy(periods: [Period]) -> Bool {
  every j in 0..periods.size {
    every i in 0..j {
      periods[i].end < periods[j].start
        or (periods[i].end == periods[j].start and periods[i].status != periods[j].status)
    }
  }
}

proof fn is_always_tidy(timeline: Timeline) { claim is_tidy(timeline.periods) }

spec fn show_the_same(a: [Period], b: [Period]) -> Bool {
  every moment: Moment, status: Status { shows(a, moment, status) == shows(b, moment, status) }
}

// Tidy periods that show the same are the same, so `==` can tell whether a log has changed.
proof fn has_one_form(a: [Period], b: [Period]) {
  require is_tidy(a), is_tidy(b)
  claim if show_the_same(a, b) { a == b }

  if not show_the_same(a, b) { return }
  if a.size > 0 { prove shows(a, a[0].start, a[0].status) }
  if b.size > 0 { prove shows(b, b[0].start, b[0].status) }
  if a.size == 0 or b.size == 0 { return }
  prove not shows(a, a[0].end, a[0].status) and not shows(b, b[0].end, b[0].status)

  has_one_form(a[1..], b[1..])
}

pub proof fn Timeline.is_equal_if_it_shows_the_same(self, other: Timeline) {
  claim (self == other) == show_the_same(@periods, other.periods)

  has_one_form(@periods, other.periods)
}

pub proof fn Timeline.stays_in_its_span(self) {
  claim every moment: Moment, status: Status {
    if @shows(moment, status) { @span().has(moment) }
  }
}

pub proof fn Timeline.has_no_gap(self) {
  claim every moment: Moment {
    if @span().has(moment) {
      any status: Status { @shows(moment, status) }
    }
  }
}

pub proof fn runs_on(a: [Period], b: [Period], start: Moment, end: Moment) {
  require a.size > 0, b.size > 0
  claim runs(a + b, start, end)
    == (runs(a, start, a[a.size - 1].end) and runs(b, a[a.size - 1].end, end))
}
