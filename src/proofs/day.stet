// What the periods of several days amount to, when they're put end to end.
part of day

spec fn periods_of(days: [Day]) -> [Period] { days.flat_map(day => day.timeline.value.periods) }

proof fn show_what_their_periods_do(days: [Day]) {
  claim every moment: Moment, status: Status {
    timeline.shows(periods_of(days), moment, status) == any_shows(days, moment, status)
  }

  if days.size == 0 { return }
  show_what_their_periods_do(days[..days.size - 1])
}

proof fn run_on_if_consecutive(days: [Day]) {
  require days.size > 0

  spec periods = periods_of(days)
  claim periods.size > 0 and periods[periods.size - 1].end == days[days.size - 1].span.end
  claim timeline.runs(periods, days[0].span.start, days[days.size - 1].span.end)
    == are_consecutive(days)

  (earlier, last) = (days[..days.size - 1], days[days.size - 1])
  if days.size == 1 { return }
  run_on_if_consecutive(earlier)
  timeline.runs_on(
    periods_of(earlier),
    last.timeline.value.periods,
    days[0].span.start,
    last.span.end,
  )
}

// Only the days that overlap a span say anything about it.
pub proof fn filter_keeps_what_a_span_shows(days: [Day], span: Span) {
  claim every moment: Moment, status: Status {
    if span.has(moment) {
      any_shows(days.filter(day => day.span.overlaps(span)), moment, status)
        == any_shows(days, moment, status)
    }
  }
}
