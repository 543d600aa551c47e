// What the periods of several days amount to, when they're put end to end.
part of day

spec fn periods_of(days: [Day]) -> [Period] { days.flat_map(day => day.timeline.value.periods) }

proof fn show_what_their_periods_do(days: [Day]) {
  claim every moment: Moment, status: Status {
    timeline.shows(periods_of(days), moment, status) == any_shows(days, moment, status)
  }

  if days.size == 0 { return }
  (earlier, last) = (days[..days.size - 1], days[days.size - 1])
  show_what_their_periods_do(earlier)
  prove periods_of(days) == periods_of(earlier) + last.timeline.value.periods
  timeline.shows_either(periods_of(earlier), last.timeline.value.periods)
}

proof fn run_on_if_consecutive(days: [Day]) {
  require days.size > 0

  spec periods = periods_of(days)
  claim periods.size > 0 and periods[periods.size - 1].end == days[days.size - 1].span.end
  claim timeline.runs(periods, days[0].span.start, days[days.size - 1].span.end)
    == are_consecutive(days)

  (earlier, last) = (days[..days.size - 1], days[days.size - 1])
  prove periods == periods_of(earlier) + last.timeline.value.periods
  if days.size == 1 { return }
  run_on_if_consecutive(earlier)
  timeline.runs_on(
    periods_of(earlier),
    last.timeline.value.periods,
    days[0].span.start,
    last.span.end,
  )
}

pub proof fn are_in_order(days: [Day]) {
  require are_consecutive(days)
  claim every j in 0..days.size {
    every i in 0..j { days[i].span.end <= days[j].span.start }
  }
}

pub proof fn hold_each_moment(days: [Day], moment: Moment) {
  require days.size > 0, are_consecutive(days)
  require days[0].span.start <= moment < days[days.size - 1].span.end
  claim any day in days { day.span.has(moment) }

  if moment < days[days.size - 1].span.start { hold_each_moment(days[..days.size - 1], moment) }
}
