import json
import sim
import tasks
import ./epoch { day_off, hours, period }
import ./parts { Parts }

// Accepts a proposal in an excerpt that has this span and these days. The proposal's parts are
// given in hours, and by default it touches days 0, 1 and 2.
fn accept_within(span: Span, days: [Int], part_hours: [(Int, Int)] = [(23, 49)]) {
  periods = part_hours.map(((start, end)) => period(start, end, :driving))
  tasks.isolated(() => {
    proposal = Proposal {
      id: 1,
      parts: json.AsText(Parts(periods)),
      state: :pending,
      settled_at: none,
    }

    var excerpt = Excerpt { span, days: days.map(number => day_off(number)), proposals: [proposal] }
    excerpt.accept(1, span.end)
  })
}

test "an action is stopped if it would reach outside the span that was loaded" {
  sim.allow_panics(2)
  expect accept_within(hours(23, 49), [0, 1, 2]) succeeds
  expect accept_within(hours(0, 48), [0, 1, 2]) fails tasks.StopReport { .. }
  expect accept_within(hours(24, 72), [0, 1, 2]) fails tasks.StopReport { .. }
}

test "an acceptance is stopped if one of its days wasn't loaded" {
  sim.allow_panics(3)
  expect accept_within(hours(23, 49), [1, 2]) fails tasks.StopReport { .. }
  expect accept_within(hours(23, 49), [0, 2]) fails tasks.StopReport { .. }
  expect accept_within(hours(23, 49), [0, 1]) fails tasks.StopReport { .. }
}

test "an acceptance needs the day under each part, and none between them" {
  sim.allow_panics(3)
  apart = [(23, 24), (48, 49)]
  expect accept_within(hours(23, 49), [0, 2], apart) succeeds
  expect accept_within(hours(23, 49), [0, 1], apart) fails tasks.StopReport { .. }
  expect accept_within(hours(23, 49), [1, 2], apart) fails tasks.StopReport { .. }
  expect accept_within(hours(23, 48), [0, 2], apart) fails tasks.StopReport { .. }
}
