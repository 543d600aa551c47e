import sim
import tasks
import ./timeline { Period }

fn hours(start: Int, end: Int) -> Span {
  Span { start: Moment.epoch() + 1h * start, end: Moment.epoch() + 1h * end }
}

// The first day of 1970, and a proposal that runs on into the second.
fn excerpt_of(span: Span) -> Excerpt {
  Span { start, end } = hours(0, 24)
  off_duty = Timeline.covering(hours(0, 24), [Period { start, end, status: :off_duty }])
    else panic("this covers the day")
  Excerpt {
    span,
    days: [Day(time.date(start), off_duty)],
    proposals: [
      Proposal { id: 1, span: hours(23, 25), status: :driving, state: :pending, settled_at: none },
    ],
  }
}

fn accept_within(span: Span) {
  tasks.isolated(() => {
    var excerpt = excerpt_of(span)
    excerpt.accept(1, span.end)
  })
}

test "a change is stopped if it would reach outside the span that was loaded" {
  sim.allow_panics(2)
  expect accept_within(hours(23, 25)) succeeds
  expect accept_within(hours(0, 24)) fails tasks.StopReport { .. }
  expect accept_within(hours(24, 48)) fails tasks.StopReport { .. }
}
