import ./epoch { hour, hours, period, timeline_of }

fn day_of(periods: [Period]) -> Timeline? { Timeline.covering(hours(0, 24), periods) }

fn workday() -> Timeline {
  timeline_of([period(0, 8, :off_duty), period(8, 16, :on_duty), period(16, 24, :off_duty)])
}

test "spans that only meet don't overlap" {
  expect not hours(0, 8).overlaps(hours(8, 9)) and hours(0, 9).overlaps(hours(8, 9))
}

test "a day's periods have to cover it, in order" {
  expect day_of([]) is none
  expect day_of([period(1, 24, :driving)]) is none
  expect day_of([period(0, 23, :driving)]) is none
  expect day_of([period(0, 25, :driving)]) is none
  expect day_of([period(0, 8, :driving), period(9, 24, :on_duty)]) is none
  expect day_of([period(0, 9, :driving), period(8, 24, :on_duty)]) is none
  expect day_of([period(8, 24, :driving), period(0, 8, :on_duty)]) is none
}

test "neighbors with the same status are joined" {
  joined = day_of([period(0, 8, :driving), period(8, 24, :driving)]) else panic("no gap")
  expect joined.periods == [period(0, 24, :driving)]
}

test "relabeling moves a period's start either way" {
  expect workday().relabeled(hours(7, 8), :on_duty).periods
    == [period(0, 7, :off_duty), period(7, 16, :on_duty), period(16, 24, :off_duty)]
  expect workday().relabeled(hours(8, 9), :off_duty).periods
    == [period(0, 9, :off_duty), period(9, 16, :on_duty), period(16, 24, :off_duty)]
}

test "relabeling splits a period, and stops at the timeline's ends" {
  expect workday().relabeled(hours(9, 10), :yard_move).periods[1..4]
    == [period(8, 9, :on_duty), period(9, 10, :yard_move), period(10, 16, :on_duty)]
  expect workday().relabeled(hours(-5, 30), :driving).periods == [period(0, 24, :driving)]
  expect workday().relabeled(hours(24, 30), :driving) == workday()
}

test "a stored timeline with a gap isn't read" {
  stored = json.encode(workday())
  expect json.decode<Timeline>(stored) == workday()
  expect json.try_decode<Timeline>(stored.replace(`"end":"1970-01-01T08`, `"end":"1970-01-01T07`))
    is none
}

test "a stored timeline whose neighbors aren't joined isn't read" {
  expect json.try_decode<Timeline>(json.encode(workday()).replace("on_duty", "off_duty")) is none
}

test "timelines agree up to the moment that they differ" {
  longer = workday().relabeled(hours(16, 17), :on_duty)
  expect workday().agrees_with(longer, hours(0, 16))
    and workday().agrees_with(longer, hours(17, 30))
  expect not workday().agrees_with(longer, Span { start: hour(0), end: hour(16) + 1us })
}

test "a changed span leaves out the ends that already have the status" {
  expect workday().changed_span(hours(7, 16), :on_duty) == hours(7, 8)
  expect workday().changed_span(hours(0, 24), :off_duty) == hours(8, 16)
  expect workday().changed_span(hours(7, 17), :on_duty) == hours(7, 17)
  expect workday().changed_span(hours(9, 10), :on_duty) is none
  expect workday().within(hours(7, 9)) == [period(7, 8, :off_duty), period(8, 9, :on_duty)]
}
