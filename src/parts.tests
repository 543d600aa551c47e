import ./epoch { hours, period, timeline_of }

fn two_apart() -> Parts { Parts([period(6, 7, :yard_move), period(23, 25, :driving)]) }

test "the time between parts isn't theirs" {
  expect two_apart().extent() == hours(6, 25)
  expect not two_apart().touches(hours(7, 23)) and two_apart().touches(hours(7, 24))
  expect not two_apart().overlaps(Parts([period(5, 6, :driving), period(7, 23, :driving)]))
  expect two_apart().overlaps(Parts([period(5, 6, :driving), period(24, 30, :driving)]))
}

test "each part is applied, as far as the timeline goes" {
  expect two_apart().applied_to(timeline_of([period(0, 24, :on_duty)])).periods == [
    period(0, 6, :on_duty),
    period(6, 7, :yard_move),
    period(7, 23, :on_duty),
    period(23, 24, :driving),
  ]
}

test "stored parts that are missing, overlap or aren't joined aren't read" {
  stored = json.encode(Parts([period(6, 7, :yard_move), period(7, 8, :driving)]))
  expect json.try_decode<Parts>(stored) is not none
  for damaged in [
    stored.replace(`"start":"1970-01-01T07`, `"start":"1970-01-01T06`),
    stored.replace("yard_move", "driving"),
    `{"items":[]}`,
  ] {
    expect json.try_decode<Parts>(damaged) is none
  }
}
