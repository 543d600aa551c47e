// A log in Chicago in December 2026, for the scenes about a proposal's parts and how it's answered.
import json
import zone
import server/scenarios { Reply }
import ./fleet { Change, Person, Times, add_driver, add_staff, moment, recording }

// A time such as "02T08:00", or "08:00" for one on the 1st.
pub fn dec(when: Str) -> Text {
  if when.size == 5 { dec("01T{when}") } else { "2026-12-{when}:00-06:00" }
}

// A span or a period in a reply, with its times as `dec` takes them.
pub fn times_of(span: json.Node) -> Text {
  ["start", "end"]
    .map(name => {
      copy zone.format("%dT%H:%M", moment(span.at(name).text()) - 6h).trim_prefix("01T")
    })
    .join("-")
}

// A proposal's parts, each like "12:00-12:30 driving".
pub fn parts_of(proposal: Reply) -> List<Text> {
  json.parse(proposal.body)
    .at("parts")
    .items()
    .map(each => { "{times_of(each.at("span"))} {each.at("status").text()}" })
}

pub fn date_of(day: Int) -> Text { "2026-12-{day.zero_pad(2)}" }

// The body that records a shift with a break at noon. `extra` are more periods' starts and
// statuses.
pub fn shift(day: Int, extra: [(Str, Str)] = []) -> Text {
  usual: [(Str, Str)] = [
    ("00:00", "off_duty"),
    ("06:00", "driving"),
    ("07:00", "on_duty"),
    ("08:00", "driving"),
    ("12:00", "off_duty"),
    ("12:30", "driving"),
    ("17:00", "off_duty"),
  ]
  entries = (usual + extra).sorted()
  recording(
    entries.map(((start, status)) => (dec("{day.zero_pad(2)}T{start}"), copy status)),
    dec("{(day + 1).zero_pad(2)}T00:00"),
  )
}

// The body that records `count` minutes of driving, one in every ten from 00:05 on, and the rest of
// the day off duty.
pub fn stop_and_go(day: Int, count: Int) -> Text {
  var entries: List<(Text, Text)> = [(dec("{day.zero_pad(2)}T00:00"), "off_duty")]
  for at in 0..count {
    tens = "{day.zero_pad(2)}T{(at / 6).zero_pad(2)}:{at % 6}"
    entries.extend([(dec("{tens}5"), "driving"), (dec("{tens}6"), "off_duty")])
  }

  recording(entries, dec("{(day + 1).zero_pad(2)}T00:00"))
}

// A driver who has certified that shift on each of `days`, and one of the staff.
pub fn certified_december(days: [Int] = [1, 2, 3, 5]) -> (Person, Person) {
  ann = add_driver("ann")
  for day in days {
    expect ann.client.put("/days/{date_of(day)}", shift(day)).status() == 200
    expect ann.try_certify(date_of(day), 1).status() == 200
  }

  (ann, add_staff("sam"))
}

// Each day's state and version, such as "certified 1".
pub fn standings(driver: Person) -> List<Text> {
  json.parse(driver.client.get("/days").body)
    .at("items")
    .items()
    .map(day => { "{day.at("state").text()} {day.at("version").int()}" })
}

pub const untouched: List<Text> = ["certified 1", "certified 1", "certified 1", "certified 1"]

pub fn change(start: Str, end: Str, status: Str, only: Text? = none) -> Change {
  Change { span: Times { start: dec(start), end: dec(end) }, status, only }
}

// This moves the break on the 1st an hour later.
pub fn moved_break() -> List<Change> {
  [change("13:00", "13:30", "off_duty"), change("12:00", "12:30", "driving")]
}

// Corrects the 1st, from version 1, to have these periods too.
pub fn correct_first(driver: Person, extra: [(Str, Str)]) {
  expect driver.client.put("/days/2026-12-01", fleet.replacing(1, shift(1, extra))).status() == 200
}
