// A log in Chicago in December 2026, for the scenes about a proposal's parts and how it's answered.
import json
import ./fleet { Person, add_driver, add_staff, recording }

// A time such as "02T08:00", or "08:00" for one on the 1st.
pub fn dec(time: Str) -> Text {
  if time.size == 5 { dec("01T{time}") } else { "2026-12-{time}:00-06:00" }
}

pub fn date_of(day: Int) -> Text { "2026-12-{day.zero_pad(2)}" }

// The body that records a shift with a break at noon.
pub fn shift(day: Int) -> Text {
  entries = [
    ("00:00", "off_duty"),
    ("06:00", "driving"),
    ("07:00", "on_duty"),
    ("08:00", "driving"),
    ("12:00", "off_duty"),
    ("12:30", "driving"),
    ("17:00", "off_duty"),
  ]
  recording(
    entries.map(((time, status)) => (dec("{day.zero_pad(2)}T{time}"), copy status)),
    dec("{(day + 1).zero_pad(2)}T00:00"),
  )
}

// A driver who has certified that shift on the 1st, 2nd, 3rd and 5th, and one of the staff.
pub fn set_up() -> (Person, Person) {
  ann = add_driver("ann")
  for day in [1, 2, 3, 5] {
    expect ann.client.put("/days/{date_of(day)}", shift(day)).status() == 200
    expect ann.client.post("/days/{date_of(day)}/certify", `{"version":1}`).status() == 200
  }

  (ann, add_staff("sam"))
}

// Each day's state and version, such as "certified 1".
pub fn standings(driver: Person) -> List<Text> {
  json.parse(driver.client.get("/days").body)
    .at("items")
    .items()
    .map(day => { "{day.at("state").text()} {day.at("version").int()}" })
}

pub const untouched: List<Text> = ["certified 1", "certified 1", "certified 1", "certified 1"]
