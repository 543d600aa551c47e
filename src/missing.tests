import json
import time { Date }
import server/scenarios { Reply, anonymous, checkpoint, move_clock }
import ./fleet { Person, add_admin, add_driver, add_staff, recording, whole_day, with_server }

with scenarios

fn set_clock(to: Str) {
  move_clock((time.parse(to) else panic("not a time")) - Moment.from_ms(checkpoint().at))
}

fn Person.record_in_winter(self, date: Str) {
  expect @client.put("/days/{date}", whole_day(date, "off_duty")).status() == 200
}

// The runs on one page, each like "02 to 05".
fn Person.runs(self, query: Str = "") -> List<Text> {
  json.parse(@client.get("/missing{query}").body)
    .at("items")
    .items()
    .map(run => "{run.at("first_day").text()[8..]} to {run.at("last_day").text()[8..]}")
}

test "a day that's never sent is owed once it has ended at the home terminal" {
  with_server(() => {
    set_clock("2026-12-06T23:30:00-06:00")
    (ann, sam) = (add_driver("ann"), add_staff("sam"))
    for date in ["2026-12-01", "2026-12-03"] { ann.record_in_winter(date) }
    for viewer in [ann, sam] { expect viewer.runs() == ["02 to 02", "04 to 05"] }
    expect sam.client.get("/missing").json_at("items.0")
      == "\{\"driver_id\":\"{ann.id}\",\"first_day\":\"2026-12-02\",\"last_day\":\"2026-12-02\"\}"

    set_clock("2026-12-06T23:59:59-06:00")
    expect ann.runs() == ["02 to 02", "04 to 05"]
    set_clock("2026-12-07T00:00:00-06:00")
    expect ann.runs() == ["02 to 02", "04 to 06"]
    ann.record_in_winter("2026-12-05")
    expect ann.runs() == ["02 to 02", "04 to 04", "06 to 06"]
  })
}

test "a driver sees only their own, and owes none before a first day or, if disabled, after a last" {
  with_server(() => {
    set_clock("2026-12-07T00:00:00-06:00")
    (admin, ann, bo) = (add_admin("admin"), add_driver("ann"), add_driver("bo"))
    sam = add_staff("sam")
    for date in ["2026-12-01", "2026-12-03", "2026-12-05"] { ann.record_in_winter(date) }
    expect bo.runs() == [] and bo.runs("?driver_id={ann.id}") == []
    expect sam.runs("?driver_id={bo.id}") == []
    expect anonymous().get("/missing").status() == 401

    expect admin.client.post("/accounts/{ann.id}/disable", "").status() == 204
    for query in ["", "?driver_id={ann.id}"] { expect sam.runs(query) == ["02 to 02", "04 to 04"] }
    expect admin.client.post("/accounts/{ann.id}/enable", "").status() == 204
    expect sam.runs() == ["02 to 02", "04 to 04", "06 to 06"]
  })
}

test "a page has 100 runs" {
  with_server(() => {
    ann = add_driver("ann", "America/Costa_Rica")  // Chicago's winter time, all year
    yesterday = Date.of(2027, 2, 28) else panic("a date")
    for n in 0..102 {
      ann.record_in_winter("{yesterday.plus_days(-2 * n) else panic("a date")}")
    }

    expect ann.listed("/missing", "first_day").size == 100
    expect ann.listed("/missing", "first_day") == ann.listed("/missing", "last_day")
    rest = "?after={ann.client.get("/missing").text_at("next")}"
    expect ann.runs(rest) == ["27 to 27"] and not ann.client.get("/missing{rest}").contains("next")
    expect ann.client.get("/missing?after=nonsense").status() == 400
  })
}
