import server/scenarios { checkpoint, move_clock, start, wait }
import ./fleet { add_driver, add_staff, replacing, whole_day, with_server, with_settings }

with scenarios

// It's then 23:30 on March 1 in Chicago, and already March 2 in UTC.
fn skip_to_late_evening() { move_clock(20h + 30m) }

test "a new day can be 730 days before today at the home terminal, and no more" {
  with_server(() => {
    ann = add_driver("ann")
    skip_to_late_evening()
    ann.record_off_duty("2025-03-01")
    for date in ["2025-02-28", "1970-01-01", "0001-01-01"] {
      refused = ann.try_record_off_duty(date)
      expect refused.status() == 409 and refused.text_at("code") == "too_old"
      expect refused.text_at("error").contains("2025-03-01")
    }

    expect ann.listed("/days", "date") == ["2025-03-01"]
  })
}

// It's 23:00 on March 1 in Kiritimati, and still that date in UTC an hour later.
test "the limit moves at the home terminal's midnight, even if that comes before UTC's" {
  with_server(() => {
    kai = add_driver("kai", "Pacific/Kiritimati")
    expect kai.try_record_off_duty("2025-02-28").text_at("error").contains("2025-03-01")
    move_clock(1h)
    expect kai.try_record_off_duty("2025-02-28").text_at("error").contains("2025-03-02")
  })
}

test "a recorded day can be corrected, edited and certified at any age" {
  with_server(() => {
    (ann, bo, sam) = (add_driver("ann"), add_driver("bo"), add_staff("sam"))
    skip_to_late_evening()
    ann.record_off_duty("2025-03-01")
    move_clock(24h)
    expect bo.try_record_off_duty("2025-03-01").text_at("code") == "too_old"

    corrected = ann.client.put("/days/2025-03-01", replacing(1, whole_day("2025-03-01", "on_duty")))
    expect corrected.int_at("version") == 2
    proposed = sam.try_propose(ann, "2025-03-01T14:00:00Z", "2025-03-01T15:00:00Z", "driving")
    ann.accept(proposed.int_at("id"))
    expect ann.try_certify("2025-03-01", 3).status() == 200
  })
}

test "DAYS_BACK replaces the 730" {
  (days_back, earliest, too_old) = each(
    (1, "2027-03-01", "2027-02-28"),
    (1_000, "2024-06-05", "2024-06-04"),
    (36_500, "1927-03-27", "1927-03-26"),
  )
  with_settings(["DAYS_BACK={days_back}"], () => {
    bo = add_driver("bo", "America/Costa_Rica")  // Chicago's winter time, all year
    skip_to_late_evening()
    move_clock(24h)
    expect bo.try_record_off_duty("2025-03-01").status() == if days_back == 1 { 409 } else { 200 }
    bo.record_off_duty(earliest)
    expect bo.try_record_off_duty(too_old).text_at("error").contains(earliest)
  })
}

test "any other DAYS_BACK stops the service from starting, and says why" {
  value = each("0", "-1", "36501", "1.5", "two years")
  with_settings(["DAYS_BACK={value}"], autostart: false, () => {
    ended = scenarios.run_command("")
    expect ended.exit_code == 2
    expect ended.stderr.contains("DAYS_BACK") and ended.stderr.contains("1 to 36500")
  })
}
