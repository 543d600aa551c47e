import tzdata

fn span_in(zone_name: Str, date: Str) -> Span? {
  span_of(
    Date.parse(date) else panic("not a date"),
    tzdata.load(zone_name) else panic("not a zone"),
  )
}

fn length_in(zone_name: Str, date: Str) -> Duration? {
  span_in(zone_name, date).map(span => span.end - span.start)
}

expect span_in("America/Chicago", "2027-02-27")?.start == time.parse("2027-02-27T06:00:00Z")
expect length_in("America/Chicago", "2027-02-27") == 24h
expect length_in("America/Chicago", "2026-03-08") == 23h
expect length_in("America/Chicago", "2025-11-02") == 25h
expect length_in("America/Phoenix", "2026-03-08") == 24h

// Havana's clocks skipped midnight, and Samoa skipped a whole day.
expect span_in("America/Havana", "2024-03-10")?.start == time.parse("2024-03-10T01:00:00-04:00")
expect span_in("Pacific/Apia", "2011-12-30") is none
expect span_in("UTC", "9999-12-31") is none
