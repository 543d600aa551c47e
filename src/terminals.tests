// Home terminals on dates when their clocks do something odd, for the plain models.
import ./fleet { moment }

// `starts` has when each of some days begins there, and then when the next one does. They're
// written out, and not taken from the server's time zone data.
pub data Terminal { zone: Str, starts: Str }

pub fn Terminal.dates(self) -> List<Text> {
  written = @starts.words().list()
  written[..written.size - 1].map(start => copy start[..10])
}

// There's one more of these than of the dates.
pub fn Terminal.midnights(self) -> List<Moment> {
  @starts.words().map(start => moment("{start[..13]}:00:00{start[13..]}"))
}

// Each pair of these has days that overlap in time.
pub const three_days: [Terminal; 8] = [
  // The clocks go back, and in Havana that makes two midnights.
  Terminal {
    zone: "America/Chicago",
    starts: "2025-11-01T00-05:00 2025-11-02T00-05:00 2025-11-03T00-06:00 2025-11-04T00-06:00",
  },
  Terminal {
    zone: "America/Havana",
    starts: "2025-11-01T00-04:00 2025-11-02T00-04:00 2025-11-03T00-05:00 2025-11-04T00-05:00",
  },

  // They go forward, and in Havana that skips midnight.
  Terminal {
    zone: "America/Chicago",
    starts: "2026-03-07T00-06:00 2026-03-08T00-06:00 2026-03-09T00-05:00 2026-03-10T00-05:00",
  },
  Terminal {
    zone: "America/Havana",
    starts: "2026-03-07T00-05:00 2026-03-08T01-04:00 2026-03-09T00-04:00 2026-03-10T00-04:00",
  },

  // East of Greenwich, one moves by half an hour, and the other stays at an odd offset.
  Terminal {
    zone: "Australia/Lord_Howe",
    starts: "2025-10-04T00+10:30 2025-10-05T00+10:30 2025-10-06T00+11:00 2025-10-07T00+11:00",
  },
  Terminal {
    zone: "Asia/Kathmandu",
    starts: "2025-10-04T00+05:45 2025-10-05T00+05:45 2025-10-06T00+05:45 2025-10-07T00+05:45",
  },

  // Samoa skips December 30, so these have the same midnights and different dates.
  Terminal {
    zone: "Pacific/Apia",
    starts: "2011-12-29T00-10:00 2011-12-31T00+14:00 2012-01-01T00+14:00 2012-01-02T00+14:00",
  },
  Terminal {
    zone: "Pacific/Honolulu",
    starts: "2011-12-29T00-10:00 2011-12-30T00-10:00 2011-12-31T00-10:00 2012-01-01T00-10:00",
  },
]

// Each pair of these has days that overlap in time.
pub const six_days: [Terminal; 6] = [
  // Havana skips a midnight, and Kiritimati's date is ahead of UTC's.
  Terminal {
    zone: "America/Havana",
    starts: """
      2026-03-05T00-05:00 2026-03-06T00-05:00 2026-03-07T00-05:00 2026-03-08T01-04:00
      2026-03-09T00-04:00 2026-03-10T00-04:00 2026-03-11T00-04:00
      """,
  },
  Terminal {
    zone: "Pacific/Kiritimati",
    starts: """
      2026-03-06T00+14:00 2026-03-07T00+14:00 2026-03-08T00+14:00 2026-03-09T00+14:00
      2026-03-10T00+14:00 2026-03-11T00+14:00 2026-03-12T00+14:00
      """,
  },

  // The clocks go back, and in Havana that makes two midnights.
  Terminal {
    zone: "America/Havana",
    starts: """
      2025-10-30T00-04:00 2025-10-31T00-04:00 2025-11-01T00-04:00 2025-11-02T00-04:00
      2025-11-03T00-05:00 2025-11-04T00-05:00 2025-11-05T00-05:00
      """,
  },
  Terminal {
    zone: "America/Chicago",
    starts: """
      2025-10-30T00-05:00 2025-10-31T00-05:00 2025-11-01T00-05:00 2025-11-02T00-05:00
      2025-11-03T00-06:00 2025-11-04T00-06:00 2025-11-05T00-06:00
      """,
  },

  // Samoa skips December 30, so nobody there can owe it.
  Terminal {
    zone: "Pacific/Apia",
    starts: """
      2011-12-27T00-10:00 2011-12-28T00-10:00 2011-12-29T00-10:00 2011-12-31T00+14:00
      2012-01-01T00+14:00 2012-01-02T00+14:00 2012-01-03T00+14:00
      """,
  },
  Terminal {
    zone: "Pacific/Honolulu",
    starts: """
      2011-12-27T00-10:00 2011-12-28T00-10:00 2011-12-29T00-10:00 2011-12-30T00-10:00
      2011-12-31T00-10:00 2012-01-01T00-10:00 2012-01-02T00-10:00
      """,
  },
]
