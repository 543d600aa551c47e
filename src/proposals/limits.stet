// These limit how much one acceptance has to load.
import error
import /src/changes { Changes }
import /src/parts { Parts }

const max_days = 31

pub fn check_length(asked: Changes) {
  if asked.extent().end - asked.extent().start > 24h * max_days {
    fail error.bad_request("A proposal can cover at most {max_days} days.", code: "too_long")
  }
}

const max_parts = 100

pub fn check_parts(parts: Parts) {
  if parts.items.size > max_parts {
    fail error.conflict("A proposal can have at most {max_parts} parts.", code: "too_many_parts")
  }
}

const max_pending = 200

// Fails unless a driver who has this many proposals to answer can be given another.
pub fn check_room(pending: Int) {
  if pending >= max_pending {
    fail error.conflict("That driver has {max_pending} proposals to answer.", code: "too_many")
  }
}
