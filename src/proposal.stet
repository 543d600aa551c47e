// An edit that staff have proposed to a driver: to give new duty statuses to some parts of their
// log.
import error
import json { Json }
import sql { Row }
import time { Date }
import ./parts { Parts }

// A proposal goes `stale` if the log changes inside one of its parts while it's pending. It's
// `superseded` if staff amend it, which makes a new one.
pub type ProposalState = pending | accepted | rejected | stale | superseded
pub ProposalState is Json, Row

// What made a proposal stale: another that was accepted, or the version that a correction made.
pub data StaleCause { proposal_id: Int? = none, date: Date? = none, version: Int? = none }
  where (proposal_id is none) != (date is none), (date is none) == (version is none)

pub StaleCause is Json

pub data Proposal {
  id: Int,
  parts: json.AsText<Parts>,  // The changed span, which may be less than staff asked for.
  state: ProposalState,
  settled_at: Moment?,
  note: Text? = none,  // Why the driver rejected it, if they said.
  stale_because: json.AsText<StaleCause>? = none,
}

pub Proposal is Row

pub fn not_pending() -> error.Error {
  error.conflict("That proposal is no longer pending.", code: "not_pending")
}

pub fn Proposal.is_pending(self) -> Bool { @state == :pending }

pub spec fn Proposal.settled(self, state: ProposalState, now: Moment) -> Proposal {
  Proposal { ..self, state, settled_at: now }
}

pub fn Proposal.settle(edit self, state: ProposalState, now: Moment) {
  proved require @is_pending()

  @state = state
  @settled_at = now
}

pub spec fn Proposal.rejected(self, note: Text?, now: Moment) -> Proposal {
  Proposal { ..@settled(:rejected, now), note }
}

pub spec fn Proposal.made_stale(self, cause: StaleCause, now: Moment) -> Proposal {
  Proposal { ..@settled(:stale, now), stale_because: json.AsText(cause) }
}

pub fn Proposal.make_stale(edit self, cause: StaleCause, now: Moment) {
  proved require @is_pending()

  @settle(:stale, now)
  @stale_because = json.AsText(cause)
}
