// An edit that staff have proposed to a driver: to give one span of time one duty status.
import json { Json }
import sql { Row }
import ./timeline { Span, Status }

// A proposal goes `stale` if the log changes inside its span while it's pending.
pub type ProposalState = pending | accepted | rejected | stale
pub ProposalState is Json, Row

pub data Proposal {
  id: Int,
  span: Span,  // The changed span, which may be less than staff asked for.
  status: Status,
  state: ProposalState,
  settled_at: Moment?,
  note: Text? = none,  // Why the driver rejected it, if they said.
}

pub Proposal is Row

pub fn Proposal.is_pending(self) -> Bool { @state == :pending }

pub spec fn Proposal.settled(self, state: ProposalState, now: Moment) -> Proposal {
  Proposal { ..self, state, settled_at: now }
}

pub fn Proposal.settle(edit self, state: ProposalState, now: Moment) {
  proved require @is_pending()

  @state = state
  @settled_at = now
}

pub spec fn Proposal.rejected(self, note: Text?, now: Moment) -> Proposal {
  Proposal { ..@settled(:rejected, now), note }
}
