// What the routes for proposals read from a request.
import error
import json { Json }
import server/http
import /src/changes { Change, Changes }
import /src/proposal { ProposalState }
import /src/timeline { Span, Status }
import ./limits

pub data Filter is http.Query { driver_id: Text?, state: ProposalState? }

pub type Reason = Text
  where not it.is_blank() and it.char_count() <= 500, "must have 1 to 500 characters"

pub type ChangeList = List<Change> where 1 <= it.size <= 20, "must have 1 to 20 changes"

// This is an `Amendment` with a `driver_id`. Sharing those fields by `format.Flat` would change
// which field a refusal names, when a body has several faults.
pub data NewProposal is Json {
  driver_id: Text,
  span: Span?,
  status: Status?,
  changes: ChangeList?,
  reason: Reason,
}

pub data Amendment is Json { span: Span?, status: Status?, changes: ChangeList?, reason: Reason }

pub data Rejection is Json { note: Reason? }

pub fn NewProposal.asked(self) -> Changes { changes_asked(@changes, @span, @status) }

pub fn Amendment.asked(self) -> Changes { changes_asked(@changes, @span, @status) }

// Reads either form of request.
fn changes_asked(listed: ChangeList?, span: Span?, status: Status?) -> Changes {
  asked = if listed is some(items) {
    if span is not none or status is not none {
      fail error.bad_request("Send either changes, or a span and a status, but not both.")
    }

    Changes(items)
  } else {
    sole_span = error.check_field("span", span, "is needed")
    Changes([Change { span: sole_span, status: error.check_field("status", status, "is needed") }])
  }

  limits.check_length(asked)
  asked
}
