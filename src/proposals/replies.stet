// How a proposal is shown, and the queries that read it for that.
import error
import format
import json { Json }
import sql { Row }
import time { Date }
import server/db { Tx }
import server/http { MaybeStaff }
import server/members_sql
import server/row
import server/row_ids
import /src/access { Proposals }
import /src/logbook
import /src/parts { Part, Parts }
import /src/preview { Comparison }
import /src/proposal { ProposalState, StaleCause }
import /src/timeline { Period, Span, Status }
import ./writes { Replaced }

pub data Summary is Json, Row {
  id: Int,
  driver_id: Text,
  span: Span,       // From the first part to the last.
  status: Status?,  // Only if it has one part.
  parts: json.AsText<List<Part>>,
  reason: Text,
  first_day: Date,
  last_day: Date,
  proposed_by: Text,
  proposed_at: Moment,
  state: ProposalState,
  settled_at: Moment?,
  note: Text?,
  stale_because: json.AsText<StaleCause>?,
  superseded_by: Int?,
}

// A proposal is never deleted, so a repeated reply can't show one that was.
pub Summary is row_ids.Searchable {
  skip driver_id
  skip reason
  skip first_day
  skip last_day
  skip proposed_by
  skip note
  skip stale_because
}

pub fn summaries(proposals: sql.Rows<Proposals>) -> sql.Rows<Summary> {
  """
    select proposal.id, driver_id, starts_at, ends_at, status, parts -> 'items' as parts, reason,
      first_day, last_day, author.name as proposed_by, proposed_at, state, settled_at, note,
      stale_because, superseded_by
    from {proposals} join {members_sql.member_names()} author on author.id = proposal.author_id
    """
}

pub fn find_summary(edit tx: Tx, proposals: sql.Rows<Proposals>, id: Int) -> Summary {
  error.found(tx.find<Summary>(summaries(proposals), id))
}

pub data Detail is Json {
  summary: format.Flat<Summary>,
  replaces: List<Period>,   // What the parts held when the edit was proposed.
  days: List<Comparison>?,  // Only while it's pending.
}

data Stored is Row { parts: json.AsText<Parts>, replaces: json.AsText<Replaced> }

pub fn find_detail(edit tx: Tx, user: MaybeStaff<Text>, id: Int) -> Detail {
  proposals = access.visible_proposals(user)
  summary = find_summary(edit tx, proposals, id)
  stored = row.required(tx.one<Stored>("select parts, replaces from {proposals} where id = {id}"))
  days = if summary.state == :pending {
    rows = access.visible_days(user).where("driver_id = {summary.driver_id}")
    touched = logbook.days_touching(edit tx, rows, summary.span)
      .filter(day => stored.parts.value.touches(day.span))
    some(touched.map(day => preview.compare(day, stored.parts.value)))
  } else {
    none
  }

  Detail { summary: format.Flat(summary), replaces: stored.replaces.value.periods, days }
}
