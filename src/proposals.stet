// The routes for the edits that staff propose.
import error
import format
import json { Json }
import sql { Row }
import time { Date }
import server/db { Page, Tx }
import server/http { Created, MaybeStaff, Staff }
import server/members_sql
import server/owned
import server/row
import server/row_ids
import server/verbs { Verbs }
import ./access { Driver, Proposals }
import ./changes { Change, Changes }
import ./draft { Draft }
import ./logbook
import ./parts { Part, Parts }
import ./preview { Comparison }
import ./proposal { Proposal, ProposalState, StaleCause }
import ./timeline { Period, Span, Status }

pub fn add_routes(edit router: http.Router<Text>) {
  router.query("GET /proposals", list_proposals)
  router.query("GET /proposals/:id", show_proposal)
  router.change("POST /proposals", propose)
  router.change("POST /proposals/:id/amend", amend)
  router.change("POST /proposals/:id/accept", accept)
  router.change("POST /proposals/:id/reject", reject)
}

data Summary is Json, Row {
  id: Int,
  driver_id: Text,
  span: Span,       // From the first part to the last.
  status: Status?,  // Only if it has one part.
  parts: json.AsText<List<Part>>,
  reason: Text,
  first_day: Date,
  last_day: Date,
  proposed_by: Text,
  proposed_at: Moment,
  state: ProposalState,
  settled_at: Moment?,
  note: Text?,
  stale_because: json.AsText<StaleCause>?,
  superseded_by: Int?,
}

// A proposal is never deleted, so a repeated reply can't show one that was.
Summary is row_ids.Searchable {
  skip driver_id
  skip reason
  skip first_day
  skip last_day
  skip proposed_by
  skip note
  skip stale_because
}

fn summaries(proposals: sql.Rows<Proposals>) -> sql.Rows<Summary> {
  """
    select proposal.id, driver_id, starts_at, ends_at, status, parts -> 'items' as parts, reason,
      first_day, last_day, author.name as proposed_by, proposed_at, state, settled_at, note,
      stale_because, superseded_by
    from {proposals} join {members_sql.member_names()} author on author.id = proposal.author_id
    """
}

fn find_summary(edit tx: Tx, proposals: sql.Rows<Proposals>, id: Int) -> Summary {
  error.found(tx.find<Summary>(summaries(proposals), id))
}

data Filter is http.Query { driver_id: Text?, state: ProposalState? }

fn list_proposals(
  user: MaybeStaff<Text>,
  edit tx: Tx,
  filter: Filter,
  paging: owned.Wanted<100>,
) -> Page<Summary> {
  var rows = access.visible_proposals(user)
  if filter.driver_id is some(id) { rows = rows.where("driver_id = {id}") }
  if filter.state is some(state) { rows = rows.where("state = {state}") }
  tx.page<Summary>(summaries(rows), "id", paging.page())
}

data Replaced { periods: List<Period> }
Replaced is Json { is_saved = true }

data Stored is Row { parts: json.AsText<Parts>, replaces: json.AsText<Replaced> }

data Detail is Json {
  summary: format.Flat<Summary>,
  replaces: List<Period>,   // What the parts held when the edit was proposed.
  days: List<Comparison>?,  // Only while it's pending.
}

fn show_proposal(user: MaybeStaff<Text>, edit tx: Tx, id: Int) -> Detail {
  proposals = access.visible_proposals(user)
  summary = find_summary(edit tx, proposals, id)
  stored = row.required(tx.one<Stored>("select parts, replaces from {proposals} where id = {id}"))
  days = if summary.state == :pending {
    rows = access.visible_days(user).where("driver_id = {summary.driver_id}")
    touched = logbook.days_touching(edit tx, rows, summary.span)
      .filter(day => stored.parts.value.touches(day.span))
    some(touched.map(day => preview.compare(day, stored.parts.value)))
  } else {
    none
  }

  Detail { summary: format.Flat(summary), replaces: stored.replaces.value.periods, days }
}

// These limit how much one acceptance has to load.
const max_days = 31
const max_parts = 100
const max_pending = 200

type Reason = Text
  where not it.is_blank() and it.char_count() <= 500, "must have 1 to 500 characters"

type ChangeList = List<Change> where 1 <= it.size <= 20, "must have 1 to 20 changes"

// Reads either form of request.
fn changes_asked(listed: ChangeList?, span: Span?, status: Status?) -> Changes {
  asked = if listed is some(items) {
    if span is not none or status is not none {
      fail error.bad_request("Send either changes, or a span and a status, but not both.")
    }

    Changes(items)
  } else {
    sole_span = error.check_field("span", span, "is needed")
    Changes([Change { span: sole_span, status: error.check_field("status", status, "is needed") }])
  }

  if asked.extent().end - asked.extent().start > 24h * max_days {
    fail error.bad_request("A proposal can cover at most {max_days} days.", code: "too_long")
  }

  asked
}

data NewProposal is Json {
  driver_id: Text,
  span: Span?,
  status: Status?,
  changes: ChangeList?,
  reason: Reason,
}

fn propose(staff: Staff<Text>, edit tx: Tx, new: NewProposal) -> Created<Summary> {
  asked = changes_asked(new.changes, new.span, new.status)
  _ = error.found(
    tx.one<Text>("select id from {access.drivers_for_staff(staff)} where id = {new.driver_id}")
  )
  drafted = draft_for(edit tx, staff, new.driver_id, asked)

  proposals = access.proposals_for_staff(staff).read_only()
  pending = row.required(
    tx.one<Int>(
      "select count(*) from {proposals} where driver_id = {new.driver_id} and state = 'pending'"
    )
  )
  if pending >= max_pending {
    fail error.conflict("That driver has {max_pending} proposals to answer.", code: "too_many")
  }

  id = add_pending(edit tx, staff, new.driver_id, drafted, new.reason)
  Created(find_summary(edit tx, proposals, id))
}

data Amendment is Json { span: Span?, status: Status?, changes: ChangeList?, reason: Reason }

// A driver accepts by id, and may have the old proposal on their screen. So an id's parts never
// change, and the amended proposal is a new one. It takes the old one's place under `max_pending`.
fn amend(staff: Staff<Text>, edit tx: Tx, id: Int, sent: Amendment) -> Summary {
  // It has no way to write to a log.
  claim never uses db.Db.write except [add_pending, supersede]

  // Nothing is written until that proposal is found pending, and the new parts have been worked out
  // for its driver.
  claim before add_pending(_, _, driver_id, added, _) {
    (any find_summary(_, _, found_id) returned found {
      found_id == id and found.state == :pending and found.driver_id == driver_id
    })
      and any draft_for(_, _, drafted_for, _) returned made {
        drafted_for == driver_id and made == added
      }
  }

  // One proposal is added, and it supersedes just the one that was named.
  claim add_pending.calls.size <= 1
  claim before supersede(_, _, superseded, successor) {
    superseded == id and any add_pending returned added_id { added_id == successor }
  }

  claim if succeeds { supersede returned _ }

  asked = changes_asked(sent.changes, sent.span, sent.status)
  proposals = access.proposals_for_staff(staff).read_only()
  was = find_summary(edit tx, proposals, id)
  if was.state != :pending { fail proposal.not_pending() }

  drafted = draft_for(edit tx, staff, was.driver_id, asked)
  new_id = add_pending(edit tx, staff, was.driver_id, drafted, sent.reason)
  supersede(edit tx, staff, id, new_id)
  find_summary(edit tx, proposals, new_id)
}

// If the proposal is settled in a race, the transaction is run again, and finds that it isn't
// pending.
fn supersede(edit tx: Tx, staff: Staff<Text>, id: Int, new_id: Int) {
  tx.must_change("""
    update {access.proposals_for_staff(staff)}
    set state = 'superseded', settled_at = {Clock.now()}, superseded_by = {new_id} where id = {id}
    """)
}

// The transaction is serializable, so the proposal is made against the log as it is at the commit.
// Any later change to the log finds the proposal.
fn draft_for(edit tx: Tx, staff: Staff<Text>, driver_id: Str, asked: Changes) -> Draft {
  days = logbook.days_touching(edit tx, access.days_of(staff, driver_id), asked.extent())
  drafted = Draft(days, asked)
  if drafted.parts.items.size > max_parts {
    fail error.conflict("A proposal can have at most {max_parts} parts.", code: "too_many_parts")
  }

  drafted
}

// Returns the new proposal's id.
fn add_pending(
  edit tx: Tx,
  staff: Staff<Text>,
  driver_id: Str,
  take drafted: Draft,
  reason: Reason,
) -> Int {
  Draft { parts, first_day, last_day, replaces } = take drafted
  (span, replaced) = (parts.extent(), Replaced { periods: replaces })
  row.required(tx.execute_one<Int>("""
    insert into {access.proposals_for_staff(staff)}
      (driver_id, starts_at, ends_at, status, parts, reason, first_day, last_day, replaces,
        author_id)
    values ({driver_id}, {span.start}, {span.end}, {parts.sole_status()}, {json.AsText(parts)},
      {reason}, {first_day}, {last_day}, {json.AsText(replaced)}, {staff.id})
    returning id
    """))
}

fn accept(driver: Driver, edit tx: Tx, id: Int) -> Summary {
  (span, now) = (own_summary(edit tx, driver, id).span, Clock.now())
  logbook.update(edit tx, driver, span, excerpt => excerpt.accept(id, now))
  own_summary(edit tx, driver, id)
}

data Rejection is Json { note: Reason? }

fn reject(
  driver: Driver,
  edit tx: Tx,
  id: Int,
  body: http.Body,
  sent: http.Later<Rejection>,
) -> Summary {
  note = if body.bytes.is_empty() { none } else { sent.read().note }
  (span, now) = (own_summary(edit tx, driver, id).span, Clock.now())
  logbook.update(edit tx, driver, span, excerpt => excerpt.reject(id, note, now))
  own_summary(edit tx, driver, id)
}

fn own_summary(edit tx: Tx, driver: Driver, id: Int) -> Summary {
  find_summary(edit tx, access.proposals_to(driver), id)
}
