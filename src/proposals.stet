// The routes for the edits that staff propose. The folder proposals/ has what they read from a
// request, their limits, their replies and the statements that write.
import error
import server/db { Page, Tx }
import server/http { Created, MaybeStaff, Staff }
import server/owned
import server/row
import server/verbs { Verbs }
import ./access { Driver }
import ./changes { Changes }
import ./draft { Draft }
import ./logbook
import ./proposal
import ./proposals/limits
import ./proposals/replies { Detail, Summary, find_detail, find_summary, summaries }
import ./proposals/requests { Amendment, Filter, NewProposal, Rejection }
import ./proposals/writes { add_pending, supersede }

pub fn add_routes(edit router: http.Router<Text>) {
  router.query("GET /proposals", list_proposals)
  router.query("GET /proposals/:id", show_proposal)
  router.change("POST /proposals", propose)
  router.change("POST /proposals/:id/amend", amend)
  router.change("POST /proposals/:id/accept", accept)
  router.change("POST /proposals/:id/reject", reject)
}

// ## Reading

fn list_proposals(
  user: MaybeStaff<Text>,
  edit tx: Tx,
  filter: Filter,
  paging: owned.Wanted<100>,
) -> Page<Summary> {
  var rows = access.visible_proposals(user)
  if filter.driver_id is some(id) { rows = rows.where("driver_id = {id}") }
  if filter.state is some(state) { rows = rows.where("state = {state}") }
  tx.page<Summary>(summaries(rows), "id", paging.page())
}

fn show_proposal(user: MaybeStaff<Text>, edit tx: Tx, id: Int) -> Detail {
  find_detail(edit tx, user, id)
}

// ## Proposing and amending

fn propose(staff: Staff<Text>, edit tx: Tx, new: NewProposal) -> Created<Summary> {
  asked = new.asked()
  _ = error.found(
    tx.one<Text>("select id from {access.drivers_for_staff(staff)} where id = {new.driver_id}")
  )
  drafted = draft_for(edit tx, staff, new.driver_id, asked)
  limits.check_room(pending: count_pending(edit tx, staff, new.driver_id))
  id = add_pending(edit tx, staff, new.driver_id, drafted, new.reason)
  Created(find_summary(edit tx, access.fleet_proposals(staff), id))
}

// The transaction is serializable, so the proposal is made against the log as it is at the commit.
// Any later change to the log finds the proposal.
fn draft_for(edit tx: Tx, staff: Staff<Text>, driver_id: Str, asked: Changes) -> Draft {
  days = logbook.days_touching(edit tx, access.days_of(staff, driver_id), asked.extent())
  drafted = Draft(days, asked)
  limits.check_parts(drafted.parts)
  drafted
}

fn count_pending(edit tx: Tx, staff: Staff<Text>, driver_id: Str) -> Int {
  row.required(tx.one<Int>("""
    select count(*) from {access.fleet_proposals(staff)}
    where driver_id = {driver_id} and state = 'pending'
    """))
}

// A driver accepts by id, and may have the old proposal on their screen. So an id's parts never
// change, and the amended proposal is a new one. It takes the old one's place, so it needs no room.
fn amend(staff: Staff<Text>, edit tx: Tx, id: Int, sent: Amendment) -> Summary {
  // It has no way to write to a log.
  claim never uses db.Db.write except [add_pending, supersede]

  // Nothing is written until that proposal is found pending, and the new parts have been worked out
  // for its driver.
  claim before add_pending(_, _, driver_id, added, _) {
    (any find_summary(_, _, found_id) returned found {
      found_id == id and found.state == :pending and found.driver_id == driver_id
    })
      and any draft_for(_, _, drafted_for, _) returned made {
        drafted_for == driver_id and made == added
      }
  }

  // One proposal is added, and it supersedes just the one that was named.
  claim add_pending.calls.size <= 1
  claim before supersede(_, _, superseded, successor) {
    superseded == id and any add_pending returned added_id { added_id == successor }
  }

  claim if succeeds { supersede returned _ }

  asked = sent.asked()
  proposals = access.fleet_proposals(staff)
  was = find_summary(edit tx, proposals, id)
  if was.state != :pending { fail proposal.not_pending() }

  drafted = draft_for(edit tx, staff, was.driver_id, asked)
  new_id = add_pending(edit tx, staff, was.driver_id, drafted, sent.reason)
  supersede(edit tx, staff, id, new_id)
  find_summary(edit tx, proposals, new_id)
}

// ## Answering

fn accept(driver: Driver, edit tx: Tx, id: Int) -> Summary {
  (span, now) = (own_summary(edit tx, driver, id).span, Clock.now())
  logbook.update(edit tx, driver, span, excerpt => excerpt.accept(id, now))
  own_summary(edit tx, driver, id)
}

fn reject(
  driver: Driver,
  edit tx: Tx,
  id: Int,
  body: http.Body,
  sent: http.Later<Rejection>,
) -> Summary {
  note = if body.bytes.is_empty() { none } else { sent.read().note }
  (span, now) = (own_summary(edit tx, driver, id).span, Clock.now())
  logbook.update(edit tx, driver, span, excerpt => excerpt.reject(id, note, now))
  own_summary(edit tx, driver, id)
}

fn own_summary(edit tx: Tx, driver: Driver, id: Int) -> Summary {
  find_summary(edit tx, access.proposals_to(driver), id)
}
