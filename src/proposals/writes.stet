// The statements by which staff write a proposal. A driver answers one through src/logbook.stet.
import json { Json }
import server/db { Tx }
import server/http { Staff }
import server/row
import /src/access
import /src/draft { Draft }
import /src/timeline { Period }
import ./requests { Reason }

// What a proposal's parts held when it was made.
pub data Replaced { periods: List<Period> }
pub Replaced is Json { is_saved = true }

// Returns the new proposal's id.
pub fn add_pending(
  edit tx: Tx,
  staff: Staff<Text>,
  driver_id: Str,
  take drafted: Draft,
  reason: Reason,
) -> Int {
  Draft { parts, first_day, last_day, replaces } = take drafted
  (span, replaced) = (parts.extent(), Replaced { periods: replaces })
  row.required(tx.execute_one<Int>("""
    insert into {access.proposals_for_staff(staff)}
      (driver_id, starts_at, ends_at, status, parts, reason, first_day, last_day, replaces,
        author_id)
    values ({driver_id}, {span.start}, {span.end}, {parts.sole_status()}, {json.AsText(parts)},
      {reason}, {first_day}, {last_day}, {json.AsText(replaced)}, {staff.id})
    returning id
    """))
}

// If the proposal is settled in a race, the transaction is run again, and finds that it isn't
// pending.
pub fn supersede(edit tx: Tx, staff: Staff<Text>, id: Int, new_id: Int) {
  tx.must_change("""
    update {access.proposals_for_staff(staff)}
    set state = 'superseded', settled_at = {Clock.now()}, superseded_by = {new_id} where id = {id}
    """)
}
