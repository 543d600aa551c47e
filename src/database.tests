import sql
import server/scenarios
import ./december
import ./fleet {
  add_driver, add_staff, certified_february, feb, run_sql, with_old_database, with_server,
}

with scenarios

fn is_refused(statement: sql.Statement) -> Bool {
  _ = run_sql(statement) catch e { return e.status == 500 }
  false
}

test "the database refuses a proposal that's born accepted, or answered again" {
  with_server(() => {
    (ann, sam) = (add_driver("ann"), add_staff("sam"))
    ann.record(20)
    ann.accept(sam.propose(ann, feb("20T07:00"), feb("20T08:00"), "on_duty"))

    expect is_refused("update proposal set state = 'pending'")

    expect is_refused("""
      insert into proposal (driver_id, starts_at, ends_at, status, parts, reason, first_day,
        last_day, replaces, author_id, state)
      select driver_id, starts_at, ends_at, status, parts, reason, first_day, last_day, replaces,
        author_id, state
      from proposal
      """)

    expect sam.listed("/proposals", "state") == ["accepted"]
  })
}

test "the database refuses to disable or demote the last admin" {
  with_server(() => {
    (_, _) = (fleet.add_admin("vi"), add_staff("sam"))
    expect run_sql("update st_member set disabled = true where name = 'admin'") == 1
    expect is_refused("update st_member set disabled = true where name = 'vi'")
    expect is_refused("update st_member set role = 1 where name = 'vi'")

    expect fleet.log_in("vi").get("/accounts").status() == 200
  })
}

test "the database refuses to leave a disabled admin with an invitation" {
  with_server(() => {
    (vi, sam) = (fleet.add_admin("vi"), add_staff("sam"))
    expect vi.client.post("/staff", `{"name":"pat"}`).status() == 201
    expect is_refused("update st_member set disabled = true where id = {vi.id}")
    expect not is_refused("update st_member set disabled = true where id = {sam.id}")
    expect is_refused("update invitation set admin_id = {sam.id}")
  })
}

test "the database refuses to alter or remove a version" {
  with_server(() => {
    (ann, sam) = certified_february([20, 21])
    ann.accept(sam.propose(ann, feb("20T07:00"), feb("20T08:00"), "on_duty"))
    paths = ["/days/2027-02-20/history", "/days/2027-02-21/history"]
    before = paths.map(path => ann.client.get(path).body)

    expect is_refused("update past_day set certified_at = null")
    expect is_refused("delete from past_day")
    expect is_refused("delete from log_day where version = 1")
    expect is_refused("update log_day set date = date + 1 where version = 1")
    expect is_refused("update log_day set timeline = (select timeline from past_day)")
    expect is_refused("update log_day set source = 'corrected'")
    expect is_refused("update log_day set certified_at = null")
    expect is_refused("update log_day set certified_at = now() + interval '1 hour'")

    // An older build does this.
    expect is_refused("update log_day set version = version + 1")

    // These keep the last version, but lose when it was certified, or skip the next.
    expect is_refused("""
      with kept as (
        insert into past_day select driver_id, date, starts_at, ends_at, timeline, version, state,
          null, source, made_at, proposal_id
        from log_day)
      update log_day set version = version + 1
      """)
    expect is_refused("""
      with kept as (insert into past_day select * from log_day)
      update log_day set version = version + 2
      """)
    expect paths.map(path => ann.client.get(path).body) == before

    expect not is_refused("""
      with kept as (insert into past_day select * from log_day)
      update log_day set version = version + 1
      """)
  })
}

test "the database refuses to make a proposal stale without a cause, or to alter a cause or a note" {
  with_server(() => {
    (ann, sam) = (add_driver("ann"), add_staff("sam"))
    ann.record(20)
    ids = List.filled_by(3, _ => sam.propose(ann, feb("20T07:00"), feb("20T08:00"), "on_duty"))
    expect is_refused("update proposal set state = 'stale'")  // An older build does this.

    expect ann.client.post("/proposals/{ids[0]}/reject", `{"note":"No."}`).status() == 200
    ann.accept(ids[1])
    expect is_refused("update proposal set note = 'Yes.' where state = 'rejected'")
    expect is_refused("update proposal set stale_because = '\{\}' where state = 'stale'")
  })
}

test "the database refuses to supersede a proposal by nothing, or to bring one back" {
  with_server(() => {
    (ann, sam) = december.certified_december()
    id = sam.propose_changes(ann, december.moved_break())
    _ = sam.amend(id, december.moved_break())
    expect is_refused("update proposal set state = 'superseded' where id <> {id}")
    expect is_refused("update proposal set superseded_by = {id} where id <> {id}")
    expect is_refused("update proposal set state = 'pending', superseded_by = null where id = {id}")
  })
}

// The migrations that had shipped before proposals had parts.
const steps_before_parts = 22

// Ann is off duty on December 1, apart from driving at 09:00. One proposal is pending, and one
// stale.
const old_proposals: [Sql; 1] = [
  """
    insert into st_member (id, name, login_name, stamp, login)
      values ('old', 'ann', 'ann', 'unset$' || repeat('a', 64), 'invited'),
        ('gone', 'al', 'al', 'unset$' || repeat('b', 64), 'invited');
    insert into driver values ('old', 'ann', 'America/Chicago');
    insert into log_day values ('old', '2026-12-01', '2026-12-01T06:00Z', '2026-12-02T06:00Z',
      '\{"periods": [
        \{"start": "2026-12-01T06:00:00.000Z", "end": "2026-12-01T15:00:00.000Z", "status": "off_duty"\},
        \{"start": "2026-12-01T15:00:00.000Z", "end": "2026-12-01T16:00:00.000Z", "status": "driving"\},
        \{"start": "2026-12-01T16:00:00.000Z", "end": "2026-12-02T06:00:00.000Z", "status": "off_duty"\}]\}',
      1, 'certified', '2026-12-02T15:00Z');
    insert into proposal
      (driver_id, starts_at, ends_at, status, reason, first_day, last_day, replaces, author_id)
    values
      ('old', '2026-12-01T14:00Z', '2026-12-01T15:30Z', 'on_duty', 'gate', '2026-12-01', '2026-12-01',
        '\{"periods": [
          \{"start": "2026-12-01T14:00:00.000Z", "end": "2026-12-01T15:00:00.000Z", "status": "off_duty"\},
          \{"start": "2026-12-01T15:00:00.000Z", "end": "2026-12-01T15:30:00.000Z", "status": "driving"\}]\}',
        'gone'),
      ('old', '2026-12-01T15:00Z', '2026-12-01T16:00:00.000001Z', 'yard_move', 'gate', '2026-12-01',
        '2026-12-01', '\{"periods": [
          \{"start": "2026-12-01T15:00:00.000Z", "end": "2026-12-01T16:00:00.000001Z", "status": "on_duty"\}]\}',
        'gone');
    update proposal set state = 'stale', settled_at = now() where status = 'yard_move'
    """,
]

test "a proposal from before parts has its span as its one part, and can be accepted" {
  with_old_database(steps_before_parts, old_proposals, () => {
    ann = fleet.join("ann", fleet.first_admin().invite("ann", fleet.chicago, again: true))
    for at, expected in ["08:00-09:30 on_duty", "09:00-10:00 yard_move"] {
      shown = ann.client.get("/proposals/{at + 1}")
      expect december.parts_of(shown) == [copy expected]
      expect shown.json_at("parts.0.span") == shown.json_at("span")
      expect shown.text_at("parts.0.status") == shown.text_at("status")
      expect not shown.contains("stale_because")
    }

    overlapping = [
      december.change("09:15", "09:45", "yard_move"),
      december.change("20:00", "21:00", "on_duty"),
    ]
    new = add_staff("sam").try_propose_changes(ann, overlapping)
    expect new.int_at("parts.size") == 2
    ann.accept(1)
    expect ann.client.get("/proposals/{new.int_at("id")}").int_at("stale_because.proposal_id") == 1
    expect fleet.periods_at(ann.client.get("/days/2026-12-01"), "periods")
      == "00:00 off_duty, 08:00 on_duty, 09:30 driving, 10:00 off_duty"
    expect ann.listed("/proposals", "state") == ["accepted", "stale", "stale"]

    // The migration has put the rules back.
    expect is_refused("update proposal set state = 'pending'")
  })
}
