import error
import sql
import server/scenarios
import server/test_db
import ./fleet { add_driver, add_staff, with_server }

with scenarios

test "the database refuses a proposal that's born accepted, or answered again" {
  with_server(() => {
    (ann, sam) = (add_driver("ann"), add_staff("sam"))
    ann.record(20)
    ann.accept(sam.propose(ann, "20T07:00", "20T08:00", "on_duty"))

    with db.Pool = db.new_pool(), db.Db = test_db.of_scene() {
      expect db.execute("update proposal set state = 'pending'") fails error.Error {
        status: 500,
        ..,
      }

      expect db.execute("""
        insert into proposal (driver_id, starts_at, ends_at, status, reason, first_day, last_day,
          replaces, author_id, state)
        select driver_id, starts_at, ends_at, status, reason, first_day, last_day, replaces,
          author_id, state
        from proposal
        """) fails error.Error { status: 500, .. }
    }

    expect sam.listed("/proposals", "state") == ["accepted"]
  })
}

test "the database refuses to disable or demote the last admin" {
  with_server(() => {
    (_, _) = (fleet.add_admin("vi"), add_staff("sam"))
    with db.Pool = db.new_pool(), db.Db = test_db.of_scene() {
      expect db.execute("update st_member set disabled = true where name = 'admin'") == 1
      expect db.execute(
        "update st_member set disabled = true where name = 'vi'"
      ) fails error.Error { status: 500, .. }
      expect db.execute("update st_member set role = 1 where name = 'vi'") fails error.Error {
        status: 500,
        ..,
      }
    }

    expect fleet.log_in("vi").get("/accounts").status() == 200
  })
}

fn is_refused(statement: sql.Statement) -> Bool {
  _ = db.execute(statement) catch e { return e.status == 500 }
  false
}

test "the database refuses to alter or remove a version" {
  with_server(() => {
    (ann, sam) = (add_driver("ann"), add_staff("sam"))
    for day in [20, 21] {
      ann.record(day)
      ann.certify(day)
    }

    ann.accept(sam.propose(ann, "20T07:00", "20T08:00", "on_duty"))
    paths = ["/days/2027-02-20/history", "/days/2027-02-21/history"]
    before = paths.map(path => ann.client.get(path).body)

    with db.Pool = db.new_pool(), db.Db = test_db.of_scene() {
      expect is_refused("update past_day set certified_at = null")
      expect is_refused("delete from past_day")
      expect is_refused("delete from log_day where version = 1")
      expect is_refused("update log_day set date = date + 1 where version = 1")
      expect is_refused("update log_day set timeline = (select timeline from past_day)")
      expect is_refused("update log_day set source = 'corrected'")
      expect is_refused("update log_day set certified_at = null")
      expect is_refused("update log_day set certified_at = now() + interval '1 hour'")

      // An older build does this.
      expect is_refused("update log_day set version = version + 1")

      // These keep the last version, but lose when it was certified, or skip the next.
      expect is_refused("""
        with kept as (
          insert into past_day select driver_id, date, starts_at, ends_at, timeline, version, state,
            null, source, made_at, proposal_id
          from log_day)
        update log_day set version = version + 1
        """)
      expect is_refused("""
        with kept as (insert into past_day select * from log_day)
        update log_day set version = version + 2
        """)
      expect paths.map(path => ann.client.get(path).body) == before

      expect not is_refused("""
        with kept as (insert into past_day select * from log_day)
        update log_day set version = version + 1
        """)
    }
  })
}

test "the database refuses to make a proposal stale without a cause, or to alter a cause or a note" {
  with_server(() => {
    (ann, sam) = (add_driver("ann"), add_staff("sam"))
    ann.record(20)
    ids = List.filled_by(3, _ => sam.propose(ann, "20T07:00", "20T08:00", "on_duty"))
    with db.Pool = db.new_pool(), db.Db = test_db.of_scene() {
      expect is_refused("update proposal set state = 'stale'")  // An older build does this.

      expect ann.client.post("/proposals/{ids[0]}/reject", `{"note":"No."}`).status() == 200
      ann.accept(ids[1])
      expect is_refused("update proposal set note = 'Yes.' where state = 'rejected'")
      expect is_refused("update proposal set stale_because = '\{\}' where state = 'stale'")
    }
  })
}
