import error
import server/scenarios
import server/test_db
import ./fleet { add_driver, add_staff, with_server }

with scenarios

test "the database refuses a proposal that's born accepted, or answered again" {
  with_server(() => {
    (ann, sam) = (add_driver("ann"), add_staff("sam"))
    ann.record(20)
    ann.accept(sam.propose(ann, "20T07:00", "20T08:00", "on_duty"))

    with db.Pool = db.new_pool(), db.Db = test_db.of_scene() {
      expect db.execute("update proposal set state = 'pending'") fails error.Error {
        status: 500,
        ..,
      }

      expect db.execute("""
        insert into proposal (driver_id, starts_at, ends_at, status, reason, first_day, last_day,
          replaces, author_id, state)
        select driver_id, starts_at, ends_at, status, reason, first_day, last_day, replaces,
          author_id, state
        from proposal
        """) fails error.Error { status: 500, .. }
    }

    expect sam.listed("/proposals", "state") == ["accepted"]
  })
}

test "the database refuses to disable or demote the last admin" {
  with_server(() => {
    (_, _) = (fleet.add_admin("vi"), add_staff("sam"))
    with db.Pool = db.new_pool(), db.Db = test_db.of_scene() {
      expect db.execute("update st_member set disabled = true where name = 'admin'") == 1
      expect db.execute(
        "update st_member set disabled = true where name = 'vi'"
      ) fails error.Error { status: 500, .. }
      expect db.execute("update st_member set role = 1 where name = 'vi'") fails error.Error {
        status: 500,
        ..,
      }
    }

    expect fleet.log_in("vi").get("/accounts").status() == 200
  })
}
