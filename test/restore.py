#!/usr/bin/env python3
# Backs up and restores the built server's database, by the commands in README.md.
import os
import random
import subprocess

from service import (
    DAY, FIRST_DAY, HOUR, PORTS, add_driver, call, change, log_in, ok, propose, readme_commands, span, start,
    stop_all, try_amend, try_join,
)

BACK_UP, RESTORE = readme_commands("Backing up and restoring")
THE_DAY = f"/days/{FIRST_DAY:%F}"


def at(hour):
    return FIRST_DAY + HOUR * hour


def sql(statement):
    command = ["psql", "--no-psqlrc", "-At", os.environ["DATABASE_URL"], "-c", statement]
    return subprocess.check_output(command, text=True).split()


def back_up(folder):
    os.mkdir(folder)
    subprocess.run(["sh", "-c", BACK_UP], cwd=folder, check=True)


def restore(folder):
    stop_all()
    sql("drop owned by current_user")  # A script may not make a database, so it empties its own.
    subprocess.run(["sh", "-c", RESTORE], cwd=folder, check=True)
    start(PORTS[0], "admin")


def test_a_lost_proposal_stays_lost(ann_id):
    admin, ann = log_in("admin"), log_in("ann")
    a = propose(admin, ann_id, at(1), at(2), "yard_move")
    unused = ok(admin, "POST", "/staff", {"name": "pat"})
    back_up("first")
    b = propose(admin, ann_id, at(5), at(6), "on_duty")
    restore("first")

    c = propose(log_in("admin"), ann_id, at(17), at(23), "driving")
    assert c not in (a, b), (a, b, c)
    assert call(ann, "POST", f"/proposals/{b}/accept")[0] == 401
    assert try_join(unused) == 403

    ann = log_in("ann")
    before = [ok(ann, "GET", path) for path in (THE_DAY, "/proposals")]
    assert call(ann, "POST", f"/proposals/{b}/accept")[0] == 404
    assert [ok(ann, "GET", path) for path in (THE_DAY, "/proposals")] == before
    for id in (a, c):
        assert ok(ann, "POST", f"/proposals/{id}/accept")["state"] == "accepted"


def test_no_number_is_given_twice(ann_id):
    """Goes back to any earlier backup, and often to the same one again."""
    draw, given = random.Random(1), []
    for turn in range(8):
        admin = log_in("admin")
        back_up(f"turn {turn}")
        for n in range(draw.randint(1, 4)):
            id = propose(admin, ann_id, at(5), at(6), "on_duty")
            status, amended = try_amend(admin, id, **change(at(0), at(1), "driving"))
            assert status == 200, amended
            invitation = ok(admin, "POST", "/staff", {"name": f"sam {turn} {n}"})
            given += [("proposal", id), ("proposal", amended["id"]), ("account", invitation["id"])]

        # This covers any table that's given numbers of its own later.
        for name in sql("select sequencename from pg_sequences"):
            given.append((name, *sql(f"select nextval('{name}')")))

        assert len(set(given)) == len(given), given
        restore(f"turn {draw.randint(0, turn)}")
        assert call(admin, "GET", "/me")[0] == 401

    # An app that reads JSON's numbers as floats would round a larger one to its neighbor.
    assert max(id for kind, id in given if kind == "proposal") < 2**53


def main():
    start(PORTS[0], "admin")
    ann_id, ann = add_driver(log_in("admin"), "ann")
    ok(ann, "PUT", THE_DAY, {"periods": [{**span(FIRST_DAY, FIRST_DAY + DAY), "status": "off_duty"}]})
    test_no_number_is_given_twice(ann_id)
    test_a_lost_proposal_stays_lost(ann_id)


try:
    main()
finally:
    stop_all()
