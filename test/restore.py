#!/usr/bin/env python3
# Backs up and restores the built server's database, by the commands in README.md.
import os
import random
import re
import subprocess
from pathlib import Path

from service import DAY, FIRST_DAY, HOUR, PASSWORD, PORTS, call, log_in, ok, span, start, stop_all

README = (Path(__file__).parent.parent / "README.md").read_text()
SECTION = README.split("## Backing up and restoring")[1].split("\n## ")[0]
BACK_UP, RESTORE = re.findall(r"```sh\n(.*?)```", SECTION, re.DOTALL)
THE_DAY = f"/days/{FIRST_DAY:%F}"


def sql(statement):
    command = ["psql", "--no-psqlrc", "-At", os.environ["DATABASE_URL"], "-c", statement]
    return subprocess.check_output(command, text=True).split()


def back_up(folder):
    os.mkdir(folder)
    subprocess.run(["sh", "-c", BACK_UP], cwd=folder, check=True)


def restore(folder):
    stop_all()
    sql("drop owned by current_user")  # A script may not make a database, so it empties its own.
    subprocess.run(["sh", "-c", RESTORE], cwd=folder, check=True)
    start(PORTS[0], "admin")


def join(invitation):
    return call(None, "POST", "/join", {"code": invitation["code"], "password": PASSWORD})[0]


def propose(admin, first_hour, last_hour, status):
    times = span(FIRST_DAY + HOUR * first_hour, FIRST_DAY + HOUR * last_hour)
    edit = {"driver_id": ann_id, "span": times, "status": status, "reason": "the gate log"}
    return ok(admin, "POST", "/proposals", edit)["id"]


def test_a_lost_proposal_stays_lost():
    admin, ann = log_in("admin"), log_in("ann")
    a = propose(admin, 1, 2, "yard_move")
    unused = ok(admin, "POST", "/staff", {"name": "pat"})
    back_up("first")
    b = propose(admin, 5, 6, "on_duty")
    restore("first")

    c = propose(log_in("admin"), 17, 23, "driving")
    assert c not in (a, b), (a, b, c)
    assert call(ann, "POST", f"/proposals/{b}/accept")[0] == 401
    assert join(unused) == 403

    ann = log_in("ann")
    before = [ok(ann, "GET", path) for path in (THE_DAY, "/proposals")]
    assert call(ann, "POST", f"/proposals/{b}/accept")[0] == 404
    assert [ok(ann, "GET", path) for path in (THE_DAY, "/proposals")] == before
    for id in (a, c):
        assert ok(ann, "POST", f"/proposals/{id}/accept")["state"] == "accepted"


def test_no_number_is_given_twice():
    """Goes back to any earlier backup, and often to the same one again."""
    draw, given = random.Random(1), []
    for turn in range(8):
        admin = log_in("admin")
        back_up(f"turn {turn}")
        for n in range(draw.randint(1, 4)):
            id = propose(admin, 5, 6, "on_duty")
            amendment = {"span": span(FIRST_DAY, FIRST_DAY + HOUR), "status": "driving", "reason": "a slip"}
            amended = ok(admin, "POST", f"/proposals/{id}/amend", amendment)
            invitation = ok(admin, "POST", "/staff", {"name": f"sam {turn} {n}"})
            given += [("proposal", id), ("proposal", amended["id"]), ("account", invitation["id"])]

        # This covers any table that's given numbers of its own later.
        for name in sql("select sequencename from pg_sequences"):
            given.append((name, *sql(f"select nextval('{name}')")))

        assert len(set(given)) == len(given), given
        restore(f"turn {draw.randint(0, turn)}")
        assert call(admin, "GET", "/me")[0] == 401

    # An app that reads JSON's numbers as floats would round a larger one to its neighbor.
    assert max(id for kind, id in given if kind == "proposal") < 2**53


try:
    start(PORTS[0], "admin")
    invitation = ok(log_in("admin"), "POST", "/drivers", {"name": "ann", "time_zone": "UTC"})
    assert join(invitation) == 204
    ann_id = invitation["id"]
    ok(log_in("ann"), "PUT", THE_DAY, {"periods": [{**span(FIRST_DAY, FIRST_DAY + DAY), "status": "off_duty"}]})
    test_no_number_is_given_twice()
    test_a_lost_proposal_stays_lost()
finally:
    stop_all()
