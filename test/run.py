#!/usr/bin/env python3
# Runs two copies of the built server on one database. It races them, and sends the largest requests
# that they allow. It's given PROGRAM, a free PORT, and an empty database in DATABASE_URL.
from concurrent.futures import ThreadPoolExecutor
from datetime import timedelta

from service import (
    DAY, FIRST_DAY, HOUR, PASSWORD, PORTS, add_driver, add_person, call, change, log_in, ok, propose, span, start,
    stop_all, try_amend, try_join, try_propose,
)

ADMINS = ["admin", "vi"]


def equal_periods(start, count, statuses=("driving", "on_duty")):
    """Cuts a day into this many periods of equal length."""
    length = DAY / count
    return [
        {**span(start + length * i, start + length * (i + 1)), "status": statuses[i % 2]}
        for i in range(count)
    ]


def record_and_certify(driver, start, count):
    ok(driver, "PUT", f"/days/{start:%F}", {"periods": equal_periods(start, count)})
    ok(driver, "POST", f"/days/{start:%F}/certify", {"version": 1})


def accept_at_once(driver, ids):
    def accept(id):
        return call(driver, "POST", f"/proposals/{id}/accept", copy=id % 2)[0]

    with ThreadPoolExecutor(len(ids)) as pool:
        return sorted(pool.map(accept, ids))


def test_races(admin, staff):
    id, driver = add_driver(admin, "ann")
    for n in range(2):
        record_and_certify(driver, FIRST_DAY + DAY * n, 1)

    midnight = FIRST_DAY + DAY
    overlapping = [propose(staff, id, midnight - HOUR, midnight + HOUR) for _ in range(12)]
    assert accept_at_once(driver, overlapping) == [200] + [409] * 11

    starts = [FIRST_DAY + HOUR * (2 * n + 1) for n in range(8)]
    separate = [propose(staff, id, start, start + HOUR) for start in starts]
    assert accept_at_once(driver, separate) == [200] * 8
    day = ok(driver, "GET", f"/days/{FIRST_DAY:%F}", copy=1)
    assert [period["status"] for period in day["periods"]] == ["driving", "yard_move"] * 9, day
    history = ok(driver, "GET", f"/days/{FIRST_DAY:%F}/history")["items"]
    assert [len(entry["periods"]) for entry in history] == [1, *range(2, 19, 2)], history
    assert sorted(entry["proposal_id"] for entry in history[2:]) == separate


def test_amendment_races(admin, staff):
    id, driver = add_driver(admin, "di")
    for n in range(10):
        start = FIRST_DAY + DAY * n
        record_and_certify(driver, start, 1)
        mistyped = propose(staff, id, start, start + HOUR)

        def act(turn):
            if turn == n % 4:
                return call(driver, "POST", f"/proposals/{mistyped}/accept", copy=turn % 2)
            return try_amend(staff, mistyped, turn % 2, changes=[change(start + HOUR, start + HOUR * 2, "on_duty")])

        with ThreadPoolExecutor(4) as pool:
            replies = list(pool.map(act, range(4)))
        assert sorted(status for status, _ in replies) == [200, 409, 409, 409], replies
        [won] = [reply for status, reply in replies if status == 200]
        pending = ok(driver, "GET", "/proposals?state=pending")["items"]
        statuses = [period["status"] for period in ok(driver, "GET", f"/days/{start:%F}")["periods"]]
        if won["state"] == "accepted":
            assert (pending, statuses) == ([], ["yard_move", "driving"])
        else:
            assert (pending, statuses) == ([won], ["driving"])
            ok(driver, "POST", f"/proposals/{won['id']}/reject")


# 800 periods nearly fill a request's 64 KiB.
def test_largest(admin, staff):
    id, driver = add_driver(admin, "bo")
    for n in range(100):
        record_and_certify(driver, FIRST_DAY + DAY * n, 800)
    assert len(ok(staff, "GET", f"/days?driver_id={id}&limit=100")["items"]) == 100

    start, end = FIRST_DAY + HOUR, FIRST_DAY + HOUR + DAY * 31
    assert try_propose(staff, id, **change(start, end + timedelta(seconds=1)))[1]["code"] == "too_long"
    longest = propose(staff, id, start, end)
    for _ in range(199):
        propose(staff, id, start, start + HOUR)
    assert try_propose(staff, id, **change(start, start + HOUR))[1]["code"] == "too_many"
    longest = try_amend(staff, longest, changes=[change(start, end, "sleeper_berth")])[1]["id"]

    assert len(ok(driver, "GET", f"/proposals/{longest}")["days"]) == 32
    ok(driver, "POST", f"/proposals/{longest}/accept")
    assert len(ok(driver, "GET", "/days?state=reopened&limit=100")["items"]) == 32
    assert ok(driver, "GET", "/proposals?state=pending")["items"] == []

    last = FIRST_DAY + DAY * 99
    for version in range(1, 101):
        periods = equal_periods(last, 800, ["on_duty", "driving"] if version % 2 else ["driving", "on_duty"])
        ok(driver, "PUT", f"/days/{last:%F}", {"version": version, "periods": periods})
    history = ok(staff, "GET", f"/days/{last:%F}/history?driver_id={id}")["items"]
    assert [len(entry["periods"]) for entry in history] == [800] * 100


# 200 proposals of 20 changes and 100 parts each, over 31 of the largest days.
def test_most_parts(admin, staff):
    id, driver = add_driver(admin, "cy")
    for n in range(31):
        record_and_certify(driver, FIRST_DAY + DAY * n, 800)

    def relabel_driving(start, length):
        return {**change(start, start + length), "only": "driving"}

    assert try_propose(staff, id, changes=[relabel_driving(FIRST_DAY, DAY * 31)])[1]["code"] == "too_many_parts"

    def in_100_parts(days, slot):
        """Each change covers ten periods, and those in different slots don't overlap."""
        return [relabel_driving(FIRST_DAY + DAY * n + DAY / 80 * slot, DAY / 80) for n in days]

    def propose_100_parts(days, slot):
        status, made = try_propose(staff, id, changes=in_100_parts(days, slot))
        assert (status, len(made["parts"])) == (201, 100), made
        return made["id"]

    days = [*range(19), 30]
    ids = [propose_100_parts(days, slot=n % 2) for n in range(200)]
    assert try_propose(staff, id, changes=[relabel_driving(FIRST_DAY, HOUR)])[1]["code"] == "too_many"
    assert try_amend(staff, ids[0], changes=[relabel_driving(FIRST_DAY, DAY * 31)])[1]["code"] == "too_many_parts"
    for slot in [2, 0]:
        status, amended = try_amend(staff, ids[0], changes=in_100_parts(days, slot))
        assert (status, len(amended["parts"])) == (200, 100), amended
        ids[0] = amended["id"]
    assert len(ok(driver, "GET", "/proposals?limit=100")["items"]) == 100
    shown = ok(driver, "GET", f"/proposals/{ids[0]}")
    assert (len(shown["days"]), len(shown["replaces"])) == (20, 100)

    # This is outside every part, so each has to be compared.
    periods = equal_periods(FIRST_DAY, 800)
    periods[-1]["status"] = "off_duty"
    ok(driver, "PUT", f"/days/{FIRST_DAY:%F}", {"version": 1, "periods": periods})
    ok(driver, "POST", f"/days/{FIRST_DAY:%F}/certify", {"version": 2})
    ok(driver, "POST", f"/proposals/{ids[-1]}/reject", {"note": "n" * 500})

    assert accept_at_once(driver, ids[:4]) == [200, 200, 409, 409]
    assert ok(driver, "GET", "/proposals?state=pending")["items"] == []
    for n, day in enumerate(ok(driver, "GET", "/days?limit=100")["items"]):
        yard_moves = sum(period["status"] == "yard_move" for period in day["periods"])
        assert (day["state"], yard_moves) == (("reopened", 10) if n in days else ("certified", 0)), n


# One copy disables an admin while the other takes their invitations, and joins by their codes.
def test_disabling_cancels_codes(admin):
    vi = log_in("vi")
    vi_id = ok(vi, "GET", "/me")["id"]

    def try_invite(n):
        return call(vi, "POST", "/drivers", {"name": f"new {n}", "time_zone": "UTC"}, copy=1)

    def invite_until_disabled():
        while (reply := try_invite(len(made)))[0] == 201:
            made.append(reply[1])
        return reply[0]

    made = [try_invite(n)[1] for n in range(300)]
    with ThreadPoolExecutor(5) as pool:
        inviting = pool.submit(invite_until_disabled)
        joins = pool.map(lambda invitation: try_join(invitation, copy=1), made[:4])
        ok(admin, "POST", f"/accounts/{vi_id}/disable", {"password": PASSWORD})
    assert inviting.result() == 401 and set(joins) <= {204, 403}
    ok(admin, "POST", f"/accounts/{vi_id}/enable", {"password": PASSWORD})
    assert {try_join(invitation, copy=1) for invitation in made} == {403}


def test_admins_disable_each_other():
    tokens = [log_in(name) for name in ADMINS]
    ids = [ok(token, "GET", "/me")["id"] for token in tokens]

    def manage(action, by):
        return call(tokens[by], "POST", f"/accounts/{ids[1 - by]}/{action}", {"password": PASSWORD}, by)[0]

    for _ in range(10):
        with ThreadPoolExecutor(2) as pool:
            statuses = list(pool.map(lambda by: manage("disable", by), [0, 1]))
        assert sorted(statuses) == [204, 401], statuses
        winner = statuses.index(204)
        accounts = ok(tokens[winner], "GET", "/accounts")["items"]
        assert [account["id"] for account in accounts if account["is_disabled"]] == [ids[1 - winner]]
        assert manage("enable", winner) == 204
        tokens[1 - winner] = log_in(ADMINS[1 - winner])


def main():
    for port, name in zip(PORTS, ADMINS):
        start(port, name)
    admin = log_in("admin")
    _, staff = add_person(admin, "/staff", "sam")
    test_races(admin, staff)
    test_amendment_races(admin, staff)
    test_largest(admin, staff)
    test_most_parts(admin, staff)
    test_disabling_cancels_codes(admin)
    test_admins_disable_each_other()


try:
    main()
finally:
    stop_all()
