#!/usr/bin/env python3
# Runs README.md's example against the built server, with the settings that it shows.
import json
import shlex
import subprocess

from service import PORTS, readme_commands, start, stop_all


def replies_to(commands):
    script = commands.replace("127.0.0.1:8080", f"127.0.0.1:{PORTS[0]}")
    return [json.loads(line) for line in subprocess.check_output(["sh", "-ec", script], text=True).splitlines()]


def main():
    serve, first, second = readme_commands("Trying it")
    start(PORTS[0], "admin", **dict(setting.split("=") for setting in shlex.split(serve.split(" stet run")[0])))
    replies = replies_to(first + second)
    assert [reply.get("state") for reply in replies] == [
        "uncertified", "certified", "pending", "pending", "accepted", None, "certified",
        "pending", "rejected", "pending", "pending", "accepted",
    ], replies

    reopened, recertified = replies[5:7]
    assert [day["date"] for day in reopened["items"]] == ["2026-12-01"], reopened
    assert (recertified["version"], recertified["periods"][1]["start"][11:16]) == (2, "13:30"), recertified


try:
    main()
finally:
    stop_all()
