# What the scripts share: starting the built server, and calling it. A caller is given by their token.
import http.client
import json
import os
import re
import socket
import subprocess
import time
from datetime import datetime, timedelta, timezone
from pathlib import Path

PORTS = [int(os.environ["PORT"]), int(os.environ["PORT"]) + 1]
PASSWORD = "a password for tests"
REASON = "r" * 500  # the longest that's allowed
DAY, HOUR = timedelta(days=1), timedelta(hours=1)
FIRST_DAY = datetime.now(timezone.utc).replace(hour=0, minute=0, second=0, microsecond=0) - DAY * 200
servers = []


def readme_commands(heading):
    """Returns the blocks of shell commands in one section of README.md."""
    readme = (Path(__file__).parent.parent / "README.md").read_text()
    section = readme.split(f"\n## {heading}\n")[1].split("\n## ")[0]
    return re.findall(r"```sh\n(.*?)```", section, re.DOTALL)


def start(port, admin_name, **extra):
    settings = {"PORT": str(port), "ADMIN_NAME": admin_name, "ADMIN_PASSWORD": PASSWORD, **extra}
    server = subprocess.Popen([os.environ["PROGRAM"]], env={**os.environ, **settings})
    servers.append(server)
    while server.poll() is None:
        try:
            socket.create_connection(("127.0.0.1", port)).close()
            return
        except ConnectionRefusedError:
            time.sleep(0.05)
    raise AssertionError("the server didn't start")


def stop_all():
    while servers:
        server = servers.pop()
        server.kill()
        server.wait()


def call(token, method, path, body=None, copy=0):
    """Returns the response's status and its JSON body."""
    headers = {"Content-Type": "application/json"}
    if token:
        headers["Authorization"] = f"Bearer {token}"
    connection = http.client.HTTPConnection("127.0.0.1", PORTS[copy], timeout=60)
    connection.request(method, path, body and json.dumps(body, separators=(",", ":")), headers)
    response = connection.getresponse()
    text = response.read()
    connection.close()
    return response.status, text and json.loads(text)


def ok(token, method, path, body=None, copy=0):
    status, reply = call(token, method, path, body, copy)
    assert status < 300, (method, path, status, reply)
    return reply


def log_in(name):
    return ok(None, "POST", "/login", {"name": name, "password": PASSWORD})["token"]


def try_join(invitation, copy=0):
    """Returns the response's status."""
    return call(None, "POST", "/join", {"code": invitation["code"], "password": PASSWORD}, copy)[0]


def add_person(admin, path, name, **fields):
    """Invites someone, who joins and logs in. Returns their id and token."""
    invitation = ok(admin, "POST", path, {"name": name, **fields})
    assert try_join(invitation) == 204
    return invitation["id"], log_in(name)


def add_driver(admin, name):
    return add_person(admin, "/drivers", name, time_zone="UTC")


def span(start, end):
    return {"start": f"{start:%FT%T}Z", "end": f"{end:%FT%T}Z"}


def change(start, end, status="yard_move"):
    return {"span": span(start, end), "status": status}


def try_propose(staff, driver_id, **asked):
    """`asked` is either `changes`, or one change's `span` and `status`."""
    return call(staff, "POST", "/proposals", {"driver_id": driver_id, **asked, "reason": REASON})


def propose(staff, driver_id, start, end, status="yard_move"):
    """Returns the new proposal's id."""
    code, made = try_propose(staff, driver_id, **change(start, end, status))
    assert code == 201, (code, made)
    return made["id"]


def try_amend(staff, id, copy=0, **asked):
    return call(staff, "POST", f"/proposals/{id}/amend", {**asked, "reason": REASON}, copy)
