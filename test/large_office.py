#!/usr/bin/env python3
"""Pastes close to the longest list that's allowed into the built server, and reads it back."""
import json
import os
import subprocess
import tempfile
import time
import urllib.request

SIZE = 6000
EMAIL, PASSWORD = "admin@example.com", "a-long-test-password"

SITE = os.environ["URL"]
cookie = ""


def call(name, **arguments):
    global cookie
    headers = {"content-type": "application/json", "origin": SITE, "cookie": cookie}
    request = urllib.request.Request(f"{SITE}/_calls/{name}", json.dumps(arguments).encode(), headers)
    began = time.monotonic()
    with urllib.request.urlopen(request, timeout=60) as reply:
        cookie = reply.headers.get("set-cookie", cookie).split(";")[0]
        print(f"{name} took {time.monotonic() - began:.2f} s")
        return json.loads(reply.read() or "null")


def wait_until_up():
    for _ in range(300):
        try:
            return urllib.request.urlopen(f"{SITE}/healthz", timeout=5).close()
        except OSError:
            time.sleep(0.1)
    raise SystemExit("The server didn't start.")


def check_large_office():
    call("account/sign_in", email=EMAIL, password=PASSWORD)
    rows = [f"D-{n},Floor {n // 200},Person {n},Sales,Person {(n + 1) % SIZE}" for n in range(SIZE)]
    added = call("spreadsheet/load", pasted="\n".join(["Desk,Area,Name,Team,Manager"] + rows))
    assert added == {"desks": SIZE, "people": SIZE}, added

    plan = call("floor/plan")
    assert [desk["occupant"]["name"] for desk in plan] == [f"Person {n}" for n in range(SIZE)]
    assert len(call("people/list")) == SIZE + 1

    call("requests/ask", desk_id=plan[7]["id"], replacing=None, reason="")
    assert [group["blocker"]["person"]["name"] for group in call("groups/list")] == ["Person 7"]


with tempfile.TemporaryDirectory() as folder:
    settings = {"DATA": f"{folder}/data", "ADMIN_EMAIL": EMAIL, "ADMIN_PASSWORD": PASSWORD}
    server = subprocess.Popen([os.environ["PROGRAM"]], env=os.environ | settings)
    try:
        wait_until_up()
        check_large_office()
    finally:
        server.terminate()
        server.wait()
