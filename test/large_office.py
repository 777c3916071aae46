#!/usr/bin/env python3
"""Pastes close to the longest list that's allowed into the built server, and reads it back."""
import itertools
import string
import tempfile
import time

from shared.server import running, signed_in

SIZE = 6000


def check_large_office():
    call = signed_in("admin")
    rows = [f"D-{n},Floor {n // 200},Person {n},Sales,Person {(n + 1) % SIZE}" for n in range(SIZE)]
    added = call("spreadsheet/load", pasted="\n".join(["Desk,Area,Name,Team,Manager"] + rows))
    assert added == {"desks": SIZE, "people": SIZE}, added

    plan = call("floor/plan")
    assert [desk["occupant"]["name"] for desk in plan] == [f"Person {n}" for n in range(SIZE)]
    assert len(call("people/list")) == SIZE + 1

    call("requests/ask", desk_id=plan[7]["id"], replacing=None, reason="")
    assert [group["blocker"]["person"]["name"] for group in call("groups/list")] == ["Person 7"]


def check_most_entries():
    """The shortest rows that have a desk, a person and a manager make the most history."""
    call = signed_in("admin")
    words = ["".join(letters) for letters in itertools.product(string.ascii_lowercase + string.digits, repeat=3)]
    rows = [f"{word},N,{word},M" for word in words[:24_997]]
    pasted = "\n".join(["Desk,Area,Name,Manager", ",,M"] + rows)
    assert 299_988 < len(pasted) <= 300_000
    began = time.monotonic()
    call("spreadsheet/load", pasted=pasted)
    assert time.monotonic() - began < 10
    assert call("history/list", query={})["total"] == 2 + 3 * len(rows)


for check in [check_large_office, check_most_entries]:
    with tempfile.TemporaryDirectory() as folder, running(f"{folder}/data"):
        check()
