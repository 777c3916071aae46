#!/usr/bin/env python3
"""Downloads a large office's seating from the built server, and pastes it back shifted by a desk."""
import csv
import io
import tempfile
import time

from shared.server import running, signed_in


def as_csv(rows):
    text = io.StringIO()
    csv.writer(text).writerows(rows)
    return text.getvalue()


def lay_out(call, pasted):
    preview = call("layouts/preview", pasted=pasted)
    assert not preview.get("mistakes") and not preview.get("staying"), preview
    placements = preview.get("placements", [])
    call("layouts/save", pasted=pasted, seen=placements)
    return len(placements)


def check_layout(size, name_length):
    call = signed_in("admin")
    names = ['Lee, "Jo"'] + [f"Person {n}".ljust(name_length, "x") for n in range(1, size)]
    seats = [[f"D-{n}", "North", name] for n, name in enumerate([""] + names)]
    for start in range(0, len(seats), 3000):
        call("spreadsheet/load", pasted=as_csv([["Desk", "Area", "Name"]] + seats[start:start + 3000]))

    seating = call("layouts/download")
    rows = list(csv.reader(io.StringIO(seating.removeprefix("\ufeff"))))
    assert rows == [["Name", "Desk"]] + [[name, f"D-{n + 1}"] for n, name in enumerate(names)]
    assert lay_out(call, seating) == 0

    shifted = as_csv(rows[:1] + [[name, f"D-{n}"] for n, name in enumerate(names)])
    began = time.monotonic()
    assert lay_out(call, shifted) == size
    assert time.monotonic() - began < 5 * size / 2000

    [chain] = call("groups/list")
    assert chain["standing"] == "awaiting_answers"
    assert [member["person"]["name"] for member in chain["members"]] == names
    assert lay_out(call, shifted) == 0
    assert len(call("offers/list")) == size and call("layouts/download") == seating


# The second is the largest office that's tested, with the longest names.
for size, name_length in [(2000, 0), (6000, 60)]:
    with tempfile.TemporaryDirectory() as folder, running(f"{folder}/data"):
        check_layout(size, name_length)
