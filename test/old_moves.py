#!/usr/bin/env python3
"""Opens a data folder that was saved before a finished move kept its requests.

Ann has moved from D1 to D4 in move 1. Cy's move 2, from D3 to D5, is released and not begun. Bo
sits at D2, and Pat is a planner.
"""
import json
import pathlib
import shutil
import tempfile
import urllib.error

from shared.server import running, signed_in

SAVED = pathlib.Path(__file__).parent / "shared" / "before_past_requests.tar.gz"
TOO_OLD = "This move can't be undone, since it finished before the app could undo a last step."


def seating(call):
    return {desk["label"]: desk["occupant"]["name"] for desk in call("floor/plan") if desk.get("occupant")}


def refusal_to_undo(call, number):
    try:
        call("progress/untick", number=number, position=0)
    except urllib.error.HTTPError as refusal:
        return json.load(refusal)["message"]


with tempfile.TemporaryDirectory() as folder:
    shutil.unpack_archive(SAVED, folder)
    with running(folder):
        ann, cy, pat = signed_in("ann"), signed_in("cy"), signed_in("pat")
        for person in [ann, pat]:
            move = person("moves/one", number=1)
            assert move["why_final"] == TOO_OLD and not move["may_untick"], move
            assert refusal_to_undo(person, 1) == TOO_OLD

        asked = cy("requests/mine")["asked"]
        cy("progress/tick", number=2, position=0)
        assert seating(cy) == {"D2": "Bo", "D4": "Ann", "D5": "Cy"}

    with running(folder):
        assert cy("moves/one", number=2)["may_untick"] and refusal_to_undo(cy, 2) is None
        assert seating(cy) == {"D2": "Bo", "D3": "Cy", "D4": "Ann"}
        assert cy("requests/mine")["asked"] == asked and asked["reason"] == "Nearer the window"
