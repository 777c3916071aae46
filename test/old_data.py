#!/usr/bin/env python3
"""Opens a data folder that was saved before turn-downs had a table of their own.

Ann, Bo, Cy, Di and Ed sit at D1 to D5, and the admin manages them. Ann is approved for D6. Bo was
canceled for D1, and Cy was refused it. Ed is waiting for Bo's desk, and Di for Cy's. D7 is empty.
"""
import pathlib
import shutil
import tempfile

from shared.server import running, signed_in

SAVED = pathlib.Path(__file__).parent / "shared" / "before_turn_downs.tar.gz"


def desk(call, label):
    return next(desk for desk in call("floor/plan") if desk["label"] == label)


def is_barred(call):
    prospect = call("requests/prospect", desk_id=desk(call, "D1")["id"])
    return prospect.get("obstacle", "").startswith("You were turned down for D1")


with tempfile.TemporaryDirectory() as folder:
    shutil.unpack_archive(SAVED, folder)
    with running(folder):
        admin, bo, cy = signed_in("admin"), signed_in("bo"), signed_in("cy")
        assert is_barred(bo) and is_barred(cy) and not is_barred(signed_in("di"))
        bo("requests/withdraw", seen=bo("requests/mine")["asked"]["request"])
        assert is_barred(bo)
        assert [group["standing"] for group in admin("groups/list")] == ["ready", "stranded", "stranded"]

        # Ann leaves D1 and comes back, so both turn-downs are forgotten.
        ann_id = desk(admin, "D1")["occupant"]["id"]
        for label in ["D7", "D1"]:
            admin("desks/seat", desk_id=desk(admin, label)["id"], person_id=ann_id)

    # Cy's refused request is still there, but a restart doesn't count it again.
    with running(folder):
        assert admin("groups/list")[0]["standing"] == "ready" and not is_barred(cy)

        # An old refusal is set aside by an offer, and is back once that's declined.
        refused = cy("requests/mine")["asked"]
        admin("offers/make", person_id=refused["request"]["person"]["id"], desk_id=desk(admin, "D7")["id"])
        assert [group["standing"] for group in admin("groups/list")] == ["ready", "stranded", "awaiting_answers"]
        cy("offers/decline", seen=cy("requests/mine")["offer"], reason="")
        assert cy("requests/mine")["asked"] == refused
