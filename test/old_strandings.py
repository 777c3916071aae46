#!/usr/bin/env python3
"""Opens a data folder that was saved while a request had two fields for its stranding.

Ann, Bo, Cy, Di and Ed sit at D1 to D5, and the admin manages them. Bo was waiting for D1 when Ann
cleared a refusal. Di was waiting for D3 when Cy, who still stands refused, declined an offer. An
offer of D7 has set aside Ed's canceled request for D8. Flo has moved from D6 to D8 in move 1.
"""
import pathlib
import shutil
import tempfile

from shared.server import running, signed_in

SAVED = pathlib.Path(__file__).parent / "shared" / "before_one_stranding_field.tar.gz"


def stranding_of(person):
    group = person("groups/mine")
    return group["standing"], group["blocker"]["person"]["name"], group["blocker"]["has_declined"]


with tempfile.TemporaryDirectory() as folder:
    shutil.unpack_archive(SAVED, folder)
    with running(folder):
        bo, cy, di, ed, flo = map(signed_in, ["bo", "cy", "di", "ed", "flo"])
        assert stranding_of(bo) == ("stranded", "Ann", False)
        assert stranding_of(di) == ("stranded", "Cy", True)
        cy("requests/withdraw", seen=cy("requests/mine")["asked"]["request"])

    # The folder now has rows from both releases.
    with running(folder):
        assert stranding_of(bo) == ("stranded", "Ann", False)
        assert stranding_of(di) == ("stranded", "Cy", True)

        ed("offers/decline", seen=ed("requests/mine")["offer"], reason="")
        request = ed("requests/mine")["asked"]["request"]
        assert (request["stage"], request["to"]["name"]) == ("canceled", "D8")

        flo("progress/untick", number=1, position=0)
        asked = flo("requests/mine")["asked"]
        assert (asked["request"]["stage"], asked["reason"]) == ("released", "Nearer the window")
