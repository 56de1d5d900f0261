#!/usr/bin/env python3
"""Starts the built server on data from before sign-offs were saved.

The last such build wrote old_data.zip, in which every reading is 100 kg:
- Calves are at 5%. Ann estimated 104 ten times on November 2, and 130 ten times a week later. Bo
  estimated 130 ten times.
- Cows were at 5%, and are now at 7%. Bo estimated 107 ten times on November 16. Cy estimated 100 ten
  times, and the fifth of those is still waiting.

That build showed Ann signed off on calves and Bo on cows, and nothing else.
"""
import zipfile
from pathlib import Path

from harness import server, signed_in

ANNS = {("ann", "Calves"): (5, "2026-11-02")}
BOS = {("bo", "Cows"): (7, "2026-11-16")}


def sign_offs(admin):
    return {
        (row["name"], standing["kind"]): standing["sign_off"]
        for row in admin.call("roster/list")
        for standing in row["standings"]
        if "sign_off" in standing
    }


def summary(admin):
    return {key: (shown["margin"], shown["day"]) for key, shown in sign_offs(admin).items()}


def set_every_margin(admin, margin):
    for kind in admin.call("kinds/list"):
        change = {"was": kind["details"], "now": kind["details"] | {"margin": margin}}
        admin.call("kinds/update", id=kind["id"], change=change)


Path("data").mkdir(mode=0o700)
zipfile.ZipFile(Path(__file__).with_name("old_data.zip")).extractall("data")

with server():
    admin = signed_in("admin")
    assert summary(admin) == ANNS | BOS, summary(admin)
    set_every_margin(admin, 25)

# If they were carried over again, they'd now be at 25%.
with server():
    admin = signed_in("admin")
    assert summary(admin) == ANNS | BOS, summary(admin)
    admin.call("sign_off/revoke", seen=sign_offs(admin)["ann", "Calves"]["id"])

with server():
    admin = signed_in("admin")
    assert summary(admin) == BOS, summary(admin)
