#!/usr/bin/env python3
"""Finishes the largest sale that the limits allow on the built server, and prints how long it takes.

It does so once with every lot open, and once with 1,000 of them estimated and waiting for the scale.
Pass another number to have more waiting, which takes a while to set up.
"""
import sys
import time

from harness import add_sale, invite, kind_ids, list_lots, new_yard, server, signed_in

# Each of these takes 4 bytes to save, which is the most for one character.
KIND, NOTE = "🐑" * 40, "🐑" * 120
LOTS = 9_999
WAITING = int(sys.argv[1]) if len(sys.argv) > 1 else 1_000


def entries(admin, sale_id):
    return [line["entry"] for line in admin.call("board/lines", sale_id=sale_id)]


def finish(admin, sale_id, waiting):
    """Makes the page's three calls: to ask, to confirm and to draw the list again."""
    started = time.monotonic()
    shown = admin.call("leftovers/list", sale_id=sale_id)
    admin.call("leftovers/withdraw", sale_id=sale_id, seen=shown)
    after = entries(admin, sale_id)
    seconds = time.monotonic() - started
    print(f"Finishing a sale of {LOTS:,} lots, {waiting:,} of them waiting, took {seconds * 1000:.0f} ms.")
    assert [lot["is_waiting"] for lot in shown] == [True] * waiting + [False] * (LOTS - waiting)
    assert [entry["stage"] for entry in after] == ["withdrawn"] * LOTS
    assert seconds < 10


with new_yard() as admin:
    ann = invite(admin, "ann")
    admin.call("kinds/add", name=KIND, margin=5)
    open_id, waiting_id = add_sale(admin), add_sale(admin)
    for sale_id in open_id, waiting_id:
        list_lots(admin, sale_id, kind_ids(admin)[KIND], range(1, LOTS + 1), head=500, note=NOTE)
    for entry in entries(admin, waiting_id)[:WAITING]:
        ann.call("estimates/save", seen=entry["listing"], change={"was": None, "now": 104})
        admin.call("scale/close", seen=entry)
    finish(admin, open_id, 0)
    finish(admin, waiting_id, WAITING)

# That server was killed, so this one reads the lots back from the disk.
with server():
    admin = signed_in("admin")
    for sale_id in open_id, waiting_id:
        saved = [(it["listing"]["number"], it["listing"]["note"], it["stage"]) for it in entries(admin, sale_id)]
        assert saved == [(number, NOTE, "withdrawn") for number in range(1, LOTS + 1)]
