#!/usr/bin/env python3
"""Pastes the largest catalog that the limits allow into the built server, and prints how long it takes."""
import time

from harness import add_sale, new_yard, server, signed_in

# JSON sends each of these as 6 bytes, which is the most that a browser uses for one character.
KIND, NOTE = "é" * 40, "é" * 120
TEXT = "\n".join(f"{number}\t{KIND}\t500\t{NOTE}" for number in range(9_000, 10_000))

with new_yard() as admin:
    admin.call("kinds/add_usual")
    admin.call("kinds/add", name=KIND, margin=5)
    sale_id = add_sale(admin)

    started = time.monotonic()
    plan = admin.call("catalog/preview", sale_id=sale_id, text=TEXT)["ready"]
    admin.call("catalog/confirm", sale_id=sale_id, text=TEXT, seen=plan)
    print(f"Previewing and adding 1,000 lots took {(time.monotonic() - started) * 1000:.0f} ms.")

# That server was killed, so this one reads the lots back from the disk.
with server():
    admin = signed_in("admin")
    listed = [line["entry"]["listing"] for line in admin.call("board/lines", sale_id=sale_id)]
    assert [lot["number"] for lot in listed] == list(range(9_000, 10_000))
    assert all((lot["kind"], lot["head"], lot["note"]) == (KIND, 500, NOTE) for lot in listed)
    again = admin.call("catalog/preview", sale_id=sale_id, text=TEXT)
    assert again == {"ready": {"adding": [], "skipped": 1_000}}, again
