#!/usr/bin/env python3
"""Works the largest sale's screen in Chromium, as a trainee and as an auctioneer, and times each step."""
import time
from contextlib import contextmanager

from chromium import new_tab
from harness import PASSWORD, invite, server, signed_in

NOTE = "Suffolk ewe " * 10


def list_sale(admin):
    """They're all ewes, apart from lot 5000."""
    admin.call("kinds/add_usual")
    kind_ids = {kind["details"]["name"]: kind["id"] for kind in admin.call("kinds/list")}
    sale_id = admin.call("sales/add", details={"title": "Store sale", "day": "2020-03-02"}, unit="kg")
    for kind, start, end in ("Ewes", 1, 5_000), ("Cows", 5_000, 5_001), ("Ewes", 5_001, 10_000):
        for first in range(start, end, 50):
            run = {"kind_id": kind_ids[kind], "first": first, "count": min(50, end - first), "note": NOTE}
            admin.call("lots/add", sale_id=sale_id, run=run)
    return sale_id


@contextmanager
def within_ten_seconds(step):
    started = time.monotonic()
    yield
    seconds = time.monotonic() - started
    print(f"{step} took {seconds:.1f} s.", flush=True)
    assert seconds < 10


def estimate(tab, number, weight, to_go):
    tab.type(f"Estimate for lot {number}", weight)
    tab.click(f"Save lot {number}")
    tab.wait_for(".tally dd", to_go)


with server(ADMIN_EMAIL="admin@example.com", ADMIN_PASSWORD=PASSWORD, SMTP="log"):
    admin = signed_in("admin@example.com")
    ann, sale_id = invite(admin, "ann"), list_sale(admin)

    with new_tab() as tab:
        tab.visit(ann, "/")
        with within_ten_seconds("Opening a trainee's screen and saving an estimate"):
            tab.visit(ann, f"/sales/{sale_id}")
            tab.wait_for(".tally dd", "9999")
            estimate(tab, 1, "70", to_go="9998")
