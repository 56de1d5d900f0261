#!/usr/bin/env python3
"""Works the largest sale's screen in Chromium, as a trainee and as an auctioneer, and times each step."""
import time
from contextlib import contextmanager

from chromium import new_tab
from harness import add_sale, invite, kind_ids, list_lots, new_yard

NOTE = "Suffolk ewe " * 10


@contextmanager
def within_ten_seconds(step):
    started = time.monotonic()
    yield
    seconds = time.monotonic() - started
    print(f"{step} took {seconds:.1f} s.", flush=True)
    assert seconds < 10


def estimate(tab, number, weight, to_go):
    tab.type(f"Estimate for lot {number}", weight)
    tab.click(f"Save lot {number}")
    tab.wait_for(".tally dd", to_go)


with new_yard() as admin:
    admin.call("kinds/add_usual")
    ann, sale_id = invite(admin, "ann"), add_sale(admin)
    for kind, numbers in ("Ewes", range(1, 5_000)), ("Cows", range(5_000, 5_001)), ("Ewes", range(5_001, 10_000)):
        list_lots(admin, sale_id, kind_ids(admin)[kind], numbers, note=NOTE)

    with new_tab() as tab:
        tab.visit(ann, "/")
        with within_ten_seconds("Opening a trainee's screen and saving an estimate"):
            tab.visit(ann, f"/sales/{sale_id}")
            tab.wait_for(".tally dd", "9999")
            estimate(tab, 1, "70", to_go="9998")
        with within_ten_seconds("Going to the last lot and saving an estimate"):
            tab.type("Go to lot", "9999")
            tab.click("Go")
            estimate(tab, 9_999, "80", to_go="9997")
        with within_ten_seconds("Showing only the cows"):
            tab.click("Cows")
            tab.wait_for(".ear-tag", "Lot 5000")
        assert tab.texts(".ear-tag") == ["Lot 5000"] and tab.texts(".tally dd") == ["9997", "0 of 0"]

    lines = ann.call("board/lines", sale_id=sale_id)
    assert [line.get("my_estimate") for line in lines] == [70] + [None] * 9_997 + [80]

    with new_tab() as tab:
        tab.visit(admin, "/")
        with within_ten_seconds("Opening an auctioneer's screen"):
            tab.visit(admin, f"/sales/{sale_id}")
            tab.wait_for(".estimate-count", "1 estimate")
        with within_ten_seconds("Asking about finishing"):
            tab.click("Finish sale")
            tab.wait_for("dialog", "9,999 lots are open and none are waiting for the scale.")
        with within_ten_seconds("Finishing"):
            tab.click("Withdraw and finish")
            tab.wait_for(".stage", "Withdrawn")

    lines = admin.call("board/lines", sale_id=sale_id)
    assert [line["entry"]["stage"] for line in lines] == ["withdrawn"] * 9_999
