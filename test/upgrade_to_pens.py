#!/usr/bin/env python3
"""Starts the built server on data from before lots had a head count.

The last such build wrote data_before_pens.zip. Its one sale has ten weighed lambs, one of them
corrected, and one each that's waiting, withdrawn and open. Ann is signed off, and Bo was 7% light, 3%
light and 900% heavy. shown.json has that build's table of trainees, and Ann's list of the lots.
"""
import json
import zipfile
from fractions import Fraction
from pathlib import Path

from harness import server, signed_in


def with_one_head(shown):
    """Adds a count of 1 to everything that has a lot's number."""
    if isinstance(shown, list):
        return [with_one_head(item) for item in shown]
    if isinstance(shown, dict):
        head = {"head": 1} if "number" in shown else {}
        return {name: with_one_head(part) for name, part in shown.items()} | head
    return shown


Path("data").mkdir(mode=0o700)
zipfile.ZipFile(Path(__file__).with_name("data_before_pens.zip")).extractall()
expected = with_one_head(json.loads(Path("shown.json").read_text(), parse_float=Fraction))

with server():
    roster = signed_in("admin").call("roster/list")
    assert roster == expected["roster"], roster
    lines = signed_in("ann").call("board/lines", sale_id=expected["sale_id"])
    assert lines == expected["lines"], lines
