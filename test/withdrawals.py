#!/usr/bin/env python3
"""Hands in and withdraws one of the largest sheets up to the limit, with the most faults open."""
import sys

sys.dont_write_bytecode = True
from harness.atelier import add_reference, confirm, critique, dossier, draw, record_of, withdraw
from harness.server import call, print_slowest, serving
from harness.sizes import CRITIQUES, DRAWINGS, LONGEST_REMARK, LONGEST_TITLE, PROPORTIONS
from harness.sizes import NARROW, RIGHT, WIDE, figure, set_up_large_atelier


def fill_and_read():
    proportions = set_up_large_atelier("anna")
    plate = add_reference(LONGEST_TITLE, "prints", figure(RIGHT), proportions)
    for serial, width in enumerate((WIDE, WIDE, NARROW, NARROW, RIGHT)):
        assert draw("anna", plate, figure(width, serial))["repeats"] is None
    confirm("anna", proportions, "too_large", "too_small")

    # The right sheet is older than the faults, so it clears none however often it comes back.
    for number in range(5, DRAWINGS + 1):
        withdraw("otto", "anna", number, LONGEST_REMARK)
        again = draw("anna", plate, figure(RIGHT, 4), 201 if number < DRAWINGS else 409)
        assert again.get("repeats") is None
    for number in range(1, CRITIQUES + 1):
        critique("otto", "anna", number, LONGEST_REMARK)

    full = dossier("anna")
    assert len(full["open_faults"]) == 2 * PROPORTIONS
    assert [each["number"] for each in full["drawings"] if not each["withdrawal"]] == [1, 2, 3, 4]
    listed, cursor = [], ""
    while cursor is not None:
        page = call("anna", "GET", f"{record_of('anna')}/drawings?limit=200&from={cursor}")
        listed, cursor = listed + page["items"], page["next"]
    assert listed == full["drawings"] and len(listed) == DRAWINGS


with serving():
    fill_and_read()
print_slowest()
