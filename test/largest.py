#!/usr/bin/env python3
"""Fills one student's record to every limit in the built server, and reads it back after a kill."""
import sys

sys.dont_write_bytecode = True
from harness.atelier import add_reference, approve, confirm, critique, dossier, draw, record_of, withdraw
from harness.server import call, print_slowest, serving
from harness.sizes import CRITIQUES, DRAWINGS, FAULTS, LONGEST_REMARK, LONGEST_TITLE, PROPORTIONS
from harness.sizes import NARROW, RIGHT, WIDE, figure, set_up_large_atelier


def fill():
    proportions = set_up_large_atelier("anna")
    plate = add_reference(LONGEST_TITLE, "prints", figure(RIGHT), proportions)
    drawn = 0

    def draw_next(width, status=201):
        nonlocal drawn
        drawn += 1
        assert draw("anna", plate, figure(width, drawn), status).get("repeats") is None

    # Most faults are cleared at once. The last stay open, which gives them the longest trails.
    for _ in range(FAULTS // PROPORTIONS - 2):
        draw_next(WIDE)
        draw_next(WIDE)
        confirm("anna", proportions, "too_large")
        draw_next(RIGHT)
    while drawn < DRAWINGS - 1:
        draw_next(WIDE if drawn % 2 else NARROW)
    assert len(call("tina", "GET", record_of("anna") + "/faults")["recurring"]) == 2 * PROPORTIONS
    confirm("anna", proportions, "too_large")
    confirm("anna", proportions, "too_small")

    for number in range(1, CRITIQUES + 1):
        critique("otto", "anna", min(number, drawn), LONGEST_REMARK)
    critique("otto", "anna", 1, "One too many.", 409)
    for instructor in ("tina", "otto"):
        outcome = approve(instructor, "anna", FAULTS)
    assert outcome["stage"] == "casts"

    promoted = dossier("anna", reader="otto")
    assert len(promoted["open_faults"]) == 2 * PROPORTIONS
    assert len(promoted["overcome_faults"]) == FAULTS - 2 * PROPORTIONS

    # The last drawing clears them all at once, so it's compared with the most evidence.
    draw_next(RIGHT)
    draw_next(RIGHT, 409)
    assert withdraw("otto", "anna", DRAWINGS, LONGEST_REMARK, 409)["error"] == "drawing_in_use"


with serving(ends_in_kill=True):
    fill()
    full = dossier("anna", reader="otto")
    assert len(full["overcome_faults"]) == FAULTS
    assert (len(full["drawings"]), len(full["critiques"])) == (DRAWINGS, CRITIQUES)

with serving():
    assert dossier("anna") == full
    for part in ("faults", "drawings?limit=200", f"drawings/{DRAWINGS}", "critiques?limit=200"):
        call("anna", "GET", f"{record_of('anna')}/{part}")
print_slowest()
