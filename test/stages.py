#!/usr/bin/env python3
"""Fills a record with casts that show the most faults, half of them on sheets that are back."""
import sys

sys.dont_write_bytecode = True
from harness.atelier import add_reference, approve, confirm, dossier, draw, record_of, withdraw
from harness.server import call, print_slowest, serving
from harness.sizes import DRAWINGS, LONGEST_REMARK, LONGEST_TITLE, PROPORTIONS
from harness.sizes import NARROW, RIGHT, WIDE, figure, set_up_large_atelier


def draw_unrepeated(reference, width, serial):
    drawing = draw("anna", reference, figure(width, serial))
    assert drawing["repeats"] is None
    return drawing["number"]


def stages(part):
    return [fault["stage"] for fault in dossier("anna")[part]]


def fill_and_read():
    proportions = set_up_large_atelier("anna")
    plate = add_reference(LONGEST_TITLE, "prints", figure(RIGHT), proportions)
    cast = add_reference("Cast", "casts", figure(RIGHT), proportions)

    def confirm_on_prints(serial):
        for i, width in enumerate((WIDE, WIDE, NARROW, NARROW)):
            draw_unrepeated(plate, width, serial + i)
        confirm("anna", proportions, "too_large", "too_small")

    def draw_casts():
        serials = range(100, 100 + (DRAWINGS - 12) // 2)
        return [draw_unrepeated(cast, WIDE if serial % 2 else NARROW, serial) for serial in serials]

    at_prints, at_casts = ["prints"] * 2 * PROPORTIONS, ["casts"] * 2 * PROPORTIONS
    confirm_on_prints(0)
    for instructor in ("tina", "otto"):
        approve(instructor, "anna", 2 * PROPORTIONS)
    numbers = draw_casts()
    draw_unrepeated(plate, RIGHT, 1)
    assert stages("open_faults") == at_casts
    draw_unrepeated(cast, RIGHT, 2)

    # The faults come back on prints, and the old casts don't show them again.
    for number in numbers:
        withdraw("otto", "anna", number, LONGEST_REMARK)
    draw_casts()
    assert call("anna", "GET", record_of("anna") + "/faults")["recurring"] == []
    confirm_on_prints(10)
    assert stages("open_faults") == at_prints
    assert draw_unrepeated(plate, RIGHT, 3) == DRAWINGS - 1
    assert stages("overcome_faults") == at_casts + at_prints


with serving():
    fill_and_read()
print_slowest()
