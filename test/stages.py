#!/usr/bin/env python3
"""Fills a record with casts that show the most faults, half of them on sheets that are back."""
import sys

sys.dont_write_bytecode = True
from largest import DRAWINGS, PROPORTIONS, narrow, right, wide
from largest import call, landmarks, post, run, set_up, withdraw


def fill_and_read():
    tina, otto, anna, names, plate = set_up()
    record = "/students/" + anna["id"]
    body = {"title": "Cast", "stage": "casts", "landmarks": landmarks(right), "proportions": names}
    cast = post(tina, "/references", body)["id"]

    def draw(reference, width, serial):
        body = {"reference": reference, "landmarks": landmarks(width, serial)}
        drawing = post(anna, record + "/drawings", body)
        assert drawing["repeats"] is None
        return drawing["number"]

    def confirm_on_prints(serial):
        for i, width in enumerate((wide, wide, narrow, narrow)):
            draw(plate, width, serial + i)
        for each in names:
            for direction in ("too_large", "too_small"):
                post(tina, record + "/faults", {"proportion": each, "direction": direction})

    def stages(part):
        return [fault["stage"] for fault in call(anna, "GET", record + "/dossier")[part]]

    def draw_casts():
        serials = range(100, 100 + (DRAWINGS - 12) // 2)
        return [draw(cast, wide if serial % 2 else narrow, serial) for serial in serials]

    at_prints, at_casts = ["prints"] * 2 * PROPORTIONS, ["casts"] * 2 * PROPORTIONS
    confirm_on_prints(0)
    for instructor in (tina, otto):
        call(instructor, "PUT", record + "/approval", {"revision": 2 * PROPORTIONS})
    numbers = draw_casts()
    draw(plate, right, 1)
    assert stages("open_faults") == at_casts
    draw(cast, right, 2)

    # The faults come back on prints, and the old casts don't show them again.
    for number in numbers:
        withdraw(otto, record, number)
    draw_casts()
    assert call(anna, "GET", record + "/faults")["recurring"] == []
    confirm_on_prints(10)
    assert stages("open_faults") == at_prints
    assert draw(plate, right, 3) == DRAWINGS - 1
    assert stages("overcome_faults") == at_casts + at_prints


run(fill_and_read)
