#!/usr/bin/env python3
"""Hands in and withdraws one of the largest sheets up to the limit, with the most faults open."""
import sys

sys.dont_write_bytecode = True
from largest import CRITIQUES, DRAWINGS, PROPORTIONS, narrow, right, wide
from largest import call, landmarks, post, run, set_up, withdraw


def fill_and_read():
    tina, otto, anna, names, reference = set_up()
    record = "/students/" + anna["id"]

    def draw(width, serial=0, status=201):
        body = {"reference": reference, "landmarks": landmarks(width, serial)}
        assert post(anna, record + "/drawings", body, status).get("repeats") is None

    for serial, width in enumerate((wide, wide, narrow, narrow, right)):
        draw(width, serial)
    for each in names:
        for direction in ("too_large", "too_small"):
            post(tina, record + "/faults", {"proportion": each, "direction": direction})

    # The right sheet is older than the faults, so it clears none however often it comes back.
    for number in range(5, DRAWINGS + 1):
        withdraw(otto, record, number)
        draw(right, 4, 201 if number < DRAWINGS else 409)
    for number in range(1, CRITIQUES + 1):
        post(otto, record + "/critiques", {"drawing": number, "text": "c" * 4000})

    dossier = call(anna, "GET", record + "/dossier")
    assert len(dossier["open_faults"]) == 2 * PROPORTIONS
    assert [each["number"] for each in dossier["drawings"] if not each["withdrawal"]] == [1, 2, 3, 4]
    listed, cursor = [], ""
    while cursor is not None:
        page = call(anna, "GET", f"{record}/drawings?limit=200&from={cursor}")
        listed, cursor = listed + page["items"], page["next"]
    assert listed == dossier["drawings"] and len(listed) == DRAWINGS


run(fill_and_read)
