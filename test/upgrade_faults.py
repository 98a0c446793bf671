#!/usr/bin/env python3
"""Opens old_faults/, whose version kept every director, and went by a fault's evidence alone.

`upgrade_faults.py record` wrote that folder, with PROGRAM built from the commit f0baff9.
"""
import sys

sys.dont_write_bytecode = True
from harness.atelier import approve, dossier, record_of, withdraw
from harness.older import NAMES, confirm_wide_heads, draw_heads, faults, set_up_small_atelier
from harness.older import record_or_check
from harness.server import call, serving, sign_in


def recurring(student):
    return [fault["evidence"] for fault in dossier(student)["unconfirmed_faults"]]


def record():
    with serving():
        set_up_small_atelier("anna", "bruno", "carla")
        for student in ("anna", "bruno", "carla"):
            draw_heads(student, "prints", 120, 110)
            confirm_wide_heads(student)
            approve("tina", student)
            assert approve("otto", student)["promoted"]

        # Casts have shown Anna's open fault since.
        draw_heads("anna", "casts", 130)
        approve("ugo", "anna")

        # A print cleared the others' faults in spite of their casts, which then came back.
        for student in ("bruno", "carla"):
            draw_heads(student, "casts", 115, 112)
            draw_heads(student, "prints", 101)
            for number in (4, 5):
                withdraw("tina", student, number)
            draw_heads(student, "casts", 115, 112)
            assert recurring(student) == [[7, 8]]
        confirm_wide_heads("carla")

    for director in ("nuova", "terza"):
        with serving(director):
            pass


def check_faults():
    assert faults("anna", "open_faults") == [("casts", None)]
    assert [each["name"] for each in dossier("anna")["approvals"]] == ["ugo"]
    draw_heads("anna", "prints", 101)
    assert faults("anna", "open_faults") == [("casts", None)]

    assert faults("bruno", "overcome_faults") == [("prints", 6)]
    assert recurring("bruno") == []
    draw_heads("bruno", "prints", 116, 117)
    assert recurring("bruno") == [[9, 10]]
    confirm_wide_heads("bruno")
    assert faults("bruno", "open_faults") == [("prints", None)]

    assert faults("carla", "open_faults") == [("casts", None)]
    assert dossier("carla")["open_faults"][0]["evidence"] == [7, 8]


def expect_directors(*directors):
    for name in ("director", "nuova", "terza"):
        call(name, "GET", record_of("anna"), status=200 if name in directors else 404)


def check():
    with serving(None):
        sign_in("/login", NAMES + ("nuova", "terza"))
        expect_directors("director", "nuova", "terza")
        check_faults()

    for named in ("nuova", "director", None):
        with serving(named):
            expect_directors("nuova")
            assert faults("bruno", "open_faults") == [("prints", None)]


record_or_check("old_faults", record, check)
