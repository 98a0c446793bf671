#!/usr/bin/env python3
"""Opens old_data/, which was saved before stage teachers, terms, syllabuses and withdrawals.

`upgrade.py record` wrote that folder, with PROGRAM built from the commit 7c488ca.
"""
import sys

sys.dont_write_bytecode = True
from harness.atelier import appoint, approve, dossier, id_of, record_of, withdraw
from harness.older import NAMES, confirm_wide_heads, draw_heads, faults, set_up_small_atelier
from harness.older import record_or_check
from harness.server import call, serving, sign_in


def names(student, part):
    return [instructor["name"] for instructor in dossier(student)[part]]


def dismiss(name):
    call("director", "DELETE", "/instructors/" + id_of(name), status=204)


def assign(student, teacher):
    call("director", "PUT", record_of(student) + "/teacher", {"teacher": id_of(teacher)})


@serving()
def record():
    set_up_small_atelier("anna", "bruno", "carla", "director")

    # Anna's own two teachers promote her. A print clears one fault from casts, and another is open.
    approve("tina", "anna")
    assign("anna", "otto")
    assert approve("otto", "anna")["promoted"]
    draw_heads("anna", "casts", 120, 110)
    confirm_wide_heads("anna")
    draw_heads("anna", "prints", 101)
    draw_heads("anna", "casts", 121, 111)
    confirm_wide_heads("anna")

    # Ugo approves Bruno, and is still away. Vera's approval of Carla has come back.
    assign("bruno", "otto")
    for name, student in (("ugo", "bruno"), ("vera", "carla")):
        approve(name, student)
        dismiss(name)
    appoint("vera")


def check():
    with serving():
        check_records()

    # A director who was enrolled stays a student when they're replaced, and is only that.
    with serving("nuova"):
        draw_heads("director", "prints", 102)
        call("director", "GET", record_of("anna"), status=404)


def check_records():
    sign_in("/login", NAMES)
    assert [each["name"] for each in dossier("anna")["promotions"][0]["panel"]] == ["tina", "otto"]
    assert dossier("anna")["promotions"][0]["progress"] is None
    assert faults("anna", "overcome_faults") == [("casts", 4)]
    draw_heads("anna", "prints", 102)
    assert faults("anna", "open_faults") == [("casts", None)]

    # Her promotion names no drawing. Her first sheet is older than the open fault, by the clock.
    assert [each["withdrawal"] for each in dossier("anna")["drawings"]] == [None] * 7
    for number, status in ((2, 409), (4, 409), (1, 200)):
        withdraw("tina", "anna", number, status=status)
    draw_heads("anna", "casts", 100)
    assert dossier("anna")["drawings"][-1]["repeats"] is None
    assert faults("anna", "open_faults") == [("casts", None)]
    draw_heads("anna", "casts", 99)
    assert faults("anna", "overcome_faults") == [("casts", 4), ("casts", 9)]

    assert names("bruno", "stage_teachers") == ["otto"]
    assign("bruno", "vera")
    assert names("bruno", "stage_teachers") == ["otto", "vera"]
    appoint("ugo")
    assert names("bruno", "approvals") == []
    assert not approve("tina", "bruno")["promoted"]

    assert names("carla", "approvals") == ["vera"]
    plate = dossier("carla")["drawings"][0]["reference"]["id"]
    exercise = {"name": "heads", "references": [plate], "needed": 1, "max_error": 0}
    call("director", "PUT", "/syllabus/prints", {"exercises": [exercise]})
    assert approve("tina", "carla")["promoted"]
    assert dossier("carla")["promotions"][0]["progress"]["exercises"][0]["passed_by"] == [1]

    draw_heads("director", "prints", 101)
    assert len(dossier("director")["drawings"]) == 2


record_or_check("old_data", record, check)
