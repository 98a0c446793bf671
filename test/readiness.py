#!/usr/bin/env python3
"""Follows the largest syllabus in the built server, for 100 students with 300 drawings each.

One more student has 2,000. `readiness.py largest` gives each drawing 200 landmarks and 50
proportions, which takes minutes and some gigabytes.
"""
import concurrent.futures
import sys

sys.dont_write_bytecode = True
from harness import sizes
from harness.atelier import add_reference, approve, dossier, draw, id_of, record_of
from harness.server import call, disconnect, print_slowest, serving, slowest
from harness.sizes import CHOICES, DRAWINGS, EXERCISES, LONGEST_REMARK, RIGHT
from harness.sizes import figure, set_up_large_atelier, long_name

OTHERS, DRAWINGS_EACH = [f"student{i}" for i in range(100)], 300
STUDENTS = ["anna"] + OTHERS
LANDMARKS, PROPORTIONS = (sizes.LANDMARKS, sizes.PROPORTIONS) if sys.argv[1:] == ["largest"] else (8, 2)


def sheet(serial=0):
    return figure(RIGHT, serial, LANDMARKS, PROPORTIONS)


def draw_each(student, references):
    for serial, reference in enumerate(references):
        assert draw(student, reference, sheet(serial))["repeats"] is None


def check_readiness(ready):
    everyone = call("otto", "GET", "/readiness?limit=200")["items"]
    assert [item["student"]["id"] for item in everyone] == [id_of(each) for each in STUDENTS]
    page = call("otto", "GET", "/readiness?ready=true")
    assert [item["student"]["id"] for item in page["items"]] == [id_of(each) for each in ready[:50]]
    assert (page["next"] is None) == (len(ready) <= 50)


def fill_and_read():
    proportions = set_up_large_atelier(*STUDENTS, proportions=PROPORTIONS)
    plates = [add_reference("Plate", "prints", sheet(), proportions) for _ in range(EXERCISES * CHOICES)]
    exercises = [
        {"name": long_name(i), "references": plates[i::EXERCISES], "needed": 15, "max_error": 99.99}
        for i in range(EXERCISES)
    ]
    call("director", "PUT", "/syllabus/prints", {"exercises": exercises})
    assert call("anna", "GET", "/syllabus/prints") == {"exercises": exercises}

    # Every drawing passes, and 300 plates are just enough. Every other student draws one twice.
    work = {"anna": plates * (DRAWINGS // len(plates))}
    for i, student in enumerate(OTHERS):
        work[student] = plates[: DRAWINGS_EACH - i % 2] + plates[: i % 2]
    with concurrent.futures.ThreadPoolExecutor(16) as pool:
        list(pool.map(draw_each, work.keys(), work.values()))
    disconnect()  # The server may have closed this thread's idle connection.

    check_readiness(["anna"] + OTHERS[::2])

    # Each promotion records the most that it can, and leaves 300 drawings of an earlier stage.
    for student in STUDENTS:
        record = record_of(student)
        for exercise in exercises:
            call("director", "PUT", f"{record}/waivers/{exercise['name']}", {"reason": LONGEST_REMARK})
        call("director", "DELETE", f"{record}/waivers/{long_name(0)}", status=204)
        progress = call(student, "GET", record + "/progress")
        passes = sum(len(exercise["passed_by"]) for exercise in progress["exercises"])
        assert passes == len(set(work[student]))
        for instructor in ("tina", "otto"):
            approve(instructor, student, 0)
        assert dossier(student, reader="otto")["promotions"][0]["progress"] == progress

    check_readiness([])
    call("otto", "GET", "/students?limit=200")
    call("director", "PUT", "/syllabus/prints", {"exercises": []})
    assert slowest["GET readiness"] < 1


with serving():
    fill_and_read()
print_slowest()
