#!/usr/bin/env python3
"""Opens old_data/, which was saved before stage teachers, terms, syllabuses and withdrawals.

`upgrade.py record` wrote that folder, with PROGRAM built from the commit 7c488ca.
"""
import contextlib
import http.client
import json
import os
import pathlib
import shutil
import subprocess
import sys

OLD_DATA = pathlib.Path(__file__).resolve().parent / "old_data"
PASSWORD = "a long password"
NAMES = ("tina", "otto", "ugo", "vera", "anna", "bruno", "carla")
accounts = {}


def call(name, method, path, body=None, status=200):
    headers = {"content-type": "application/json"}
    if name:
        headers["authorization"] = "Bearer " + accounts[name]["token"]
    connection.request(method, path, body and json.dumps(body), headers)
    reply = connection.getresponse()
    text = reply.read()
    assert reply.status == status, (method, path, reply.status, text[:300])
    return text and json.loads(text)


def sign_in(path, names):
    for name in names:
        accounts[name] = call(None, "POST", path, {"name": name, "password": PASSWORD})


@contextlib.contextmanager
def serving(director="director"):
    """Runs the built server, with DIRECTOR_NAME unset if `director` is None."""
    global connection
    env = dict(os.environ, DATA="data", DIRECTOR_PASSWORD=PASSWORD)
    if director:
        env["DIRECTOR_NAME"] = director
    with open("server.log", "a") as log:
        server = subprocess.Popen([env["PROGRAM"]], env=env, stdout=subprocess.PIPE, stderr=log)
    try:
        assert server.stdout.readline(), "the server didn't start"
        connection = http.client.HTTPConnection("127.0.0.1", int(env["PORT"]), timeout=60)
        sign_in("/login", [director or "director"])
        yield
        server.terminate()
        assert server.wait(timeout=30) == 0
    finally:
        server.kill()


def record_of(student):
    return "/students/" + accounts[student]["id"]


def dossier(student):
    return call(student, "GET", record_of(student) + "/dossier")


def names(student, part):
    return [instructor["name"] for instructor in dossier(student)[part]]


def faults(student, part):
    return [(fault["stage"], fault["cleared_by"]) for fault in dossier(student)[part]]


def appoint(name):
    call("director", "POST", "/instructors", {"name": name}, 201)


def dismiss(name):
    call("director", "DELETE", "/instructors/" + accounts[name]["id"], status=204)


def assign(student, teacher):
    call("director", "PUT", record_of(student) + "/teacher", {"teacher": accounts[teacher]["id"]})


def approve(name, student):
    body = {"revision": dossier(student)["revision"]}
    return call(name, "PUT", record_of(student) + "/approval", body)["promoted"]


def head(width):
    points = {"crown": (0, 0), "chin": (0, 100), "left": (0, 50), "right": (width, 50)}
    return {name: {"x": x, "y": y} for name, (x, y) in points.items()}


def draw(student, stage, *widths):
    references = call(student, "GET", "/references")["items"]
    reference = next(each["id"] for each in references if each["stage"] == stage)
    for width in widths:
        body = {"reference": reference, "landmarks": head(width)}
        call(student, "POST", record_of(student) + "/drawings", body, 201)


def confirm_wide_heads(student):
    body = {"proportion": "head_width", "direction": "too_large"}
    call("tina", "POST", record_of(student) + "/faults", body, 201)


def set_up(*students):
    sign_in("/join", NAMES)
    for name in ("tina", "otto", "ugo", "vera"):
        appoint(name)
    span, against = {"from": "left", "to": "right"}, {"from": "crown", "to": "chin"}
    body = {"name": "head_width", "span": span, "against": against, "tolerance": 3}
    call("tina", "POST", "/proportions", body, 201)
    for stage in ("prints", "casts"):
        body = {"title": "Head", "stage": stage, "landmarks": head(100), "proportions": ["head_width"]}
        call("tina", "POST", "/references", body, 201)
    for name in students:
        call("director", "POST", "/students", {"name": name, "teacher": accounts["tina"]["id"]}, 201)
        draw(name, "prints", 100)


@serving()
def record():
    set_up("anna", "bruno", "carla", "director")

    # Anna's own two teachers promote her. A print clears one fault from casts, and another is open.
    approve("tina", "anna")
    assign("anna", "otto")
    assert approve("otto", "anna")
    draw("anna", "casts", 120, 110)
    confirm_wide_heads("anna")
    draw("anna", "prints", 101)
    draw("anna", "casts", 121, 111)
    confirm_wide_heads("anna")

    # Ugo approves Bruno, and is still away. Vera's approval of Carla has come back.
    assign("bruno", "otto")
    for name, student in (("ugo", "bruno"), ("vera", "carla")):
        approve(name, student)
        dismiss(name)
    appoint("vera")


def check():
    with serving():
        check_records()

    # A director who was enrolled stays a student when they're replaced, and is only that.
    with serving("nuova"):
        draw("director", "prints", 102)
        call("director", "GET", record_of("anna"), status=404)


def check_records():
    sign_in("/login", NAMES)
    assert [each["name"] for each in dossier("anna")["promotions"][0]["panel"]] == ["tina", "otto"]
    assert dossier("anna")["promotions"][0]["progress"] is None
    assert faults("anna", "overcome_faults") == [("casts", 4)]
    draw("anna", "prints", 102)
    assert faults("anna", "open_faults") == [("casts", None)]

    # Her promotion names no drawing. Her first sheet is older than the open fault, by the clock.
    assert [each["withdrawal"] for each in dossier("anna")["drawings"]] == [None] * 7
    for number, status in ((2, 409), (4, 409), (1, 200)):
        path = f"{record_of('anna')}/drawings/{number}/withdrawal"
        call("tina", "PUT", path, {"reason": "Wrong plate"}, status)
    draw("anna", "casts", 100)
    assert dossier("anna")["drawings"][-1]["repeats"] is None
    assert faults("anna", "open_faults") == [("casts", None)]
    draw("anna", "casts", 99)
    assert faults("anna", "overcome_faults") == [("casts", 4), ("casts", 9)]

    assert names("bruno", "stage_teachers") == ["otto"]
    assign("bruno", "vera")
    assert names("bruno", "stage_teachers") == ["otto", "vera"]
    appoint("ugo")
    assert names("bruno", "approvals") == []
    assert not approve("tina", "bruno")

    assert names("carla", "approvals") == ["vera"]
    plate = dossier("carla")["drawings"][0]["reference"]["id"]
    exercise = {"name": "heads", "references": [plate], "needed": 1, "max_error": 0}
    call("director", "PUT", "/syllabus/prints", {"exercises": [exercise]})
    assert approve("tina", "carla")
    assert dossier("carla")["promotions"][0]["progress"]["exercises"][0]["passed_by"] == [1]

    draw("director", "prints", 101)
    assert len(dossier("director")["drawings"]) == 2


def run(old_data, record, check):
    if sys.argv[1:] == ["record"]:
        record()
        shutil.copytree("data", old_data, ignore=shutil.ignore_patterns("state.room"))  # only padding
    else:
        shutil.copytree(old_data, "data")
        check()


if __name__ == "__main__":
    run(OLD_DATA, record, check)
