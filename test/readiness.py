#!/usr/bin/env python3
"""Follows the largest syllabus in the built server, for 100 students with 300 drawings each.

One more student has 2,000. `readiness.py largest` gives each drawing 200 landmarks and 50
proportions, which takes minutes and some gigabytes.
"""
import concurrent.futures
import http.client
import json
import os
import subprocess
import sys
import time

STUDENTS, DRAWINGS, MOST_DRAWINGS, EXERCISES, CHOICES = 100, 300, 2000, 20, 50
LANDMARKS, PROPORTIONS = (200, 50) if sys.argv[1:] == ["largest"] else (8, 2)
PASSWORD = "a long password"
slowest = {}


def connect():
    return http.client.HTTPConnection("127.0.0.1", int(os.environ["PORT"]), timeout=60)


def call(person, method, path, body=None, status=200, connection=None):
    headers = {"content-type": "application/json"}
    if person:
        headers["authorization"] = "Bearer " + person["token"]
    began = time.monotonic()
    connection = connection or connect()
    connection.request(method, path, body and json.dumps(body), headers)
    reply = connection.getresponse()
    text = reply.read()
    route = method + " " + "/".join(part for part in path.split("?")[0].split("/") if part.isalpha())
    slowest[route] = max(slowest.get(route, 0), time.monotonic() - began)
    assert reply.status == status, (method, path, reply.status, text[:300])
    return text and json.loads(text)


def join(who):
    return call(None, "POST", "/join", {"name": who, "password": PASSWORD})


def name(number):
    return f"{number:040}"


def landmarks(serial=0):
    """Each proportion spans a pair of these. `serial` moves the others, so no drawing is a repeat."""
    points = [(side * 500, row * 10) for row in range(PROPORTIONS) for side in (-1, 1)]
    points += [(0, -1_000), (0, 1_000)]
    points += [(serial, -row * 5) for row in range(LANDMARKS - len(points))]
    return {name(i): {"x": x, "y": y} for i, (x, y) in enumerate(points)}


def draw(student, references):
    connection = connect()
    for serial, reference in enumerate(references):
        body = {"reference": reference, "landmarks": landmarks(serial)}
        drawing = call(student, "POST", f"/students/{student['id']}/drawings", body, 201, connection)
        assert drawing["repeats"] is None


def fill_and_read():
    director = call(None, "POST", "/login", {"name": "director", "password": PASSWORD})
    tina, otto = join("tina"), join("otto")
    for who in ("tina", "otto"):
        call(director, "POST", "/instructors", {"name": who}, 201)
    anna, *others = students = [join(f"student{i}") for i in range(STUDENTS + 1)]
    for student in students:
        call(director, "POST", "/students", {"name": student["name"], "teacher": tina["id"]}, 201)

    names = [name(i) for i in range(PROPORTIONS)]
    height = {"from": name(2 * PROPORTIONS), "to": name(2 * PROPORTIONS + 1)}
    for i, each in enumerate(names):
        span = {"from": name(2 * i), "to": name(2 * i + 1)}
        body = {"name": each, "span": span, "against": height, "tolerance": 3}
        call(tina, "POST", "/proportions", body, 201)
    plate = {"title": "Plate", "stage": "prints", "landmarks": landmarks(), "proportions": names}
    plates = [call(tina, "POST", "/references", plate, 201)["id"] for _ in range(EXERCISES * CHOICES)]
    exercises = [
        {"name": name(i), "references": plates[i::EXERCISES], "needed": 15, "max_error": 99.99}
        for i in range(EXERCISES)
    ]
    call(director, "PUT", "/syllabus/prints", {"exercises": exercises})
    assert call(anna, "GET", "/syllabus/prints") == {"exercises": exercises}

    # Every drawing passes, and 300 plates are just enough. Every other student draws one twice.
    work = [(anna, plates * (MOST_DRAWINGS // len(plates)))]
    work += [(each, plates[: DRAWINGS - i % 2] + plates[: i % 2]) for i, each in enumerate(others)]
    with concurrent.futures.ThreadPoolExecutor(16) as pool:
        list(pool.map(lambda job: draw(*job), work))

    def check_readiness(ready):
        everyone = call(otto, "GET", "/readiness?limit=200")["items"]
        assert [item["student"]["id"] for item in everyone] == [each["id"] for each in students]
        page = call(otto, "GET", "/readiness?ready=true")
        assert [item["student"]["id"] for item in page["items"]] == [each["id"] for each in ready[:50]]
        assert (page["next"] is None) == (len(ready) <= 50)

    check_readiness([anna] + others[::2])

    # Each promotion records the most that it can, and leaves 300 drawings of an earlier stage.
    for student in students:
        record = "/students/" + student["id"]
        for exercise in exercises:
            call(director, "PUT", f"{record}/waivers/{exercise['name']}", {"reason": "r" * 4000})
        call(director, "DELETE", f"{record}/waivers/{name(0)}", status=204)
        progress = call(student, "GET", record + "/progress")
        passes = sum(len(exercise["passed_by"]) for exercise in progress["exercises"])
        assert passes == len(set(work[students.index(student)][1]))
        for instructor in (tina, otto):
            call(instructor, "PUT", record + "/approval", {"revision": 0})
        assert call(otto, "GET", record + "/dossier")["promotions"][0]["progress"] == progress

    check_readiness([])
    call(otto, "GET", "/students?limit=200")
    call(director, "PUT", "/syllabus/prints", {"exercises": []})
    assert slowest["GET readiness"] < 1


env = dict(os.environ, DIRECTOR_NAME="director", DIRECTOR_PASSWORD=PASSWORD)
with open("server.log", "a") as log:
    server = subprocess.Popen([env["PROGRAM"]], env=env, stdout=subprocess.PIPE, stderr=log)
try:
    assert server.stdout.readline(), "the server didn't start"
    fill_and_read()
    server.terminate()
    assert server.wait(timeout=30) == 0
finally:
    server.kill()
for route, seconds in slowest.items():
    print(f"{route}: at most {seconds * 1000:.0f} ms")
