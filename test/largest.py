#!/usr/bin/env python3
"""Fills one student's record to every limit in the built server, and reads it back after a kill."""
import http.client
import json
import os
import subprocess
import time

LANDMARKS, PROPORTIONS, DRAWINGS, FAULTS, CRITIQUES = 200, 50, 2000, 1000, 2000
PASSWORD = "a long password"
right, wide, narrow = 500_000, 600_000, 400_000
slowest = {}


def start():
    global server, connection
    env = dict(os.environ, DIRECTOR_NAME="director", DIRECTOR_PASSWORD=PASSWORD)
    with open("server.log", "a") as log:
        server = subprocess.Popen([env["PROGRAM"]], env=env, stdout=subprocess.PIPE, stderr=log)
    assert server.stdout.readline(), "the server didn't start"
    connection = http.client.HTTPConnection("127.0.0.1", int(env["PORT"]), timeout=60)


def call(person, method, path, body=None, status=200):
    headers = {"content-type": "application/json"}
    if person:
        headers["authorization"] = "Bearer " + person["token"]
    began = time.monotonic()
    connection.request(method, path, body and json.dumps(body), headers)
    reply = connection.getresponse()
    text = reply.read()
    route = method + " " + "/".join(part for part in path.split("?")[0].split("/") if part.isalpha())
    slowest[route] = max(slowest.get(route, 0), time.monotonic() - began)
    assert reply.status == status, (method, path, reply.status, text[:300])
    return json.loads(text)


def post(person, path, body, status=201):
    return call(person, "POST", path, body, status)


def name(number):
    return f"{number:040}"


def landmarks(width, serial=0):
    """Each proportion spans a pair of these. `serial` moves the others, so no drawing is a repeat."""
    points = [(side * width, row * 10_000) for row in range(PROPORTIONS) for side in (-1, 1)]
    points += [(0, -1_000_000), (0, 1_000_000)]
    points += [(serial * 400 + 0.123456, -row * 5_000) for row in range(LANDMARKS - len(points))]
    return {name(i): {"x": x, "y": y} for i, (x, y) in enumerate(points)}


def withdraw(instructor, record, number, status=200):
    path = f"{record}/drawings/{number}/withdrawal"
    return call(instructor, "PUT", path, {"reason": "r" * 4000}, status)


def set_up():
    director = post(None, "/login", {"name": "director", "password": PASSWORD}, 200)
    tina, otto, anna = (
        post(None, "/join", {"name": who, "password": PASSWORD}, 200)
        for who in ("tina", "otto", "anna")
    )
    for instructor in ("tina", "otto"):
        post(director, "/instructors", {"name": instructor})
    post(director, "/students", {"name": "anna", "teacher": tina["id"]})

    names = [name(i) for i in range(PROPORTIONS)]
    height = {"from": name(2 * PROPORTIONS), "to": name(2 * PROPORTIONS + 1)}
    for i, each in enumerate(names):
        span = {"from": name(2 * i), "to": name(2 * i + 1)}
        post(tina, "/proportions", {"name": each, "span": span, "against": height, "tolerance": 3})
    plate = {"title": "t" * 200, "stage": "prints", "landmarks": landmarks(right), "proportions": names}
    return tina, otto, anna, names, post(tina, "/references", plate)["id"]


def fill_and_read():
    tina, otto, anna, names, reference = set_up()
    record = "/students/" + anna["id"]
    drawn = 0

    def draw(width, status=201):
        nonlocal drawn
        drawn += 1
        body = {"reference": reference, "landmarks": landmarks(width, drawn)}
        assert post(anna, record + "/drawings", body, status).get("repeats") is None

    def confirm_all(direction):
        for each in names:
            post(tina, record + "/faults", {"proportion": each, "direction": direction})

    # Most faults are cleared at once. The last stay open, which gives them the longest trails.
    for _ in range(FAULTS // PROPORTIONS - 2):
        draw(wide)
        draw(wide)
        confirm_all("too_large")
        draw(right)
    while drawn < DRAWINGS - 1:
        draw(wide if drawn % 2 else narrow)
    assert len(call(tina, "GET", record + "/faults")["recurring"]) == 2 * PROPORTIONS
    confirm_all("too_large")
    confirm_all("too_small")

    for number in range(1, CRITIQUES + 1):
        post(otto, record + "/critiques", {"drawing": min(number, drawn), "text": "c" * 4000})
    post(otto, record + "/critiques", {"drawing": 1, "text": "One too many."}, 409)
    for instructor in (tina, otto):
        outcome = call(instructor, "PUT", record + "/approval", {"revision": FAULTS})
    assert outcome["stage"] == "casts"

    dossier = call(otto, "GET", record + "/dossier")
    assert len(dossier["open_faults"]) == 2 * PROPORTIONS
    assert len(dossier["overcome_faults"]) == FAULTS - 2 * PROPORTIONS

    # The last drawing clears them all at once, so it's compared with the most evidence.
    draw(right)
    draw(right, 409)
    assert withdraw(otto, record, DRAWINGS, 409)["error"] == "drawing_in_use"
    dossier = call(otto, "GET", record + "/dossier")
    assert len(dossier["overcome_faults"]) == FAULTS
    assert (len(dossier["drawings"]), len(dossier["critiques"])) == (DRAWINGS, CRITIQUES)

    server.kill()
    server.wait()
    start()
    assert call(anna, "GET", record + "/dossier") == dossier
    for part in ("faults", "drawings?limit=200", f"drawings/{DRAWINGS}", "critiques?limit=200"):
        call(anna, "GET", f"{record}/{part}")


def run(scene):
    start()
    try:
        scene()
        server.terminate()
        assert server.wait(timeout=30) == 0
    finally:
        server.kill()
    for route, seconds in slowest.items():
        print(f"{route}: at most {seconds * 1000:.0f} ms")


if __name__ == "__main__":
    run(fill_and_read)
