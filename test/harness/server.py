"""Runs the built server for a script, and calls it. A person goes by the name of their account."""
import contextlib
import http.client
import json
import os
import subprocess
import threading
import time

PASSWORD = "a long password"
accounts = {}  # the reply to each person's latest sign-in
slowest = {}  # in seconds, by route
connections = {}  # by thread


@contextlib.contextmanager
def serving(director="director", ends_in_kill=False):
    """Runs the server on the folder data/, with DIRECTOR_NAME unset if `director` is None."""
    env = dict(os.environ, DATA="data", DIRECTOR_PASSWORD=PASSWORD)
    if director:
        env["DIRECTOR_NAME"] = director
    with open("server.log", "a") as log:
        server = subprocess.Popen([env["PROGRAM"]], env=env, stdout=subprocess.PIPE, stderr=log)
    try:
        assert server.stdout.readline(), "the server didn't start"
        sign_in("/login", [director or "director"])
        yield
        if not ends_in_kill:
            server.terminate()
            assert server.wait(timeout=30) == 0
    finally:
        server.kill()
        server.wait()
        disconnect()


def connect():
    thread, port = threading.get_ident(), int(os.environ["PORT"])
    if thread not in connections:
        connections[thread] = http.client.HTTPConnection("127.0.0.1", port, timeout=60)
    return connections[thread]


def disconnect():
    while connections:
        connections.popitem()[1].close()


def call(name, method, path, body=None, status=200):
    headers = {"content-type": "application/json"}
    if name:
        headers["authorization"] = "Bearer " + accounts[name]["token"]
    began = time.monotonic()
    connection = connect()
    connection.request(method, path, body and json.dumps(body), headers)
    reply = connection.getresponse()
    text = reply.read()
    route = method + " " + "/".join(part for part in path.split("?")[0].split("/") if part.isalpha())
    slowest[route] = max(slowest.get(route, 0), time.monotonic() - began)
    assert reply.status == status, (method, path, reply.status, text[:300])
    return None if status == 204 else json.loads(text)


def sign_in(path, names):
    for name in names:
        accounts[name] = call(None, "POST", path, {"name": name, "password": PASSWORD})


def print_slowest():
    for route, seconds in slowest.items():
        print(f"{route}: at most {seconds * 1000:.0f} ms")
