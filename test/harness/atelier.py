"""The requests that the scripts share. Tina teaches everyone, and sets the references."""
from .server import accounts, call


def id_of(name):
    return accounts[name]["id"]


def record_of(student):
    return "/students/" + id_of(student)


def appoint(*names):
    for name in names:
        call("director", "POST", "/instructors", {"name": name}, 201)


def enroll(*names):
    for name in names:
        call("director", "POST", "/students", {"name": name, "teacher": id_of("tina")}, 201)


def define_proportion(name, span, against):
    span, against = ({"from": ends[0], "to": ends[1]} for ends in (span, against))
    body = {"name": name, "span": span, "against": against, "tolerance": 3}
    call("tina", "POST", "/proportions", body, 201)


def add_reference(title, stage, landmarks, proportions):
    body = {"title": title, "stage": stage, "landmarks": landmarks, "proportions": proportions}
    return call("tina", "POST", "/references", body, 201)["id"]


def draw(student, reference, landmarks, status=201):
    body = {"reference": reference, "landmarks": landmarks}
    return call(student, "POST", record_of(student) + "/drawings", body, status)


def withdraw(instructor, student, number, reason="Wrong plate", status=200):
    path = f"{record_of(student)}/drawings/{number}/withdrawal"
    return call(instructor, "PUT", path, {"reason": reason}, status)


def confirm(student, proportions, *directions):
    for proportion in proportions:
        for direction in directions:
            body = {"proportion": proportion, "direction": direction}
            call("tina", "POST", record_of(student) + "/faults", body, 201)


def critique(instructor, student, number, text, status=201):
    body = {"drawing": number, "text": text}
    call(instructor, "POST", record_of(student) + "/critiques", body, status)


def approve(instructor, student, revision=None):
    """Without a `revision`, this approves the dossier as it stands."""
    body = {"revision": dossier(student)["revision"] if revision is None else revision}
    return call(instructor, "PUT", record_of(student) + "/approval", body)


def dossier(student, reader=None):
    return call(reader or student, "GET", record_of(student) + "/dossier")
