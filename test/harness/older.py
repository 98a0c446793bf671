"""A small atelier that an older version saves, for today's version to open."""
import pathlib
import shutil
import sys

from .atelier import add_reference, appoint, confirm, define_proportion, dossier, draw, enroll
from .server import call, sign_in

NAMES = ("tina", "otto", "ugo", "vera", "anna", "bruno", "carla")


def head(width):
    points = {"crown": (0, 0), "chin": (0, 100), "left": (0, 50), "right": (width, 50)}
    return {name: {"x": x, "y": y} for name, (x, y) in points.items()}


def set_up_small_atelier(*students):
    sign_in("/join", NAMES)
    appoint("tina", "otto", "ugo", "vera")
    define_proportion("head_width", ("left", "right"), ("crown", "chin"))
    for stage in ("prints", "casts"):
        add_reference("Head", stage, head(100), ["head_width"])
    for name in students:
        enroll(name)
        draw_heads(name, "prints", 100)


def draw_heads(student, stage, *widths):
    references = call(student, "GET", "/references")["items"]
    reference = next(each["id"] for each in references if each["stage"] == stage)
    for width in widths:
        draw(student, reference, head(width))


def confirm_wide_heads(student):
    confirm(student, ["head_width"], "too_large")


def faults(student, part):
    return [(fault["stage"], fault["cleared_by"]) for fault in dossier(student)[part]]


def record_or_check(folder, record, check):
    """Checks a copy of test/`folder`, or writes that folder if the script's argument is `record`."""
    saved = pathlib.Path(__file__).resolve().parents[1] / folder
    if sys.argv[1:] == ["record"]:
        record()
        shutil.copytree("data", saved, ignore=shutil.ignore_patterns("state.room"))  # only padding
    else:
        shutil.copytree(saved, "data")
        check()
