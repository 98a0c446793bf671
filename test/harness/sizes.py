"""The service's limits, and figures of any size up to them."""
from .atelier import appoint, define_proportion, enroll
from .server import sign_in

LANDMARKS, PROPORTIONS, DRAWINGS, FAULTS, CRITIQUES = 200, 50, 2000, 1000, 2000
EXERCISES, CHOICES = 20, 50
LONGEST_TITLE, LONGEST_REMARK = "t" * 200, "r" * 4000
RIGHT, WIDE, NARROW = 500_000, 600_000, 400_000


def long_name(number):
    return f"{number:040}"


def figure(width, serial=0, landmarks=LANDMARKS, proportions=PROPORTIONS):
    """Each proportion spans a pair of landmarks. `serial` moves the others, to make a new sheet."""
    points = [(side * width, row * 10_000) for row in range(proportions) for side in (-1, 1)]
    points += [(0, -1_000_000), (0, 1_000_000)]
    points += [(serial * 400 + 0.123456, -row * 5_000) for row in range(landmarks - len(points))]
    return {long_name(i): {"x": x, "y": y} for i, (x, y) in enumerate(points)}


def set_up_large_atelier(*students, proportions=PROPORTIONS):
    """Admits Tina, Otto and the students. Defines a figure's proportions, and returns their names."""
    sign_in("/join", ("tina", "otto") + students)
    appoint("tina", "otto")
    enroll(*students)
    height = (long_name(2 * proportions), long_name(2 * proportions + 1))
    for i in range(proportions):
        define_proportion(long_name(i), (long_name(2 * i), long_name(2 * i + 1)), height)
    return [long_name(i) for i in range(proportions)]
