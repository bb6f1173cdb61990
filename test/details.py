#!/usr/bin/env python3
"""Checks that thin lines and dots come back in their own colors, while bytes are left.

These pages are traced, apart from the two at the end. lines.py has more that are searched.
"""
import random

from illustrations import Canvas
from support import gray_of, send, speckle

BLACK, RED, GREEN, BLUE = (0, 0, 0), (255, 0, 0), (0, 160, 0), (0, 0, 255)


def level(left, y, length, color):
    """A detail is its pixels, its color, and how many of them it may miss."""
    return [(x, y) for x in range(left, left + length)], color, 3


def dot(left, top, color, side=3):
    return [(left + x, top + y) for x in range(side) for y in range(side)], color, 0


def any_detail(rng, left, top, width, height):
    """Returns a dot or a line of any slope that's inside this box, in a strong color or a pale one."""
    color = tuple(rng.choices(range(rng.choice([0, 0, 0, 200]), 256), k=3))
    if rng.random() < 0.4:
        side = rng.randint(1, 5)
        return dot(left + rng.choice([0, width - side]), top + rng.choice([0, height - side]), color, side)
    length = rng.randint(5, min(width, height, 150))
    rise = rng.choice([0, 0, length, rng.randrange(length)])
    points = [(step, step * rise // length) for step in range(length)]
    is_steep = rng.random() < 0.5
    return [(left + y, top + x) if is_steep else (left + x, top + y) for x, y in points], color, 3


def check(page, details, *options, budget=None):
    """Draws the details on the page, and checks each one's own pixels in what the pupils get."""
    for points, color, _ in details:
        for x, y in points:
            page.box(x, y, 1, 1, color)

    sent = send(page.rows, *options, budget=budget)
    rows = sent.rows(1 + max(y for points, _, _ in details for _, y in points))
    for points, color, may_miss in details:
        wanted = gray_of(*color) if "--gray" in options else color
        missed = [(x, y) for x, y in points if any(abs(a - b) > 16 for a, b in zip(rows[y][3 * x : 3 * x + 3], wanted))]
        assert len(missed) <= may_miss, (page.width, page.height, color, missed[:4], options, sent.summary)


axis = level(100, 300, 600, BLACK)
key = [axis, level(400, 101, 40, RED), level(400, 151, 40, GREEN), level(400, 201, 40, BLUE)]
dots = [dot(100, 100, RED), dot(200, 200, GREEN), dot(300, 300, BLUE)]

check(Canvas(1600, 1200), key)
check(Canvas(800, 600), dots)
for options, budget in [([], None), ([], 20000), (["--gray"], None)]:
    check(Canvas(1600, 1200), [axis, level(400, 251, 20, RED)], *options, budget=budget)

for length in [50, 100, 150]:
    for budget in [None, 20000]:
        check(Canvas(1600, 1200), [level(300, 300, length, BLACK)], budget=budget)

# Fine dashes, a checkerboard and a lone pixel are traced like anything else.
dashes = [(x, 300) for x in range(50, 749) if (x - 50) % 6 < 3]
checkers = [(100 + x, 100 + y) for x in range(40) for y in range(40) if (x + y) % 2]
check(Canvas(800, 600), [(dashes, BLACK, 0), (checkers, BLUE, 0), dot(400, 500, RED, 1)])

# Up to 30 details anywhere, up to the edges of pages of any size, and beside shapes, marks and ink.
for seed in range(24):
    rng = random.Random(seed)
    width, height = (2048, 2048) if seed % 6 == 0 else (rng.randint(300, 2048), rng.randint(300, 2048))
    across, down = width // 6, height // 6
    boxes = [(x * (width - across) // 5, y * (height - down) // 5, across, down) for x in range(6) for y in range(6)]
    (left, top, _, _), *boxes = rng.sample(boxes, rng.choice([2, 4, 8, 31]))

    page, radius = Canvas(width, height, (255, 255, 255) if seed % 5 else (250, 240, 210)), min(across, down, 100) // 2 - 1
    page.disk(left + radius, top + radius, radius, (20, 20, 20))
    options = [[], ["--gray"], ["--ink", "141414"], ["--essential", f"{left},{top},{radius},{radius}"]][seed % 4]
    check(page, [any_detail(rng, *box) for box in boxes], *options, budget=4000 if len(boxes) == 30 else 2000)

# A page that can't be traced still gets its details' colors from the search.
for page, details in [(Canvas(1600, 1200), key), (Canvas(800, 600), dots)]:
    speckle(page.rows)
    check(page, details)
