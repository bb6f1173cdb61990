#!/usr/bin/env python3
"""Checks lines and dots of any place and color, on pages of any size up to 2048 x 2048."""
import random

from detail_checks import check, dot
from illustrations import Canvas


def any_detail(rng, left, top, width, height):
    """Returns a dot or a line of any slope that's inside this box, in a strong color or a pale one."""
    color = tuple(rng.choices(range(rng.choice([0, 0, 0, 200]), 256), k=3))
    if rng.random() < 0.4:
        side = rng.randint(1, 5)
        return dot(left + rng.choice([0, width - side]), top + rng.choice([0, height - side]), color, side)
    length = rng.randint(5, min(width, height, 150))
    rise = rng.choice([0, 0, length, rng.randrange(length)])
    points = [(step, step * rise // length) for step in range(length)]
    is_steep = rng.random() < 0.5
    return [(left + y, top + x) if is_steep else (left + x, top + y) for x, y in points], color, 3


# Up to 30 details anywhere, up to the edges of pages of any size, and beside shapes, marks and ink.
for seed in range(24):
    rng = random.Random(seed)
    width, height = (2048, 2048) if seed % 6 == 0 else (rng.randint(300, 2048), rng.randint(300, 2048))
    across, down = width // 6, height // 6
    boxes = [(x * (width - across) // 5, y * (height - down) // 5, across, down) for x in range(6) for y in range(6)]
    (left, top, _, _), *boxes = rng.sample(boxes, rng.choice([2, 4, 8, 31]))

    page, radius = Canvas(width, height, (255, 255, 255) if seed % 5 else (250, 240, 210)), min(across, down, 100) // 2 - 1
    page.disk(left + radius, top + radius, radius, (20, 20, 20))
    options = [[], ["--gray"], ["--ink", "141414"], ["--essential", f"{left},{top},{radius},{radius}"]][seed % 4]
    check(page, [any_detail(rng, *box) for box in boxes], *options, budget=4000 if len(boxes) == 30 else 2000)
