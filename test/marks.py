#!/usr/bin/env python3
"""Checks that marking blank paper draws nothing on the rest of it."""
import random

from illustrations import Canvas
from support import send, write_png

BLACK = (0, 0, 0)


def page_with(bars):
    page = Canvas(800, 600)
    for bar in bars:
        page.box(*bar, BLACK)
    return page


def check_paper(page, bars, budget, *marks):
    """Returns the error, after checking the paper that's over 20 pixels from any bar."""
    sent = send(page.rows, *marks, budget=budget)
    far = page_with((left - 20, top - 20, width + 40, height + 40) for left, top, width, height in bars)
    for y, (row, is_far) in enumerate(zip(sent.rows(), far.rows)):
        assert all(sample >= 247 for sample, counts in zip(row, is_far) if counts), (bars, marks, y)
    return sent.printed_error()


def area_option(area):
    return "--essential", ",".join(map(str, area))


for bars, area, budget, limit in [
    ([(600, top, 200, 20) for top in range(0, 600, 40)], (0, 100, 300, 400), 1000, 26),
    ([(50, top, 250, 10) for top in range(120, 520, 40)], (300, 100, 400, 400), 2000, 14),
]:
    write_png("mask.png", page_with([area]).rows)
    for marks in [area_option(area), ("--mask", "mask.png")]:
        error = check_paper(page_with(bars), bars, budget, *marks)
        assert error < limit, (marks, error)

# Bars anywhere, and a blank area that they touch, on any side and up to any edge. The bars have more
# shades than a palette can hold, so that no file is exact.
for seed in range(6):
    rng = random.Random(seed)
    edge, depth, thickness = rng.randrange(150, 300), rng.randrange(100, 300), rng.randrange(8, 16)
    top, bottom = rng.choice([0, 60]), rng.choice([540, 600])
    boxes = [(40, y, edge - 40, thickness) for y in range(rng.randrange(80, 120), 500, 50)]
    boxes.append((edge, top, depth, bottom - top))
    if seed % 2:
        boxes = [(600 - x - width, y, width, height) for x, y, width, height in boxes]
    if seed % 3 == 0:
        boxes = [(y, x, height, width) for x, y, width, height in boxes]

    *bars, area = boxes
    page = page_with(bars)
    for left, top, width, height in bars:
        for _ in range(100):
            page.box(left + rng.randrange(width), top + rng.randrange(height), 1, 1, rng.choices(range(8), k=3))
    check_paper(page, bars, 1000, *area_option(area))
