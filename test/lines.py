#!/usr/bin/env python3
"""Checks that a thin line comes back sharp, if the budget has room for it.

A line on a clean page is traced. Only a speckled page goes to the search.
"""
import random

from support import send, speckle


def error_of(width, height, points, color, budget, is_speckled):
    rows = [bytearray(b"\xff" * 3 * width) for _ in range(height)]
    for x, y in points:
        rows[y][3 * x : 3 * x + 3] = color
    if is_speckled:
        speckle(rows)
    return send(rows, budget=budget).printed_error()


for y_of in [lambda x: 301, lambda x: 100 + (x - 100) * 2 // 3]:
    for is_speckled in [False, True]:
        error = error_of(800, 600, [(x, y_of(x)) for x in range(100, 700)], bytes(3), 1000, is_speckled)
        assert error < 0.5, error

# On these slopes, a coarse lattice's rounds spend every spare byte, and the line is as blurred. So
# the search has to go by the bytes that were spare before them (wants_finer_lattice in src/race.stet).
searched = [(389, 556), (500, 420)]

# A tracing is sharp on any slope. The search isn't on the first and last of these, as README.md warns.
traced = [(480, 252), (389, 556), (286, 186)]

for slopes, is_speckled in [(searched, True), (traced, False)]:
    for start, end in slopes:
        points = [(100 + x, start + (end - start) * x // 600) for x in range(600)]
        error = error_of(800, 600, points, bytes(3), 1000, is_speckled)
        assert error < 1, (start, end, is_speckled, error)

# Lines of any slope and dark color, on pages of other shapes. A blurred line loses about half of
# its ink, and a sharp one no more than a few pixels' worth.
for seed in range(8):
    rng = random.Random(seed)
    width, height, length = rng.randrange(400, 700), rng.randrange(400, 700), rng.randrange(120, 200)
    left, top, rise = rng.randrange(200), rng.randrange(200, 400), rng.randrange(-length, length)
    points = [(left + step, min(top + step * rise // length, height - 1)) for step in range(length)]
    if seed % 2:
        width, height, points = height, width, [(y, x) for x, y in points]

    color = bytes(rng.randrange(128) for _ in range(3))
    for is_speckled in [False, True]:
        error = error_of(width, height, points, color, 500, is_speckled)
        pixels_lost = error**2 * 3 * width * height / sum((255 - sample) ** 2 for sample in color)
        assert pixels_lost < 5, (seed, is_speckled, pixels_lost)
