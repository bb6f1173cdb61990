#!/usr/bin/env python3
"""Checks that a thin line comes back sharp, if the budget has room for it."""
from support import contents, run, write_png


def error_of(width, height, points, color, budget):
    rows = [bytearray(b"\xff" * 3 * width) for _ in range(height)]
    for x, y in points:
        rows[y][3 * x : 3 * x + 3] = color
    write_png("line.png", rows)

    summary = run("encode", "line.png", "line.spx", "preview.png", "--budget", str(budget), "--force")
    assert len(contents("line.spx")) <= budget
    return float(summary.split()[-1])


for y_of in [lambda x: 301, lambda x: 100 + (x - 100) * 2 // 3]:
    error = error_of(800, 600, [(x, y_of(x)) for x in range(100, 700)], bytes(3), 1000)
    assert error < 0.5, error
