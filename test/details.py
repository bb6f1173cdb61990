#!/usr/bin/env python3
"""Checks that thin lines and dots come back in their own colors, while bytes are left."""
from illustrations import Canvas
from support import contents, read_png, run, write_png

BLACK, RED, GREEN, BLUE = (0, 0, 0), (255, 0, 0), (0, 160, 0), (0, 0, 255)


def level(left, y, length, color):
    """A detail is its pixels, its color, and how many of them it may miss."""
    return [(x, y) for x in range(left, left + length)], color, 3


def dot(left, top, color, side=3):
    return [(left + x, top + y) for x in range(side) for y in range(side)], color, 0


def gray_of(red, green, blue):
    return [(299 * red + 587 * green + 114 * blue + 500) // 1000] * 3


def check(page, details, *options):
    for points, color, _ in details:
        for x, y in points:
            page.box(x, y, 1, 1, color)
    write_png("page.png", page.rows)
    summary = run("encode", "page.png", "page.spx", "preview.png", *options, "--force")
    run("decode", "page.spx", "out.png", "--force")
    assert contents("page.spx")[2] < 3, "only ink needs version 3"

    rows = read_png("out.png", 1 + max(y for points, _, _ in details for _, y in points))
    for points, color, may_miss in details:
        wanted = gray_of(*color) if "--gray" in options else color
        missed = [(x, y) for x, y in points if any(abs(a - b) > 16 for a, b in zip(rows[y][3 * x : 3 * x + 3], wanted))]
        assert len(missed) <= may_miss, (page.width, page.height, color, missed[:4], options, summary)


axis = level(100, 300, 600, BLACK)
check(Canvas(1600, 1200), [axis, level(400, 101, 40, RED), level(400, 151, 40, GREEN), level(400, 201, 40, BLUE)])
for options in [(), ("--budget", "20000"), ("--gray",)]:
    check(Canvas(1600, 1200), [axis, level(400, 251, 20, RED)], *options)
check(Canvas(800, 600), [dot(100, 100, RED), dot(200, 200, GREEN), dot(300, 300, BLUE)])

for length in [50, 100, 150]:
    for options in [(), ("--budget", "20000")]:
        check(Canvas(1600, 1200), [level(300, 300, length, BLACK)], *options)
