#!/usr/bin/env python3
"""Checks that a large marked area takes at most four times as long as no marks do.

It goes by the processor's time, since other scripts run beside this one.
"""
import os

from illustrations import Canvas
from support import run, write_png

BLACK = (0, 0, 0)


def seconds_for(*options):
    before = sum(os.times()[2:4])
    run("encode", "page.png", "page.spx", "preview.png", *options, "--force")
    return sum(os.times()[2:4]) - before


page = Canvas(4000, 3000)
page.disk(2000, 700, 500, BLACK)
write_png("page.png", page.rows)
bare, marked = seconds_for(), seconds_for("--essential", "0,1500,4000,1500")
assert marked <= 4 * bare, (bare, marked)

# The same goes for other shapes, for masks, and for marks over flat colors.
page = Canvas(2600, 1900)
page.disk(400, 400, 300, BLACK)
page.box(800, 200, 1800, 700, (230, 80, 70))
page.box(800, 900, 1800, 600, (70, 130, 210))
write_png("page.png", page.rows)
mask = Canvas(2600, 1900)
mask.box(900, 0, 1700, 1900, BLACK)
mask.box(0, 1500, 900, 400, BLACK)
write_png("mask.png", mask.rows)

bare = seconds_for()
strips = [word for top in range(0, 1900, 100) for word in ("--essential", f"800,{top},1750,90")]
for marks in [("--mask", "mask.png"), strips]:
    marked = seconds_for(*marks)
    assert marked <= 4 * bare, (marks[0], bare, marked)
