#!/usr/bin/env python3
"""Checks that a large marked area takes at most four times as long as no marks do.

It goes by the processor's time, since other scripts run beside this one.
"""
import os

from illustrations import Canvas
from support import run, write_png

BLACK = (0, 0, 0)


def seconds_for(*options):
    before = sum(os.times()[2:4])
    run("encode", "page.png", "page.spx", "preview.png", *options, "--force")
    return sum(os.times()[2:4]) - before


page = Canvas(4000, 3000)
page.disk(2000, 700, 500, BLACK)
write_png("page.png", page.rows)
bare, marked = seconds_for(), seconds_for("--essential", "0,1500,4000,1500")
assert marked <= 4 * bare, (bare, marked)
