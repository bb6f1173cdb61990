#!/usr/bin/env python3
"""Checks that thin lines and dots come back in their own colors, while bytes are left."""
from detail_checks import BLACK, BLUE, GREEN, RED, check, dot, level
from illustrations import Canvas
from support import speckle

axis = level(100, 300, 600, BLACK)
check(Canvas(1600, 1200), [axis, level(400, 101, 40, RED), level(400, 151, 40, GREEN), level(400, 201, 40, BLUE)])
for options, budget in [([], None), ([], 20000), (["--gray"], None)]:
    check(Canvas(1600, 1200), [axis, level(400, 251, 20, RED)], *options, budget=budget)
check(Canvas(800, 600), [dot(100, 100, RED), dot(200, 200, GREEN), dot(300, 300, BLUE)])

for length in [50, 100, 150]:
    for budget in [None, 20000]:
        check(Canvas(1600, 1200), [level(300, 300, length, BLACK)], budget=budget)

# A page that can't be traced still gets its details' colors from the search.
for page, details in [
    (Canvas(1600, 1200), [axis, level(400, 101, 40, RED), level(400, 151, 40, GREEN), level(400, 201, 40, BLUE)]),
    (Canvas(800, 600), [dot(100, 100, RED), dot(200, 200, GREEN), dot(300, 300, BLUE)]),
]:
    speckle(page.rows)
    check(page, details)

# Fine dashes, a checkerboard and a lone pixel are traced like anything else.
dashes = [(x, 300) for x in range(50, 749) if (x - 50) % 6 < 3]
checkers = [(100 + x, 100 + y) for x in range(40) for y in range(40) if (x + y) % 2]
check(Canvas(800, 600), [(dashes, BLACK, 0), (checkers, BLUE, 0), dot(400, 500, RED, 1)])
