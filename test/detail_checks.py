"""Draws lines and dots on a page, and checks each one's own pixels in what the pupils get."""
from support import gray_of, send

BLACK, RED, GREEN, BLUE = (0, 0, 0), (255, 0, 0), (0, 160, 0), (0, 0, 255)


def level(left, y, length, color):
    """A detail is its pixels, its color, and how many of them it may miss."""
    return [(x, y) for x in range(left, left + length)], color, 3


def dot(left, top, color, side=3):
    return [(left + x, top + y) for x in range(side) for y in range(side)], color, 0


def check(page, details, *options, budget=None):
    for points, color, _ in details:
        for x, y in points:
            page.box(x, y, 1, 1, color)

    sent = send(page.rows, *options, budget=budget)
    rows = sent.rows(1 + max(y for points, _, _ in details for _, y in points))
    for points, color, may_miss in details:
        wanted = gray_of(*color) if "--gray" in options else color
        missed = [(x, y) for x, y in points if any(abs(a - b) > 16 for a, b in zip(rows[y][3 * x : 3 * x + 3], wanted))]
        assert len(missed) <= may_miss, (page.width, page.height, color, missed[:4], options, sent.summary)
