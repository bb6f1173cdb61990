#!/usr/bin/env python3
"""Checks from outside that ink comes back exactly, and that it's cheap."""
from illustrations import draw_chapter
from support import send

WHITE, BLACK = b"\xff" * 3, bytes(3)


def ink_options(*inks):
    return [word for ink in inks for word in ("--ink", ink)]


def pixels_of(rows):
    return [bytes(row[at : at + 3]) for row in rows for at in range(0, len(row), 3)]


chapter = {name: canvas for name, canvas, _ in draw_chapter(["diagram-400", "diagram-800", "graph-1000"])}
for name, inks, budget, limit in [
    ("diagram-400", ["14141e"], 1000, 8),
    ("diagram-800", ["14141e"], 2000, 4),
    ("graph-1000", ["14141e", "d7d7d7"], 2000, 7),
    # No bytes are wasted on what's under a wide ink, such as the paper.
    ("diagram-400", ["14141e", "f5f5eb"], 1000, 4),
]:
    sent = send(f"{name}.png", *ink_options(*inks), budget=budget)
    original, restored, carriers = map(pixels_of, [chapter[name].rows, sent.rows(), sent.preview_halves()[1]])
    inked = [at for at, color in enumerate(original) if color.hex() in inks]
    assert all(restored[at] == carriers[at] == original[at] for at in inked), name
    assert f" 0 essential, {len(inked)} inked, error " in sent.summary, sent.summary
    assert sent.error_from(chapter[name].rows) < limit, (name, sent.summary)

# A sloping line is exact in 150 bytes, with no kept pixels.
rows = [bytearray(WHITE * 800) for _ in range(600)]
for x in range(100, 700):
    rows[100 + (x - 100) * 2 // 3][3 * x : 3 * x + 3] = BLACK
sent = send(rows, "--ink", "000000", budget=150)
assert sent.summary.endswith(": 0 pixels kept in 1 color, 0 essential, 600 inked, error 0.00\n")
assert sent.rows() == rows

# A tie goes to the first ink, and the error is measured against the original.
page = [WHITE * 400] * 298
assert send(page, *ink_options("fafbfe,5", "fffffa,5")).summary.endswith(" 119200 inked, error 3.74\n")
assert send(page, *ink_options("fffffa,5", "fafbfe,5")).summary.endswith(" 119200 inked, error 2.89\n")
