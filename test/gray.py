#!/usr/bin/env python3
"""Checks from outside that --gray sends the gray picture, and measures its error against that."""
import zlib

from illustrations import draw_chapter
from support import SAMPLES, gray_of, header_chunk, read_png, send, write_chunks


def grayed(rows):
    return [b"".join(map(gray_of, row[0::3], row[1::3], row[2::3])) for row in rows]


def send_gray(source, budget, *options):
    sent = send(source, "--gray", *options, budget=budget)
    assert sent.preview_halves()[0] == sent.rows()
    assert all(row[0::3] == row[1::3] == row[2::3] for row in sent.rows()), source
    return sent


volcano = grayed(read_png(f"{SAMPLES}/volcano.png"))
sent = send_gray(f"{SAMPLES}/volcano.png", 1000)
assert sent.error_from(volcano) < 5, sent.summary

# It's the file that a gray copy from another program gives, so it needs no new decoder.
assert send(volcano, budget=1000) == sent

# Lettering that's nearly gray is kept crisp by a gray ink that reaches it.
[(name, canvas, _)] = draw_chapter(["diagram-400"])
sent = send_gray(f"{name}.png", 1000, "--ink", "151515,9")
sent.error_from(grayed(canvas.rows))
restored = sent.rows()
inked = [(y, at) for y, row in enumerate(canvas.rows) for at in range(0, len(row), 3) if row[at : at + 3].hex() == "14141e"]
assert inked and all(restored[y][at : at + 3].hex() == "151515" for y, at in inked)

# Transparency is blended with white first, so half-clear red is ff7f7f, and clear red is white.
for alpha, shade in [(128, 165), (0, 255)]:
    write_chunks("clear.png", [header_chunk(1, 1, layout=6), (b"IDAT", zlib.compress(bytes([0, 255, 0, 0, alpha])))])
    assert send_gray("clear.png", 17).error_from([bytes([shade] * 3)]) == 0
