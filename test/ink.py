#!/usr/bin/env python3
"""Checks from outside that ink comes back exactly, and that it's cheap."""
import zlib

from illustrations import draw_chapter
from support import SAMPLES, contents, read_png, run, write_png

WHITE, BLACK = b"\xff" * 3, bytes(3)


def encode(name, budget, *inks):
    options = [word for ink in inks for word in ("--ink", ink)]
    summary = run("encode", f"{name}.png", "out.spx", "preview.png", "--budget", str(budget), *options, "--force")
    assert len(contents("out.spx")) <= budget
    return summary


def pixels_of(rows):
    return [bytes(row[at : at + 3]) for row in rows for at in range(0, len(row), 3)]


chapter = {name: canvas for name, canvas, _ in draw_chapter(["diagram-400", "diagram-800", "graph-1000"])}
for name, inks, budget, limit in [
    ("diagram-400", ["14141e"], 1000, 8),
    ("diagram-800", ["14141e"], 2000, 4),
    ("graph-1000", ["14141e", "d7d7d7"], 2000, 7),
    # No bytes are wasted on what's under a wide ink, such as the paper.
    ("diagram-400", ["14141e", "f5f5eb"], 1000, 4),
]:
    summary = encode(name, budget, *inks)
    run("decode", "out.spx", "out.png", "--preview", "again.png", "--force")
    assert contents("again.png") == contents("preview.png")

    original, restored = pixels_of(chapter[name].rows), pixels_of(read_png("out.png"))
    carriers = pixels_of(row[len(row) // 2 :] for row in read_png("preview.png"))
    inked = [at for at, color in enumerate(original) if color.hex() in inks]
    assert all(restored[at] == carriers[at] == original[at] for at in inked), name

    pairs = zip(b"".join(original), b"".join(restored))
    error = (sum((a - b) ** 2 for a, b in pairs) / (3 * len(original))) ** 0.5
    assert summary.endswith(f" 0 essential, {len(inked)} inked, error {error:.2f}\n"), summary
    assert error < limit, (name, error)

# A sloping line is exact in 150 bytes, with no kept pixels.
rows = [bytearray(WHITE * 800) for _ in range(600)]
for x in range(100, 700):
    rows[100 + (x - 100) * 2 // 3][3 * x : 3 * x + 3] = BLACK
write_png("line.png", rows)
assert encode("line", 150, "000000").endswith(": 0 pixels kept in 1 color, 0 essential, 600 inked, error 0.00\n")
run("decode", "out.spx", "out.png", "--force")
assert read_png("out.png") == rows

# A tie goes to the first ink, and the error is measured against the original.
write_png("page.png", [WHITE * 400] * 298)
assert encode("page", 2000, "fafbfe,5", "fffffa,5").endswith(" 119200 inked, error 3.74\n")
assert encode("page", 2000, "fffffa,5", "fafbfe,5").endswith(" 119200 inked, error 2.89\n")

# Vector code gives the same pixels as the plain build does in src/sketch_file.tests.
run("decode", f"{SAMPLES}/inked.spx", "sample.png")
assert zlib.crc32(b"".join(read_png("sample.png"))) == 0xdcd675e7
