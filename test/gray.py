#!/usr/bin/env python3
"""Checks from outside that --gray sends the gray picture, and measures its error against that."""
import struct
import zlib

from illustrations import draw_chapter
from support import SAMPLES, contents, read_png, run, write_chunks, write_png


def gray_of(red, green, blue):
    whole, thousandths = divmod(299 * red + 587 * green + 114 * blue, 1000)
    return bytes([whole + (thousandths >= 500)] * 3)


def grayed(rows):
    return [b"".join(map(gray_of, row[0::3], row[1::3], row[2::3])) for row in rows]


def send(source, expected, budget, *options):
    """Returns the error and the rows that the pupils get, after checking what holds of any gray file."""
    summary = run("encode", source, "out.spx", "preview.png", "--gray", "--budget", str(budget), *options, "--force")
    assert len(contents("out.spx")) <= budget

    run("decode", "out.spx", "out.png", "--preview", "again.png", "--force")
    restored = read_png("out.png")
    assert contents("again.png") == contents("preview.png")
    assert [row[: len(row) // 2] for row in read_png("preview.png")] == restored
    assert all(row[0::3] == row[1::3] == row[2::3] for row in restored), source

    pairs = list(zip(b"".join(expected), b"".join(restored)))
    error = (sum((a - b) ** 2 for a, b in pairs) / len(pairs)) ** 0.5
    assert summary.endswith(f", error {error:.2f}\n"), summary
    return error, restored


volcano = grayed(read_png(f"{SAMPLES}/volcano.png"))
error, _ = send(f"{SAMPLES}/volcano.png", volcano, 1000)
assert error < 5, error

# It's the file that a gray copy from another program gives, so it needs no new decoder.
write_png("copy.png", volcano)
run("encode", "copy.png", "copy.spx", "copy-preview.png", "--budget", "1000")
assert contents("copy.spx") == contents("out.spx") and contents("copy-preview.png") == contents("preview.png")

# Lettering that's nearly gray is kept crisp by a gray ink that reaches it.
[(name, canvas, _)] = draw_chapter(["diagram-400"])
_, restored = send(f"{name}.png", grayed(canvas.rows), 1000, "--ink", "151515,9")
inked = [(y, at) for y, row in enumerate(canvas.rows) for at in range(0, len(row), 3) if row[at : at + 3].hex() == "14141e"]
assert inked and all(restored[y][at : at + 3].hex() == "151515" for y, at in inked)

# Transparency is blended with white first, so half-clear red is ff7f7f, and clear red is white.
for alpha, shade in [(128, 165), (0, 255)]:
    header = struct.pack(">IIBBBBB", 1, 1, 8, 6, 0, 0, 0)
    write_chunks("clear.png", [(b"IHDR", header), (b"IDAT", zlib.compress(bytes([0, 255, 0, 0, alpha])))])
    assert send("clear.png", [bytes([shade] * 3)], 17)[0] == 0
