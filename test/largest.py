#!/usr/bin/env python3
"""Sends the largest picture that's allowed through both commands."""
from support import contents, png_size, read_png, run, write_png

SIDE = 8192
SKY, ROCK = bytes([120, 180, 240]), bytes([140, 100, 70])

# A mountain, with a red pixel in the sky.
rows = [SKY * (SIDE // 2 - y // 2) + ROCK * (y // 2 * 2) + SKY * (SIDE // 2 - y // 2) for y in range(SIDE)]
rows[1] = rows[1][:-3] + bytes([255, 0, 0])
write_png("huge.png", rows)

summary = run("encode", "huge.png", "huge.spx", "preview.png", "--essential", "8191,1", "--rounds", "2")
assert len(contents("huge.spx")) <= 2000
assert float(summary.split()[-1]) < 4, summary

run("decode", "huge.spx", "restored.png", "--preview", "again.png")
assert contents("again.png") == contents("preview.png")
assert png_size("restored.png") == (SIDE, SIDE)
assert read_png("restored.png", 2)[1][-3:] == bytes([255, 0, 0])

write_png("wide.png", [SKY * (SIDE + 1)])
assert "over 8192 pixels" in run("encode", "wide.png", "no.spx", "no.png", exit_code=1)
