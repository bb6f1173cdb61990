#!/usr/bin/env python3
"""Sends the largest picture that's allowed through both commands."""
from support import png_size, run, send, write_png

SIDE = 8192
SKY, ROCK = bytes([120, 180, 240]), bytes([140, 100, 70])

# A mountain, with a red pixel in the sky.
rows = [SKY * (SIDE // 2 - y // 2) + ROCK * (y // 2 * 2) + SKY * (SIDE // 2 - y // 2) for y in range(SIDE)]
rows[1] = rows[1][:-3] + bytes([255, 0, 0])
write_png("huge.png", rows)

sent = send("huge.png", "--essential", "8191,1", "--rounds", "2")
assert sent.printed_error() < 4, sent.summary
assert png_size(sent.restored) == (SIDE, SIDE)
assert sent.rows(2)[1][-3:] == bytes([255, 0, 0])

# The whole mountain is ink, and so is the red pixel.
sent = send("huge.png", "--ink", "8c6446", "--ink", "ff0000")
inked = sum(y // 2 * 2 for y in range(SIDE)) + 1
assert sent.summary.endswith(f" 0 pixels kept in 1 color, 0 essential, {inked} inked, error 0.00\n"), sent.summary
assert sent.rows(20) == rows[:20]

# In gray, the sky is a9a9a9.
sent = send("huge.png", "--gray", "--rounds", "2")
assert sent.printed_error() < 4, sent.summary
top = sent.rows(20)
assert all(row[0::3] == row[1::3] == row[2::3] for row in top) and top[0][:3].hex() == "a9a9a9"

write_png("wide.png", [SKY * (SIDE + 1)])
assert "over 8192 pixels" in run("encode", "wide.png", "no.spx", "no.png", exit_code=1)
