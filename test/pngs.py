#!/usr/bin/env python3
"""Checks that essential pixels have their exact colors, from every kind of PNG.

Each file is made from known pixels, as the PNG standard says, so it shares no slip with the reader.
"""
import os
import random
import struct
import zlib
from fractions import Fraction

from illustrations import average, paeth
from support import SAMPLES, header_chunk, read_png, run, send, write_chunks, write_png

GRAY, RGB, INDEXED, GRAY_ALPHA, RGB_ALPHA = 0, 2, 3, 4, 6
CHANNELS = {GRAY: 1, RGB: 3, INDEXED: 1, GRAY_ALPHA: 2, RGB_ALPHA: 4}
DEPTHS = {GRAY: [1, 2, 4, 8, 16], RGB: [8, 16], INDEXED: [1, 2, 4, 8], GRAY_ALPHA: [8, 16], RGB_ALPHA: [8, 16]}
ADAM7 = [(0, 0, 8, 8), (4, 0, 8, 8), (0, 4, 4, 8), (2, 0, 4, 4), (0, 2, 2, 4), (1, 0, 2, 2), (0, 1, 1, 2)]


def on_white(samples, opacity, full):
    share = Fraction(opacity, full)
    return bytes(int(255 * (Fraction(sample, full) * share + 1 - share) + Fraction(1, 2)) for sample in samples)


def filtered(pixels, depth, rng):
    """Returns one pass's rows as they're stored, each with a filter that's chosen by chance."""
    stored, above = b"", None
    for line in filter(None, pixels):
        bits = "".join(format(sample, f"0{depth}b") for pixel in line for sample in pixel)
        bits += "1" * (-len(bits) % 8)
        row = int(bits, 2).to_bytes(len(bits) // 8, "big")
        above = above or bytes(len(row))
        margin, kind = bytes((len(line[0]) * depth + 7) // 8), rng.randrange(5)
        left, corner = margin + row, margin + above
        guesses = [bytes(len(row)), left, above, map(average, left, above), map(paeth, left, above, corner)]
        stored += bytes([kind]) + bytes((a - b) & 255 for a, b in zip(row, guesses[kind]))
        above = row
    return stored


def write_any_png(path, layout, depth, rng):
    """Returns the rows that the picture shows on a white page."""
    width, height, full = rng.randrange(1, 20), rng.randrange(1, 12), 2**depth - 1
    draw = lambda: [rng.choice([0, full, rng.randint(0, full)]) for _ in range(CHANNELS[layout])]
    pixels = [[draw() for _ in range(width)] for _ in range(height)]

    extra, clear = [(b"gAMA", struct.pack(">I", 45455))], None
    if layout == INDEXED:
        palette = [rng.randbytes(3) for _ in range(full + 1)]
        opacities = rng.randbytes(rng.choice([0, 1, 2, rng.randint(0, full + 1)]))
        extra += [(b"PLTE", b"".join(palette))] + [(b"tRNS", opacities)] * bool(opacities)
    elif layout in (GRAY, RGB) and rng.random() < 0.5:
        clear, unused_bits = pixels[0][0], rng.choice([0, 0xFFFF - full])
        extra.append((b"tRNS", b"".join(struct.pack(">H", sample | unused_bits) for sample in clear)))

    def color(pixel):
        if layout == INDEXED:
            return on_white(palette[pixel[0]], opacities.ljust(256, b"\xff")[pixel[0]], 255)
        opacity = pixel[-1] if layout in (GRAY_ALPHA, RGB_ALPHA) else 0 if pixel == clear else full
        return on_white(pixel[:3] if layout in (RGB, RGB_ALPHA) else pixel[:1] * 3, opacity, full)

    is_interlaced = rng.randrange(2)
    passes = ADAM7 if is_interlaced else [(0, 0, 1, 1)]
    compressed = zlib.compress(
        b"".join(filtered([line[x::across] for line in pixels[y::down]], depth, rng) for x, y, across, down in passes)
    )
    header, cut = header_chunk(width, height, depth, layout, is_interlaced), rng.randrange(len(compressed))
    write_chunks(path, [header, *extra, (b"IDAT", compressed[:cut]), (b"IDAT", compressed[cut:])])
    return [b"".join(map(color, line)) for line in pixels]


for layout, depths in DEPTHS.items():
    for depth in depths:
        for seed in range(16):
            rows = write_any_png("any.png", layout, depth, random.Random(seed))
            everything = f"0,0,{len(rows[0]) // 3},{len(rows)}"
            assert send("any.png", "--essential", everything).rows() == rows, (layout, depth, seed)

# White paint on a clear layer marks nothing, since it doesn't show on a white page.
write_png("gray.png", [bytes([9] * 6)])
header = header_chunk(2, 1, layout=RGB_ALPHA)
write_chunks("layer.png", [header, (b"IDAT", zlib.compress(bytes([0, 255, 255, 255, 255, 0, 0, 0, 0])))])
refusal = run("encode", "gray.png", "no.spx", "no.png", "--mask", "layer.png", exit_code=1)
assert all(word in refusal for word in ["layer.png", "white", "clear"]), refusal
assert not os.path.exists("no.spx") and not os.path.exists("no.png")

# Spare bytes after the compressed pixels change no output, in a picture or in a mask.
volcano = read_png(f"{SAMPLES}/volcano.png")
mask = [b"\xff" * 1200] * 299 + [bytes(30) + b"\xff" * 1170]
header, outputs = header_chunk(400, 300), set()
for within, further in [(b"", []), (bytes(4), []), (b"", [(b"IDAT", bytes(4))])]:
    for path, rows in [("spare.png", volcano), ("mask.png", mask)]:
        compressed = zlib.compress(b"".join(b"\0" + row for row in rows))
        write_chunks(path, [header, (b"IDAT", compressed + within), *further])
    outputs.add(send("spare.png", "--mask", "mask.png", budget=200))
assert len(outputs) == 1
