#!/usr/bin/env python3
"""Times both commands on a chapter of twelve illustrations, and checks that no answer has changed.

To see the times, run `PROGRAM=$PWD/tmp/main test/chapter.py` after `stet build`.
"""
import os
import tempfile
import time
import zlib

from illustrations import draw_chapter
from support import contents, run

# The checksums of the file and of the preview's rows, as the plain version in src/plain makes them.
CHECKSUMS = {
    "diagram-400": (0x2229dcf8, 0x2dbf7589),
    "diagram-800": (0xc166a813, 0xef0c7191),
    "diagram-1600": (0xb23ebfa4, 0xaedd23e2),
    "graph-640": (0x1ca59524, 0xcef82b18),
    "graph-1000": (0x8528976d, 0x6271227d),
    "graph-1200": (0xd1edf7b7, 0x46e7915d),
    "drawing-400": (0x773c73f6, 0xa4d60f64),
    "drawing-1024": (0x4c70a836, 0xce60692b),
    "drawing-1400": (0x2309d375, 0x74d6e876),
    "photograph-600": (0x26994925, 0x682c5dd5),
    "photograph-800": (0xda871064, 0x8322a2f0),
    "photograph-1600": (0xb75b1334, 0xfdbd57ca),
}


def timed(*arguments):
    start = time.monotonic()
    printed = run(*arguments, "--force")
    return time.monotonic() - start, printed


with tempfile.TemporaryDirectory() as folder:
    os.chdir(folder)
    total, errors = 0, []
    for name, _, options in list(draw_chapter()):
        encoding, summary = timed("encode", f"{name}.png", "out.spx", "preview.png", *options)
        decoding, _ = timed("decode", "out.spx", "out.png", "--preview", "again.png")
        rows = zlib.decompressobj().decompress(contents("preview.png")[41:])
        assert (zlib.crc32(contents("out.spx")[:-4]), zlib.crc32(rows)) == CHECKSUMS[name], name
        assert contents("again.png") == contents("preview.png"), name
        print(f"{name:16} encode {encoding:6.3f} s, decode {decoding:5.3f} s")
        total += encoding + decoding
        errors.append(float(summary.split()[-1]))

    # The owner allows 5% over a mean error of 12.36, whatever the checksums become.
    assert sum(errors) / len(errors) <= 1.05 * 12.36, errors
    print(f"{total:.2f} s in all")
