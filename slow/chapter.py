#!/usr/bin/env python3
"""Times both commands on a chapter of twelve illustrations, and checks that the files haven't changed.

Run it as `PROGRAM=tmp/main slow/chapter.py`, after `stet build`.
"""
import os
import subprocess
import tempfile
import time
import zlib

from illustrations import draw_chapter

PROGRAM = os.path.abspath(os.environ["PROGRAM"])

# The checksums of the files that the program wrote before it was tuned.
CHECKSUMS = {
    "diagram-400": 0x2229dcf8,
    "diagram-800": 0x12a88995,
    "diagram-1600": 0xfcfccafc,
    "graph-640": 0x024072ad,
    "graph-1000": 0x980ef6f8,
    "graph-1200": 0x9435264f,
    "drawing-400": 0x773c73f6,
    "drawing-1024": 0x6e571fae,
    "drawing-1400": 0x29c8b796,
    "photograph-600": 0x26994925,
    "photograph-800": 0xda871064,
    "photograph-1600": 0xb75b1334,
}


def seconds_for(*arguments):
    start = time.monotonic()
    subprocess.run([PROGRAM, *arguments], check=True, stdout=subprocess.DEVNULL)
    return time.monotonic() - start


def contents(path):
    with open(path, "rb") as file:
        return file.read()


with tempfile.TemporaryDirectory() as folder:
    os.chdir(folder)
    total = 0
    for name, options in list(draw_chapter()):
        encoding = seconds_for("encode", f"{name}.png", "out.spx", "preview.png", *options)
        decoding = seconds_for("decode", "out.spx", "out.png", "--preview", "again.png")
        assert zlib.crc32(contents("out.spx")[:-4]) == CHECKSUMS[name], name
        assert contents("again.png") == contents("preview.png"), name
        print(f"{name:16} encode {encoding:6.3f} s, decode {decoding:5.3f} s")
        total += encoding + decoding

    print(f"{total:.2f} s in all")
