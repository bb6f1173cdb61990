#!/usr/bin/env python3
"""Checks that files of every version give the same pixels with vector code as in src/sketch_file.tests."""
import zlib

from support import SAMPLES, contents, read_png, run


def checksum_of_pixels(path):
    run("decode", path, "restored.png", "--force")
    return zlib.crc32(b"".join(read_png("restored.png")))


assert checksum_of_pixels(f"{SAMPLES}/volcano.spx") == 0x62826b34
assert checksum_of_pixels(f"{SAMPLES}/inked.spx") == 0xdcd675e7

# This file needs version 2's extra cycles to settle, so it's tried with them and without.
for version, checksum in [(1, 0x685c70b3), (2, 0x5b7f2459)]:
    unsealed = b"SP" + bytes([version]) + contents(f"{SAMPLES}/unsettled.spx")[3:-4]
    with open("graph.spx", "wb") as file:
        file.write(unsealed + zlib.crc32(unsealed).to_bytes(4, "big"))
    assert checksum_of_pixels("graph.spx") == checksum, version
