#!/usr/bin/env python3
"""Sends a real illustration through the built program, and checks the rules from outside."""
import os
import subprocess
import zlib

from support import SAMPLES, contents, png_size, read_png, run, send

source = f"{SAMPLES}/volcano.png"
label = "--essential", "184,86,32,6"
sent = send(source, *label, budget=1000)
assert len(sent.file) >= 990

original, restored = read_png(source), sent.rows()
assert sent.preview_halves()[0] == restored
assert " 192 essential, error " in sent.summary, sent.summary
for y in range(86, 92):
    assert restored[y][3 * 184 : 3 * 216] == original[y][3 * 184 : 3 * 216]

# The error that it reports is the real one. The bound catches a search that has got worse.
assert sent.error_from(original) < 7, sent.summary

# The number of cores makes no difference to the file.
assert send(source, *label, budget=1000, STET_CORES="1") == sent

refusal = run("encode", source, "no.spx", "no.png", "--budget", "500", "--essential", "0,0,400,300", exit_code=1)
assert "the essential pixels need" in refusal
assert not os.path.exists("no.spx") and not os.path.exists("no.png")

# A link is the same file under another name.
os.link("preview.png", "hard.png")
os.symlink("preview.png", "soft.png")
for link in ["hard.png", "soft.png"]:
    assert "would overwrite" in run("encode", "preview.png", "no.spx", link, exit_code=1)

# A link to an output that isn't there yet is found out once the first output has been saved.
os.symlink("first.png", "second.spx")
assert "would overwrite" in run("encode", source, "second.spx", "first.png", "--budget", "50", exit_code=1)
run("decode", "second.spx", "whole.png")
assert png_size(contents("whole.png")) == (400, 300)
os.symlink("second.png", "link.png")
assert "would overwrite" in run("decode", "sent.spx", "link.png", "--preview", "second.png", exit_code=1)
assert contents("second.png") == contents("restored.png")

# An output that's sent down a pipe has nothing after it.
run("encode", source, "small.spx", "small.png", "--budget", "100")
for outputs, expected in [(["/dev/stdout", "other.png"], "small.spx"), (["other.spx", "/dev/stdout"], "small.png")]:
    piped = subprocess.check_output([os.environ["PROGRAM"], "encode", source, *outputs, "--budget", "100"])
    assert piped == contents(expected), piped[-80:]

# Vector code gives the same pixels as the plain build does in src/sketch_file.tests.
run("decode", f"{SAMPLES}/volcano.spx", "sample.png")
assert zlib.crc32(b"".join(read_png("sample.png"))) == 0x62826b34

# So it does for a file that needs version 2's extra cycles, with them and without.
for version, checksum in [(1, 0x685c70b3), (2, 0x5b7f2459)]:
    unsealed = b"SP" + bytes([version]) + contents(f"{SAMPLES}/unsettled.spx")[3:-4]
    with open("graph.spx", "wb") as file:
        file.write(unsealed + zlib.crc32(unsealed).to_bytes(4, "big"))
    run("decode", "graph.spx", "graph.png", "--force")
    assert zlib.crc32(b"".join(read_png("graph.png"))) == checksum, version
