#!/usr/bin/env python3
"""Sends a real illustration through the built program, and checks the rules from outside."""
import os

from support import SAMPLES, contents, read_png, rows_in, run, send

source = f"{SAMPLES}/volcano.png"
label = "--essential", "184,86,32,6"
sent = send(source, *label, budget=1000)
assert len(sent.file) >= 990

original, restored = read_png(source), sent.rows()
assert sent.preview_halves()[0] == restored
assert " 192 essential, error " in sent.summary, sent.summary
for y in range(86, 92):
    assert restored[y][3 * 184 : 3 * 216] == original[y][3 * 184 : 3 * 216]

# The error that it reports is the real one. The bound catches a search that has got worse.
assert sent.error_from(original) < 7, sent.summary

# The number of cores makes no difference to the file.
assert send(source, *label, budget=1000, STET_CORES="1") == sent

refusal = run("encode", source, "no.spx", "no.png", "--budget", "500", "--essential", "0,0,400,300", exit_code=1)
assert "the essential pixels need" in refusal
assert not os.path.exists("no.spx") and not os.path.exists("no.png")

# README.md's example prints and draws what it shows.
example = send(source, *label, budget=1500)
assert f"\n    {example.summary}" in contents(f"{SAMPLES}/../README.md").decode(), example.summary
assert rows_in(example.preview) == read_png(f"{SAMPLES}/volcano-preview.png")
