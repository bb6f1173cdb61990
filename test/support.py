"""Helpers for the scripts, which share no code with the program."""
import os
import struct
import subprocess
import zlib

SAMPLES = os.path.join(os.path.dirname(os.path.abspath(__file__)), "..", "samples")


def run(*arguments, exit_code=0, **environment):
    """Runs the built program, and returns what it printed."""
    done = subprocess.run(
        [os.environ["PROGRAM"], *arguments],
        capture_output=True,
        text=True,
        env={**os.environ, **environment},
    )
    assert done.returncode == exit_code, (arguments, done.returncode, done.stderr)
    return done.stdout + done.stderr


def contents(path):
    with open(path, "rb") as file:
        return file.read()


def write_chunks(path, chunks):
    with open(path, "wb") as file:
        file.write(b"\x89PNG\r\n\x1a\n")
        for name, body in [*chunks, (b"IEND", b"")]:
            file.write(struct.pack(">I", len(body)) + name + body + struct.pack(">I", zlib.crc32(name + body)))


def write_png(path, rows):
    header = struct.pack(">IIBBBBB", len(rows[0]) // 3, len(rows), 8, 2, 0, 0, 0)
    write_chunks(path, [(b"IHDR", header), (b"IDAT", zlib.compress(b"".join(b"\0" + row for row in rows), 1))])


def speckle(rows):
    """Gives a corner of a white page more shades than a palette can hold, so that it can't be traced."""
    for i in range(7**3):
        y, x = -1 - i // 19, i % 19
        rows[y][3 * x : 3 * x + 3] = bytes([255 - i % 7, 255 - i // 7 % 7, 255 - i // 49])


def png_size(path):
    return struct.unpack(">II", contents(path)[16:24])


def read_png(path, row_count=None):
    """Returns the first rows of an RGB picture that has one IDAT chunk, and filters 0 and 2."""
    width, height = png_size(path)
    size = 1 + 3 * width
    filtered = zlib.decompressobj().decompress(contents(path)[41:], size * (row_count or height))
    rows, above = [], bytes(size - 1)
    for at in range(0, len(filtered), size):
        row = filtered[at + 1 : at + size]
        assert filtered[at] in (0, 2)
        if filtered[at] == 2:
            row = bytes((a + b) % 256 for a, b in zip(row, above))
        rows.append(row)
        above = row
    return rows
