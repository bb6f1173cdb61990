"""Helpers for the scripts, which share no code with the program."""
import os
import struct
import subprocess
import zlib
from typing import NamedTuple

SAMPLES = os.path.join(os.path.dirname(os.path.abspath(__file__)), "..", "samples")


def run(*arguments, exit_code=0, **environment):
    """Runs the built program, and returns what it printed."""
    done = subprocess.run(
        [os.environ["PROGRAM"], *arguments],
        capture_output=True,
        text=True,
        env={**os.environ, **environment},
    )
    assert done.returncode == exit_code, (arguments, done.returncode, done.stderr)
    return done.stdout + done.stderr


def contents(path):
    with open(path, "rb") as file:
        return file.read()


def write_chunks(path, chunks):
    with open(path, "wb") as file:
        file.write(b"\x89PNG\r\n\x1a\n")
        for name, body in [*chunks, (b"IEND", b"")]:
            file.write(struct.pack(">I", len(body)) + name + body + struct.pack(">I", zlib.crc32(name + body)))


def header_chunk(width, height, depth=8, layout=2, is_interlaced=0):
    return b"IHDR", struct.pack(">IIBBBBB", width, height, depth, layout, 0, 0, is_interlaced)


def write_png(path, rows):
    stored = b"".join(b"\0" + row for row in rows)
    write_chunks(path, [header_chunk(len(rows[0]) // 3, len(rows)), (b"IDAT", zlib.compress(stored, 1))])


def speckle(rows):
    """Gives a corner of a white page more shades than a palette can hold, so that it can't be traced."""
    for i in range(7**3):
        y, x = -1 - i // 19, i % 19
        rows[y][3 * x : 3 * x + 3] = bytes([255 - i % 7, 255 - i // 7 % 7, 255 - i // 49])


def png_size(png):
    return struct.unpack(">II", png[16:24])


def rows_in(png, row_count=None):
    """Returns the first rows of an RGB picture that has one IDAT chunk, and filters 0 and 2."""
    width, height = png_size(png)
    size = 1 + 3 * width
    filtered = zlib.decompressobj().decompress(png[41:], size * (row_count or height))
    blank = bytes(size - 1)
    rows, above = [], blank
    for at in range(0, len(filtered), size):
        row = filtered[at + 1 : at + size]
        assert filtered[at] in (0, 2)
        if filtered[at] == 2:
            row = above if row == blank else bytes((a + b) % 256 for a, b in zip(row, above))
        rows.append(row)
        above = row
    return rows


def read_png(path):
    return rows_in(contents(path))


def gray_of(red, green, blue):
    whole, thousandths = divmod(299 * red + 587 * green + 114 * blue, 1000)
    return bytes([whole + (thousandths >= 500)] * 3)


class Sent(NamedTuple):
    """What `encode` printed and wrote, and the PNG that `decode` made of its file."""

    summary: str
    file: bytes
    preview: bytes
    restored: bytes

    def printed_error(self):
        return float(self.summary.split()[-1])

    def rows(self, row_count=None):
        return rows_in(self.restored, row_count)

    def preview_halves(self):
        rows = rows_in(self.preview)
        return [row[: len(row) // 2] for row in rows], [row[len(row) // 2 :] for row in rows]

    def error_from(self, original):
        """Works out the error from these rows, and checks that it's the one that was printed."""
        wanted, shown = b"".join(original), b"".join(self.rows())
        error = (sum((a - b) ** 2 for a, b in zip(wanted, shown)) / len(wanted)) ** 0.5
        assert self.summary.endswith(f", error {error:.2f}\n"), (self.summary, error)
        return error


def send(source, *options, budget=None, **environment):
    """Sends a PNG, or a list of rows, through both commands, and checks what holds of any file."""
    if not isinstance(source, str):
        write_png("page.png", source)
        source = "page.png"
    if budget is not None:
        options += "--budget", str(budget)

    summary = run("encode", source, "sent.spx", "preview.png", *options, "--force", **environment)
    run("decode", "sent.spx", "restored.png", "--preview", "again.png", "--force")
    sent = Sent(summary, contents("sent.spx"), contents("preview.png"), contents("restored.png"))
    assert len(sent.file) <= (budget or 2000), summary
    assert contents("again.png") == sent.preview, options
    assert sent.file[2] < 3 or "--ink" in options, "only ink needs version 3"
    return sent
