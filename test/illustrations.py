"""Draws the twelve illustrations of a textbook chapter, the same ones every time."""
import math
import random
import zlib

from support import header_chunk, write_chunks

WHITE, INK = (255, 255, 255), (20, 20, 30)
FILLS = [(230, 80, 70), (70, 130, 210), (250, 200, 70), (90, 180, 110), (170, 120, 200), (240, 150, 80)]


class Canvas:
    def __init__(self, width, height, color=WHITE):
        self.width, self.height = width, height
        self.rows = [bytearray(bytes(color) * width) for _ in range(height)]

    def box(self, left, top, width, height, color):
        start, end = max(left, 0), min(left + width, self.width)
        for y in range(max(top, 0), min(top + height, self.height)):
            if start < end:
                self.rows[y][3 * start : 3 * end] = bytes(color) * (end - start)

    def disk(self, x, y, radius, color):
        for down in range(-radius, radius + 1):
            half = math.isqrt(radius * radius - down * down)
            self.box(x - half, y + down, 2 * half + 1, 1, color)

    def line(self, start, end, thickness, color):
        steps = max(abs(end[0] - start[0]), abs(end[1] - start[1]), 1)
        for step in range(steps + 1):
            x, y = (a + (b - a) * step // steps for a, b in zip(start, end))
            self.box(x, y, thickness, thickness, color)

    def label(self, left, top, rng):
        """Writes a made-up word on a white card, and returns the card's rectangle."""
        self.box(left, top, 68, 11, WHITE)
        for letter in range(9):
            x, y = left + 3 + 7 * letter, top + 2
            strokes = [(x, y, 1, 7), (x + 4, y, 1, 7), (x, y, 5, 1), (x, y + 3, 5, 1), (x, y + 6, 5, 1)]
            for stroke in rng.sample(strokes, 3):
                self.box(*stroke, INK)
        return left, top, 68, 11

    def save(self, path, filters):
        """Uses each of these PNG filters in turn, for eight rows."""
        stored, above = [], bytes(3 * self.width)
        for y, row in enumerate(self.rows):
            kind = filters[y // 8 % len(filters)]
            left, corner = bytes(3) + row, bytes(3) + above
            guesses = [bytes(len(row)), left, above, map(average, left, above), map(paeth, left, above, corner)]
            stored.append(bytes([kind]) + bytes((a - b) & 255 for a, b in zip(row, guesses[kind])))
            above = row

        write_chunks(path, [header_chunk(self.width, self.height), (b"IDAT", zlib.compress(b"".join(stored)))])


def average(left, above):
    return (left + above) // 2


def paeth(left, above, corner):
    to_left, to_above, to_corner = abs(above - corner), abs(left - corner), abs(left + above - 2 * corner)
    return left if to_left <= min(to_above, to_corner) else above if to_above <= to_corner else corner


def diagram(width, height, rng):
    canvas, pen = Canvas(width, height, (245, 245, 235)), width // 400 + 1
    centers = [((2 * i + 1) * width // 6 + rng.randrange(-20, 20), (2 * j + 1) * height // 4) for j in range(2) for i in range(3)]
    for start, end in zip(centers, centers[1:]):
        canvas.line(start, end, pen, INK)
    for (x, y), fill in zip(centers, rng.sample(FILLS, 6)):
        size, is_round = rng.randrange(height // 10, height // 6), rng.random() < 0.5
        for radius, color in [(size + pen, INK), (size, fill)]:
            if is_round:
                canvas.disk(x, y, radius, color)
            else:
                canvas.box(x - radius, y - radius + size // 3, 2 * radius, 2 * radius - 2 * size // 3, color)
    return canvas


def graph(width, height, rng):
    canvas, margin, pen = Canvas(width, height), width // 12, width // 600 + 2
    for y in range(margin, height - margin, height // 7):
        canvas.box(margin, y, width - 2 * margin, 1, (215, 215, 215))
    canvas.box(margin, margin // 2, pen, height - 3 * margin // 2, INK)
    canvas.box(margin, height - margin, width - 2 * margin, pen, INK)
    for color in rng.sample(FILLS, 3):
        phase, speed = 6 * rng.random(), 3 + 8 * rng.random()
        xs = range(margin, width - margin, 4)
        points = [(x, int(height * (0.45 + 0.3 * x / width * math.sin(phase + speed * x / width)))) for x in xs]
        for start, end in zip(points, points[1:]):
            canvas.line(start, end, pen, color)
    return canvas


def drawing(width, height, rng):
    canvas = Canvas(width, height)
    for y in range(height):
        shade = 120 * y // height
        canvas.box(0, y, width, 1, (120 + shade, 170 + shade // 2, 245) if y < 0.7 * height else (shade, 60 + shade, 50))
    for fill in rng.sample(FILLS, 5):
        x, y, size = rng.randrange(width), rng.randrange(height // 4, height), rng.randrange(height // 10, height // 4)
        canvas.disk(x, y, size + 2, INK)
        for radius in range(size, 0, -1):
            light, drift = 1 - radius / size, (size - radius) // 3
            canvas.disk(x - drift, y - drift, radius, [int(0.5 * c + light * (255 - 0.5 * c)) for c in fill])
    return canvas


def clouds(width, height, rng):
    """Yields rows of noise from 0 to 1, with detail at every scale."""
    octaves = []
    for depth in range(7):
        cell = width // (3 << depth) + 1
        knots = [[rng.random() * 0.42 * 0.6**depth for _ in range(width // cell + 2)] for _ in range(height // cell + 2)]
        octaves.append((cell, [[a + (b - a) * x / cell for a, b in zip(row, row[1:]) for x in range(cell)] for row in knots]))
    for y in range(height):
        row = [0] * width
        for cell, lines in octaves:
            share = y % cell / cell
            row = [total + a + (b - a) * share for total, a, b in zip(row, lines[y // cell], lines[y // cell + 1])]
        yield row


def photograph(width, height, rng):
    canvas = Canvas(width, height)
    for y, (lands, lights) in enumerate(zip(clouds(width, height, rng), clouds(width, height, rng))):
        pixels = []
        for land, light in zip(lands, lights):
            level, grain = land + 0.5 * y / height, 8 * rng.random()
            tint = (250, 300, 380) if level < 0.62 else (260, 220, 170) if level < 0.8 else (110, 240, 100)
            pixels += [min(int(c * light + grain), 255) for c in tint]
        canvas.rows[y] = bytearray(pixels)
    return canvas


# Each picture's kind, size and budget, and how its labels are marked, if they are.
CHAPTER = [
    (diagram, 400, 300, 1000, None),
    (diagram, 800, 600, 2000, "areas"),
    (diagram, 1600, 1200, 2000, "mask"),
    (graph, 640, 480, 1000, "mask"),
    (graph, 1000, 750, 2000, None),
    (graph, 1200, 900, 1000, None),
    (drawing, 400, 300, 2000, None),
    (drawing, 1024, 768, 1000, "areas"),
    (drawing, 1400, 1050, 2000, None),
    (photograph, 600, 450, 1000, None),
    (photograph, 800, 600, 2000, None),
    (photograph, 1600, 1200, 1000, None),
]


def draw_chapter(only=None):
    """Writes the pictures in the current folder, and yields each one's name, canvas and `encode` options."""
    for seed, (kind, width, height, budget, marking) in enumerate(CHAPTER):
        rng, name = random.Random(seed), f"{kind.__name__}-{width}"
        if only and name not in only:
            continue
        canvas, options = kind(width, height, rng), ["--budget", str(budget)]
        places = [] if kind is photograph else [(width * (1 + i) // 6, height * (1 + 3 * i % 4) // 6) for i in range(4)]
        labels = [canvas.label(x, y, rng) for x, y in places]
        canvas.save(f"{name}.png", [4, 1, 4, 3] if kind is photograph else [2, 1, 2, 4])
        if marking == "areas":
            for label in labels:
                options += ["--essential", ",".join(map(str, label))]
        if marking == "mask":
            mask = Canvas(width, height)
            for label in labels:
                mask.box(*label, INK)
            mask.save(f"{name}-mask.png", [2])
            options += ["--mask", f"{name}-mask.png"]
        yield name, canvas, options
