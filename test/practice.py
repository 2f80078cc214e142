"""Paints a practice slide whose answers are known: python3 test/practice.py slide.png

This shares nothing with the program, so that the scripts have answers of their own to compare.
"""
import math
import random
import struct
import sys
import zlib

SQUARE = 100


class Slide:
    """A stained slide under uneven light, with a printed grid, cells, clumps and scratches."""

    def __init__(self, width, height, seed, softness=1.0, tries=None, rim=math.inf, pale_grid=False):
        """Cells are drawn as outlines if their `rim` has a thickness."""
        self.rim = rim
        self.lamp, line_shade = (175, -0.5) if pale_grid else (235, 0.25)
        self.width, self.height, self.softness = width, height, softness
        self.random = random.Random(seed)
        self.light = [[1.0] * width for _ in range(height)]
        self.cells, self.clumps = [], []  # each is (x, y, radius)
        for x in range(SQUARE, width, SQUARE):
            self.stroke(x, 0, x, height, 0.8, line_shade)
        for y in range(SQUARE, height, SQUARE):
            self.stroke(0, y, width, y, 0.8, line_shade)
        for _ in range(4):
            x, y = self.random.uniform(0, width), self.random.uniform(0, height)
            angle = self.random.uniform(0, math.tau)
            self.stroke(x, y, x + 130 * math.cos(angle), y + 130 * math.sin(angle),
                        self.random.uniform(0.8, 2), 0.4)
        for _ in range(tries or width * height // 1800):
            self.place()

    def place(self):
        x = self.random.uniform(25, self.width - 25)
        y = self.random.uniform(25, self.height - 25)
        radius = min(max(self.random.gauss(9, 1.5), 5.5), 14)
        members = self.random.choices([1, 2, 3, 5], [88, 7, 3, 2])[0]
        offset = 0 if members == 1 else self.random.uniform(0.6, 0.9) * radius * max(1, members / 3)
        others = self.cells + self.clumps
        if any(math.hypot(x - u, y - v) < radius + offset + r + 5 for u, v, r in others):
            return
        turn, shade = self.random.random(), self.random.uniform(0.3, 0.5)
        for member in range(members):
            angle = math.tau * (turn + member / members)
            u, v = x + offset * math.cos(angle), y + offset * math.sin(angle)
            self.stroke(u, v, u, v, radius, shade, self.rim)
        (self.cells if members == 1 else self.clumps).append((x, y, radius + offset))

    def stroke(self, x0, y0, x1, y1, radius, shade, rim=math.inf):
        run, rise, reach = x1 - x0, y1 - y0, radius + 3 * self.softness
        for y in range(max(int(min(y0, y1) - reach), 0), min(int(max(y0, y1) + reach) + 1, self.height)):
            for x in range(max(int(min(x0, x1) - reach), 0), min(int(max(x0, x1) + reach) + 1, self.width)):
                u, v = x + 0.5 - x0, y + 0.5 - y0
                along = min(max((u * run + v * rise) / (run * run + rise * rise or 1), 0), 1)
                distance = math.hypot(u - along * run, v - along * rise)
                outer, inner = (math.erfc((distance - edge) / self.softness / math.sqrt(2)) / 2
                                for edge in (radius, radius - rim))
                self.light[y][x] *= 1 - shade * (outer - inner)

    def rows(self, noise=4):
        """Returns each row as red, green and blue bytes."""
        rows = []
        for y, lights in enumerate(self.light):
            row = bytearray()
            for x, light in enumerate(lights):
                lamp = self.lamp - 90 * ((x / self.width - 0.5) ** 2 + (y / self.height - 0.5) ** 2)
                grain = self.random.gauss(0, noise)
                row += bytes(min(max(round(lamp * light ** stain + grain), 0), 255)
                             for stain in (0.7, 1.5, 0.8))
            rows.append(bytes(row))
        return rows


def save_png(path, rows):
    def chunk(name, body):
        return struct.pack(">I", len(body)) + name + body + struct.pack(">I", zlib.crc32(name + body))

    header = struct.pack(">IIBBBBB", len(rows[0]) // 3, len(rows), 8, 2, 0, 0, 0)
    stream = zlib.compress(b"".join(b"\0" + row for row in rows), 1)
    with open(path, "wb") as file:
        file.write(b"\x89PNG\r\n\x1a\n" + chunk(b"IHDR", header) + chunk(b"IDAT", stream)
                   + chunk(b"IEND", b""))


if __name__ == "__main__":
    slide = Slide(600, 400, seed=1)
    save_png(sys.argv[1], slide.rows())
    print(f"painted {len(slide.cells)} cells and {len(slide.clumps)} clumps")
