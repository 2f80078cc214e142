#!/usr/bin/env python3
"""Compares the built program's answers with what was painted, on small slides and a large one."""
import csv
import filecmp
import math
import os
import shutil
import statistics
import subprocess
import sys
import time

sys.dont_write_bytecode = True
from practice import SQUARE, Slide, save_png


def count(name):
    """Checks that the answers add up. Returns the list of cells, and each clump's x, y and size."""
    subprocess.run([os.environ["PROGRAM"], f"{name}.png", "--out", "answers"], check=True)
    with open(f"answers/{name}-cells.csv") as file:
        cells = [{key: float(value) for key, value in row.items()} for row in csv.DictReader(file)]
    with open(f"answers/{name}-sheet.txt") as file:
        _, summary, grid, sizes, clumps, _ = [part.splitlines() for part in file.read().split("\n\n")]

    squares = {(int(row[0]), column): int(number)
               for row in map(str.split, grid[3:-1]) for column, number in enumerate(row[1:-1], 1)}
    assert summary[0] == f"Cells counted: {len(cells)}"
    assert sum(squares.values()) == int(grid[-1].split()[-1]) == len(cells)
    assert sum(int(line.split()[2]) for line in sizes[3:]) == len(cells)
    for square, number in squares.items():
        assert number == sum((cell["row"], cell["column"]) == square for cell in cells), square
    return cells, [tuple(map(float, line.split()[3:7])) for line in clumps[3:]]


def strips(far_edge):
    """The rows or columns that a cell may be given. One that only grazes a line may go either way."""
    return {(far_edge + error) // SQUARE + 1 for error in (-0.6, 0.6)}


def check_small_slide(seed, rim, pale_grid):
    """Returns the share of the lone cells that were counted."""
    slide = Slide(600, 400, seed, rim=rim, pale_grid=pale_grid)
    save_png("small.png", slide.rows())
    cells, clumps = count("small")
    counted = 0
    for x, y, radius in slide.cells:
        found = [cell for cell in cells if math.hypot(cell["x_px"] - x, cell["y_px"] - y) < 1]
        set_aside = [clump for clump in clumps if math.dist(clump[:2], (x, y)) < radius]
        if pale_grid and not found:
            # Where pale lines break up crossing scratches, the cells on those may share one clump.
            set_aside = [(u, v) for u, v, width, height in clumps
                         if 2 * abs(x - u) < width and 2 * abs(y - v) < height]
        assert len(found) + len(set_aside) == 1, (seed, x, y)
        for cell in found:
            assert abs(cell["diameter_px"] - 2 * radius) < (1 if rim == math.inf else 1.5), (seed, x, y)
            assert cell["column"] in strips(x + radius) and cell["row"] in strips(y + radius)
            counted += 1
    assert counted == len(cells), seed
    for x, y, radius in slide.clumps:
        assert any(math.dist(clump[:2], (x, y)) < radius for clump in clumps), (seed, x, y)
    return counted / len(slide.cells)


def check_large_slide(rim, pale_grid):
    """A 24-megapixel picture that's tiled from one slide has that slide's cells in each tile."""
    rows = Slide(600, 400, seed=1, rim=rim, pale_grid=pale_grid).rows()
    save_png("tile.png", rows)
    save_png("large.png", [row * 10 for row in rows] * 10)
    cells_in_tile = len(count("tile")[0])
    start = time.monotonic()
    assert len(count("large")[0]) == 100 * cells_in_tile
    print(f"24 megapixels took {time.monotonic() - start:.1f} s, with the checks")


def check_batch():
    """Pictures that share the cores get the same answers as alone, in the command line's order."""
    def run(pictures, out):
        command = [os.environ["PROGRAM"], *pictures, "--out", out]
        return subprocess.run(command, check=True, stdout=subprocess.PIPE).stdout

    kinds = ["large", "tile", "small"] + ["tile", "small"] * 5 + ["large"]
    pictures = [shutil.copy(f"{kind}.png", f"{kind}{at}.png") for at, kind in enumerate(kinds)]
    assert run(pictures, "together") == b"".join(run([picture], "alone") for picture in pictures)
    names = os.listdir("alone")
    assert sorted(names) == sorted(os.listdir("together")) and len(names) == 3 * len(pictures)
    for name in names:
        assert filecmp.cmp(f"alone/{name}", f"together/{name}", shallow=False), name


for rim, pale_grid in (math.inf, False), (math.inf, True), (3, True), (3, False):
    shares = [check_small_slide(seed, rim, pale_grid) for seed in range(1, 5)]
    assert (statistics.mean(shares) if pale_grid else min(shares)) >= 0.97, shares
    check_large_slide(rim, pale_grid)
check_batch()
