#!/usr/bin/env python3
"""Pools a 24-megapixel slide and many small ones on real cores, and redoes the sum from their sheets."""
import math
import os
import re
import subprocess
import sys
from fractions import Fraction

sys.dont_write_bytecode = True
from practice import Slide, save_png

GRID, SCALE, DEPTH, DILUTION = "37.5", "0.32", "12.5", "999999.9"


def totals_on_sheet(stem):
    with open(f"answers/{stem}-sheet.txt", encoding="utf-8") as file:
        section = file.read().split("\nCONCENTRATION\n")[1]
    cells = int(re.search(r"^Total .* (\d+)$", section, re.M)[1])
    squares = len(re.findall(r"^( +\d+){5}$", section, re.M))
    to_judge = len(re.findall(r"\d+", re.search(r"still to judge: .*", section)[0]))
    return cells, squares, to_judge


# The first two crops are too low for a whole square, so they're refused.
rows = list(Slide(600, 400, seed=1).rows())
save_png("large.png", [row * 10 for row in rows] * 10)
for height in range(20, 400, 10):
    save_png(f"{height}.png", rows[:height])
stems = [str(height) for height in range(20, 400, 10)] + ["large"]

for order in [stems, stems[::-1]]:
    command = [os.environ["PROGRAM"], *(f"{stem}.png" for stem in order), "--out", "answers", "--pool",
               "--grid", GRID, "--scale", SCALE, "--depth", DEPTH, "--dilution", DILUTION]
    run = subprocess.run(command, capture_output=True, text=True)
    *lines, pooled = run.stdout.splitlines()
    printed = [line.split(".png: ")[0] for line in lines]
    assert run.returncode == 1 and sorted(printed) == sorted(stems[2:]), run

    cells, squares, to_judge = map(sum, zip(*map(totals_on_sheet, printed)))
    volume = squares * (Fraction(GRID) * Fraction(SCALE)) ** 2 * Fraction(DEPTH)
    figure = math.floor(cells * Fraction(DILUTION) * 10 ** 12 / volume + Fraction(1, 2))
    assert pooled == (f"Pooled from {len(printed)} pictures: {cells:,} cells in {squares:,} squares; "
                      f"at least {figure:,} cells/mL, {to_judge:,} clumps to judge"), pooled
