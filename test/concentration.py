#!/usr/bin/env python3
"""A teacher judges every clump of a 24-megapixel slide from its sheet, and a student does the sum."""
import csv
import math
import os
import subprocess
import sys
from fractions import Fraction

sys.dont_write_bytecode = True
from practice import Slide, save_png

GRID, SCALE, DEPTH, DILUTION = "37.5", "0.32", "12.5", "999999.9"
WHOLE_ROWS, WHOLE_COLUMNS = range(1, 107), range(2, 161)


def ending(*options):
    command = [os.environ["PROGRAM"], "large.png", "--out", "answers", "--grid", GRID, "--grid-x", "10",
               "--scale", SCALE, "--depth", DEPTH, "--dilution", DILUTION, *options]
    return subprocess.run(command, check=True, stdout=subprocess.PIPE, text=True).stdout.split("; ")[1]


def figure(cells):
    square = (Fraction(GRID) * Fraction(SCALE)) ** 2 * Fraction(DEPTH)
    exact = cells * Fraction(DILUTION) * 10 ** 12 / (len(WHOLE_ROWS) * len(WHOLE_COLUMNS) * square)
    return f"{math.floor(exact + Fraction(1, 2)):,} cells/mL"


def is_whole(row, column):
    return int(row) in WHOLE_ROWS and int(column) in WHOLE_COLUMNS


save_png("large.png", [row * 10 for row in Slide(600, 400, seed=1).rows()] * 10)
unjudged = ending()
with open("answers/large-cells.csv") as file:
    counted = sum(is_whole(cell["row"], cell["column"]) for cell in csv.DictReader(file))
assert unjudged.startswith(f"at least {figure(counted)}, "), unjudged

with open("answers/large-sheet.txt", encoding="utf-8") as file:
    clumps = [line.split()[:5] for line in file.read().split("\n\n")[4].splitlines()[3:]]
with open("verdicts.csv", "w", encoding="utf-8-sig", newline="") as file:
    writer = csv.writer(file)
    writer.writerow(["picture", "clump", "row", "column", "x", "y", "cells"])
    writer.writerows(["large.png", *clump, 100_000] for clump in clumps)
judged = sum(100_000 for _, row, column, _, _ in clumps if is_whole(row, column))
assert judged > 0 and ending("--verdicts", "verdicts.csv") == f"{figure(counted + judged)}\n"
