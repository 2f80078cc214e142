# Reviews

## 2027-01-08, at 4f8e640
I ran the built program on over 1,500 painted slides with known answers: filled, outlined, nucleated,
faint and blurred cells, pairs and heaps, grids, scratches, uneven light and borders. I also tried 6,000
small pictures with extreme options, 3,500 cut or corrupted PNGs, odd verdict files and names, links,
pipes, failed saves, and `--pool` in 30 orders. Nothing panicked, every damaged file was refused, and the
slowest 24-megapixel picture took 6 seconds. I found no fault in the concentration's sum or in `--pool`.

This paints the pictures that are named below. Run each as `tmp/main PICTURE --out tmp/answers`.

```python
from math import erfc
def paint(name, w, h, gray):
    rows = (bytes(round(gray(x + .5, y + .5)) for x in range(w)) for y in range(h))
    open(name, "wb").write(b"P5 %d %d 255\n" % (w, h) + b"".join(rows))
def disc(x, y, cx, cy, r): return (x - cx) ** 2 + (y - cy) ** 2 <= r * r
def slide(x, y): return 100 if disc(x % 50, y % 50, 25, 25, 8) and 50 < x < 550 and 50 < y < 350 else 200
def line(d): return 1 - .05 * erfc((abs(d) - 2.75) / 2 / 2 ** .5)

paint("plain.pgm", 600, 400, slide)
paint("margin.pgm", 600, 400, lambda x, y: slide(x, y) if 20 < x < 580 and 20 < y < 380 else 255)
paint("caption.pgm", 600, 400, lambda x, y: slide(x, y) if y < 370 else 255)
paint("label.pgm", 600, 400, lambda x, y: 255 if 20 < x < 140 and 10 < y < 45 else slide(x, y))
paint("pair.pgm", 100, 100, lambda x, y: 220 * .5 ** (disc(x, y, 45, 50, 25) + disc(x, y, 63, 50, 9)))
paint("cross.pgm", 100, 100, lambda x, y: 220 * line(x - 50.3) * line(y - 50.3))
paint("edge.pgm", 150, 150, lambda x, y: 100 if any(
    disc(x, y, *c, 10) for c in [(-2, 30), (40, -2), (50, 50), (98, 70), (30, 98)]) else 200)
paint("touch.pgm", 200, 100, lambda x, y: 100 if disc(x, y, 89, 50, 10) else 150 if abs(x - 100) < 2.5 else 200)
paint("nuclei.pgm", 100, 100, lambda x, y: 60 if any(disc(x, y, c, 50, 2.4) for c in (45, 54))
    else 190 if any(disc(x, y, c, 50, 6) for c in (45, 54)) else 220)
```

### Bugs, worst first
1. **A white margin, caption strip or label turns the slide into one great clump.**
   - Input: margin.pgm, caption.pgm and label.pgm. Each has plain.pgm's 60 lone cells, none of them
     within 20 pixels of the white.
   - Right: `60 cells counted`, as for plain.pgm. NOTES.md's rule 5 says that a clear cell by itself is
     counted, and README.md says that a smooth area this large is background.
   - Seen: `0 cells counted, 1 clump set aside` for the first two, and 50 cells and a clump for the third.
     With `--scale 0.5 --depth 100`, 10,000,000 cells/mL becomes `at least 0 cells/mL`.
   - No cell was counted either with margins of 8 to 50 pixels on slides of gray 180 to 230, with a round
     field of view on white, or with `--cells bright` and a gray 40 field on black. A white scale bar of
     100 by 10 pixels cost up to 7 of 60 cells.
2. **A small cell that lies over the side of a large one is silently counted with it, as one.**
   - Input: pair.pgm. Two translucent cells, 50 and 18 pixels across, have centers 18 pixels apart. The
     small one is plain to see, as it's 55 grays darker, and sticks out by 2 pixels.
   - Right: a clump. NOTES.md says that a round spot well off a cell's center is set aside with it, and
     SPEC.md that overlapping spots are flagged. README.md excuses a round pile of two when the centers are
     under half a radius apart. These are 0.72 of the large radius apart, and twice the small one.
   - Seen: `1 cell counted, 0 clumps set aside`, and the concentration has no "at least". So it was in all
     16 tries with cells of 30 and 10 pixels, 0.7 of a radius apart, and all 25 with 50 and 12, at 0.86.
3. **A crossing of faint, soft grid lines is counted as a cell.**
   - Input: cross.pgm, an empty slide. Its two translucent lines are 5.5 pixels wide, are blurred by 2,
     and each dim it by 10%.
   - Right: no cells, by rule 4, as the lines are under 6 pixels wide.
   - Seen: `1 cell counted`, 12.5 pixels across, on the crossing. It's rare: only for lines of 5 pixels or
     more that are about as strong as `--contrast`, and then at 1 or 2 crossings in 25.
4. **A verdict file's error names the wrong line, if its lines end with just a carriage return.**
   - Input: `printf 'picture,clump,row,column,x,y,cells\ra.png,1,1,1,1,1,1\r\xe9.png,1,1,1,1,1,1'`, saved
     and given to `--verdicts`, with `--scale 1 --depth 1`.
   - Right: line 3, since NOTES.md allows any kind of line break.
   - Seen: `line 1: it isn't UTF-8`. The file is rightly refused.

### For the owner to decide
These are documented, or look deliberate, but each can give a wrong answer with no warning.
- **A square on the picture's top or left edge is used by default, and counts too few.** A cell on that
  line is dropped if its center is outside. In edge.pgm, three cells belong to the only whole square, and
  the figure comes from one. README.md only advises leaving out squares on the right or bottom edge.
- **A grid line has no width.** In touch.pgm, a cell visibly runs 1.5 pixels into its square's right line,
  which is 5 wide. It stays in column 1, where a student who follows the sheet's rule would say column 2.
- **One verdict settles a whole clump, even in a square that isn't used.** Give margin.pgm's clump 60
  cells in the sheet's square, 3:4, and `--squares 2:2` prints a bare `0 cells/mL`. That square has 4 cells.
- **`--pool` adds the same field twice** if it's also named through a link, and pools a marked picture
  from an earlier run as if it were a slide.
- **Of a repeated option, only the last counts.** `--squares 1:1 --squares 2:2` uses one square, and a
  second `--verdicts` drops the first file.
- **README.md's limits are real.** The two small, pale, nucleated cells in nuclei.pgm are neither counted
  nor listed. Nor were up to 4 in 25 faint, 12-pixel cells under a 3-pixel black line. Two 20-pixel cells,
  4 apart, count as one. An empty slide with pale lines 12 pixels apart gave 576 cells.
