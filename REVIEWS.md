# Reviews

## 2027-01-08, at 4f8e640
I ran the built program on over 1,500 painted slides with known answers: filled, outlined, nucleated,
faint and blurred cells, pairs and heaps, grids, scratches, uneven light and borders. I also tried 6,000
small pictures with extreme options, 3,500 cut or corrupted PNGs, odd verdict files and names, links,
pipes, failed saves, and `--pool` in 30 orders. Nothing panicked, every damaged file was refused, and the
slowest 24-megapixel picture took 6 seconds. I found no fault in the concentration's sum or in `--pool`.

This paints the pictures that are named below. Run each as `tmp/main PICTURE --out tmp/answers`.

```python
from math import erfc
def paint(name, w, h, gray):
    rows = (bytes(round(gray(x + .5, y + .5)) for x in range(w)) for y in range(h))
    open(name, "wb").write(b"P5 %d %d 255\n" % (w, h) + b"".join(rows))
def disc(x, y, cx, cy, r): return (x - cx) ** 2 + (y - cy) ** 2 <= r * r
def slide(x, y): return 100 if disc(x % 50, y % 50, 25, 25, 8) and 50 < x < 550 and 50 < y < 350 else 200
def line(d): return 1 - .05 * erfc((abs(d) - 2.75) / 2 / 2 ** .5)

paint("plain.pgm", 600, 400, slide)
paint("margin.pgm", 600, 400, lambda x, y: slide(x, y) if 20 < x < 580 and 20 < y < 380 else 255)
paint("caption.pgm", 600, 400, lambda x, y: slide(x, y) if y < 370 else 255)
paint("label.pgm", 600, 400, lambda x, y: 255 if 20 < x < 140 and 10 < y < 45 else slide(x, y))
paint("pair.pgm", 100, 100, lambda x, y: 220 * .5 ** (disc(x, y, 45, 50, 25) + disc(x, y, 63, 50, 9)))
paint("cross.pgm", 100, 100, lambda x, y: 220 * line(x - 50.3) * line(y - 50.3))
paint("edge.pgm", 150, 150, lambda x, y: 100 if any(
    disc(x, y, *c, 10) for c in [(-2, 30), (40, -2), (50, 50), (98, 70), (30, 98)]) else 200)
paint("touch.pgm", 200, 100, lambda x, y: 100 if disc(x, y, 89, 50, 10) else 150 if abs(x - 100) < 2.5 else 200)
paint("nuclei.pgm", 100, 100, lambda x, y: 60 if any(disc(x, y, c, 50, 2.4) for c in (45, 54))
    else 190 if any(disc(x, y, c, 50, 6) for c in (45, 54)) else 220)
```

### Bugs, worst first
1. **A white margin, caption strip or label turns the slide into one great clump.**
   - Input: margin.pgm, caption.pgm and label.pgm. Each has plain.pgm's 60 lone cells, none of them
     within 20 pixels of the white.
   - Right: `60 cells counted`, as for plain.pgm. NOTES.md's rule 5 says that a clear cell by itself is
     counted, and README.md says that a smooth area this large is background.
   - Seen: `0 cells counted, 1 clump set aside` for the first two, and 50 cells and a clump for the third.
     With `--scale 0.5 --depth 100`, 10,000,000 cells/mL becomes `at least 0 cells/mL`.
   - No cell was counted either with margins of 8 to 50 pixels on slides of gray 180 to 230, with a round
     field of view on white, or with `--cells bright` and a gray 40 field on black. A white scale bar of
     100 by 10 pixels cost up to 7 of 60 cells.
2. **A small cell that lies over the side of a large one is silently counted with it, as one.**
   - Input: pair.pgm. Two translucent cells, 50 and 18 pixels across, have centers 18 pixels apart. The
     small one is plain to see, as it's 55 grays darker, and sticks out by 2 pixels.
   - Right: a clump. NOTES.md says that a round spot well off a cell's center is set aside with it, and
     SPEC.md that overlapping spots are flagged. README.md excuses a round pile of two when the centers are
     under half a radius apart. These are 0.72 of the large radius apart, and twice the small one.
   - Seen: `1 cell counted, 0 clumps set aside`, and the concentration has no "at least". So it was in all
     16 tries with cells of 30 and 10 pixels, 0.7 of a radius apart, and all 25 with 50 and 12, at 0.86.
3. **A crossing of faint, soft grid lines is counted as a cell.**
   - Input: cross.pgm, an empty slide. Its two translucent lines are 5.5 pixels wide, are blurred by 2,
     and each dim it by 10%.
   - Right: no cells, by rule 4, as the lines are under 6 pixels wide.
   - Seen: `1 cell counted`, 12.5 pixels across, on the crossing. It's rare: only for lines of 5 pixels or
     more that are about as strong as `--contrast`, and then at 1 or 2 crossings in 25.
4. **A verdict file's error names the wrong line, if its lines end with just a carriage return.**
   - Input: `printf 'picture,clump,row,column,x,y,cells\ra.png,1,1,1,1,1,1\r\xe9.png,1,1,1,1,1,1'`, saved
     and given to `--verdicts`, with `--scale 1 --depth 1`.
   - Right: line 3, since NOTES.md allows any kind of line break.
   - Seen: `line 1: it isn't UTF-8`. The file is rightly refused.

### For the owner to decide
These are documented, or look deliberate, but each can give a wrong answer with no warning.
- **A square on the picture's top or left edge is used by default, and counts too few.** A cell on that
  line is dropped if its center is outside. In edge.pgm, three cells belong to the only whole square, and
  the figure comes from one. README.md only advises leaving out squares on the right or bottom edge.
- **A grid line has no width.** In touch.pgm, a cell visibly runs 1.5 pixels into its square's right line,
  which is 5 wide. It stays in column 1, where a student who follows the sheet's rule would say column 2.
- **One verdict settles a whole clump, even in a square that isn't used.** Give margin.pgm's clump 60
  cells in the sheet's square, 3:4, and `--squares 2:2` prints a bare `0 cells/mL`. That square has 4 cells.
- **`--pool` adds the same field twice** if it's also named through a link, and pools a marked picture
  from an earlier run as if it were a slide.
- **Of a repeated option, only the last counts.** `--squares 1:1 --squares 2:2` uses one square, and a
  second `--verdicts` drops the first file.
- **README.md's limits are real.** The two small, pale, nucleated cells in nuclei.pgm are neither counted
  nor listed. Nor were up to 4 in 25 faint, 12-pixel cells under a 3-pixel black line. Two 20-pixel cells,
  4 apart, count as one. An empty slide with pale lines 12 pixels apart gave 576 cells.

## 2027-01-08, at 5cec938
A second look, where the review above didn't go. I painted about 2,100 busy slides with known answers, with
cells of 10 to 200 pixels and the diameter options set to suit. Then I tried fine, double and triple grids,
tangles of scratches, shading and stains, halos, grains, vacuoles, bubbles, packed sheets, cells at edges and
corners, very large `--max-diameter`, odd numbers and names, and misquoted verdicts. Nothing panicked, and the
densest 6-megapixel slide took 3 seconds. Filled cells on an even slide were very rarely wrong without warning.

Run this after the script above. Count each picture with `--scale 0.5 --depth 100`.

```python
from math import cos, exp, radians, sin
def ring(x, y, cx, cy, r): return disc(x, y, cx, cy, r) and not disc(x, y, cx, cy, r - 2)
def ruled(x, y, side): return min(x % side, y % side) < 1
def scratch(x, y, turn): return abs((x - 50) * sin(radians(turn)) - (y - 84) * cos(radians(turn))) < 1.5
def pair(x, y, r, apart, top): return 100 if any(
    ring(x, y, 50, c, r) for c in (47, 47 + apart)) else 140 if top < y < top + 3 else 200

paint("mesh.pgm", 400, 400, lambda x, y: 100 if ring(x % 100, y % 100, 47, 52, 22) or ruled(x, y, 16) else 210)
paint("large.pgm", 400, 400, lambda x, y: 100 if ring(x, y, 190, 215, 130) or ruled(x, y, 50) else 210)
paint("shade.pgm", 600, 400, lambda x, y: slide(x, y) - 12.5 * erfc((300 - x) / 20 / 2 ** .5))
paint("lamp.pgm", 600, 400, lambda x, y: slide(x, y) * (.7 + .4 * exp(-((x - 300) ** 2 + (y - 200) ** 2) / 5000)))
paint("stain.pgm", 400, 400, lambda x, y: 90 if disc(x, y, 240, 200, 8) else 170 if disc(x, y, 200, 200, 100) else 210)
paint("scratches.pgm", 100, 100, lambda x, y: 120 if scratch(x, y, 11) or scratch(x, y, 27) else 210)
paint("one.pgm", 100, 100, lambda x, y: pair(x, y, 6, 5, 43))
paint("gone.pgm", 100, 100, lambda x, y: pair(x, y, 7, 6, 38))
```

### Bugs, worst first
1. **An outlined cell on a dark grid that's finer than the cell is neither counted nor listed.**
   - Input: mesh.pgm. It has 16 lone cells, 44 pixels across with 2-pixel rims, on 1-pixel lines that are 16
     apart and no darker than the rims. Also large.pgm, with `--max-diameter 300`: one cell of 260 pixels, on
     lines 50 apart.
   - Right: 16 cells and 1 cell, as without the lines. Rule 5 says that a clear, lone cell is counted, filled
     or outlined, whatever the grid's shade. README.md only limits the spacing of pale lines.
   - Seen: `8 cells counted, 6 clumps set aside`. The cells in squares 1:1, 2:2 and 4:4 only get a scratch's
     orange dots, so `--squares 1:1,4:4` prints a bare `0 cells/mL` for 4,000,000. large.pgm gives
     `0 cells counted, 0 clumps set aside`.
   - It's worse if the lines are darker than the rims. With 56-pixel cells of gray 150, and 2-pixel lines of
     gray 80 that are 20 apart, 23 of 25 cells were lost, and no clump was listed. No filled cell was lost.
2. **Smooth shading, a lamp's bright spot or a wide stain makes one clump of the lone cells on or around it.**
   This is akin to the first bug of the review above, but needs no white and no sharp edge.
   - Input: shade.pgm is plain.pgm with its right half 25 grays darker, fading in over about 80 pixels.
     lamp.pgm is plain.pgm under a lamp that rises smoothly from gray 140 to 220 in the middle. stain.pgm has
     one cell on a smooth stain, 200 pixels across.
   - Right: 60, 60 and 1 cells, by rule 5. README.md says that a smooth spot of more than about twice
     `--max-diameter` is background.
   - Seen: 30, 4 and 0 cells, each with one clump and "at least". lamp.pgm's clump is given as 973 by 814
     pixels, in a picture of 600 by 400. Shading that faded in over 160 pixels did no harm.
3. **Two scratches that cross at a shallow angle near the picture's edge are counted as cells.**
   - Input: scratches.pgm, an empty slide. Its two scratches are 3 pixels wide, and cross at 16 degrees, 16
     pixels from the bottom.
   - Right: no cells, by rule 4 and SPEC.md. README.md only excuses a wide scratch's round end.
   - Seen: `2 cells counted, 0 clumps set aside; 8,000,000 cells/mL`. Cells were made up in 16 of 225 such
     crossings within 30 pixels of the edge, and in none of over 2,000 that were far from it.
4. **Two small, overlapping outlines on one thin line are counted as one cell, or vanish.**
   - Input: one.pgm and gone.pgm. The cells are 12 and 14 pixels across, and their centers are over 0.8 of a
     radius apart. The line is 3 pixels wide, is paler than the rims, and is far from the edge.
   - Right: a clump, by rule 3, as both are without the line. README.md only excuses a pair on a crossing or
     by the edge, or one that's under half a radius apart.
   - Seen: `1 cell counted, 0 clumps set aside` for one.pgm, and `0 cells counted, 0 clumps set aside` for
     gone.pgm. Neither has "at least".
   - With a line at random nearby, 10-pixel pairs were counted as one in a quarter to a half of the tries at
     0.6 of a radius apart, and in 2 to 6 in 100 at 0.86. It's rare from 14 pixels up, and so is vanishing.

### For the owner to decide
- **A slip in a verdict's picture name can lower a settled figure.** In README.md's example, put a space after
  `slide.png` on the last line. That line is taken to be another picture's, the line before still makes clump 3
  judged, and 35,937,500 cells/mL becomes a bare 34,375,000.
- **A 12-bit camera's picture, saved as 16 bits, gives a bare `0 cells/mL`.** plain.pgm did, with each gray
  times 16 and a maximum of 65535. Only NOTES.md says to lower `--contrast`.
- **A faint cell that's out of focus is ignored, though it's stronger than `--contrast`.** With a blur of 3,
  20-pixel cells of contrast 21 were all lost, and 3 of 16 at contrast 24.
- **A real chamber's triple lines may be listed as clumps.** Three dark lines, 3 or 4 pixels apart, gave 20
  clumps or one as large as the picture, on an empty slide. Each line is within README.md's 6 pixels, but the
  three together aren't.
- **Two PNGs in one file are counted as the first, with no warning.** Two PGMs in one file are refused.
- **A tight row of cells under 8 pixels is dropped, even with `--min-diameter 4`,** as README.md warns. Rows of
  four to ten 6-pixel cells, 0.7 of a diameter apart, were neither counted nor listed.
