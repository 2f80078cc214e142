# Notes

## Rules that must always hold
Rules 3, 4 and 5 hold apart from the limits that README.md gives.

1. Every cell is counted in exactly one square, even on a grid line, so the squares add up to the
   total. So does the size histogram.
2. A cell that's found at several scales is counted once.
3. Cells that visibly overlap are listed as a clump, as is a spot whose outline is doubtful. They're
   never counted as one cell and never dropped as background.
4. A scratch, a printed grid line, a crossing of either or the empty slide is never counted as a cell.
   A doubtful crossing may be listed as a clump.
5. A clear, round cell that lies by itself, filled or outlined, is counted once, at its true place and
   size, whatever the grid's shade and the background's.
6. A damaged picture is refused with a reason, and never gets an answer sheet.
7. The answers never overwrite a picture that's being counted, the verdict file, or another picture's
   answers from the same run.
8. The concentration comes from exactly the used squares. Each counted or judged cell in them is added
   once, and no other is.
9. A concentration is never given without "at least" while an unjudged clump reaches a used square.
   That goes for the pooled one too, whichever of its pictures the clump is in.
10. A verdict only ever counts for the clump and the picture that it names.
11. The pooled cells and squares are the sums of the totals in the sheets' CONCENTRATION sections, for
    exactly the pictures whose lines this run printed, each once.
12. The pooled line is the same in whatever order the pictures are named, unless one is a picture
    that the run itself creates.

## Other rules that a user would notice

### Pictures and backgrounds
- A color's gray is the mean of its red, green and blue. Transparency shows white, and 16-bit values
  are scaled to 8 bits.
- Background is judged by differences in gray. A cell on a stain has to stand out from the stain by
  `--contrast`, and a slide that's even to within half of that is counted as it is.
- Background has room for a circle of about 1.9 times `--max-diameter`, which the picture's edge may
  cut. Its corners and narrow arms are part of it. But an area whose edge is mostly the curves of
  cells is a packed sheet.

### Cells and clumps
- A cell that the picture's edge cuts is counted if its center is in the picture.
- A diameter is measured where the edge is half as strong as the cell's body, or as its rim.
- A rim may be up to 8% fainter than `--contrast`, since pixels blur a thin one. A filled cell that's
  under 6 pixels across has to be stronger: at 4.5 pixels, about 1.6 times `--contrast`.
- A spot is only a repeat of one that's kept, so a chain of spots, each like the next, isn't merged
  into one if its ends are apart.
- A second cell on a cell's outline may be darker, paler or only a rim. A nucleus or a pale center
  that's well off center may get its cell set aside too, though it doesn't reach the outline.
- Cells that only touch are a clump. The sheet doesn't guess how many cells a clump holds.
- A strip is something of steady width that's three times as long as it's wide. A shorter one that's
  at least three quarters of `--min-diameter` wide is a clump.

### Lines and scratches
- A straight line that's under 6 pixels wide is just a line, at any slope, however pale, and however
  near the edge it runs. Neither it nor the slide beside it is listed, as long as pale lines are at
  least 30 pixels apart. A clump doesn't run along a line, or take in the other cells on it.
- A cell with a pale line drawn over it is counted once or set aside, apart from README.md's limit on
  small cells under wide lines.
- If something other than a round cell lies against the far side of the line that a cell is on, it's
  listed as a clump, with the cell if they join.
- A bent scratch that goes a third of the way around a cell-sized circle is listed as a broken rim.
- A scratch gets no orange dots where it runs along the picture's edge or passes through a cell. A rim
  gets none, even in a clump, apart from README.md's limit on rims that are mostly hidden.

### The answers
- The grid covers the whole picture, so squares at the edges may be partial.
- The histogram's bars are the first of 1, 2, 5, 10 and so on, times a hundredth of the unit, that's
  at least a pixel wide. They run from the smallest cell to the largest.
- Clumps are numbered from the top down, and a clump's square is the one that its middle is in.
- The marked picture leaves out the count of a square that's less than twice as wide or as high as
  its label.
- Answers are named after the picture, without its folder or extension. If two pictures would share
  names, whatever their case or how their accents are typed, or an answer would replace a picture,
  nothing is counted or written.
- The marked picture, the list and the sheet are replaced one at a time, in that order. A run that's
  killed or can't save may leave a picture with some from an earlier run, and prints no line for it.
- A picture that's refused leaves any answers from an earlier run as they were.

### The concentration and the verdicts
- The concentration is worked out exactly, from the numbers that the sheet shows, and a half is rounded
  up. So a square's side is `--grid` to a hundredth of a pixel, as the squares themselves are.
- Rows, columns and clumps count from 1. A 0 for one of them makes `--squares` wrong, or the verdict
  file malformed. A block that runs upward or leftward is wrong too.
- A verdict file is UTF-8, with commas between its seven columns, and numbers that are only digits. It
  may have a byte-order mark and any kind of line break. A line of just commas or spaces is blank.
- A verdict's picture has to match in case and extension, but not in how its accents are typed. A name
  that's empty or has a folder is malformed, since it could never match.
- A verdict has to fit even if its square isn't used. It's then on the sheet, but adds nothing.
- A clump reaches nothing beyond the sheet's last row or column, even if its box leaves the picture.
