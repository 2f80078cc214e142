# cellcount

Counts and sizes the round cells in microscope pictures, and writes an answer sheet for each.
Scratches are rejected, and doubtful clumps are listed separately, for a person to judge. It can also
give the concentration, in cells per millilitre, for each picture and for all of them together.

    stet build -o tmp/cellcount
    python3 test/practice.py tmp/slide.png        # paints a practice slide
    tmp/cellcount tmp/slide.png --out tmp/answers --grid 100 --scale 0.4

That prints `slide.png: 70 cells counted, 7 clumps set aside`, and saves three files:

| File | What's in it |
|-|-|
| slide-sheet.txt | The total, each square's count, the size histogram, the clumps, any concentration and the settings |
| slide-marked.png | The picture in gray. Cells have green rings, clumps have numbered red boxes, scratches have orange dots, and the grid and its counts are blue |
| slide-cells.csv | Each cell's center, diameter, row and column |

A cell may be filled, or drawn as an outline: a closed, round rim that's at least 2 pixels thick and
stands out by `--contrast`, with a blank or faintly shaded inside. Its diameter is that of the rim's
outer edge. A thinner rim is counted if it still stands out, which at 1 pixel takes one and a half
times `--contrast`, and is ignored otherwise. A rim with a break of more than 2 or 3 pixels is set
aside as a clump, but if less than about a third of it is there, it's ignored as a scratch.

Name as many pictures as you like: PNG, or binary PGM or PPM. A square counts the cells that touch
its top or left line, and not those that touch its bottom or right line, as in a counting chamber.
A cell that touches both lines at a crossing goes to the square below and to the right, even if it
doesn't reach that square.

The grid isn't found in the picture, so give its spacing and one of its crossings.
The slide's own grid may be darker or paler than the slide, and may run along the picture's edge. Dark
lines that are up to 2 pixels wide may be as little as 16 apart, even if the cells are wider than that.

A smooth area that's over about twice `--max-diameter` across, in every direction, is background,
whatever its shape and however sharp its edge. So shading, a lamp's bright spot and a wide stain aren't
listed, and the cells on them are judged against them. A smaller patch may still be a clump, but takes in
no cell that it doesn't touch. A white margin, caption strip or label isn't listed either, and makes no
difference to a cell that's at least 10 pixels from it. Lettering is judged like any other mark, so an O
may be counted. The grid covers the margins too, so leave their squares out of `--squares`.

A picture can't always tell a second cell from a nucleus, so there's one rule. A round spot on a cell is a
second cell, and the two are a clump, if it's at least `--min-diameter` across, stands out from the cell by
`--contrast`, and reaches or crosses the cell's outline. One that lies wholly inside is part of the cell.
Within a pixel of the outline, it may be either.

With `--cells bright`, all of that holds with the tones reversed.

| Option | Default | Meaning |
|-|-|-|
| `--out FOLDER` | required | Where the answers go. Earlier answers for the same names are replaced |
| `--grid N` | 100 | A square's side, in pixels |
| `--grid-x N`, `--grid-y N` | 0 | Where any two of the grid's lines cross |
| `--cells dark` or `bright` | dark | Whether cells are darker or brighter than the slide |
| `--min-diameter N` | 8 | Smaller spots are ignored. It's in pixels, and at least 4 |
| `--max-diameter N` | 60 | Larger spots are set aside, up to about twice this size. Beyond that, a smooth one is background |
| `--contrast N` | 20 | Fainter spots are ignored. It's in levels of gray, out of 255 |
| `--tolerance N` | 4 | How far an outline may stray from a circle, in percent. 4 allows an oval about 15% longer than it's wide |
| `--scale N` | none | Microns per pixel, to give sizes in microns |
| `--depth N` | none | The chamber's depth, from 1 to 10,000 microns, to give the concentration. It needs `--scale`, and the next four need it |
| `--dilution N` | 1 | How many times the sample was diluted, from 1 to 1,000,000 |
| `--squares LIST` | every whole one | The squares to use, as the sheet's row:column, between commas. `2:2-3:5` is a block, from top left to bottom right |
| `--verdicts FILE` | none | How many cells the teacher sees in each clump |
| `--pool` | off | Also print one concentration for all the pictures together |

It exits with 1 if a picture can't be read or is refused, after counting the others, with 2 for a wrong
command line or verdict file, and with 3 if answers can't be saved. If its own lines can't be printed,
it exits with 101, and a closed pipe stops it with 141. On four cores, a 24-megapixel color PNG with
7,000 cells takes 0.8 seconds and 55 MB, or 1.2 seconds and 65 MB if they're outlines. Six of them take
about 3 seconds and 220 MB, as each core counts a picture of its own. Pale lines, or a dark one by the
edge, take 24 MB more, and so does an uneven background. Dark lines that are closer than
`--max-diameter` make it take up to about twice as long.

## The concentration
    tmp/cellcount tmp/slide.png --out tmp/answers --scale 0.4 --depth 100 --squares 2:2-3:3

The printed line now ends with `; at least 28,125,000 cells/mL, 2 clumps to judge`. It says "at least"
while any clump without a verdict reaches a used square. A clump reaches each square that its box, at
the sheet's size, overlaps or touches. The sheet's section CONCENTRATION has those clumps' numbers, and
all that a student needs to redo the sum:

    (counted + judged cells in the used squares) × dilution × 10¹² ÷ (squares × (grid × scale)² × depth)

Look at those clumps in the marked picture, and save your verdicts from a spreadsheet, as CSV:

    picture,clump,row,column,x,y,cells
    slide.png,1,2,2,134,138,3
    slide.png,3,2,2,109,199,1
    slide.png,3,3,2,109,199,1

The picture is its name without the folder, and the next five are from the clump's line on the sheet.
Cells is from 0, for dirt, to 100,000. You may give any square that the clump reaches instead, or share
it out with a line for each, as for clump 3. One line is enough to make it judged. With
`--verdicts tmp/verdicts.csv`, the line ends with `; 35,937,500 cells/mL`. One file can serve many runs,
since lines for other pictures are only checked for form and repeats.

A square is whole if it lies entirely in the picture, even with a side on the edge. A picture is refused
if it has no whole square, if a named square isn't whole in it, or if one of its verdicts doesn't fit:
there's no such clump, its x or y differs, or it doesn't reach that square. Clump numbers shift when
options change, so copy them afresh if that happens.

The picture's edge isn't a line, so a square whose right or bottom side is on it keeps the cells that
touch that side. To count strictly by the chamber's rule, leave such squares out of `--squares`.

## Pooling several pictures
A sample is usually several pictures. With `--pool`, one more line follows theirs:

    field.pgm: 4 cells counted, 0 clumps set aside; 6,000,000 cells/mL
    corner.pgm: 3 cells counted, 0 clumps set aside; 8,000,000 cells/mL
    Pooled from 2 pictures: 5 cells in 3 squares; 6,666,667 cells/mL

The squares are all the pictures' used squares, even empty ones, and the cells are the counted and judged
cells in them. The figure comes from those totals by the formula above, so it isn't the mean of the
pictures' figures. If any picture's line says "at least", so does this one, and it adds up their clumps
to judge. The line is only printed, and isn't in any file.

A picture that can't be read or is refused adds nothing, and the run still exits with 1. If no picture
is left, or answers can't be saved, there's no pooled line. Pictures aren't compared, so a square that's
used in two of them is added twice.

## How it works
1. It finds straight lines that are paler than the slide, and dark ones by the picture's edge, and
   erases them from a copy (src/grooves.stet, src/rulings.stet, src/eraser.stet). The later steps
   allow for the dents that this may leave in a cell (src/smudges.stet).
2. It maps the background in small blocks, follows its sharp edges pixel by pixel, and takes it away if
   it's uneven (src/blocks.stet, src/terraces.stet, src/ledges.stet, src/shading.stet).
3. It blurs the picture by increasing amounts, subtracts neighboring blurs, and finds the points that
   stand out in both position and size. It does that a tile at a time (src/strip.stet, src/peaks.stet).
4. It traces the outline around each point, leaving out what a thin line hides. A circle is a cell, a
   narrow strip is a scratch, and anything else is doubtful (src/detect.stet).
5. An outlined cell has no such point at its center. So it also follows edges to find arcs, grows them
   into rims, and judges those (src/arcs.stet, src/rims.stet, src/outlined.stet). Where a fine grid has
   cut a rim up, it's pieced together and mended first (src/mesh.stet, src/hoops.stet, src/meshed.stet).
6. A dark nucleus or neighbor can hide a faint cell's point. So wherever a curved edge belongs to no
   spot, it judges what's behind that edge, by the edge's own contrast (src/overlooked.stet).
7. It drops the spots that are only lines or their crossings (src/ink.stet, src/junctions.stet), and
   looks for a second cell on each cell's outline (src/riders.stet).
8. It merges the spots that were found twice, and sets aside those that overlap or are doubtful
   (src/overlaps.stet, src/census.stet, src/gathering.stet).

Only the picture's grays and any copies are held whole, at a byte for each pixel. A PNG is decoded as
it's read, steps 4 and 5 blur one region at a time (src/survey.stet, src/plane.stet), and the marks
are drawn on the picture itself. Steps 1 to 7 use SIMD (src/rows.stet). src/agenda.stet shares out a
batch.

src/plain/ has steps 3 to 6 without any of that, and shares the other steps and the mending of rims.
It's only used by the tests, and is the easier one to read.

## What it can't see
Look over the marked picture before you hand out a sheet.
- A pile whose outline is as round as one cell is counted as one. That happens to two cells whose
  centers are less than about half a radius apart, and to four or five small ones up to a radius apart.
  So is a ring of cells that are packed so tightly that its outside is smooth.
- Where less than 5 pixels of a pale cell show around a much darker nucleus, it may be given the
  nucleus's size, and so be ignored if that's under `--min-diameter`. So may a pair of such cells.
- A faint cell that's out of focus may be ignored, though it's a few grays stronger than `--contrast`.
- A cell may go unnoticed if less than about 8 pixels of it stick out beyond a cell that's twice as
  strong. So may one that hardly sticks out beyond a line or a crossing, or an outline that's mostly
  hidden by others. A pale strip may be lost if a much darker line runs along it.
- A tight row of cells looks like a wide scratch. So a strip that's at least 8 pixels wide, and at
  least `--min-diameter` wide, is listed as a clump, however long it is. A narrower one is a scratch,
  so a row of cells under 8 pixels is dropped, whatever `--min-diameter` is. Within half a pixel of that
  width, it may be either. A scratch of 6 pixels or more may also be listed where it meets a line or the
  picture's edge, and so may a crossing of narrower ones.
- Keep printed lines under 6 pixels wide, and under a third of a cell's width. On wider ones, cells
  are set aside, and a cell that's hardly larger than the crossing that it's on is missed. So is a small,
  faint cell under a much darker line, and at times a small outline with a pale crossing drawn over
  it. A chamber's triple line is wider than that in all, and may be listed as clumps.
- A crossing of soft lines that are 5 pixels wide or more, and about as faint as `--contrast`, is at
  times counted as a cell. So, rarely, is the place where a scratch meets a crossing of a fine grid.
- Two overlapping outlines of under about 15 pixels may be counted as one, or vanish, if they lie on a
  line. Rarely, so may any small pair on a crossing, or on a dark line by the edge. A second cell on a
  large one's side is at times missed if it's a tiny outline, or is faint and has a line through it.
- On a fine, dark grid, an outline that's within a few pixels of a square's size, and lies nearly all
  under the square's four lines, may be lost or given the wrong size. Of two outlines that overlap there,
  about 1 pair in 100 is counted as one.
- A cell that's across a stain's sharp edge is often set aside, and one of the stain's own gray that
  touches it may be taken for part of it. A stain whose edge is all cell-sized lobes may be a clump, and a
  sheet of tiny cells with no gaps and a smooth edge passes for background.
- Keep pale lines at least 30 pixels apart. (With `--cells bright`, that goes for darker ones.) If
  they're closer, the slide beside them may be listed as clumps, and the squares between them may be
  counted as cells.
- A pale line is only recognized where about 20 pixels of it are clear of cells, or if another nearby
  is. Otherwise the slide beside it may be listed as a clump. A sheet of cells with a smooth, straight
  side, that fills the picture to within 8 pixels of its edges, passes for slide with a line around it.
- The round end of a scratch that's nearly `--min-diameter` wide is counted as a cell if that's all of
  it that's in the picture. A long outlined oval may be ignored, or listed as a clump at each end.

## Other ways to get a wrong figure with no warning
- A square on the picture's top or left edge is used by default, and counts too few, since a cell on that
  side is dropped if its center is outside the picture. Leave such squares out of `--squares`.
- A grid line has no width. A cell that runs into a thick printed line, but not as far as its middle,
  doesn't touch it.
- One verdict settles a whole clump, even if it's for a square that isn't used. Share a clump's cells out
  among all the squares that have any.
- A slip in a verdict's picture name, even a space, makes the line another picture's. If its clump has
  another line, the figure is too low, and has no "at least".
- Of a repeated option, only the last counts. That goes for `--squares` and `--verdicts` too.
- `--pool` adds a field twice if it's also named through a link, and takes a marked picture from an
  earlier run for a slide.
- A 12-bit camera's picture that's saved as 16 bits is so dim that it gives 0 cells. Lower `--contrast`,
  or stretch its grays first.
- Of two PNGs in one file, only the first is counted.

## What's proved, and what's tested
The proofs hold for any input. They start from the spots that the search found, and say what's done with
those. So they can't tell if a cell was missed, or if two were taken for one spot, and a figure without
"at least" may still be too low. These jobs, which several rules below rely on, are only tested:
- Telling the background from the spots, finding them, measuring them and judging which are round.
- Turning the options into the grid, the search's settings, the named squares and the chamber's
  measurements, and handing the same options and verdicts to each picture and to the pool.
- Working out a clump's middle and its box, and converting sizes to microns.
- The numbers in the printed lines, and the digits of the concentration on the sheet.

**Which spots are counted** (src/overlaps.stet, src/census.stet, src/gathering.stet).
- A round spot that's found twice is merged into the larger find. Two finds are repeats if their centers
  are within half of the smaller one's radius, and both or neither are over `--max-diameter`. No
  repeats are left, and no other spot is dropped or invented.
- After merging, the cells are exactly the round spots, up to `--max-diameter`, that overlap no other
  spot. So a cell is counted however often it's found, if its finds are all repeats of each other and
  overlap nothing else.
- Every other spot is in exactly one clump. Two are in the same clump exactly when a chain of overlaps
  joins them.

**What the answers show** (src/grid.stet, src/sizes.stet, src/sheet.stet, src/marks.stet).
- Each cell is in exactly one square, so the squares add up to the total. The histogram's bars do too.
- A cell that touches a grid line goes to the square below it, or to its right. Here a cell is its
  measured circle, and a line has no width, so just grazing a thick printed line doesn't count.
- All three files are made from the same cells, clumps and grid, and the sheet is given the settings
  that the search used.
- The sheet has the numbers of cells and of clumps, the count of each square, row, column and bar, and
  a numbered line for each clump. Its layout, the mean, the bars' lengths, and each clump's size and
  reason are only tested.
- The list has one line for each cell, with its center, diameter, row and column.
- The marked picture is given a green ring at each cell's center, a red box with the sheet's number for
  each clump, and the count of each square that has room for it. Drawing those, at the right size and
  place, is only tested.

**The concentration** (src/concentration.stet, src/squares.stet, src/volume.stet, src/verdicts.stet,
src/working.stet). It's from the same cells, clumps and grid as the three files.
- The used squares are exactly the named ones, or else the whole ones, and all are whole. Each counted
  or judged cell in them is added once, and no other is.
- The figure is the formula's answer, to the nearest whole number.
- A clump is left to judge exactly if its box reaches a used square and it has no verdict, in that square
  or any other. The figure has "at least" exactly if there's such a clump, on the sheet and in print.
- A picture takes exactly the verdicts that have its name. It only gets a figure if each of those has the
  number, x and y of a clump that reaches the verdict's square. Taking the name from the path is only tested.
- A figure is only refused for a verdict that doesn't fit, or for lack of a whole square that it needs.
- Nothing is counted or saved until the verdicts are read, and no two have the same picture, clump and
  square. Reading their columns, and the check that no answer would overwrite their file, are only tested.
- The sheet has each used square's counted cells, judged cells and their sum, and the totals. The rest
  of its working is only tested.

**The pooled line** (src/pool.stet, src/main.stet).
- A picture is added to the pool once if its line is printed, with the same cells, squares and clumps to
  judge as its sheet. Nothing else is added. That all cores share one pool is only tested.
- The totals are the sums of what was added, in whatever order. That a picture gets the same answers
  wherever it's named is only tested. One that the run itself creates, such as another's marked picture,
  can't be read if it's named too early.
- The figure is what one picture with those totals would get. It has "at least" exactly if a pooled
  picture has a clump to judge.
- There's at most one pooled line, only with `--pool`, and none if no picture is left. That `--pool` does
  print it, and doesn't after a failed save, is only tested. That it comes after every picture is checked
  on every run.

**Several pictures at once** (src/agenda.stet, src/main.stet).
- Pictures are saved or reported one at a time, in the order named, each once and with its own answers.
  None is left out when the cores have finished. Stopping after a failed save is only tested.
- No core waits forever for another, as long as each job ends, and locking and waking the cores work.
  Those are only tested.
- Answers are only saved for a picture that was read, and once the check for clashing names has
  passed. Its line is only printed after all three are saved. That damaged pictures are refused,
  that the check finds every clash, and what the files are named are only tested.
- A file is only loaded whole once its first bytes have passed a check that it's a picture. That check
  is only tested.

**The blurred copies** (src/plane.stet, src/strip.stet). Each blurred piece of the picture that the search
keeps has one value for each of its pixels. The values themselves are only tested.

These are the main tests:
- Painted slides with known answers. On busy ones with noise, a grid and scratches, no clump was
  counted as a cell, and no cell was lost or made up. About 1 lone cell in 200 was set aside
  needlessly, or 1 in 40 in a dense crowd. Outlined cells do about as well. On about one slide in
  two, a stray clump is listed, mostly where lines meet.
- Faint cells with dark nuclei, dark neighbors and dark specks.
- Chambers with pale grids of any shade, width and slope, under the cells, through them or over them,
  and with lines of either shade along the edges (src/chambers.tests). Lone cells are set aside no more
  often than on a dark grid. Finding and erasing those lines is only tested.
- Slides with margins, labels, lamps, shading and stains (src/backgrounds.tests), with wide lines, fine
  grids and crossing scratches (src/ruled.tests), and with small cells on large ones (src/pairs.tests).
- The fast code, against src/plain/. On generated slides and damaged files, the two have to find the
  same spots to the last bit, draw the same marks, and decode the same pixels or both refuse. The
  slides include dark and bright cells on the seams between regions, with generated options.
- The three answers, read back from their text and pixels, on generated cells.
- The concentration, against the sum done by hand on generated cells, clumps and verdicts, and redone in
  fractions from the sheet of a 24-megapixel slide (test/concentration.py).
- The pooled line, redone in fractions from the sheets of 37 pictures, named in two orders (test/pool.py).
- A batch, with its cores taking turns in many orders, and on real cores against each picture alone.

Indexes and arithmetic are checked as the program runs. So are that a core only hands in the kind of
job that it was given, and that a run which ends with 0 or 1 has delivered every picture. It can only
read what its command line names, and only write in the `--out` folder.
