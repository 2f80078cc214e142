# cellcount

cellcount makes answer sheets for the practice slides of a microscopy workshop. It counts and sizes the
round cells in each picture, and says how many are in each square of the counting grid. It can also give
their concentration, in cells per millilitre.

It ignores scratches and grid lines. Where cells overlap, or a spot is doubtful, it doesn't guess. It sets
that aside as a *clump*, for you to judge by eye. It can still make mistakes, so look over the marked
picture before you hand out a sheet, and read the [warnings](#warnings).

- [Count a slide](#count-a-slide), and see all the [options](#options).
- [Get a concentration](#get-a-concentration), [judge the clumps](#judge-the-clumps) and
  [pool several pictures](#pool-several-pictures).
- Learn [what counts as a cell](#what-counts-as-a-cell).
- See [what is proved, and what is only tested](#what-is-proved-and-what-is-only-tested).
- Find [your way around the code](#your-way-around-the-code).

## Count a slide
Run the examples on this page in order, from the project's folder. First build the program, and paint a
practice slide:

```sh
stet build -o tmp/cellcount
python3 test/practice.py tmp/slide.png
```

Then count it. This slide's squares are 100 pixels wide, and a pixel is 0.4 microns.

```sh
tmp/cellcount tmp/slide.png --out tmp/answers --grid 100 --scale 0.4
```
```text
slide.png: 70 cells counted, 7 clumps set aside
```

The program prints that line, and saves three files in tmp/answers:

- **slide-sheet.txt** is the answer sheet. It has the total, each square's count, a histogram of the
  sizes, the clumps, any concentration and the settings.
- **slide-marked.png** is the picture in gray. Cells have green rings, clumps have numbered red boxes,
  scratches have orange dots, and the grid and its counts are blue.
- **slide-cells.csv** lists each cell's center, diameter, row and column.

You can name as many pictures as you like. They may be PNG files, or binary PGM or PPM files. The program
doesn't find the grid in a picture, so tell it the squares' side and where two of the lines cross.

As in a counting chamber, a square counts the cells that touch its top or left line, and not those that
touch its bottom or right line. A cell that touches both lines at a crossing goes to the square below and
to the right, even if it doesn't reach that square.

## Options
| Option | Default | Meaning |
|-|-|-|
| `--out FOLDER` | required | Where the answers go. Earlier answers with the same names are replaced. |
| `--grid N` | 100 | A square's side, in pixels. |
| `--grid-x N`, `--grid-y N` | 0 | Where any two of the grid's lines cross. |
| `--cells dark` or `bright` | dark | Whether cells are darker or brighter than the slide. |
| `--min-diameter N` | 8 | Smaller spots are ignored. It's in pixels, and at least 4. |
| `--max-diameter N` | 60 | Larger spots are set aside. Beyond about twice this size, a smooth one is background. |
| `--contrast N` | 20 | Fainter spots are ignored. It's in levels of gray, out of 255. |
| `--tolerance N` | 4 | How far an outline may stray from a circle, in percent. 4 allows an oval that's about 15% longer than it's wide. |
| `--scale N` | none | Microns per pixel, to give sizes in microns. |

These are for the concentration. `--depth` needs `--scale`, and the others need `--depth`.

| Option | Default | Meaning |
|-|-|-|
| `--depth N` | none | The chamber's depth, from 1 to 10,000 microns. |
| `--dilution N` | 1 | How many times the sample was diluted, from 1 to 1,000,000. |
| `--squares LIST` | every whole one | The squares to use, each as the sheet's row:column, with commas between them. `2:2-3:5` is a block, from top left to bottom right. |
| `--verdicts FILE` | none | A file that says how many cells you see in each clump. |
| `--pool` | off | Also print one concentration for all the pictures together. |

The exit code says how a run went.

| Code | Meaning |
|-|-|
| 0 | Every picture was counted and saved. |
| 1 | A picture couldn't be read, or was refused. The others were counted. |
| 2 | The command line or the verdict file is wrong. |
| 3 | Answers couldn't be saved, so the run stopped at that picture. |
| 101, 141 | The program's own lines couldn't be printed. It's 141 if they went to a closed pipe. |

## Get a concentration
Give the chamber's depth, and name the squares to use if you don't want them all:

```sh
tmp/cellcount tmp/slide.png --out tmp/answers --scale 0.4 --depth 100 --squares 2:2-3:3
```
```text
slide.png: 70 cells counted, 7 clumps set aside; at least 28,125,000 cells/mL, 2 clumps to judge
```

The sheet now has a section called CONCENTRATION, with all that a student needs to redo this sum:

> (counted + judged cells in the used squares) × dilution × 10¹² ÷ (squares × (grid × scale)² × depth)

Only whole squares can be used. A square is whole if it lies entirely in the picture, even with a side on
the edge. A picture is refused if it has no whole square, or if a square that you name isn't whole in it.

### Judge the clumps
The figure says "at least" while a clump that you haven't judged reaches a used square. A clump reaches
each square that its box, at the size on the sheet, overlaps or touches. The sheet names those clumps,
which here are 1 and 3.

Look at them in the marked picture, and save your *verdicts* as a CSV file, from a spreadsheet or like this:

```sh
cat > tmp/verdicts.csv <<END
picture,clump,row,column,x,y,cells
slide.png,1,2,2,134,138,3
slide.png,3,2,2,108,199,1
slide.png,3,3,2,108,199,1
END
tmp/cellcount tmp/slide.png --out tmp/answers --scale 0.4 --depth 100 --squares 2:2-3:3 \
  --verdicts tmp/verdicts.csv
```
```text
slide.png: 70 cells counted, 7 clumps set aside; 35,937,500 cells/mL
```

The first column is the picture's name, without its folder. Copy the next five from the clump's line on the
sheet. The last is the number of cells that you see, from 0 for dirt up to 100,000.

You may give any square that the clump reaches instead. You may also share the clump out with a line for
each square, as for clump 3, though one line is enough to make it judged. One file can serve many runs,
since lines for other pictures are only checked for their form and for repeats.

A picture is refused if one of its verdicts doesn't fit: there's no such clump, its x or y differs, or it
doesn't reach that square. Clump numbers shift when options change, so copy them afresh if that happens.

### Pool several pictures
A sample is usually several pictures. With `--pool`, one more line gives their concentration together:

```sh
tmp/cellcount test/slides/field.pgm test/slides/corner.pgm --out tmp/answers \
  --grid 50 --grid-x 20 --grid-y 20 --scale 1 --depth 100 --pool
```
```text
field.pgm: 4 cells counted, 0 clumps set aside; 6,000,000 cells/mL
corner.pgm: 3 cells counted, 0 clumps set aside; 8,000,000 cells/mL
Pooled from 2 pictures: 5 cells in 3 squares; 6,666,667 cells/mL
```

The pool has all the pictures' used squares, even empty ones, and the counted and judged cells in them. Its
figure comes from those totals by the sum above, so it isn't the mean of the pictures' figures. If any
picture's line says "at least", so does the pooled line, and it adds up their clumps to judge.

The pooled line is only printed, and isn't in any file. A picture that can't be read or is refused adds
nothing, and the run still exits with 1. If no picture is left, or answers can't be saved, there's no
pooled line.

## What counts as a cell
This page describes dark cells on a light slide. With `--cells bright`, swap "dark" and "pale" throughout.

**A cell may be filled, or drawn as an outline.** An outline is a closed, round rim that's at least 2 pixels
thick and stands out by `--contrast`, with a blank or faintly shaded inside. The cell ends at the rim's outer
edge. A thinner rim is counted if it still stands out, which at 1 pixel takes one and a half times
`--contrast`, and is ignored otherwise.

**A broken rim is a clump,** if the break is more than 2 or 3 pixels long. If less than about a third of the
rim is there, it's ignored as a scratch.

**A round spot on a cell may be a second cell.** It is one if it's at least `--min-diameter` across, stands
out from the cell by `--contrast`, and reaches or crosses the cell's outline. The two are then a clump. A
spot that lies wholly inside, such as a nucleus, is part of the cell. Within a pixel of the outline, it may
be either.

**A printed grid is ignored.** It may be darker or paler than the slide, and may run along the picture's
edge. Dark lines that are up to 2 pixels wide may be as little as 16 apart. A lone cell that's wider than
their squares is still counted at its true size, or seldom set aside.

**A wide, smooth area is background,** whatever its shape and however sharp its edge. It has to be over about
twice `--max-diameter` across, in every direction. So shading, a lamp's bright spot and a wide stain aren't
listed, and the cells on them are judged against them. A smaller patch may be a clump, but takes in no cell
that it doesn't touch.

**A white margin, caption strip or label is ignored.** It makes no difference to a cell that's at least 10
pixels from it.

## Warnings
The program prints no warning in any of these cases.

### When you choose pictures and options
- A `--max-diameter` that's far above the cells' size, such as 400, can make one clump of much of a slide.
- If you repeat an option, only the last counts. That goes for `--squares` and `--verdicts` too.
- A 12-bit camera's picture that's saved as 16 bits is so dim that it gives 0 cells. Lower `--contrast`, or
  stretch its grays first.
- If one file holds two PNGs, only the first is counted.
- Lettering is judged like any other mark, so an O may be counted.

### When you choose squares
- The grid covers any margins too, so leave their squares out of `--squares`.
- A square on the picture's top or left edge is used by default, and counts too few. That's because a cell
  on that side is dropped if its center is outside the picture. Leave such squares out.
- The picture's edge isn't a line, so a square whose right or bottom side is on it keeps the cells that touch
  that side. To count strictly by the chamber's rule, leave those squares out too.
- A grid line has no width. A cell that runs into a thick printed line, but not as far as its middle, doesn't
  touch it.

### When you give verdicts, or pool
- One verdict settles a whole clump, even if it's for a square that isn't used. Share a clump's cells out
  among all the squares that have any.
- A slip in a verdict's picture name, even a space, makes the line another picture's. If its clump has
  another line, the figure is too low, and has no "at least".
- `--pool` doesn't compare pictures. It adds a square twice if it's used in two of them, and a picture twice
  if it's also named through a link. It takes a marked picture from an earlier run for a slide.

### If cells lie close together
- A pile whose outline is as round as one cell is counted as one. That happens to two cells whose centers are
  less than about half a radius apart, and to four or five small ones that are up to a radius apart. It also
  happens to a ring of cells that's packed so tightly that its outside is smooth.
- A cell may go unnoticed if less than about 8 pixels of it stick out beyond a cell that's twice as strong.
  So may an outline that's mostly hidden by others.
- A second cell on a large one's side is at times missed if it's a tiny outline, or if it's faint and has a
  line through it.
- Rarely, a mostly hidden rim in a heap keeps an orange dot, as if it were a scratch.
- A tight row of cells that are under 8 pixels wide is dropped as a scratch, whatever `--min-diameter` is.
- A sheet of tiny cells with no gaps and a smooth edge passes for background. A sheet of cells with a smooth,
  straight side passes for bare slide too, if it fills the picture to within 8 pixels of its edges.

### If cells are faint, oval or on a stain
- A faint cell that's out of focus may be ignored, though it's a few grays stronger than `--contrast`.
- If less than 5 pixels of a pale cell show around a much darker nucleus, it may be given the nucleus's size.
  It's then ignored if that's under `--min-diameter`. The same can happen to a pair of such cells.
- A long outlined oval may be ignored, or listed as a clump at each end.
- A cell that lies across a stain's sharp edge is often set aside. One of the stain's own gray that touches
  it may be taken for part of it.
- A stain whose edge is all cell-sized lobes may be listed as a clump.

### If the slide has a printed grid
- Keep the lines under 6 pixels wide, and under a third of a cell's width. On wider ones, cells are set aside,
  and a cell that's hardly larger than the crossing that it's on is missed. A chamber's triple line is too
  wide in all, and may be listed as clumps.
- Keep pale lines at least 30 pixels apart. If they're closer, the slide beside them may be listed as clumps,
  and the squares between them may be counted as cells.
- A pale line is only recognized where about 20 pixels of it are clear of cells, or if another nearby is.
  Otherwise the slide beside it may be listed as a clump.
- A cell that hardly sticks out beyond a line or a crossing may go unnoticed. A small, faint cell under a much
  darker line is missed, and so at times is a small outline with a pale crossing drawn over it. A pale strip
  may be lost if a much darker line runs along it.
- Two overlapping outlines of under about 15 pixels may be counted as one, or vanish, if they lie on a line.
  Rarely, so may any small pair on a crossing, or on a dark line by the edge.
- A crossing of soft lines is at times counted as a cell, if they're 5 pixels wide or more and about as faint
  as `--contrast`.
- On a fine, dark grid, an outline may be lost or given the wrong size if it's within a few pixels of a
  square's size, and lies nearly all under the square's four lines. Of two outlines that overlap on such a
  grid, about 1 pair in 100 is counted as one.

### If the slide has scratches
- A wide scratch looks like a tight row of cells. So a strip that's at least 8 pixels wide, and at least
  `--min-diameter` wide, is listed as a clump, however long it is. A narrower one is a scratch. Within half a
  pixel of that width, it may be either.
- A scratch that's 6 pixels wide or more may be listed as a clump where it meets a line or the picture's edge.
  So may a crossing of narrower ones.
- The round end of a scratch that's nearly `--min-diameter` wide is counted as a cell, if no more of it is in
  the picture.
- Rarely, the place where a scratch meets a crossing of a fine grid is counted as a cell.

## What is proved, and what is only tested
**Finding the cells is only tested. The main rules for adding them up are proved,** for any input. The proofs
start from the spots that the search found, so they can't tell if a cell was missed, or if two were taken for
one spot. A figure without "at least" may therefore still be too low.

The next six sections give the proved rules. They rely on these jobs, which are only tested:
- telling the background from the spots, finding them, measuring them and judging which are round
- turning the options into the grid, the search's settings, the named squares and the chamber's measurements
- handing the same options and verdicts to each picture and to the pool
- working out a clump's middle and its box, and converting sizes to microns
- writing the numbers in the printed lines, and the digits of the concentration on the sheet

### Which spots are counted
- A round spot that's found twice is merged into the larger find. Two finds are repeats if their centers are
  within half of the smaller one's radius, and both or neither are over `--max-diameter`. No repeats are
  left, and no other spot is dropped or invented.
- After merging, the cells are exactly the round spots, up to `--max-diameter`, that overlap no other spot.
  So a cell is counted however often it's found, if its finds are all repeats of each other and overlap
  nothing else.
- Every other spot is in exactly one clump. Two are in the same clump exactly when a chain of overlaps joins
  them.

### What the answers show
- Each cell is in exactly one square, so the squares add up to the total. The histogram's bars do too.
- A cell whose measured circle touches a grid line goes to the square below it, or to its right.
- All three files are made from the same cells, clumps and grid, and the sheet is given the settings that
  the search used.
- The sheet has the numbers of cells and of clumps, the count of each square, row, column and bar, and a
  numbered line for each clump. The list has a line for each cell, with its center, diameter, row and column.
- The marked picture is given a green ring at each cell's center, a red box with the sheet's number for each
  clump, and the count of each square that has room for it.

Drawing those marks at the right size and place is only tested. So are the sheet's layout, its mean, the
bars' lengths, and each clump's size and reason.

### The concentration
- It comes from the same cells, clumps and grid as the three files.
- The used squares are exactly the named ones, or else the whole ones, and all are whole. Each counted or
  judged cell in them is added once, and no other is. The figure is the sum's answer, to the nearest whole
  number.
- A clump is left to judge exactly if its box reaches a used square and it has no verdict, in that square or
  any other. The figure has "at least" exactly if there's such a clump, on the sheet and in print.
- A picture takes exactly the verdicts that have its name. It only gets a figure if each of those has the
  number, x and y of a clump that reaches the verdict's square. The only other reason to refuse a figure is
  the lack of a whole square that it needs.
- Nothing is counted or saved until the verdicts are read, and no two have the same picture, clump and square.
- The sheet has each used square's counted cells, judged cells and their sum, and the totals.

The rest of the sheet's working is only tested. So are reading the verdicts' columns, and taking a picture's
name from its path.

### The pooled line
- A picture is added to the pool once if its line is printed, with the same cells, squares and clumps to
  judge as its sheet. Nothing else is added.
- The totals are the sums of what was added, in whatever order. The figure is what one picture with those
  totals would get, and has "at least" exactly if a pooled picture has a clump to judge.
- There's at most one pooled line, only with `--pool`, and none if no picture is left.

It's only tested that all cores share one pool, that `--pool` does print its line, and that it doesn't after a
failed save. It's also only tested that a picture gets the same answers wherever it's named. One that the run
itself creates, such as another's marked picture, can't be read if it's named too early.

### Reading and saving
- Pictures are saved or reported one at a time, in the order named, each once and with its own answers. None
  is left out when the cores have finished.
- No core waits forever for another, as long as each job ends, and locking and waking the cores work.
- Answers are only saved for a picture that was read, and once the check for clashing names has passed. Its
  line is only printed after all three files are saved.
- A picture's file is only loaded whole once its first bytes have passed a check that it's a picture.

It's only tested that jobs end, that locking and waking work, and that a failed save stops the run. The same
goes for refusing what's damaged or isn't a picture, for the files' names, and for finding every clash,
including one with the verdict file.

### The blurred copies
Each blurred piece of the picture that the search keeps has one value for each of its pixels. The values
themselves are only tested.

### What is checked on every run
Indexes and arithmetic are checked as the program runs. It also checks that a core only hands in the kind of
job that it was given, and that every picture has been delivered before it prints a pooled line, or ends with
0 or 1. It can only read what its command line names, and only write in the `--out` folder.

### The main tests
- Most tests of the search paint slides with known answers. They cover filled, outlined and faint cells,
  nuclei, pairs, heaps, grids of either shade, scratches, margins, lamps and stains.
- On busy slides with noise, a grid and scratches, no clump was counted as a cell, and no cell was lost or
  made up. About 1 lone cell in 200 was set aside needlessly, or 1 in 40 in a dense crowd. Outlined cells do
  about as well, and a pale grid does no worse than a dark one. On about one slide in two, a stray clump is
  listed, mostly where lines meet.
- The fast code is compared with a slow, simple model, on generated slides, options and damaged files. The two
  have to find the same spots to the last bit, draw the same marks, and decode the same pixels or both refuse.
- The three files are read back from their text and pixels, for generated cells.
- The concentration is compared with the sum done by hand, and is redone in fractions from the sheet of a
  24-megapixel slide. The pooled line is redone from the sheets of 37 pictures, named in two orders.
- A batch is run with its cores taking turns in many orders, and on real cores against each picture alone.

## Time and memory
On four cores, a 24-megapixel color PNG with 7,000 cells takes 0.8 seconds and 55 MB, or 1.2 seconds and 65 MB
if they're outlines. Each core counts a picture of its own, so memory grows with the number of cores. Six such
pictures take about 3 seconds and 220 MB.

Pale lines, or a dark one by the edge, take 24 MB more, and so does an uneven background. Dark lines that are
closer than `--max-diameter` make a count take up to about twice as long.

## Your way around the code
Begin with src/detect.stet, which explains the search's words and runs its first seven steps. The other
modules that are named here are beside it.

1. The search finds straight lines that are paler than the slide, and dark ones by the picture's edge, and
   erases them from a copy (`grooves`, `rulings`, `eraser`). Later steps allow for the dents that this may
   leave in a cell (`smudges`).
2. It maps the background, and takes it away if it's uneven (`blocks`, `terraces`, `ledges`, `shading`).
3. It blurs the picture by increasing amounts, subtracts neighboring blurs, and finds the peaks, which stand
   out in both position and size (`strip`, `peaks`).
4. It traces the outline around each peak, leaving out what a thin line hides. A circle is a cell, a narrow
   strip is a scratch, and anything else is doubtful (`judging`, `roundness`, `listing`).
5. An outlined cell has no peak at its center. So it also follows edges to find arcs, grows them into rims,
   and judges those (`arcs`, `rims`, `outlined`). A rim that a fine grid has cut up is mended first (`mesh`,
   `hoops`, `meshed`).
6. A dark nucleus or neighbor can hide a faint cell's peak. So it looks again behind each curved edge that
   belongs to no spot (`overlooked`).
7. It drops the spots that are only lines or their crossings (`ink`, `junctions`), and looks for a second cell
   on each cell's outline (`riders`).
8. It merges the spots that were found twice, and sets aside those that overlap or are doubtful (`overlaps`,
   `census`, `gathering`).

Steps 1 to 7 use SIMD (`rows`). Only the picture's grays and any copies are held whole, at a byte for each
pixel. A PNG is decoded as it's read, steps 4 and 5 blur one region at a time (`survey`, `plane`), and the
marks are drawn on the picture itself.

Around the search, `options` has the command line, and `file_names` names the answers. `counting` makes one
picture's answers, with `grid`, `sizes`, `concentration`, `sheet` and `marks`. `main` runs the whole job through
its parts `reading`, `saving` and `batch`, and is the only module that may use files. Each proved rule is a
`claim` beside the code that it's about.

A module's own tests are beside it, and the rest are in these folders:
- src/painted/ tries the search on painted slides, with a file for each subject.
- src/command/ runs the whole command on a simulated machine.
- src/plain/ is the slow model, and is the easier one to read. It has its own steps 3 to 6, which hold each
  blur whole, and only use SIMD to blur, subtract and find peaks. It shares the other steps and the search on
  a fine grid with the program, so it can't check those.
- test/ has scripts that run the built program, and the pictures that the tests use.

To check a change, run `stet prove --thorough`, and then `stet test --thorough --scripts`.
