# Notes

## Open questions about the spec
- **Which square gets a cell that's on a line?** The spec only says "exactly one". We follow the rule
  that's taught for counting chambers: a square counts the cells that touch its top or left line, and
  not those that touch its bottom or right line. A workshop that goes by a cell's center would get
  the same total, but other counts for some squares.
- **Where is the grid?** The user gives its spacing and one crossing. It isn't found in the picture.
- **Which picture formats?** None is named. We read PNG and binary PGM and PPM, and not JPEG or TIFF.

## Rules that must always hold
1. Every cell is counted in exactly one square, even on a grid line, so the squares add up to the
   total. So does the size histogram.
2. A cell that's found at several scales is counted once.
3. A clump is never counted as a cell. Spots that overlap, or whose outline is doubtful, are listed
   separately, and none of them goes missing.
4. A scratch or a printed grid line is never counted as a cell.
5. A clear, round cell that lies by itself is counted, at its true place and size.
6. A damaged picture is refused with a reason, and never gets an answer sheet.
7. The answers never overwrite a picture that's being counted, or another picture's answers from the
   same run.
