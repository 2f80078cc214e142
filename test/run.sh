#!/bin/sh
# Runs the built program, $PROGRAM, on real files. It starts in an empty folder.
set -eu

printf 'P5 2 2 255\naaaa' > blank.pgm
"$PROGRAM" blank.pgm --out new/folder > summary
grep -qx 'blank.pgm: 0 cells counted, 0 clumps set aside' summary
grep -qx 'Cells counted: 0' new/folder/blank-sheet.txt

code=0
"$PROGRAM" missing.png --out new/folder 2> errors || code=$?
test "$code" = 1
grep -q 'no such file or folder' errors
