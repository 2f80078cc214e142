#!/bin/sh
# Runs the built program, $PROGRAM, on real files. It starts in an empty folder.
set -eu

printf 'P5 2 2 255\naaaa' > blank.pgm
"$PROGRAM" blank.pgm --out new/folder > summary
grep -qx 'blank.pgm: 0 cells counted, 0 clumps set aside' summary
grep -qx 'Cells counted: 0' new/folder/blank-sheet.txt

code=0
"$PROGRAM" missing.png --out new/folder 2> errors || code=$?
test "$code" = 1
grep -q 'no such file or folder' errors

# A folder is in the way of the third sheet. That ends the run, whatever the other cores are doing.
for name in a b c d e f g h i j k l m n; do cp blank.pgm "batch-$name.pgm"; done
mkdir -p blocked/batch-c-sheet.txt
code=0
"$PROGRAM" batch-*.pgm --out blocked > summary 2> errors || code=$?
test "$code" = 3
test "$(cut -d : -f 1 summary | tr '\n' ' ')" = 'batch-a.pgm batch-b.pgm '
test "$(ls -A blocked | cut -d - -f 2 | uniq | tr -d '\n')" = abc

# A picture isn't overwritten when it and an answer are one file under different names.
mkdir linked
cp blank.pgm linked/blank-cells.csv
ln -s linked/blank-cells.csv alias.pgm
code=0
"$PROGRAM" blank.pgm alias.pgm --out ./linked/ 2> errors || code=$?
test "$code" = 2
grep -q 'would overwrite alias.pgm' errors
cmp blank.pgm alias.pgm
test "$(ls -A linked)" = blank-cells.csv

# Nor are one picture's answers, through a link that has the name of another's.
mkdir crossed
ln -s batch-a-sheet.txt crossed/batch-b-sheet.txt
code=0
"$PROGRAM" batch-a.pgm batch-b.pgm --out crossed > summary 2> errors || code=$?
test "$code" = 3
grep -qx 'Answer sheet for batch-a.pgm' crossed/batch-a-sheet.txt

# Nor is the verdict file, under another name.
mkdir judged
echo 'picture,clump,row,column,x,y,cells' > judged/blank-cells.csv
ln -s judged/blank-cells.csv verdicts.csv
code=0
"$PROGRAM" blank.pgm --out judged --grid 1 --scale 1 --depth 1 --verdicts verdicts.csv 2> errors || code=$?
test "$code" = 2
grep -q 'would overwrite verdicts.csv' errors
test "$(ls -A judged)" = blank-cells.csv

# Names that differ by a space are different on any disk.
cp blank.pgm ' blank.pgm'
cp blank.pgm 'blank .pgm'
"$PROGRAM" blank.pgm ' blank.pgm' 'blank .pgm' --out spaced > summary

# What isn't a picture is refused by its first bytes, however long it is. This pipe never ends.
mkfifo endless
exec 3<> endless
echo 'This is not a picture.' >&3
code=0
timeout 20 "$PROGRAM" endless blank.pgm --out piped > summary 2> errors || code=$?
exec 3>&-
test "$code" = 1
grep -q "endless: it isn't a PNG" errors
test -f piped/blank-sheet.txt

# A picture in a pipe is read to its end.
cat piped/blank-marked.png | "$PROGRAM" /dev/stdin --out piped > summary
grep -qx 'stdin: 0 cells counted, 0 clumps set aside' summary
