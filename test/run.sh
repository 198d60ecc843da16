#!/bin/sh
# Runs the built program, $PROGRAM, in an empty folder.
set -eu

cat > arena <<'END'
map
  ......*
wiring moth
  left_eye -> right_motor 2
  right_eye -> left_motor 2
tortoise elmer moth at 0 0 facing 90
END

"$PROGRAM" arena --ticks 100 > out
grep -q '^elmer  *moth  *6 ' out

# A trace is the same in a file, through a pipe and through a link, and nothing else is said.
"$PROGRAM" arena --ticks 500 --trace file.csv > out
ln -s /dev/stdout link
for path in /dev/stdout link; do
  "$PROGRAM" arena --ticks 500 --trace $path 2>&1 | cat > piped
  cat file.csv out | cmp - piped
done

# A shell passes a pipe such as >(gzip) by its descriptor.
"$PROGRAM" arena --ticks 500 --trace /dev/fd/3 --picture out.png 3>&1 > out | cmp - file.csv

# Checking that a picture can be saved doesn't refuse a descriptor or a device, or write to one.
"$PROGRAM" arena --ticks 500 --picture /dev/fd/3 3> fd.png > out
cmp fd.png out.png
"$PROGRAM" arena --ticks 500 --picture /dev/null | cmp - out

# A long trace is the same whether its batches are written while the world runs or between ticks.
"$PROGRAM" arena --ticks 200000 --trace long.csv > out
"$PROGRAM" arena --ticks 200000 --trace /dev/fd/3 3>&1 > out | cmp - long.csv

code=0
"$PROGRAM" missing 2> err || code=$?
test "$code" = 3
grep -q 'no such file or folder' err
