#!/bin/sh
# Runs the built program, $PROGRAM, in an empty folder.
set -eu

# The largest grid, with as many changes as a user gets.
"$PROGRAM" --rows 10 --columns 10 --beginner --seed 1 --out yard > out
grep -Eq '^Route \([3-9][0-9] jumps\): A1 .* J10$' out
grep -qx 'Dead ends: none' out

# Each picture is well-formed XML, and has all of its squares.
for name in plan key map; do
  python3 -c "import xml.dom.minidom as dom; dom.parse('yard/$name.svg')"
  [ "$(grep -c 'class="square"' "yard/$name.svg")" = 100 ]
done

# Real threads don't change what a seed makes.
"$PROGRAM" --seed 2 --changes 20000 > first
"$PROGRAM" --seed 2 --changes 20000 > second
cmp first second
