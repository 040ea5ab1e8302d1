#!/bin/sh
# Runs the built program, $PROGRAM, on the largest grid with as many changes as a user gets.
. "$(dirname "$0")/helpers.sh"

check 'The largest grid gets a long route and three whole sheets'
"$PROGRAM" --rows 10 --columns 10 --beginner --seed 1 --out yard > out
grep -Eq '^Route \([3-9][0-9] jumps\): A1 .* J10$' out
grep -qx 'Dead ends: none' out

# Each picture is well-formed XML, and has all of its squares.
for name in plan key map; do
  python3 -c "import xml.dom.minidom as dom; dom.parse('yard/$name.svg')"
  [ "$(grep -c 'class="square"' "yard/$name.svg")" = 100 ]
done
