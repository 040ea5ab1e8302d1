#!/bin/sh
# Runs the built program, $PROGRAM, to save over old sheets on a real disk.
. "$(dirname "$0")/helpers.sh"

check "A save completes the set, and leaves the user's file and nothing else"
mkdir yard
echo 'old plan' > yard/plan.svg
echo 'old key' > yard/key.svg
echo keep > yard/quote.txt
"$PROGRAM" --seed 1 --out yard > out
[ "$(ls -A yard | tr '\n' ' ')" = 'key.svg map.svg plan.svg quote.txt ' ]
[ "$(cat yard/quote.txt)" = keep ]
sheets_have_command yard 'rabbit-jumps --rows 6 --columns 6 --seed 1 --changes 200000'

check 'A picture keeps its permissions, and a new one gets the usual ones'
"$PROGRAM" --seed 1 --changes 2000 --out yard > out
chmod 600 yard/key.svg
rm yard/map.svg
(umask 022 && "$PROGRAM" --seed 2 --changes 2000 --out yard > out)
ls -l yard/key.svg | grep -q '^-rw-------'
ls -l yard/map.svg | grep -q '^-rw-r--r--'

check "Old sheets stay if their command can't be given, and the next save gives it"
"$PROGRAM" --seed 1 --out yard > out
cp -R yard before
if [ -w /dev/full ]; then
  status=0
  "$PROGRAM" --rows 3 --columns 3 --seed 1 --out yard > out 2> /dev/full || status=$?
  [ "$status" = 3 ]
  diff -r before yard
fi

"$PROGRAM" --rows 3 --columns 3 --seed 1 --out yard > out 2> error
"$PROGRAM" --rows 3 --columns 3 --seed 1 | cmp - out
diff - error <<'END'
rabbit-jumps: replacing the sheets of: rabbit-jumps --rows 6 --columns 6 --seed 1 --changes 200000
END

check 'A huge file is replaced without being read'
"$PROGRAM" --rows 3 --columns 3 --seed 1 --out yard > out
# This takes no room on the disk.
python3 -c "open('yard/plan.svg', 'w').truncate(1 << 36)"
"$PROGRAM" --rows 3 --columns 3 --seed 1 --out yard > out 2> error
[ ! -s error ]

check "A refused repaint leaves a repainted maze's sheets, so the next save gives their command"
"$PROGRAM" --seed 1 --repaint B2=3 --repaint A1=2 -o yard > out
diff - out <<'END'
    A  B  C  D  E  F
 1  2  1  2  2  4  1
 2  4  3  3  1  4  5
 3  5  3  1  3  1  2
 4  4  4  1  2  4  2
 5  2  3  3  2  4  3
 6  4  4  4  1  2  *

Route (5 jumps): A1 C1 C3 B3 B6 F6
Dead ends: A2 C2 E2 F2 A4 E4 C5 F5 A6 C6 E6
Made by: rabbit-jumps --rows 6 --columns 6 --seed 1 --changes 200000 --repaint A1=2 --repaint B2=3
END

status=0
"$PROGRAM" --seed 1 --repaint C2=1 --out yard > out 2> error || status=$?
[ "$status" = 1 ]
[ ! -s out ]
diff - error <<'END'
rabbit-jumps: --repaint would spoil the maze: two routes would tie for the shortest
END

"$PROGRAM" --rows 3 --columns 3 --seed 1 --repaint B1=2 --out yard > out 2> error
diff - out <<'END'
    A  B  C
 1  1  2  1
 2  1  1  1
 3  2  2  *

Route (3 jumps): A1 A2 A3 C3
Dead ends: B1 B3
Made by: rabbit-jumps --rows 3 --columns 3 --seed 1 --changes 200000 --repaint B1=2
END
diff - error <<'END'
rabbit-jumps: replacing the sheets of: rabbit-jumps --rows 6 --columns 6 --seed 1 --changes 200000 --repaint A1=2 --repaint B2=3
END
