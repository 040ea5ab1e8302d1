#!/bin/sh
# Runs the built program, $PROGRAM, to see that a command always makes the same maze.
. "$(dirname "$0")/helpers.sh"

check "Real threads don't change what a seed makes"
"$PROGRAM" --seed 2 --changes 20000 > first
"$PROGRAM" --seed 2 --changes 20000 > second
cmp first second

check 'Commands that are already printed keep their printouts, with as many changes as a user gets'
{
  "$PROGRAM" --seed 1 --out yard
  "$PROGRAM" --rows 3 --columns 3 --seed 1
  "$PROGRAM" --rows 3 --columns 4 --beginner --seed 1
} > out
diff - out <<'END'
    A  B  C  D  E  F
 1  5  1  2  2  4  1
 2  4  2  3  1  4  5
 3  5  3  1  3  1  2
 4  4  4  1  2  4  2
 5  2  3  3  2  4  3
 6  4  4  4  1  2  *

Route (14 jumps): A1 F1 E1 E5 A5 A3 F3 D3 D6 D5 B5 B2 B4 F4 F6
Dead ends: A2 C2 E2 F2 A4 E4 C5 F5 A6 C6 E6
Made by: rabbit-jumps --rows 6 --columns 6 --seed 1 --changes 200000
    A  B  C
 1  1  2  1
 2  1  1  1
 3  2  2  *

Route (3 jumps): A1 A2 A3 C3
Dead ends: B1 B3
Made by: rabbit-jumps --rows 3 --columns 3 --seed 1 --changes 200000
    A  B  C  D
 1  1  2  1  3
 2  1  2  1  3
 3  1  1  1  *

Route (4 jumps): A1 B1 B3 C3 D3
Dead ends: none
Made by: rabbit-jumps --rows 3 --columns 4 --beginner --seed 1 --changes 200000
END
