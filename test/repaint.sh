#!/bin/sh
# Runs the built program, $PROGRAM, with repaints and as many changes as a user gets.
. "$(dirname "$0")/helpers.sh"

# Runs a command that should exit with the status that comes first, save nothing and blame --repaint.
refused() {
  exits_with "$@" --out yard
  [ ! -e yard ]
  grep -q -e --repaint error
}

check 'The printout describes the repainted grid'
{
  "$PROGRAM" --seed 1 --repaint B4=3
  "$PROGRAM" --repaint F5=5 --seed 1 --out yard
  "$PROGRAM" --beginner --jumps 5-7 --longest 3 --wander 100 --seed 4 --repaint D3=2
  "$PROGRAM" --rows 10 --columns 3 --seed 1 --repaint B10=1 --repaint C3=2
  "$PROGRAM" --rows 5 --columns 5 --seed 1 --repaint C3=2
} > out
diff - out <<'END'
    A  B  C  D  E  F
 1  5  1  2  2  4  1
 2  4  2  3  1  4  5
 3  5  3  1  3  1  2
 4  4  3  1  2  4  2
 5  2  3  3  2  4  3
 6  4  4  4  1  2  *

Route (18 jumps): A1 F1 E1 E5 A5 A3 F3 D3 D6 D5 B5 B2 B4 B1 C1 C3 B3 B6 F6
Dead ends: A2 C2 E2 F2 A4 E4 C5 F5 A6 C6 E6
Made by: rabbit-jumps --rows 6 --columns 6 --seed 1 --changes 200000 --repaint B4=3
    A  B  C  D  E  F
 1  5  1  2  2  4  1
 2  4  2  3  1  4  5
 3  5  3  1  3  1  2
 4  4  4  1  2  4  2
 5  2  3  3  2  4  5
 6  4  4  4  1  2  *

Route (14 jumps): A1 F1 E1 E5 A5 A3 F3 D3 D6 D5 B5 B2 B4 F4 F6
Dead ends: A4 E4
Made by: rabbit-jumps --rows 6 --columns 6 --seed 1 --changes 200000 --repaint F5=5
    A  B  C  D  E  F
 1  3  3  3  3  2  3
 2  1  1  2  3  3  2
 3  3  3  3  2  3  3
 4  1  3  3  3  3  1
 5  2  1  1  2  2  3
 6  2  2  2  3  2  *

Route (5 jumps): A1 A4 A3 D3 F3 F6
Dead ends: none
Difficulty: numbers up to 3, about 64 jumps at random
Made by: rabbit-jumps --rows 6 --columns 6 --beginner --jumps 5-7 --longest 3 --wander 100 --seed 4 --changes 200000 --repaint D3=2
    A  B  C
 1  1  7  6
 2  6  5  1
 3  1  3  2
 4  1  1  2
 5  2  1  4
 6  4  1  4
 7  3  6  2
 8  2  6  7
 9  1  7  2
10  1  1  *

Route (5 jumps): A1 A2 A8 A10 B10 C10
Dead ends: B1 B2 B7 B8 B9
Made by: rabbit-jumps --rows 10 --columns 3 --seed 1 --changes 200000 --repaint C3=2 --repaint B10=1
    A  B  C  D  E
 1  1  3  1  3  1
 2  4  1  2  2  2
 3  2  3  2  1  2
 4  2  3  2  2  2
 5  1  2  2  2  *

Route (9 jumps): A1 B1 E1 D1 D4 D2 B2 B3 E3 E5
Dead ends: A2 C2 E2 A4 C4 E4
Made by: rabbit-jumps --rows 5 --columns 5 --seed 1 --changes 200000 --repaint C3=2
END

check 'A repaint that is wrong for any maze is a wrong option'
refused 2 --seed 1 --repaint F6=1
refused 2 --seed 1 --repaint C3=4 --changes 1000000000
refused 2 --repaint B4=3

check 'A repaint that would tie two routes is refused'
refused 1 --seed 1 --repaint C2=1

check 'A repaint that would break a limit is refused, with advice to keep it'
advice='Keep the limit as it is, since changing it can make another maze. Try another number or square.'
refused 1 --longest 3 --seed 1 --repaint B1=4
grep -qF "a number would be above --longest. $advice" error
refused 1 --jumps 14 --seed 1 --repaint B1=1
grep -qF "its route wouldn't be within --jumps. $advice" error
refused 1 --wander 300 --seed 1 --repaint B1=1
grep -qF "its wander would be above --wander. $advice" error

check 'The most repaints all take effect, and their command is printed, saved and given back whole'
# All 99 squares of the largest grid get the numbers of another seed's maze.
largest='--rows 10 --columns 10 --changes 20000'
"$PROGRAM" $largest --seed 2 > wanted
repaints=$(awk 'NR >= 2 && NR <= 11 {
  for (i = 2; i <= NF; i++) if ($i != "*") printf " --repaint %c%d=%d", 63 + i, $1, $i
}' wanted)
"$PROGRAM" $largest --seed 1 $repaints --out yard > out
[ "$(sed '$d' out)" = "$(sed '$d' wanted)" ]
command="rabbit-jumps --rows 10 --columns 10 --seed 1 --changes 20000$repaints"
[ "$(tail -n 1 out)" = "Made by: $command" ]
sheets_have_command yard "$command"
"$PROGRAM" --seed 1 --changes 2000 --out yard > out 2> error
[ "$(cat error)" = "rabbit-jumps: replacing the sheets of: $command" ]
