#!/bin/sh
# Runs the built program, $PROGRAM, with limits and as many changes as a user gets.
. "$(dirname "$0")/helpers.sh"

check 'The search finds the only board that keeps each of these sets of limits'
{
  "$PROGRAM" --rows 3 --columns 4 --jumps 7-7 --longest 9 --seed 1
  "$PROGRAM" --seed 1 --wander 58 --longest 2 --jumps 4 --beginner --rows 3 --columns 4
  "$PROGRAM" --rows 3 --columns 5 --jumps 7-9 --longest 2 --wander 400 --seed 1 --out yard
  "$PROGRAM" --rows 3 --columns 4 --longest 2 --wander 12 --seed 1
} > out
diff - out <<'END'
    A  B  C  D
 1  3  1  1  1
 2  1  2  2  2
 3  2  2  1  *

Route (7 jumps): A1 D1 C1 C2 A2 A3 C3 D3
Dead ends: B2 D2
Difficulty: numbers up to 3, about 185 jumps at random
Made by: rabbit-jumps --rows 3 --columns 4 --jumps 7 --longest 9 --seed 1 --changes 200000
    A  B  C  D
 1  1  2  1  1
 2  1  1  2  2
 3  1  1  1  *

Route (4 jumps): A1 B1 B3 C3 D3
Dead ends: none
Difficulty: numbers up to 2, about 58 jumps at random
Made by: rabbit-jumps --rows 3 --columns 4 --beginner --jumps 4 --longest 2 --wander 58 --seed 1 --changes 200000
    A  B  C  D  E
 1  1  1  1  1  1
 2  2  2  2  1  2
 3  2  1  2  2  *

Route (7 jumps): A1 B1 B2 D2 D3 B3 C3 E3
Dead ends: A2 C2 E2
Difficulty: numbers up to 2, about 391 jumps at random
Made by: rabbit-jumps --rows 3 --columns 5 --jumps 7-9 --longest 2 --wander 400 --seed 1 --changes 200000
    A  B  C  D
 1  1  2  1  2
 2  2  2  2  1
 3  1  1  2  *

Route (3 jumps): A1 B1 D1 D3
Dead ends: A2 C2
Difficulty: numbers up to 2, about 12 jumps at random
Made by: rabbit-jumps --rows 3 --columns 4 --longest 2 --wander 12 --seed 1 --changes 200000
END

check 'A wander of 58 is a near miss for a limit of 57'
exits_with 1 --rows 3 --columns 4 --beginner --jumps 4 --longest 2 --wander 57 --seed 1
grep -q 'within these limits' error

check 'A range that begins below the jumps that are needed keeps its maze'
"$PROGRAM" --rows 4 --columns 4 --jumps 2-3 --seed 1 > out
diff - out <<'END'
    A  B  C  D
 1  3  2  3  1
 2  2  2  2  2
 3  3  1  1  1
 4  2  3  2  *

Route (3 jumps): A1 D1 D2 D4
Dead ends: C1 A2 C2 A4 C4
Difficulty: numbers up to 3, about 12 jumps at random
Made by: rabbit-jumps --rows 4 --columns 4 --jumps 2-3 --seed 1 --changes 200000
END

check 'A maze for small children keeps its limits'
"$PROGRAM" --beginner --jumps 5-7 --longest 3 --wander 100 --seed 1 > out
grep -Eq '^Route \([5-7] jumps\)' out
grep -Eqx 'Difficulty: numbers up to [23], about ([0-9]{1,2}|100) jumps at random' out

check 'The largest grid keeps its limits, and its sheets have the whole command'
"$PROGRAM" --rows 10 --columns 10 --beginner --jumps 8-12 --longest 4 --wander 500 --seed 1 \
  --out yard > out
grep -Eq '^Route \((8|9|1[0-2]) jumps\)' out
grep -Eqx 'Difficulty: numbers up to [2-4], about ([1-4]?[0-9]{1,2}|500) jumps at random' out
grep -qF ">$(grep '^Difficulty' out)<" yard/key.svg
command='rabbit-jumps --rows 10 --columns 10 --beginner --jumps 8-12 --longest 4 --wander 500 --seed 1 --changes 200000'
[ "$(tail -n 1 out)" = "Made by: $command" ]
sheets_have_command yard "$command"

check 'The cure for a short route works for a seed that gets 10 jumps without it'
"$PROGRAM" --rows 10 --columns 10 --beginner --longest 3 --jumps 35-99 --seed 15 > out
grep -q '^Route (35 jumps)' out
