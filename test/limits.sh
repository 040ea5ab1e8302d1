#!/bin/sh
# Runs the built program, $PROGRAM, with limits and as many changes as a user gets.
set -eu

# Just one board keeps each of these sets of limits.
{
  "$PROGRAM" --rows 3 --columns 4 --jumps 7-7 --longest 9 --seed 1
  "$PROGRAM" --seed 1 --wander 58 --longest 2 --jumps 4 --beginner --rows 3 --columns 4
  "$PROGRAM" --rows 3 --columns 5 --jumps 7-9 --longest 2 --wander 400 --seed 1 --out yard
  "$PROGRAM" --rows 3 --columns 4 --longest 2 --wander 12 --seed 1
} > out
diff - out <<'END'
    A  B  C  D
 1  3  1  1  1
 2  1  2  2  2
 3  2  2  1  *

Route (7 jumps): A1 D1 C1 C2 A2 A3 C3 D3
Dead ends: B2 D2
Difficulty: numbers up to 3, about 185 jumps at random
Made by: rabbit-jumps --rows 3 --columns 4 --jumps 7 --longest 9 --seed 1 --changes 200000
    A  B  C  D
 1  1  2  1  1
 2  1  1  2  2
 3  1  1  1  *

Route (4 jumps): A1 B1 B3 C3 D3
Dead ends: none
Difficulty: numbers up to 2, about 58 jumps at random
Made by: rabbit-jumps --rows 3 --columns 4 --beginner --jumps 4 --longest 2 --wander 58 --seed 1 --changes 200000
    A  B  C  D  E
 1  1  1  1  1  1
 2  2  2  2  1  2
 3  2  1  2  2  *

Route (7 jumps): A1 B1 B2 D2 D3 B3 C3 E3
Dead ends: A2 C2 E2
Difficulty: numbers up to 2, about 391 jumps at random
Made by: rabbit-jumps --rows 3 --columns 5 --jumps 7-9 --longest 2 --wander 400 --seed 1 --changes 200000
    A  B  C  D
 1  1  2  1  2
 2  2  2  2  1
 3  1  1  2  *

Route (3 jumps): A1 B1 D1 D3
Dead ends: A2 C2
Difficulty: numbers up to 2, about 12 jumps at random
Made by: rabbit-jumps --rows 3 --columns 4 --longest 2 --wander 12 --seed 1 --changes 200000
END

# The second of those has a wander of 58, so here it is a near miss.
status=0
"$PROGRAM" --rows 3 --columns 4 --beginner --jumps 4 --longest 2 --wander 57 --seed 1 > out 2> error || status=$?
[ "$status" = 1 ]
[ ! -s out ]
grep -q 'within these limits' error

# A range that begins below the jumps that are needed keeps its maze.
"$PROGRAM" --rows 4 --columns 4 --jumps 2-3 --seed 1 > out
diff - out <<'END'
    A  B  C  D
 1  3  2  3  1
 2  2  2  2  2
 3  3  1  1  1
 4  2  3  2  *

Route (3 jumps): A1 D1 D2 D4
Dead ends: C1 A2 C2 A4 C4
Difficulty: numbers up to 3, about 12 jumps at random
Made by: rabbit-jumps --rows 4 --columns 4 --jumps 2-3 --seed 1 --changes 200000
END

# A maze for small children, and the largest grid.
"$PROGRAM" --beginner --jumps 5-7 --longest 3 --wander 100 --seed 1 > out
grep -Eq '^Route \([5-7] jumps\)' out
grep -Eqx 'Difficulty: numbers up to [23], about ([0-9]{1,2}|100) jumps at random' out
"$PROGRAM" --rows 10 --columns 10 --beginner --jumps 8-12 --longest 4 --wander 500 --seed 1 \
  --out yard > out
grep -Eq '^Route \((8|9|1[0-2]) jumps\)' out
grep -Eqx 'Difficulty: numbers up to [2-4], about ([1-4]?[0-9]{1,2}|500) jumps at random' out
grep -qF ">$(grep '^Difficulty' out)<" yard/key.svg

# The cure for a short route. Without --jumps, this seed gets 10 jumps.
"$PROGRAM" --rows 10 --columns 10 --beginner --longest 3 --jumps 35-99 --seed 15 > cured
grep -q '^Route (35 jumps)' cured

# A command that wraps on a sheet still reads as the whole command.
for name in plan key map; do
  python3 -c "import xml.etree.ElementTree as tree
last = tree.parse('yard/$name.svg').findall('.//{*}text')[-1]
print('Made by:', ''.join(last.itertext()))" > command
  tail -n 1 out | cmp - command
done
