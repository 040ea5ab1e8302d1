#!/bin/sh
# Runs the built program, $PROGRAM, into a folder that has the sheets of another maze.
set -eu

"$PROGRAM" --seed 1 --out yard > out
cp -R yard before

# The sheets stay if their command can't be given.
if [ -w /dev/full ]; then
  status=0
  "$PROGRAM" --rows 3 --columns 3 --seed 1 --out yard > out 2> /dev/full || status=$?
  [ "$status" = 3 ]
  diff -r before yard
fi

"$PROGRAM" --rows 3 --columns 3 --seed 1 --out yard > out 2> error
"$PROGRAM" --rows 3 --columns 3 --seed 1 | cmp - out
diff - error <<'END'
rabbit-jumps: replacing the sheets of: rabbit-jumps --rows 6 --columns 6 --seed 1 --changes 200000
END

# A huge file is replaced without being read. This one takes no room on the disk.
python3 -c "open('yard/plan.svg', 'w').truncate(1 << 36)"
"$PROGRAM" --rows 3 --columns 3 --seed 1 --out yard > out 2> error
[ ! -s error ]
