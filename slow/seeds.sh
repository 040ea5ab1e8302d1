#!/bin/sh
# Each of these finds a maze for every seed from 1 to 20, in under ten seconds.
# Run it as: PROGRAM=tmp/rabbit-jumps slow/seeds.sh
set -eu

for limits in \
  '--beginner --jumps 5-7 --longest 3 --wander 100' \
  '--jumps 8-10 --longest 4 --wander 500' \
  '--jumps 18'
do
  for seed in $(seq 20); do
    timeout 10 "$PROGRAM" $limits --seed "$seed" > /dev/null ||
      { echo "failed: $limits --seed $seed"; exit 1; }
  done
done

timeout 60 "$PROGRAM" --rows 10 --columns 10 --beginner --jumps 8-12 --longest 4 --wander 500 \
  --seed 1 > /dev/null

# The cure for a short route, which README.md and --help give. The largest grid gets longer.
for seed in $(seq 20); do
  timeout 60 "$PROGRAM" --rows 10 --columns 10 --beginner --longest 3 --jumps 35-99 \
    --seed "$seed" > /dev/null || { echo "failed: the cure, with --seed $seed"; exit 1; }
done
