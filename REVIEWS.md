# Reviews

## 2027-01-08, at c4e6cc4 (after `--repaint`)
**No bug found.**

### What was tried
All of it was run on the built program.
- 832 mazes from short searches, with random sizes, levels and limits, and 11,648 sets of repaints on them, against a separate model with exact fractions. The two agreed on which 5,352 sets to accept, and on the reason for each refusal. They also agreed on the grid, route, dead ends, Difficulty line and command, and on each sheet's numbers, counts, arcs, trails and instructions. No refusal changed an old picture.
- About 45 odd, malformed, repeated or out-of-range options, and the 24 given cases.
- 40 commands against the builds of ddd4b53, ad10f44 and acccd3b, and 40 with limits against the last of those. Every printout was the same.
- A 10 by 10 with all 99 squares named, and with limits at their extremes. The slowest took 8 seconds.
- Saving over a symbolic link, a hard link, a pipe and an empty picture, into a linked folder, and beside files with names like the pictures'. Also a write cut short, six runs at once, and a kill or a disk error at each removal and renaming. No save mixed two mazes or changed another file.
- Seven sheets, looked at in a browser. Arcs crowd on narrow grids, as README.md says, but the words below settle each jump.

Not tried: whether a read-only picture is refused, since the review ran with the right to write any file, and whether a seed gives the same maze on another kind of machine.

### For the owner to decide
README.md or NOTES.md names each of these, so none counts as a bug.
1. **Loosening a limit to fit a repaint gives another maze, with no warning.** `--longest 3 --seed 1 --repaint B1=4` is refused with "a number would be above --longest". The obvious next try, with `--longest 4`, succeeds, but 25 other squares now differ from the painted yard. Only README.md warns of this. Should the refusal and `--help` warn too?
2. **A repaint can make the maze trivial, or give it no new answer.** `--seed 1 --repaint F1=3` cuts the route from 14 jumps to 3, and `--rows 10 --columns 10 --seed 1 --repaint A1=8` cuts it from 41 to 5. `--seed 1 --repaint F5=5` leaves it as it was. The printout is right, but doesn't compare the new route with the old. Should it?
3. **Refusals can leave almost no useful repaint.** This bears on the open questions in NOTES.md. A 6 by 6 has 120 ways to change one square. By the model, 35 of them are accepted and give a new route for `--seed 1`, but only 6 for `--beginner --jumps 5-7 --longest 3 --wander 100 --seed 4`, and only `A3=5` for `--jumps 18 --seed 1`. Should limits bind a repaint, or should the command suggest repaints that work?

## 2027-01-08, at 6c4fb75 (a second look at the same code)
**No bug found.**

### What was tried
All of it was run on the built program, and chosen to cover what the review above didn't.
- Full-length searches at every size and level, with no limit, `--longest 2` and `--longest 3`. All 381 found a maze, and a separate solver confirmed its only shortest route, its dead ends and that every square can be reached.
- 86 sets of limits taken from mazes known to exist, and 23 more, mostly tight, on five seeds each. Only `--jumps 2` on a square grid found nothing (see 3 below).
- All 1,143 sheets of those 381 mazes, measured in Chromium with a real font. No words overlap or leave the picture, no badge has another badge or an arrowhead on its middle, and the command, selected as for copying, is the printed one.
- 26 runs with no `--seed`, made again from their printed commands. The printout and sheets were the same, byte for byte. Three seeds also gave the same printout on one core, on four, and on Valgrind's emulated processor.
- Saves without the right to override permissions, and with too few open files allowed. A read-only picture or folder is refused with exit 3, and the old pictures stay.
- 46 odd ways to give `--out`, such as empty, with `..`, not UTF-8, or a broken link. A run into a locked folder waits, and says so.
- `--changes 10000000`, which took a minute and under 15 MB.

Not tried: whether a seed gives the same maze on ARM or on another operating system.

### For the owner to decide
None of these breaks a promise, so none counts as a bug.
1. **A second run can wipe out the only record of a painted maze.** Run README.md's `--rows 5 --columns 5 --beginner --out tmp/nursery` twice. Each run picks its own seed, and the second replaces all three sheets without a word. README.md says that pictures are replaced. But unless the old seed was kept elsewhere, its key can't be made again, and `--repaint` can't be used on that yard. Should a save that replaces another maze print the old command?
2. **A large beginner's maze with short jumps gets a far shorter route than its limits allow.** `--rows 10 --columns 10 --beginner --longest 3 --seed 15` has 10 jumps, fewer than the 14 that the same options give a 6 by 6. Seeds 1 to 20 have from 10 to 26. NOTES.md's aim is 40, and adding `--jumps 40` does find such a maze. It's only an aim, but README.md says that within limits "the route is still long". A better search would change the mazes of commands that are already printed, so should README.md advise a range such as `--jumps 35-99`?
3. **The advice for a very short route can't work on a square grid.** `--jumps 1` says "this grid needs at least 2", and `--jumps 2 --seed 1` then fails and suggests more `--changes` as one cure. No square grid has such a maze: every square off a route of 2 jumps would be reached by the rabbit's wrong turn, which leaves no backward false trail. `--jumps 3` works on a 6 by 6. NOTES.md allows this message for impossible limits. Should it be refused at once, as a beginner's 3 by 3 is?
4. **Many sheets print on two pages.** From Chromium, on Letter paper with its default margins, the key and the map of `--seed 1` each take two, and so does the plan of `--rows 8 --seed 1`. Nothing promises a paper size. Should a sheet shrink to fit one page?
