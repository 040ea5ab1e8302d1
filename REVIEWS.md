# Reviews

## 2027-01-08, at c4e6cc4 (after `--repaint`)
**No bug found.**

### What was tried
All of it was run on the built program.
- 832 mazes from short searches, with random sizes, levels and limits, and 11,648 sets of repaints on them, against a separate model with exact fractions. The two agreed on which 5,352 sets to accept, and on the reason for each refusal. They also agreed on the grid, route, dead ends, Difficulty line and command, and on each sheet's numbers, counts, arcs, trails and instructions. No refusal changed an old picture.
- About 45 odd, malformed, repeated or out-of-range options, and the 24 given cases.
- 40 commands against the builds of ddd4b53, ad10f44 and acccd3b, and 40 with limits against the last of those. Every printout was the same.
- A 10 by 10 with all 99 squares named, and with limits at their extremes. The slowest took 8 seconds.
- Saving over a symbolic link, a hard link, a pipe and an empty picture, into a linked folder, and beside files with names like the pictures'. Also a write cut short, six runs at once, and a kill or a disk error at each removal and renaming. No save mixed two mazes or changed another file.
- Seven sheets, looked at in a browser. Arcs crowd on narrow grids, as README.md says, but the words below settle each jump.

Not tried: whether a read-only picture is refused, since the review ran with the right to write any file, and whether a seed gives the same maze on another kind of machine.

### For the owner to decide
README.md or NOTES.md names each of these, so none counts as a bug.
1. **Loosening a limit to fit a repaint gives another maze, with no warning.** `--longest 3 --seed 1 --repaint B1=4` is refused with "a number would be above --longest". The obvious next try, with `--longest 4`, succeeds, but 25 other squares now differ from the painted yard. Only README.md warns of this. Should the refusal and `--help` warn too?
2. **A repaint can make the maze trivial, or give it no new answer.** `--seed 1 --repaint F1=3` cuts the route from 14 jumps to 3, and `--rows 10 --columns 10 --seed 1 --repaint A1=8` cuts it from 41 to 5. `--seed 1 --repaint F5=5` leaves it as it was. The printout is right, but doesn't compare the new route with the old. Should it?
3. **Refusals can leave almost no useful repaint.** This bears on the open questions in NOTES.md. A 6 by 6 has 120 ways to change one square. By the model, 35 of them are accepted and give a new route for `--seed 1`, but only 6 for `--beginner --jumps 5-7 --longest 3 --wander 100 --seed 4`, and only `A3=5` for `--jumps 18 --seed 1`. Should limits bind a repaint, or should the command suggest repaints that work?
