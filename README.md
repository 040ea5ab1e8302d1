# Rabbit Jumps by Number

Makes a maze with no walls, to paint on a playground. Start on the rabbit, and hop along a row or a column, exactly as many squares as your square says, until you land on the carrot. The command keeps changing numbers to make the route long, and to lay false trails from both ends.

    stet build -o tmp/rabbit-jumps
    tmp/rabbit-jumps --seed 1 --out tmp/yard
    tmp/rabbit-jumps --rows 5 --columns 5 --beginner --out tmp/nursery

It prints the grid, its route, its dead ends and the command that makes it again. With `--out` it also saves three pictures in that folder, in place of any that have the same names.

| File | What it shows |
|-|-|
| plan.svg | The grid to paint, and how many squares of each number it takes. Unless it's for beginners, it tells a child who is going round in circles to start again |
| key.svg | The shortest route, as numbered arcs and in words, and the Difficulty line |
| map.svg | The squares that lead nowhere, and the most misleading trail in each direction, as numbered arcs and in words |

Each picture is shrunk evenly to print on one upright Letter or A4 page, with a browser's default settings.

| Option | Meaning |
|-|-|
| `--rows N`, `--columns N` | From 3 to 10, and 6 by default. 6 by 6 takes about a second, and 10 by 10 about six |
| `--beginner` | The goal stays reachable from every square. It needs a grid larger than 3 by 3 |
| `--jumps N`, `--jumps N-M` | The shortest route has that many jumps, or a number in that range, ends included. From 1 to 99 |
| `--longest N` | No square's number is above this, on the route or off it. From 2 to 9 |
| `--wander N` | The maze's wander is at most this. From 1 to 1000000 |
| `--seed N` | Repeats a maze. Without it, each run picks a seed |
| `--changes N` | How many changes to try on each of four boards: 200000 by default |
| `--repaint B4=3` | Makes the same maze, and then puts that number on that square. It needs `--seed`, and can be given once for each square |

It exits with 1 if it finds no maze or a repaint would spoil it, 2 for a wrong option, and 3 if a picture can't be saved.

A save never leaves pictures of two mazes. If one of the three names is a link, a folder or a read-only file, or a new picture can't be written in full, every old picture stays as it was. So the disk needs room for both sets. **If a run fails or is killed later than that, pictures may be missing,** but those that remain are whole and show one maze. Run it again to get all three. That also removes any hidden working files that a killed run left.

A sheet may be the only record of a painted maze's seed. So before a save removes a sheet that has another command, it prints that command on standard error. Keep it, and you can make the old sheets again, or repaint that yard.

    rabbit-jumps: replacing the sheets of: rabbit-jumps --rows 6 --columns 6 --seed 1 --changes 200000

One surviving sheet is enough. **An edited sheet may not be recognized,** and is then replaced without a word, as is a file that can't be read.

## Choosing how hard it is
`--jumps`, `--longest` and `--wander` are limits. They work alone or together, and within them the search still prefers a long route and convincing traps. For small children, try:

    tmp/rabbit-jumps --beginner --jumps 5-7 --longest 3 --wander 100 --out tmp/nursery

**A large beginner's maze with short jumps can get a short route.** `--rows 10 --columns 10 --beginner --longest 3` gets from 10 to 26 jumps on seeds 1 to 20. To cure that, ask for a long route with `--jumps`. This finds a maze for all twenty:

    tmp/rabbit-jumps --rows 10 --columns 10 --beginner --longest 3 --jumps 35-99

A maze's **wander** is the average number of jumps that a child takes from the rabbit to the carrot, choosing with equal chance among the jumps that each square allows. A child who lands on a dead end walks back to the rabbit and goes on. That landing counts as a jump, and the walk back doesn't. The average is worked out, not sampled, and is rounded to a whole number.

The key gives the maze's own largest number and wander, and so does the printout if you gave a limit. Above a million it says "over 1000000".

    Difficulty: numbers up to 3, about 85 jumps at random

You never get a near miss. If `--jumps` is too low to get down and across the grid, it exits with 2 at once and says how many are needed. A square grid needs at least 3, since a route of two jumps would leave no backward false trail. If the search finds nothing, it exits with 1. The limits may be impossible, or so tight that it missed the few mazes that keep them, so loosen them or try more `--changes`.

## Repainting a square
To give a painted maze a new answer, add `--repaint` to the command on its sheet. This turns a route of 14 jumps into one of 18:

    tmp/rabbit-jumps --seed 1 --repaint B4=3 --out tmp/yard

Name the square as the plan does, with a capital letter, and give it a number from 1 to 9, which may be the one that it has. Several repaints all change together, and every other square keeps its number. The printout and the three sheets describe the repainted grid, and their command ends with your repaints in reading order. To repaint one of those squares again, change its `--repaint`.

It exits with 2, before any search, for a malformed value, a square that's off the grid or is the carrot's, a number that allows no jump, a square that's given twice, or a missing `--seed`.

**A repainted maze has to keep the same rules as any other,** and about half of all single repaints don't. So run the command before you paint. It exits with 1, says what's wrong, and prints and saves nothing, if:
- the carrot or any other square couldn't be reached from the rabbit;
- two routes would tie for the shortest;
- a beginner's maze would have a dead end, or any other maze would have none;
- there would be no false trail from one of the ends;
- it would break `--jumps`, `--longest` or `--wander`.

Then try another number or square, or add a second repaint that mends the first. Don't loosen a limit to make room, since other limits can make another maze. A refusal that names a limit says so too. A repaint that's accepted may shorten the route or leave it as it was, so look at the Route line.

## What's proved, and what's tested
**Checked on every run.** The search isn't proved. Instead, every maze, repainted or not, is checked before anything is printed or drawn. It's proved that in a maze that passes the check (src/maze.stet):
- the route goes from the rabbit to the carrot, and each jump is exactly as long as its square says;
- every other way to the carrot takes more jumps;
- every square can be reached from the rabbit, and every numbered square has a jump;
- the dead ends are just the squares from which the carrot can't be reached;
- a beginner's maze has no dead end, and any other maze has at least one;
- there is a false trail for the rabbit, and one for someone who works backward. Each leaves the route for at least two squares, and ends on a square that the solver has seen;
- a solver who takes a false trail can't get further along the route without going back to a part of it that they've passed;
- the route's jumps are within `--jumps`, and no number is above `--longest`;
- the wander that the program works out is at most `--wander`. That this figure is the true average is only tested.

**Also proved:**
- The jumps in those rules are just the moves that a child may make: along one row or column, exactly as far as the square says, never off the grid and never from the carrot (src/board.stet).
- The program works out how many jumps it takes to get down and across, and no maze within `--longest` has a shorter route (src/limits.stet). Nor has any maze on a square grid fewer than 3 jumps (src/fewest_jumps.stet). That it refuses just the `--jumps` below the figure that it gives is only tested. So is that the figure is enough, for square and small grids with no other limit and not for beginners.
- A repaint gives each named square its number, and leaves every other square as the search made it. The result keeps the same rules and limits as the original (src/repaint.stet). That the search makes the same maze with `--repaint` as without is only tested.
- A repaint is refused if its square is off the grid, is the carrot's or is given twice, or if its number allows no jump (src/repaint.stet).
- The repainted maze is the one that's handed to the printout and the pictures (src/main.stet).
- No file or folder is touched until a maze has been found and its repaints have been accepted (src/main.stet).
- A run removes no old picture until all three new ones have been written and synced, and gives no new one its name until all three old ones are gone (src/saving.stet). What those steps leave on the disk is only tested.
- A run removes no old picture until it has tried to read it, and has written a line to standard error for every other command that it recognized (src/saving.stet). Recognizing a sheet's command, and that the line gives it whole, are only tested.
- In each direction, the false trail that's picked for the map has the highest score for being misleading, of those that were found (src/trap_map.stet). The score itself, and that no trail is missed, are only tested.

**What those proofs all leave out:**
- That your options are read and passed on correctly. The rules are proved for whatever size, level (`--beginner` or not), limits and repaints the checks are handed.
- That the printout and the pictures show the maze correctly.
- That a good maze or repaint is accepted. The proofs would hold for a check that refused them all.
- That the route is long, or that a false trail is convincing. The search aims for both, but nothing asks them of a repaint.

**Only tested,** mostly against a slow model of the game:
- The check accepts just the boards that keep the rules, and the search's rating agrees with it.
- The search finds a maze of the size that was asked for, and a seed repeats it. With no limits, every size and level that the options accept has a maze, and a 6 by 6 has a long route and deep trails.
- The wander, which is worked out in floating point, agrees with the exact fraction to 14 digits. The Difficulty line gives the wander and the largest number of the maze that it's shown with.
- The limits on the command line are the ones that the check is given, and the printed command repeats them. For one set of limits on a 6 by 6, the route is nearly as long as they allow and the traps are deep, but other limits can give a short route. slow/seeds.sh, which is run by hand, tries four sets of limits on twenty seeds, including the cure for a short route.
- The printout and all three sheets show the repainted grid and its answers, and their command makes it again. A refused repaint says why, and leaves old pictures alone.
- The printout and the pictures are faithful. The tests read them back: the numbers, labels, colors, arcs and badges, the plan's counts and advice, the key's instructions, and the map's trails and notes. The map's words and its arcs give the same two trails.
- Each picture is saved under its own name, never through a link, and plan.svg shows no answer.
- Any sheet's command is recognized, however long it is. A save gives each old command once and in order, and says nothing of other files.
- A link, a folder, a read-only picture or a disk with no room for the new pictures leaves the folder as it was. A kill, a power cut or a failing disk leaves whole pictures of one maze, and the next save leaves no working file. Two runs into one folder leave the pictures of one maze.
- Every sheet fits one page, inside margins of half an inch. slow/pages.py, which is run by hand, prints sheets from Chromium and counts their pages.
- No line or badge covers an arrowhead, a label or the middle of a square's number. No arc lies wholly under another, and each number stands out from its square. The words below each grid, even the longest command, stay on the page and clear of each other, by an estimate of the font's widths.

The rest of legibility is left to the eye. Where many jumps share a row or a column, mostly on the map of a large or narrow grid, arcs can run together for a stretch, and a badge can sit on two arcs or touch another badge. The words below the grid give the same jumps.
