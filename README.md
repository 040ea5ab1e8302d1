# Rabbit Jumps by Number

This program makes a maze with no walls, to paint on a playground. A child starts on the rabbit, and hops along a row or a column, exactly as many squares as the square underfoot says, until they land on the carrot. The program keeps changing numbers to make the route long, and to lay false trails, both for the child and for anyone who works backward from the carrot.

## Making a maze
Build the program, and then run it:

    stet build -o tmp/rabbit-jumps
    tmp/rabbit-jumps --seed 1 --out tmp/yard

It prints this:

        A  B  C  D  E  F
     1  5  1  2  2  4  1
     2  4  2  3  1  4  5
     3  5  3  1  3  1  2
     4  4  4  1  2  4  2
     5  2  3  3  2  4  3
     6  4  4  4  1  2  *

    Route (14 jumps): A1 F1 E1 E5 A5 A3 F3 D3 D6 D5 B5 B2 B4 F4 F6
    Dead ends: A2 C2 E2 F2 A4 E4 C5 F5 A6 C6 E6
    Made by: rabbit-jumps --rows 6 --columns 6 --seed 1 --changes 200000

The rabbit is always at the top left, and the carrot is the `*` at the bottom right. A1 says 5, so the first jump goes to F1 or to A6. The route is the only shortest way to the carrot, and the dead ends are the squares from which it can't be reached. The last line is the command that makes this maze again. For another maze, change the seed or leave it out.

It also saves three pictures, or sheets, in tmp/yard. Each has that command at its foot.

| File | What it shows |
|-|-|
| plan.svg | The grid to paint, and how many squares of each number it takes. Unless it's for beginners, it tells a child who is going round in circles to start again |
| key.svg | The shortest route, as numbered arcs and in words, and the Difficulty line |
| map.svg | The squares that lead nowhere, and the most misleading trail in each direction, as numbered arcs and in words |

Each picture is shrunk evenly to print on one upright Letter or A4 page, with a browser's default settings.

## Options
| Option | Meaning |
|-|-|
| `--out FOLDER`, `-o FOLDER` | Saves the three pictures in that folder, in place of any that have the same names |
| `--rows N`, `--columns N` | From 3 to 10, and 6 by default. 6 by 6 takes about a second, and 10 by 10 about six |
| `--beginner` | The goal stays reachable from every square. It needs a grid larger than 3 by 3 |
| `--jumps N`, `--jumps N-M` | The shortest route has that many jumps, or a number in that range, ends included. From 1 to 99 |
| `--longest N` | No square's number is above this, on the route or off it. From 2 to 9 |
| `--wander N` | The maze's wander is at most this. From 1 to 1000000 |
| `--seed N` | Repeats a maze. Without it, each run picks a seed |
| `--changes N` | How many changes to try on each of four boards: 200000 by default |
| `--repaint B4=3` | Makes the same maze, and then puts that number on that square. It needs `--seed`, and can be given once for each square |

The program exits with 1 if it finds no maze or a repaint would spoil it, with 2 for a wrong option, and with 3 if a picture can't be saved.

## Choosing how hard it is
`--jumps`, `--longest` and `--wander` are limits. They work alone or together, and within them the search still prefers a long route and convincing traps. For small children, try:

    tmp/rabbit-jumps --beginner --jumps 5-7 --longest 3 --wander 100 --out tmp/nursery

**A large beginner's maze with short jumps can get a short route.** `--rows 10 --columns 10 --beginner --longest 3` gets from 10 to 26 jumps on seeds 1 to 20. To cure that, ask for a long route with `--jumps`. This finds a maze for all twenty:

    tmp/rabbit-jumps --rows 10 --columns 10 --beginner --longest 3 --jumps 35-99

A maze's **wander** is the average number of jumps that a child takes from the rabbit to the carrot, choosing with equal chance among the jumps that each square allows. A child who lands on a dead end walks back to the rabbit and goes on. That landing counts as a jump, and the walk back doesn't. The average is worked out, not sampled, and is rounded to a whole number.

The key gives the maze's own largest number and wander, and so does the printout if you gave a limit. Above a million it says "over 1000000".

    Difficulty: numbers up to 3, about 85 jumps at random

You never get a near miss. If `--jumps` is too low to get down and across the grid, it exits with 2 at once and says how many are needed. A square grid needs at least 3, since a route of two jumps would leave no backward false trail. If the search finds nothing, it exits with 1. The limits may be impossible, or so tight that it missed the few mazes that keep them, so loosen them or try more `--changes`.

## Repainting a square
To give a painted maze a new answer, add `--repaint` to the command on its sheet. This turns a route of 14 jumps into one of 18:

    tmp/rabbit-jumps --seed 1 --repaint B4=3 --out tmp/yard

Name the square as the plan does, with a capital letter, and give it a number from 1 to 9, which may be the one that it has. Several repaints all change together, and every other square keeps its number. The printout and the three sheets describe the repainted grid, and their command ends with your repaints in reading order. To repaint one of those squares again, change its `--repaint`.

The program exits with 2, before any search, for a malformed value, a square that's off the grid or is the carrot's, a number that allows no jump, a square that's given twice, or a missing `--seed`.

**A repainted maze has to keep the same rules as any other,** and about half of all single repaints don't. So run the command before you paint. It exits with 1, says what's wrong, and prints and saves nothing, if:
- the carrot or any other square couldn't be reached from the rabbit;
- two routes would tie for the shortest;
- a beginner's maze would have a dead end, or any other maze would have none;
- there would be no false trail from one of the ends;
- it would break `--jumps`, `--longest` or `--wander`.

Then try another number or square, or add a second repaint that mends the first. Don't loosen a limit to make room, since other limits can make another maze. A refusal that names a limit says so too. A repaint that's accepted may shorten the route or leave it as it was, so look at the Route line.

## Saving over old pictures
A sheet may be the only record of a painted maze's seed. So before a save removes a sheet that has another command, it prints that command on standard error. Keep it, and you can make the old sheets again, or repaint that yard.

    rabbit-jumps: replacing the sheets of: rabbit-jumps --rows 6 --columns 6 --seed 1 --changes 200000

One surviving sheet is enough. **An edited sheet may not be recognized,** and is then replaced without a word, as is a file that can't be read.

A save never leaves pictures of two mazes. If one of the three names is a link, a folder or a read-only file, or a new picture can't be written in full, every old picture stays as it was. So the disk needs room for both sets. **If a run fails or is killed later than that, pictures may be missing,** but those that remain are whole and show one maze. Run it again to get all three. That also removes any hidden working files that a killed run left.

## What's proved
The search isn't proved. Instead, **every maze is checked on every run,** repainted or not, before anything is printed or drawn. It's proved that in a maze that passes the check (src/maze.stet):
- The route goes from the rabbit to the carrot, and every other way there takes more jumps.
- Each jump goes along one row or column, exactly as far as its square says, never off the grid and never from the carrot. Every such move counts as a jump (src/board.stet).
- Every square can be reached from the rabbit, and every numbered square has a jump.
- The dead ends are just the squares from which the carrot can't be reached. A beginner's maze has none, and any other maze has at least one.
- There is a false trail from each end. It leaves the route for at least two squares, and ends on a square that the solver has seen. A solver who takes it can't get further along the route without going back to a part of it that they've passed.
- The route is within `--jumps`, no number is above `--longest`, and the wander that the program works out is at most `--wander`.

These are proved too:
- No maze has fewer jumps than the figure that the program works out for its grid and its `--longest` (src/fewest_jumps.stet).
- A repaint is refused if its square is off the grid, is the carrot's or is given twice, or if its number allows no jump. Repaints that are accepted give each named square its number, change no other square, and keep the original's rules and limits (src/repaint.stet).
- No file or folder is touched until a maze has been found and its repaints have been accepted. The repainted maze is the one that's handed to the printout and the pictures (src/main.stet).
- A run removes no old picture until it has tried to read it, has written a line to standard error for every other command that it recognized, and has written and synced all three new pictures. It gives no new one its name until all three old ones are gone (src/saving.stet).
- Of the false trails that were found in each direction, the one that's picked for the map has the highest score for being misleading (src/trap_map.stet).

## What's only tested
None of this is proved. Most of it is tested against a slow model of the game.
- **The options.** They are read and passed on correctly, and the printed command repeats them. The proofs hold for whatever size, level (`--beginner` or not), limits and repaints the check is handed.
- **Accepting a good maze.** The check accepts every board that keeps the rules, repainted or not, and the search's rating agrees with it. The proofs would hold for a check that refused them all.
- **The search.** It finds a maze of the size that was asked for, and a seed repeats it, with `--repaint` or without. With no limits, every size and level that the options accept has a maze. A 6 by 6 has a long route and deep trails, with no limits and with one set of them. Other limits can give a short route, and nothing asks for a long route or a convincing trail after a repaint.
- **Refusals.** Just the `--jumps` below the figure that's given are refused at once, and that figure is enough for square and small grids with no other limit and not for beginners. A refused repaint says why, and leaves old pictures alone.
- **The wander.** It's worked out in floating point, and agrees with the true average to 14 digits. The Difficulty line is true of its maze.
- **The printout and the pictures.** They show the maze and its answers faithfully, after any repaints, and plan.svg gives no answer away. The map's words and its arcs give the same two trails. No false trail is missed, and the score favors those that are deep and early.
- **Legibility.** No line or badge covers an arrowhead, a label or the middle of a number, no arc lies wholly under another, and each number stands out from its square. The words below the grid stay on the page and clear of each other, by an estimate of the font's widths. Every sheet fits one page, inside margins of half an inch.
- **What a save leaves on the disk.** Each picture is saved under its own name. A link, a folder, a read-only picture or a disk with no room for the new pictures leaves the folder as it was. A kill, a power cut, a failing disk or two runs at once leave whole pictures of one maze, and the next save leaves no working file.
- **An old sheet's command.** It's recognized and given whole, however long it is. A save gives each one once and in order, and says nothing of other files.

The rest of legibility is left to the eye. Where many jumps share a row or a column, mostly on the map of a large or narrow grid, arcs can run together for a stretch, and a badge can sit on two arcs or touch another badge. The words below the grid give the same jumps.

`stet prove --thorough` checks the proofs, and `stet test --thorough --scripts` runs the tests. Two more are run by hand: slow/seeds.sh tries four sets of limits on twenty seeds, including the cure for a short route, and slow/pages.py prints sheets from Chromium and counts their pages.
