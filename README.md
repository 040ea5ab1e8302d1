# Rabbit Jumps by Number

Makes a maze with no walls, to paint on a playground. Start on the rabbit, and hop along a row or a column, exactly as many squares as your square says, until you land on the carrot. The command keeps changing numbers to make the route long, and to lay false trails from both ends.

    stet build -o tmp/rabbit-jumps
    tmp/rabbit-jumps --seed 1 --out tmp/yard
    tmp/rabbit-jumps --rows 5 --columns 5 --beginner --out tmp/nursery

It prints the grid, its route, its dead ends and the command that makes it again. With `--out` it also saves three pictures in that folder, in place of any that have the same names.

| File | What it shows |
|-|-|
| plan.svg | The grid to paint, and how many squares of each number it takes |
| key.svg | The shortest route, as numbered arcs and in words |
| map.svg | The squares that lead nowhere, and the most misleading trail in each direction |

| Option | Meaning |
|-|-|
| `--rows N`, `--columns N` | From 3 to 10, and 6 by default. 6 by 6 takes about a second, and 10 by 10 about six |
| `--beginner` | The goal stays reachable from every square |
| `--seed N` | Repeats a maze. Without it, each run picks a seed |
| `--changes N` | How many changes to try on each of four boards: 200000 by default |

It exits with 1 if it finds no maze, 2 for a wrong option, and 3 if a picture can't be saved.

## What's proved, and what's tested
The search isn't proved. Instead, every maze is checked on every run, before anything is printed or drawn, and it's proved that in a maze that passes the check (src/maze.stet):
- the route goes from the start to the goal, and each jump is exactly as long as its square says;
- every other way to the goal takes more jumps;
- every square can be reached from the start;
- the dead ends are just the squares from which the goal can't be reached;
- a beginner can reach the goal from every square.

All of those rest on one short definition of a jump, `Board.is_jump`, which is tested. It's also only tested, against a slow model of the game, that the search finds a maze, that the maze has false trails in both directions, and that the printout and the pictures show its numbers and answers faithfully.
