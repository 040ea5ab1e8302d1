# Notes

## Rules that must always hold
1. Every jump in the key goes along a row or a column, and is exactly as long as its square says. It never leaves the grid or wraps around it.
2. The key goes from the start to the goal, and every other way there takes more jumps.
3. Every square can be reached from the start.
4. In a beginner's maze a child is never stuck: the goal can be reached from every square.
5. The map marks every square that leads nowhere, and no other.
6. Every maze has a false trail from the start's side, and one for people who work backward. A false trail is a wrong turn that visits at least two squares off the route, however near, and meets the route again only at squares that the solver has passed, or never.
7. However a save ends, the pictures that it leaves are whole and show one maze.
8. The map's words and its arcs give the same two trails, square for square.
9. The command on any sheet, old or new, makes the same maze again, with the same printout.
10. A maze, repainted or not, keeps every limit that was given, as well as every rule above. A near miss is never handed out.
11. The Difficulty line is true of the maze that it's shown with.
12. Each square that `--repaint` names has the number that was given, and every other square has the number that the same command gives it without `--repaint`.
13. The printout and the three sheets all show the repainted grid.
14. No save removes an unedited, readable sheet with another command before it has given the user that command, even if the save then fails. If it can't give the command, because standard error can't be written or the machine is too busy to read the sheet, the save fails and every old picture stays.
15. Every sheet prints whole on one upright Letter or A4 page, with default settings.

## Other rules
These are the ones that neither SPEC.md nor README.md gives.

### The maze
- A walk ends when it lands on the goal. Jumping over it doesn't count.
- The search aims for a route of about two jumps for every five squares, or as near to that as the limits allow, and spends the other squares on early traps. It can fall far short, and a maze that keeps the rules isn't refused for a short route or a weak trap.
- Up to about 4 by 4 there are few good boards, so different seeds often give the same maze.
- A wander is rounded before it's compared with `--wander` or with a million. An exact half may go either way.

### Refusals
- A value that's malformed, out of bounds or a backward range exits with 2, and names its option. A `--repaint` is written just as the plan would, so `B04=3` and `B4=03` are malformed.
- After that, the first of these that applies is the one that's reported:
  1. A beginner's 3 by 3 exits with 2: `rabbit-jumps: --beginner needs a grid larger than 3 by 3`.
  2. There is a `--repaint` but no `--seed`.
  3. A repaint doesn't fit the grid. The first in reading order is named.
  4. All of `--jumps` is too low: `rabbit-jumps: --jumps is too low: this grid needs at least 6`, with the grid's own figure.
  5. The search finds nothing, which is the same with `--repaint` as without. If a limit was given, it says `rabbit-jumps: no maze was found within these limits. Loosen them, or try more --changes.`
  6. The repaints would spoil the maze. It names one thing that's wrong, as in `rabbit-jumps: --repaint would spoil the maze: two routes would tie for the shortest`. If that's a limit, the line goes on: `. Keep the limit as it is, since changing it can make another maze. Try another number or square.`

### The printout and the sheets
- The command lists the limits that were given just before `--seed`, in the order `--jumps`, `--longest`, `--wander`, and writes the range `5-5` as `5`. It lists even a repaint that changes nothing. On a sheet, a long command wraps between options.
- The printout has the Difficulty line only if a limit was given, and the plan and the map never do.
- A sheet is shrunk to fit 690 by 950 pixels, on screen too.
- The plan counts each number as in "Number 1: 7 squares", or "1 square" for one. Unless it's for beginners, it says "Going round in circles? Go back to the rabbit and start again."
- The most misleading trail is the one with the best mix of depth and an early wrong turn. Depth counts only up to a limit that grows with the grid, and shuttling along one line adds none.
- On the map, the backward trail is numbered in the order that its solver finds it, but its arrows point the way that the rabbit jumps.
- Under each trail's note, the map lists its squares in the order of its badges, beginning with the square that the note names. A long list wraps between squares.
- A beginner's map says that no square leads nowhere, and still shows the false trails.

### Saving
- The folder may be a link. No save changes the user's other files in it.
- A save gives each old command once, in the order plan, key, map, whichever version saved the sheet. Commands are compared as text, so two that make the same maze still differ. It says nothing of a file that's over 16 MB, or that shows no command just as this program words it.
- A failed save names what it couldn't save, and prints no maze. If it fails before it comes to removing sheets, it gives no old command.
