# Notes

## Open questions
None.

## Rules that must always hold
1. Every jump in the key goes in a straight line, and is exactly as long as its square says.
2. The key goes from the start to the goal, and every other way there takes more jumps.
3. Every square can be reached from the start.
4. In a beginner's maze a child is never stuck: the goal can be reached from every square.
5. The map marks every square that leads nowhere, and no other.
6. Every maze has a false trail from the start's side, and one for people who work backward.
7. However a save ends, it never leaves a picture of the new maze beside a picture of the old one.
8. The map's words and its arcs give the same two trails, square for square.
9. The command on any sheet, old or new, makes the same maze again, with the same printout.
10. A maze keeps every limit that was given, as well as every rule above. A near miss is never handed out.
11. The Difficulty line is true of the maze that it's shown with.
12. Each square that `--repaint` names has the number that was given, and every other square has the number that the same command gives it without `--repaint`.
13. The printout and the three sheets all show the repainted grid.
14. No save removes an unedited, readable sheet with another command before it has given the user that command, even if the save then fails.
15. Every sheet prints whole on one upright Letter or A4 page, with default settings.

## Other rules
- Jumps go along a row or a column. They are never diagonal, and never leave the grid or wrap around it.
- The goal has no number, so a walk ends when it lands there. Jumping over it doesn't count.
- Every other square has at least one jump that stays on the grid, so a dead end is always a loop.
- The start is the top left square and the goal is the bottom right, so a child steps in and out at the edge.
- A maze that isn't for beginners always has squares that lead nowhere.
- A grid has at most 10 squares a side, so that every number is one digit.
- A false trail, in either direction, is a wrong turn that gains nothing: it meets the route again only at squares that the solver has already passed, or never.
- A false trail visits at least two squares off the route, however near they are to its wrong turn.
- The search prefers a long route and early traps, but a maze that keeps the rules isn't refused for a short route or a weak trap.
- The most misleading trail is the one with the best mix of depth and an early wrong turn. Depth counts only up to a limit that grows with the grid, and shuttling along one line adds none.
- The search aims for a route of about two jumps for every five squares, and spends the other squares on traps. Under limits it aims as near to that as they allow, but can fall far short.
- If no board that it tries keeps every rule, the command fails, saves nothing, and leaves any pictures in the folder alone.
- No 3 by 3 board keeps the rules for a beginner, so that is refused at once, whatever the seed and the changes: exit 2, nothing saved, and `rabbit-jumps: --beginner needs a grid larger than 3 by 3` on standard error.
- A limit that's malformed, out of bounds or a backward range exits with 2, and names its option.
- If all of `--jumps` is below the jumps that it takes to get down and across, that is refused at once: exit 2, and `rabbit-jumps: --jumps is too low: this grid needs at least 6`, with the grid's own figure. On a square grid the figure is never below 3, since a route of two jumps would leave no backward false trail.
- Any other search with limits that finds nothing exits with 1, and says `rabbit-jumps: no maze was found within these limits. Loosen them, or try more --changes.` That includes limits that no maze could keep.
- A wander is rounded before it's compared with `--wander` or with a million. An exact half may go either way.
- The printout has the Difficulty line only if a limit was given. The key always has it, and the plan and the map never do.
- The command lists the limits that were given just before `--seed`, in the order `--jumps`, `--longest`, `--wander`. The range `5-5` is written `5`.
- The command ends with each `--repaint` that was given, in reading order, even one that changes nothing.
- A `--repaint` is written just as the plan would: `b4=3`, `B04=3` and `B4=03` are malformed.
- A repainted maze keeps every rule and limit that any other maze does. Only the grid with all of its repaints is judged. If it breaks one, the command exits with 1, prints and saves nothing, and names one thing that's wrong, as in `rabbit-jumps: --repaint would spoil the maze: two routes would tie for the shortest`. A number above `--longest` is refused in that way too, and so is taking the last dead end from a maze that isn't for beginners.
- A refusal that names a limit goes on, on the same line: `. Keep the limit as it is, since changing it can make another maze. Try another number or square.`
- A repaint that shortens the route, or leaves it alone, is accepted without comment.
- If the command finds no maze without `--repaint`, it fails in the same way with it.
- On a sheet, a command that is too long for one line wraps between options, and stays on the page.
- A sheet is shrunk evenly to fit 690 by 950 pixels, on screen too, which leaves margins of half an inch on either paper.
- Up to about 4 by 4 there are few good boards, so different seeds often give the same maze. They need no more variety.
- A beginner's map says that no square leads nowhere, and still shows the false trails.
- On the map, the backward trail is numbered in the order that its solver finds it, but its arrows point the way that the rabbit jumps.
- Under each trail's note, the map lists its squares in the order of its badges, beginning with the square that the note names. A long list wraps between squares, stays on the page and covers nothing.
- The plan counts each number as in "Number 1: 7 squares", or "1 square" for one.
- A plan that isn't for beginners says "Going round in circles? Go back to the rabbit and start again." A beginner's plan doesn't.
- If a picture's name is a symbolic link or a folder, or a new picture can't be written in full, the save fails and every old picture stays exactly as it was. The folder itself may be a link.
- A save gives each old command once, in the order plan, key, map, whichever version saved the sheet. Commands are compared as text, so two that make the same maze still differ.
- It says nothing of a file that can't be read, is over 16 MB, or shows no command just as this program words it. Nor does a save that fails before it comes to removing sheets.
- If standard error can't be written, or the machine is too busy to read an old sheet, the save fails and every old picture stays.
- If a save fails or is killed later than that, pictures may be missing, but those that remain are whole and show one maze.
- A failed save exits with 3, names what it couldn't save, and prints no maze.
- A save that succeeds leaves no working file, from that run or an earlier one. No save changes the user's other files.
