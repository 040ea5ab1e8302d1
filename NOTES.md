# Notes

## Open questions
- **What is a false trail for someone who works backward?** Every square can be reached from the start, so a backward trail can never be cut off from it for good. We take a false trail, in either direction, to be a wrong turn that gains nothing: it meets the route again only at squares that the solver has already passed, or never.
- **How far does a false trail have to go?** We ask for two jumps, and count them along the trail. So one counts even if its second square is also a single jump from the wrong turn, as in the backward trail of `--rows 4 --columns 4 --beginner --seed 6 --changes 300`.
- **How convincing does a maze have to be?** The search prefers a long route and early traps, but no maze is refused for lacking them. With `--seed 1 --beginner`, the rabbit's drawn trail at 4 by 4 begins one jump from the carrot, and with 5 rows and 3 columns the two drawn trails are the same loop. `--seed 32 --changes 20` has a route of three jumps. A stricter rule, here or just above, would refuse more small grids, and change the mazes of commands that are already printed.
- **Should a save be all or nothing?** Each picture is saved whole, but a run that fails while saving, as on a full disk, can leave a new plan beside an old key. It exits with 3, and each picture has its command at the foot, which shows whether they belong together. Removing the old three first would prevent a mixed set, but would lose them when a save fails.
- **How small is a small grid?** We stop at 10 squares a side, the most at which every number is one digit.
- **What does the beginner's map show,** when no square leads nowhere? It says so, and still shows the false trails.

## Rules that must always hold
1. Every jump in the key goes in a straight line, and is exactly as long as its square says.
2. The key goes from the start to the goal, and every other way there takes more jumps.
3. Every square can be reached from the start.
4. In a beginner's maze a child is never stuck: the goal can be reached from every square.
5. The map marks every square that leads nowhere, and no other.
6. Every maze has a false trail from the start's side, and one for people who work backward.

## Other rules
- Jumps go along a row or a column. They are never diagonal, and never leave the grid or wrap around it.
- The goal has no number, so a walk ends when it lands there. Jumping over it doesn't count.
- Every other square has at least one jump that stays on the grid, so a dead end is always a loop.
- The start is the top left square and the goal is the bottom right, so a child steps in and out at the edge.
- A maze that isn't for beginners always has squares that lead nowhere.
- A false trail counts only if it visits at least two squares that are off the route.
- The most misleading trail is the one with the best mix of depth and an early wrong turn. Depth counts only up to a limit that grows with the grid, and shuttling along one line adds none.
- The search aims for a route of about two jumps for every five squares, and spends the other squares on traps.
- If no board that it tries keeps every rule, the command fails, saves nothing, and leaves any pictures in the folder alone. No 3 by 3 board keeps them for a beginner.
- Up to about 4 by 4 there are few good boards, so different seeds often give the same maze.
- On the map, the backward trail is numbered in the order that its solver finds it, but its arrows point the way that the rabbit jumps.
- If a picture's name in the folder is a symbolic link, the save fails, and leaves the link and its file alone. The folder itself may be a link.
