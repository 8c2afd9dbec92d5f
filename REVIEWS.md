# Reviews

## 2027-01-09, a second look after `--metres`
No new bug. The program hasn't changed since the review below, so its bug in the picture is still open.

### More gaps that could hurt, for the owner to decide
README.md or NOTES.md allows each of these, and none gets a warning. Unless it says otherwise, the plan is `floor 0,0 12000,8000`, with exits at `0,4000` and `12000,4000`, `limit 20000` and `grid 1000`. The first five can pass a floor that should fail.
- **A floor passes, and its mirror image fails.** The grid can stop a whole step short of the right and top walls, but only half a step short of the others. `floor 0,0 12500,8000` with `limit 12500` passes with exits at `0,3000` and `0,5000` (12350). With them at `12500,3000` and `12500,5000` it fails (12817). The first also fails with `grid 100` (13398).
- **One digit too many in a door opens the next room.** With `wall 0,3000 6000,3000 6000,0`, `wall 3000,0 3000,3000` and `door 1000,3000 1900,3000`, the second room has 9 unreachable points. With `19000,3000` for the door's end, which is 7 m outside the building, the floor passes.
- **A room's `limit` can raise `limit-closed`.** With `limit 9000` and `limit-closed 10000`, both closed checks fail. Add `room Hall: 0,0 12000,8000 limit 13000`, and they pass. The Limit column does show 13000.
- **A line can be swallowed by the one before it.** README.md joins a plan and its rooms with `cat`. If the plan ends in a comment with no line ending, the first room is lost with its limits. `room Boiler: 5000,0 7000,2000 limit 3000` fails all three checks, but the floor then passes. A wall is lost in the same way after a comment that ends in U+2028, or on the same line as `unit mm`.
- **A space in an exit's x moves the exit.** `exit B 12 000,4000` is accepted as an exit named "B 12" at `0,4000`, if that place is free.
- **A door across a bend of a curved wall opens nothing.** `door 1000,3000 2000,2950` is accepted on `wall 0,3000 1000,3000 1500,2990 2000,2950 3000,2800 3000,0`, but the room's 9 points are unreachable. Without the wall's point `1500,2990`, it passes. NOTES.md says both that a door is "always open" and that one of no use is accepted.
- **Someone else's drawing is replaced,** if `--svg` names it and it begins with `<svg`. An earlier ticket settled this.

### What was tried
- 690 large plans, of up to 3,800 edges, against a new solver whose walker keeps just clear of every wall. They were offices, thick walls, mazes, rows of seats, curved walls and clutter. Some were turned, sheared or moved to the edge of the coordinates. The lists agreed for 5 million points. So did the points' own lengths, which were read by giving each point a room.
- The routes themselves. Each of 3 million printed walks was the shortest, added up to its length and ended at an open exit. None crossed a wall, though only a tenth of the first legs were tried for that.
- The picture's labels on the same plans. `up to` differed on four, each with a point that's about equally far from two exits. On 333 more, each heavy walk was the report's, and each room's name was inside its room.
- A build with `--no-avx512`. It gave the same report on all 690, and the same picture on five large floors.
- A picture whose save was interrupted, killed or cut short by a size limit. The old one was kept each time, though a signal leaves a hidden partial file beside it. Also four runs saving to one file, odd file names and options, and about 190 control and special characters in names.
- A walk of 2 × 10¹² units with 1,000 legs, which was right to the unit.
- About 20 floors for speed, among them a stadium, a warehouse, a banquet hall, thick walls, repeated layers and coarse units. The slowest took 6 s. A grid of 4 × 10¹² points, let in by `--max-points`, stops with "out of memory".

Nothing here renders SVG, so the picture was again read from its file.

## 2027-01-09, after `--metres`
One bug, in the picture. No wrong distance, list, table, verdict or exit code was found.

### Bug: what's drawn beyond the floor covers other checks' panels
The building next door is drawn as furniture, along the floor's north side:

    unit mm
    floor 0,0 12000,8000
    exit A 0,4000
    exit B 12000,4000
    limit 5000
    limit-closed 20000
    grid 500
    furniture 0,8000 12000,20000

Run it with `--summary --svg out.svg`. The report is right: All exits open fails, with 100 points over the limit, and the other two checks pass.

**The right answer** is three panels that can each be read, with the failing points and the longest walks in the first. SPEC.md says that the longest walks are drawn, and NOTES.md that each check has a panel. The plan is allowed: furniture may overlap the floor's outline, and README.md expects things beyond it.

**What it did.** The panels are 894 pixels tall. The second paints the furniture in solid grey from y = -96 to 1004 of the page, and the third from 798 to 1898. That hides all of the first panel's floor, with its failing points and its walks, and all of the second's. It also hides every title, with its pass or FAIL, and every legend. The only floor left in view is the last, which passes. There's no warning.

A wall does the same. With `wall 6000,8000 6000,14000` in place of the furniture, the first two panels each show a wall from 6000,0 to about 6000,4250, where the plan has open floor.

Nothing here renders SVG, so this was read from the file's coordinates, fills and order. An earlier ticket said that "the picture's panels stay as they are". NOTES.md records that as their being one below another, so I haven't taken it to allow this.

### Known gaps that could hurt, for the owner to decide
README.md or NOTES.md names each of these, and earlier tickets settled most. Each was tried on `floor 0,0 12000,8000` with `grid 1000`. The first five can pass a floor that should fail, with no warning.
- **An exit written with two jambs and a comma.** With `exit Yard 12000,4000` and `limit 12500`, `exit Front 0,1000, 0,2800` passes. So does `exit Front 0, 1000 0,2800`, which README.md doesn't mention. The doorway's middle, `0,1900`, fails with a walk of 12792.
- **Two exits in one doorway.** `exit A 0,4000` and `exit B 0,4001` pass `limit 20000` with either closed.
- **A gap of one unit.** The room behind `wall 0,3000 3000,3000 3000,1` passes. If the wall ends at `3000,0`, its 9 points are unreachable.
- **A sealed space between the grid's points.** `wall 0,400 3000,400 3000,0` passes, if it isn't named as a room.
- **An exit on an inner wall serves both sides.** With `wall 6000,0 6000,8000` and exits at `6000,2000` and `6000,6000`, both halves pass, though a stair door may open from only one.
- **In metres, a walk that passes can look over its limit.** With exits at `0,4000` and `12000,4000` and `limit 12025`, a row has Limit 12.025, Longest 12.1 and `pass`. This is NOTES.md's open question.

On other floors, **corners in long lines can use up the memory**. A straight tunnel 8 m wide, with a box every 10 m in one line, took 4 s and 1.3 GB at 10 km, and 17 s and 5 GB at 20 km. At 50 km it reached 23 GB and was killed, with no report.

### What was tried
- About 31,000 random plans, against a separately written exact solver. They were full of joints, overlaps, doors and exits on walls, with coordinates up to the limit, and 300 had hundreds of obstacles. Every listed point, length, table row, room's worst check and exit code agreed. On 4,500 of them so did `--metres`, and on half of those each point's shade in the picture.
- 1,200 large, regular floors full of ties. The report was the same on one core and on four, and with the picture and without. Naming rooms changed no check's walk, and shuffling the lines changed no list or table.
- Names with markup, other scripts, joiners, `#` and colons, outlines that enclose nothing, and numbers at and beyond their limits.
- `--svg` to the plan itself, a link to it, a dangling link, a folder, a missing folder, a full device, standard output and standard error. Also a full or closed standard output, and the report piped back in.
- Large floors: 25 million points, 2,600 exits, 22,000 seats, 10,000 columns, finely drawn round columns and round buildings. The slowest of those took 6 s.
