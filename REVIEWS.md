# Reviews

## 2027-01-09, after `--metres`
One bug, in the picture. No wrong distance, list, table, verdict or exit code was found.

### Bug: what's drawn beyond the floor covers other checks' panels
The building next door is drawn as furniture, along the floor's north side:

    unit mm
    floor 0,0 12000,8000
    exit A 0,4000
    exit B 12000,4000
    limit 5000
    limit-closed 20000
    grid 500
    furniture 0,8000 12000,20000

Run it with `--summary --svg out.svg`. The report is right: All exits open fails, with 100 points over the limit, and the other two checks pass.

**The right answer** is three panels that can each be read, with the failing points and the longest walks in the first. SPEC.md says that the longest walks are drawn, and NOTES.md that each check has a panel. The plan is allowed: furniture may overlap the floor's outline, and README.md expects things beyond it.

**What it did.** The panels are 894 pixels tall. The second paints the furniture in solid grey from y = -96 to 1004 of the page, and the third from 798 to 1898. That hides all of the first panel's floor, with its failing points and its walks, and all of the second's. It also hides every title, with its pass or FAIL, and every legend. The only floor left in view is the last, which passes. There's no warning.

A wall does the same. With `wall 6000,8000 6000,14000` in place of the furniture, the first two panels each show a wall from 6000,0 to about 6000,4250, where the plan has open floor.

Nothing here renders SVG, so this was read from the file's coordinates, fills and order. An earlier ticket said that "the picture's panels stay as they are". NOTES.md records that as their being one below another, so I haven't taken it to allow this.

### Known gaps that could hurt, for the owner to decide
README.md or NOTES.md names each of these, and earlier tickets settled most. Each was tried on `floor 0,0 12000,8000` with `grid 1000`. The first five can pass a floor that should fail, with no warning.
- **An exit written with two jambs and a comma.** With `exit Yard 12000,4000` and `limit 12500`, `exit Front 0,1000, 0,2800` passes. So does `exit Front 0, 1000 0,2800`, which README.md doesn't mention. The doorway's middle, `0,1900`, fails with a walk of 12792.
- **Two exits in one doorway.** `exit A 0,4000` and `exit B 0,4001` pass `limit 20000` with either closed.
- **A gap of one unit.** The room behind `wall 0,3000 3000,3000 3000,1` passes. If the wall ends at `3000,0`, its 9 points are unreachable.
- **A sealed space between the grid's points.** `wall 0,400 3000,400 3000,0` passes, if it isn't named as a room.
- **An exit on an inner wall serves both sides.** With `wall 6000,0 6000,8000` and exits at `6000,2000` and `6000,6000`, both halves pass, though a stair door may open from only one.
- **In metres, a walk that passes can look over its limit.** With exits at `0,4000` and `12000,4000` and `limit 12025`, a row has Limit 12.025, Longest 12.1 and `pass`. This is NOTES.md's open question.

On other floors, **corners in long lines can use up the memory**. A straight tunnel 8 m wide, with a box every 10 m in one line, took 4 s and 1.3 GB at 10 km, and 17 s and 5 GB at 20 km. At 50 km it reached 23 GB and was killed, with no report.

### What was tried
- About 31,000 random plans, against a separately written exact solver. They were full of joints, overlaps, doors and exits on walls, with coordinates up to the limit, and 300 had hundreds of obstacles. Every listed point, length, table row, room's worst check and exit code agreed. On 4,500 of them so did `--metres`, and on half of those each point's shade in the picture.
- 1,200 large, regular floors full of ties. The report was the same on one core and on four, and with the picture and without. Naming rooms changed no check's walk, and shuffling the lines changed no list or table.
- Names with markup, other scripts, joiners, `#` and colons, outlines that enclose nothing, and numbers at and beyond their limits.
- `--svg` to the plan itself, a link to it, a dangling link, a folder, a missing folder, a full device, standard output and standard error. Also a full or closed standard output, and the report piped back in.
- Large floors: 25 million points, 2,600 exits, 22,000 seats, 10,000 columns, finely drawn round columns and round buildings. The slowest of those took 6 s.
