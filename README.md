# Escape distance checker

Finds the true walking distance to an exit from all over a floor plan, around its walls and furniture, and checks it against a limit. It then repeats the check with each exit closed, lists every point that fails, and draws the longest walks.

    stet build -o tmp/escape
    tmp/escape examples/office.plan --svg tmp/office.svg --summary

```
Check              Limit  Longest  Over limit  Unreachable  Result
All exits open     25000    32009         308          225  FAIL
West stair closed  36000    32009           0          225  FAIL
Lobby closed       36000    32009           0          225  FAIL
East stair closed  36000    33372           0          225  FAIL

FAIL in 4 of 4 checks: 15,261 points sampled, 200 mm apart.
```

Without `--summary`, it first prints each check's longest walk, corner by corner, and all of its failing points, with neighbors in a row on one line. With no file, it reads standard input. It exits with 0 if the plan passes, 1 if it fails, 2 if it can't be checked, and 3 if output couldn't be written. A closed pipe, as after `| head`, ends it quietly with 141.

In the picture, walls, doors, furniture and rooms are cut off just beyond the floor's bounding rectangle, so each check's panel stays clear of the others.

The picture replaces an existing file only if that's empty or begins with `<svg`, as this program's pictures do. Any other file, such as a plan, is left untouched, and the program exits with 2 and prints no report. It can't tell who drew a picture, so anyone's that begins with `<svg` can be replaced. `--svg` may also name a new file, a pipe or a device.

## Writing a plan
Lines may come in any order, and `#` starts a comment. A line ends at LF, CR LF or a lone CR, in any mixture. A point is `x,y`, with y upward. All numbers are whole, in one unit of your choice, and a coordinate is within 1,000,000,000 of zero.

```
unit mm                             # optional, and only a label without --metres
floor 0,0 12000,8000                # the outline: two corners of a rectangle, or a polygon
wall 5000,0 5000,6000 12000,6000    # two or more points, joined in order
door 5000,1000 5000,1900            # an opening in the walls that it lies along
furniture 7000,2000 9000,3000       # solid, and also a rectangle or a polygon
exit Front door 0,4000              # a name, and the middle of the doorway
exit Yard 12000,7000
room Office: 5000,0 12000,6000      # a name, a colon, an outline, and any limits of its own
limit 18000                         # the longest walk allowed with all exits open
limit-closed 25000                  # and with one closed; the same, if it's left out
grid 250                            # the distance between sampled points
```

- An exit has one point, where a door has two. It's refused if its name has a word that's written like a point, such as `0,1000` or `-5,3`. `Stairs 1, 2` and `Gate 3,B` are fine. Nor are `0,1000,` and `(0,1000)` taken for points, so `exit Front 0,1000, 0,2800` is accepted, as an exit at 0,2800.
- A number can't have a space in it, and in an exit that may go unnoticed: `exit B 12 000,4000` is an exit named "B 12", at 0,4000.
- A unit is refused if it has a word that's written like a point, by the same rule as an exit's name, since that's a sign of two lines run together. Any other words are part of it, so `unit mm limit-closed 9000` sets no limit.
- Both ends of a door must be on a wall, a piece of furniture's outline or the floor's outline, as they're drawn before any door is cut. Otherwise the plan is refused. A mistyped door whose ends still land on walls is accepted, and may open a room that has no door, so look over the doors in the picture.
- A door only opens wall that it lies exactly along, so one across a bend in a wall is accepted, and opens nothing. To draw one in a curved wall, make its two ends points of the wall, with no other point between them, as in `wall 0,3000 1000,3000 2000,2950 3000,2800` and `door 1000,3000 2000,2950`. Or end the wall at one of them, and start another at the other.
- Walls have no thickness, so draw a thick wall, a column or a courtyard as furniture. A door doesn't open furniture, so draw a doorway in a thick wall as a gap between two pieces of furniture.
- Any gap is a way through, however narrow. If a wall can't end exactly on a slanted one, run it a little past.
- The grid has as many columns, one spacing apart, as fit strictly between the floor's leftmost and rightmost points. They're centred, with any odd unit left over on the right. So are the rows, with any odd unit at the top. That odd unit can still put a floor's points one unit from its mirror image's. A spacing of at least twice the floor's width or height is refused, as having no point.
- Only the grid's points are checked. The worst spot in a room may be between them, so choose a spacing that's well below the size of the smallest room. A space that has no point goes unchecked, unless you name it as a room.

## Rooms
Name the rooms to get a report on each, and to give them limits of their own. examples/office.rooms has three for the example office:

```
room Store room: 0,0 3000,3000
room Archive: 17000,12000 22000,20000
room Canteen: 22000,0 36000,0 36000,4000 33000,4000 33000,10000 22000,10000 limit 18000 limit-closed 30000
```

    { cat examples/office.plan; echo; cat examples/office.rooms; } | tmp/escape --summary

```
Room        Check              Limit  Longest  Over limit  Unreachable  Result
Store room  All exits open     25000        -           0          225  FAIL
Store room  West stair closed  36000        -           0          225  FAIL
Archive     All exits open     25000    32009         308            0  FAIL
Archive     East stair closed  36000    33372           0            0  pass
Canteen     All exits open     18000    15861           0            0  pass
Canteen     East stair closed  30000    24036           0            0  pass

Check                    Limit  Longest  Over limit  Unreachable  Result
All exits open     18000-25000    32009         308          225  FAIL
West stair closed  30000-36000    32009           0          225  FAIL
Lobby closed       30000-36000    32009           0          225  FAIL
East stair closed  30000-36000    33372           0          225  FAIL

FAIL in 4 of 4 checks: 15,261 points sampled, 200 mm apart.
```

The `echo` ends the plan's last line. Without it, a plan that ends in a comment with no line ending would take the first room into that comment. The room and its limits would be lost with no warning, since that looks just like a room that's commented out.

- The name runs to the first colon, and no two rooms may share one. The outline is written as furniture's is. `limit` and `limit-closed` are each optional, in either order, and `limit` serves for both if it's alone.
- A room is no obstacle, so draw its walls too. It may overlap other rooms and the floor's outline. Its points are the sampled points inside it or on its outline, and a plan is refused if a room has none.
- In each check, a point is held to the lowest limit that its rooms give for that check, even if that's above the floor's. If none gives one, it has the floor's. Limit shows the lowest and highest that a row's points are held to.
- A room's second row is its worst check with an exit closed. That's the one with the most points unreachable, then the most over the limit, then the longest walk in whole units of the plan, and then the exit that's first in the plan.
- Without `--summary`, each failing row also has its longest walk printed, after the checks' lists, unless nobody in the room can get out.
- The picture names each room, and outlines it with pink dashes. Shades and the color of a walk go by each point's own limit.

## Lengths in metres
If the plan's unit is exactly `mm` or `cm`, `--metres` gives the lengths in the report and the picture in metres. With any other unit, or none, the program exits with 2 and writes neither.

    tmp/escape examples/office.plan --summary --metres

```
Check              Limit  Longest  Over limit  Unreachable  Result
All exits open      25.0     32.1         308          225  FAIL
West stair closed   36.0     32.1           0          225  FAIL
Lobby closed        36.0     32.1           0          225  FAIL
East stair closed   36.0     33.4           0          225  FAIL

FAIL in 4 of 4 checks: 15,261 points sampled, 0.2 m apart.
```

- A walk is rounded up to one decimal place, so 32,009 mm is 32.1 m, and a walk that's over its limit never looks within it.
- Limits and the grid's spacing are exact, as in `18.0` and `7.005`. So a walk of 7,003 mm is written as 7.1, though it passes a limit of 7.005.
- Coordinates stay as the plan has them, and the plan's numbers are still read in its own unit.
- Nothing else changes. The same points are listed, each room has the same worst check, and the exit code is the same.

## How it works
1. Every line between two corners is decided, in exact integers. Beams go out from each corner and split at the walls in their way, and the corners that they reach are tested against those walls, eight at a time. Any other corner is behind a wall that stopped a beam. src/sight.stet has the rule, and src/beams.stet and src/sight_lines.stet the vector code.
2. A search outward from the exits finds each corner's walks to its two nearest exits, which is enough to answer for any one being closed (src/routes.stet).
3. Each sampled point takes the minimum over the corners that it can see. The floor that's in sight of a corner is found as triangles, leaving out directions in which another walk is sure to be shorter (src/sectors.stet). The points in those are taken in patches of 32 by 32 (src/surveys.stet), and only what the report and the picture need is kept.
4. The rooms on each patch (src/footprints.stet) give its points their limits (src/zonings.stet). Each room's points are added up by their nearest exit, which is enough to answer for every check (src/room_tallies.stet).

These times are for the full report, on four cores with AVX-512. Without it they're about a quarter longer. `python3 bench/floors.py FOLDER` writes the three plans.

| Floor | Corners | Points | Report | With the picture |
|-|-|-|-|-|
| 2,500 furnished rooms, 100 exits | 50,000 | 5.9 million | 0.13 s, 32 MB | 0.23 s, 36 MB |
| The same, with every room named | 50,000 | 5.9 million | 0.20 s, 37 MB | 0.34 s, 43 MB |
| An open hall of desks, 36 exits | 14,000 | 2.1 million | 0.10 s, 23 MB | 0.11 s, 24 MB |

The first floor's picture is 143 MB, and its extra time goes on writing that to the disk. A symmetrical floor can take up to about twice as long, since ties between equal walks are settled on one core. A floor whose corners are crowded into a small part of it, or are in lines of thousands, can take many seconds and gigabytes. A point is added up once for each room that it's in, so 100 rooms that each cover all of the first floor take 4 s. What's drawn beyond the floor's bounding rectangle isn't searched. A grid of over 25 million points is refused unless you raise `--max-points`.

## What's proved
The rules below are proved for any coordinates, each for one part of the program. They don't add up to a proof that a distance in the report is the true shortest walk, which is only tested. So is all of the printing and drawing, apart from the verdict's PASS or FAIL.

**Walls and joints** (src/joints.stet)
- A route crosses no wall, and never slips between two walls that meet, if it turns only at corners and each leg passes the plain sight-line test in src/sight.stet. That holds whether it goes straight past the joint, runs along one of the walls or turns there. That the program's routes are all of this kind is only tested.

**Doors** (src/plans.stet, src/doors.stet)
- A plan is only accepted if both ends of each door are on a wall as it was drawn, or on the outline of the floor or of furniture. That a door whose ends are on those isn't refused for them is only tested, and so is `Segment.has`, which says whether a point is on a line.

**The grid** (src/grids.stet)
- Between any two edges, as many points as fit strictly inside are one spacing apart. Their two margins are equal, or the far one is a unit more, and neither is over half a spacing and a unit. There are none if the spacing is at least twice the distance. That the columns and rows are given the floor's own edges is only tested.

**Sight lines between corners** (src/beams.stet, src/sight_lines.stet)
- For each corner and wall that it's given, the vector test has the plain test's answer.
- A beam only stops short of a corner if a wall really is in the way.
- That beams are sent in every direction that's needed, that they find all the corners and walls on their way, and that their answers are put together rightly, is only tested.

**Lengths** (src/lengths.stet, src/quick_lengths.stet)
- Each leg of a walk has its true length, rounded up to 1/1024 of a unit. A length in whole units is rounded up again.

**Metres** (src/notations.stet)
- A walk is rounded up to a tenth of a metre, and a limit or the spacing is exact.
- A walk that's over its limit never looks within it. One that's within its limit never looks over, if the limit has just one decimal.
- Only `mm` and `cm` are accepted for metres. That the command then stops, and writes nothing, is only tested.

**Shortest walks** (src/walks.stet, src/routes.stet, src/patches.stet, src/surveys.stet)
- Whichever exit is closed, a corner keeps the shortest of the walks that it's offered. That the search offers every walk that matters, and loses none when it settles a tie, is only tested.
- The search's quick estimate in floating point never rules out a shorter walk. That it's given the right lengths to compare is only tested.
- Whichever exit is closed, a sampled point gets the shortest walk by way of the corners that were found for it, and is unreachable if they give none. Finding those corners, so that all are in its sight and none that matters is missed, is only tested.
- Closing an exit never shortens a walk.
- No corner's walk, and none of a check's longest walks, leads to the closed exit. For the walk that's shown for a room, that's only tested.

**Failing points and the verdict** (src/listings.stet, src/checks.stet, src/inspections.stet, src/main.stet)

These rules and those for rooms start from what was found for each point: whether it's sampled, its walks, and which rooms it's in.
- There's one check with every exit open, by `limit`, and one with each exit closed, by `limit-closed`. No point of the grid is left out of any.
- A point's own limit is the lowest that its rooms give, or the floor's if none gives one. The floor's `limit-closed` is its `limit` if it was left out. For a room's, that's only tested.
- A check lists each sampled point that's unreachable or over its own limit, once and with the right fault, and lists no other. A line of the list stays within one row, and none of its points has a longer walk than the line says.
- The verdict is PASS exactly if something was sampled, and every sampled point is within its own limit in every check. Nothing is listed then, and otherwise something is.
- The exit code is 2 if the plan couldn't be read or checked. Otherwise the program goes on to write the report, and exits with 3 if that fails, 0 if the plan passes and 1 if it doesn't. A closed pipe ends it sooner.

**Rooms** (src/room_tallies.stet, src/room_checks.stet)
- A room's two rows both pass exactly if none of the points that were counted for it fails any check. That all of its points are counted, and no others, is only tested.
- Every room gets two rows. That it has a sampled point is checked on every run, and the plan is refused otherwise.

## What's only tested
- The program as a whole. On random plans full of joints, overlaps and rooms, its sight lines, distances and printed report match a plain version exactly. Each route is checked leg by leg, and distances are also compared with those of a walker who never touches a wall.
- Reading the plan, with any line endings, cutting doors, refusing an exit that has a second point or is on a joint, refusing a unit that has a point, choosing the sampled points, and that a plan which can be checked isn't refused.
- That a check's longest walks are the longest, that a room's second row is its worst, the tables' totals and limits, each check's pass or FAIL in its row and its panel, that rooms change no walk or sampled point, the printing of the lists and tables, the picture, and that it only replaces a file that's empty or begins with `<svg`.
- That `--metres` changes nothing but the lengths. On random plans and the large floor, the report and the picture match those without it, converted by a plain version.

## What's checked as it runs
Overflow and indexes. Where one of those isn't proved safe, a test stops the program before it can give a wrong answer.
