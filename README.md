# Escape distance checker

This command checks that people can get out of a building without walking too far. You give it a floor's walls, doors, furniture and exits, and the longest walk that's allowed. It finds the real walking distance to the nearest exit from points all over the floor, and then does so again with each exit closed. It lists every point that's too far from an exit or can't reach one, and it can draw the longest walks.

## Checking a floor
First describe the floor in a text file. This one is examples/shop.plan, a shop of 12 m by 8 m with a store room. A point is written `x,y`, with y upward.

```
unit mm
floor 0,0 12000,8000             # a rectangle, by two opposite corners
wall 4000,0 4000,8000            # the store room is to the left of this
door 4000,6000 4000,7000         # an opening in that wall
furniture 7000,2000 9000,5000    # the counter
exit Front 12000,4000            # a name, and the middle of the doorway
exit Yard 0,1000
limit 10000                      # the longest walk allowed with all exits open
limit-closed 15000               # and with one closed
grid 1000                        # the distance between the points that are checked
```

Then build the program, and run it on that file:

    stet build -o tmp/escape
    tmp/escape examples/shop.plan

```
All exits open
  longest walk  8349 mm to Front: 4500,500 > 9000,2000 > 12000,4000

Front closed
  longest walk  16147 mm to Yard: 11500,500 > 7000,2000 > 4000,6000 > 0,1000
  over limit    10500,500 to 11500,500 (2 points), up to 16147 mm
  over limit    11500,1500, up to 15804 mm
  over limit    11500,2500, up to 15038 mm

Yard closed
  longest walk  14781 mm to Front: 500,500 > 4000,6000 > 9000,5000 > 12000,4000

Check           Limit  Longest  Over limit  Unreachable  Result
All exits open  10000     8349           0            0  pass
Front closed    15000    16147           4            0  FAIL
Yard closed     15000    14781           0            0  pass

FAIL in 1 of 3 checks: 90 points sampled, 1000 mm apart.
```

For each check, the report gives the longest walk, corner by corner, and then the points that fail, with neighbors in a row on one line. This shop fails because, with the front door closed, four points at the bottom right are more than 15 m from the yard.

| Option | What it does |
|-|-|
| `--summary` | It prints only the tables and the verdict. |
| `--svg FILE` | It also draws a picture, with a panel for each check. |
| `--metres` | It gives the lengths in metres. |
| `--max-points N` | It raises or lowers the largest grid that's accepted, which is 25 million points. |

With no file, the program reads standard input. It exits with 0 if the plan passes, 1 if it fails, 2 if it can't be checked, and 3 if output couldn't be written. A closed pipe, as after `| head`, ends it quietly with 141.

## Writing a plan
Lines may come in any order, and `#` starts a comment. A line ends at LF, CR LF or a lone CR, in any mixture. All numbers are whole, in one unit of your choice, and a coordinate is within 1,000,000,000 of zero. examples/office.plan is a larger example.

- **`unit`** is optional, and is only a label unless you use `--metres`.
- **`floor`** and **`furniture`** each take two corners of a rectangle, or all the corners of a polygon. Furniture is solid, so use it for a column or a courtyard too.
- **`wall`** takes two or more points, joined in order. It has no thickness, so draw a thick wall as furniture, and a doorway in that as a gap between two pieces. A door doesn't open furniture.
- **`door`** takes two points, and opens the walls that it lies exactly along. Both ends must be on a wall, on furniture's outline or on the floor's, as they're drawn before any door is cut.
- **`exit`** takes a name and one point. It's refused if the name has a word that's written like a point, such as `0,1000` or `-5,3`, and so is a unit. `Stairs 1, 2` and `Gate 3,B` are fine.
- **`limit-closed`** is the same as `limit` if you leave it out.
- **`grid`** gives as many columns, one spacing apart, as fit strictly between the floor's leftmost and rightmost points, and as many rows. They're centred, with any odd unit left over on the right and at the top. A spacing of at least twice the floor's width or height is refused.

### Rooms
You can name rooms to get a report on each, and to give them limits of their own. examples/office.rooms has three for the office:

```
room Store room: 0,0 3000,3000
room Archive: 17000,12000 22000,20000
room Canteen: 22000,0 36000,0 36000,4000 33000,4000 33000,10000 22000,10000 limit 18000 limit-closed 30000
```

    { cat examples/office.plan; echo; cat examples/office.rooms; } | tmp/escape --summary

```
Room        Check              Limit  Longest  Over limit  Unreachable  Result
Store room  All exits open     25000        -           0          225  FAIL
Store room  West stair closed  36000        -           0          225  FAIL
Archive     All exits open     25000    32009         308            0  FAIL
Archive     East stair closed  36000    33372           0            0  pass
Canteen     All exits open     18000    15861           0            0  pass
Canteen     East stair closed  30000    24036           0            0  pass

Check                    Limit  Longest  Over limit  Unreachable  Result
All exits open     18000-25000    32009         308          225  FAIL
West stair closed  30000-36000    32009           0          225  FAIL
Lobby closed       30000-36000    32009           0          225  FAIL
East stair closed  30000-36000    33372           0          225  FAIL

FAIL in 4 of 4 checks: 15,261 points sampled, 200 mm apart.
```

- The name runs to the first colon, and no two rooms may share one. The outline is written as furniture's is. `limit` and `limit-closed` are each optional, in either order, and `limit` serves for both if it's alone.
- A room is no obstacle, so draw its walls too. It may overlap other rooms and the floor's outline. Its points are the sampled points inside it or on its outline, and a plan is refused if a room has none.
- In each check, a point is held to the lowest limit that its rooms give for that check, even if that's above the floor's. If none gives one, it has the floor's. The Limit column shows the lowest and highest that a row's points are held to.
- A room's second row is its worst check with an exit closed. That's the one with the most points unreachable, then the most over the limit, then the longest walk in whole units of the plan, and then the exit that's first in the plan.
- Without `--summary`, each failing row also has its longest walk printed, after the checks' lists, unless nobody in the room can get out.

## Lengths in metres
`--metres` needs a plan whose unit is exactly `mm` or `cm`. With any other unit, or none, the program exits with 2, and writes no report or picture.

A walk is rounded up to one decimal place, so 16,147 mm is 16.2 m. Limits and the grid's spacing are exact, as in `18.0` and `7.005`. So a walk of 7,003 mm is written as 7.1, though it passes a limit of 7.005. Nothing else changes, and coordinates stay as the plan has them.

## The picture
Each panel shades the points, and colors the longest walks, by each point's own limit. Rooms are named, and outlined with pink dashes. Walls, doors, furniture and rooms are cut off just beyond the floor's bounding rectangle.

`--svg` may name a new file, a pipe or a device. It replaces an existing file only if that's empty or begins with `<svg`, whoever drew it. Any other file is left untouched, and the program exits with 2 and prints no report.

## Limits
The program gives no warning of any of these, and most of them can pass a floor that should fail.

- **Only the grid's points are checked.** The worst spot may be between them, so choose a spacing that's well below the size of the smallest room. A space that has no point goes unchecked, unless you name it as a room. The grid's odd unit can put a floor's points one unit from its mirror image's.
- **Any gap is a way through,** however narrow. If a wall can't end exactly on a slanted one, run it a little past.
- **A mistyped door is accepted if its ends still land on walls.** It may open a room that has no door, so look over the doors in the picture.
- **A door across a bend in a wall opens nothing.** In a curved wall, make its ends points of the wall with no other between them, as in `wall 0,3000 1000,3000 2000,2950 3000,2800` and `door 1000,3000 2000,2950`. Or end the wall at one of them, and start another at the other.
- **A mistyped point can become part of an exit's name.** `exit B 12 000,4000` is an exit named "B 12", at 0,4000. `0,1000,` and `(0,1000)` aren't taken for points, so `exit Front 0,1000, 0,2800` is an exit at 0,2800.
- **A keyword in a unit isn't refused.** It's part of the unit, so `unit mm limit-closed 9000` sets no limit.
- **Joining two files can lose a line.** If the first ends in a comment with no line ending, the second's first line becomes part of that comment. That's why the command for rooms has an `echo`.

## Speed
These times are for the full report, on four cores with AVX-512. Without it they're about a quarter longer. `python3 bench/floors.py FOLDER` writes the three plans.

| Floor | Corners | Points | Report | With the picture |
|-|-|-|-|-|
| 2,500 furnished rooms, 100 exits | 50,000 | 5.9 million | 0.13 s, 32 MB | 0.23 s, 36 MB |
| The same, with every room named | 50,000 | 5.9 million | 0.20 s, 37 MB | 0.34 s, 43 MB |
| An open hall of desks, 36 exits | 14,000 | 2.1 million | 0.10 s, 23 MB | 0.11 s, 24 MB |

The first floor's picture is 143 MB, and 100 rooms that each cover all of that floor take 4 s. A symmetrical floor can take twice as long, since ties between equal walks are settled on one core. A floor whose corners are crowded into a small part of it, or are in lines of thousands, can take many seconds and gigabytes. What's drawn beyond the floor's bounding rectangle isn't searched.

## How it works
1. The plan's lines are parsed (src/statements.stet) and gathered (src/drafts.stet), and its doors are cut from its walls (src/doors.stet).
2. Every line between two corners is found to be clear or blocked, in exact integers. src/sight.stet has the rule, and src/beams.stet and src/sight_lines.stet have the vector code.
3. A search outward from the exits finds each corner's walks to its two nearest exits, which is enough to answer for any one being closed (src/routes.stet).
4. Each sampled point takes the minimum over the corners that it can see (src/sectors.stet), in patches of 32 by 32 points (src/surveys.stet). Only what the report and the picture need is kept (src/findings.stet).
5. src/inspections.stet runs those searches and judges the result, which src/report.stet prints and src/picture.stet draws.

A module's tests are beside it. Those of the whole command are in src/main.tests and src/command/, and the scripts in test/ run the built program.

## What's proved
Each of these rules is proved for any coordinates, for one part of the program. They don't add up to a proof that a distance in the report is the true shortest walk. The next section says what's left to tests.

**Plans** (src/drafts.stet, src/grids.stet)
- A plan is only accepted if both ends of each door are on a wall as it was drawn, or on the outline of the floor or of furniture.
- The floor's `limit-closed` is its `limit` if it was left out.
- Between any two edges, as many of the grid's points as fit strictly inside are one spacing apart. Their two margins are equal, or the far one is a unit more, and neither is over half a spacing and a unit. There are none if the spacing is at least twice the distance.

**Walls and sight lines** (src/joints.stet, src/beams.stet, src/sight_lines.stet)
- A route that turns only at corners, and whose legs pass the plain sight-line test, crosses no wall and never slips between two walls that meet.
- For each corner and wall that it's given, the vector test has the plain test's answer.
- The beams that look out from a corner only stop short of another if a wall really is in the way.

**Walks** (src/lengths.stet, src/walks.stet, src/routes.stet, src/patches.stet, src/surveys.stet)
- Each leg of a walk has its true length, rounded up to 1/1024 of a unit. A length in whole units is rounded up again.
- Whichever exit is closed, a corner keeps the shortest of the walks that it's offered. Given the right lengths, the search's quick estimate in floating point never rules out a shorter one.
- Whichever exit is closed, a sampled point gets the shortest walk by way of the corners that were found for it, and is unreachable if they give none.
- Closing an exit never shortens a walk.
- No corner's walk, and none of a check's longest walks, leads to the closed exit.

**Failing points and the verdict** (src/checks.stet, src/room_checks.stet, src/inspections.stet, src/main.stet)

These rules start from what was found for each point: whether it's sampled, its walks, and which rooms it's in.
- There's one check with every exit open, by `limit`, and one with each exit closed, by `limit-closed`. No point of the grid is left out of any.
- A point's own limit is the lowest that its rooms give, or the floor's if none gives one.
- A check lists each sampled point that's unreachable or over its own limit, once and with the right fault, and lists no other. A line of the list stays within one row, and none of its points has a longer walk than the line says.
- Every room gets two rows, which both pass exactly if none of the points that were counted for it fails any check.
- The verdict is PASS exactly if something was sampled, and every sampled point is within its own limit in every check. Nothing is listed then, and otherwise something is.
- The exit code is 2 if the plan couldn't be read or checked. Otherwise the program goes on to write the report, and exits with 3 if that fails, 0 if the plan passes and 1 if it doesn't. A closed pipe ends it sooner.

**Metres** (src/notations.stet)
- Only `mm` and `cm` are accepted. A walk is rounded up to a tenth of a metre, and a limit or the spacing is exact.
- A walk that's over its limit never looks within it. One that's within its limit never looks over, if the limit has just one decimal.

## What's only tested
The program as a whole is only tested. On random plans full of joints, overlaps and rooms, its sight lines, distances and printed report match a plain version exactly. Each route is checked leg by leg, and distances are also compared with those of a walker who never touches a wall. These parts have tests and no proof:

- **Plans.** The tests cover reading lines with any endings, cutting doors, the refusals of exits and units, a room's `limit` serving for both checks, and that a plan which can be checked isn't refused. The proof about doors relies on `Segment.has`, which says whether a point is on a line, and is only tested.
- **The grid.** They check that it's given the floor's own edges, and which of its points are sampled.
- **Sight lines.** They check that beams are sent in every direction that's needed, that they find all the corners and walls on their way, and that their answers are put together rightly.
- **Walks.** They check that every route turns only at corners and has clear legs. The search must offer every walk that matters, give its estimate the right lengths, and lose none when it settles a tie. The corners that are found for a point must all be in its sight, with none missing that matters.
- **Rooms.** They check that all of a room's points are counted and no others, that its second row is its worst, that its walk doesn't lead to the closed exit, and that rooms change no walk or sampled point.
- **Output.** They cover all of the printing and drawing apart from the verdict's PASS or FAIL. That includes the tables' totals, limits and results, that the longest walks are the longest, and which files the picture may replace.
- **Metres.** They check that nothing but the lengths changes, and that nothing is written if the unit is refused.

Two things are checked on every run. A plan is refused if a room has no sampled point. And where a sum or an index isn't proved safe, a check stops the program before it can give a wrong answer.
