# Escape distance checker

Finds the true walking distance to an exit from all over a floor plan, around its walls and furniture, and checks it against a limit. It then repeats the check with each exit closed, lists every point that fails, and draws the longest walks.

    stet build -o tmp/escape
    tmp/escape examples/office.plan --svg tmp/office.svg --summary

```
Check              Limit  Longest  Over limit  Unreachable  Result
All exits open     25000    32009         308          225  FAIL
West stair closed  36000    32009           0          225  FAIL
Lobby closed       36000    32009           0          225  FAIL
East stair closed  36000    33372           0          225  FAIL

FAIL in 4 of 4 checks: 15,261 points sampled, 200 mm apart.
```

Without `--summary`, it first prints each check's longest walk, corner by corner, and all of its failing points, with neighbors in a row on one line. With no file, it reads standard input. It exits with 0 if the plan passes, 1 if it fails, 2 if it can't be checked, and 3 if output couldn't be written. A closed pipe, as after `| head`, ends it quietly with 141.

The picture replaces an existing file only if that's empty or begins with `<svg`, as this program's pictures do. Any other file, such as a plan, is left untouched, and the program exits with 2 and prints no report. It can't tell who drew a picture, so anyone's that begins with `<svg` can be replaced. `--svg` may also name a new file, a pipe or a device.

## Writing a plan
Lines may come in any order, and `#` starts a comment. A line ends at LF, CR LF or a lone CR, in any mixture. A point is `x,y`, with y upward. All numbers are whole, in one unit of your choice, and a coordinate is within 1,000,000,000 of zero.

```
unit mm                             # optional, and only a label without --metres
floor 0,0 12000,8000                # the outline: two corners of a rectangle, or a polygon
wall 5000,0 5000,6000 12000,6000    # two or more points, joined in order
door 5000,1000 5000,1900            # an opening in the walls that it lies along
furniture 7000,2000 9000,3000       # solid, and also a rectangle or a polygon
exit Front door 0,4000              # a name, and the middle of the doorway
exit Yard 12000,7000
room Office: 5000,0 12000,6000      # a name, a colon, an outline, and any limits of its own
limit 18000                         # the longest walk allowed with all exits open
limit-closed 25000                  # and with one closed; the same, if it's left out
grid 250                            # the distance between sampled points
```

- An exit has one point, where a door has two. It's refused if its name has a word that's written like a point, such as `0,1000` or `-5,3`. `Stairs 1, 2` and `Gate 3,B` are fine. Nor are `0,1000,` and `(0,1000)` taken for points, so `exit Front 0,1000, 0,2800` is accepted, as an exit at 0,2800.
- Walls have no thickness, so draw a thick wall, a column or a courtyard as furniture. A door doesn't open furniture, so draw a doorway in a thick wall as a gap between two pieces of furniture.
- Any gap is a way through, however narrow. If a wall can't end exactly on a slanted one, run it a little past.
- Only the grid's points are checked. The worst spot in a room may be between them, so choose a spacing that's well below the size of the smallest room. A space that has no point goes unchecked, unless you name it as a room.

## Rooms
Name the rooms to get a report on each, and to give them limits of their own. examples/office.rooms has three for the example office:

```
room Store room: 0,0 3000,3000
room Archive: 17000,12000 22000,20000
room Canteen: 22000,0 36000,0 36000,4000 33000,4000 33000,10000 22000,10000 limit 18000 limit-closed 30000
```

    cat examples/office.plan examples/office.rooms | tmp/escape --summary

```
Room        Check              Limit  Longest  Over limit  Unreachable  Result
Store room  All exits open     25000        -           0          225  FAIL
Store room  West stair closed  36000        -           0          225  FAIL
Archive     All exits open     25000    32009         308            0  FAIL
Archive     East stair closed  36000    33372           0            0  pass
Canteen     All exits open     18000    15861           0            0  pass
Canteen     East stair closed  30000    24036           0            0  pass

Check                    Limit  Longest  Over limit  Unreachable  Result
All exits open     18000-25000    32009         308          225  FAIL
West stair closed  30000-36000    32009           0          225  FAIL
Lobby closed       30000-36000    32009           0          225  FAIL
East stair closed  30000-36000    33372           0          225  FAIL

FAIL in 4 of 4 checks: 15,261 points sampled, 200 mm apart.
```

- The name runs to the first colon, and no two rooms may share one. The outline is written as furniture's is. `limit` and `limit-closed` are each optional, in either order, and `limit` serves for both if it's alone.
- A room is no obstacle, so draw its walls too. It may overlap other rooms and the floor's outline. Its points are the sampled points inside it or on its outline, and a plan is refused if a room has none.
- In each check, a point is held to the lowest limit that its rooms give for that check, even if that's above the floor's. If none gives one, it has the floor's. Limit shows the lowest and highest that a row's points are held to.
- A room's second row is its worst check with an exit closed. That's the one with the most points unreachable, then the most over the limit, then the longest walk in whole units of the plan, and then the exit that's first in the plan.
- Without `--summary`, each failing row also has its longest walk printed, after the checks' lists, unless nobody in the room can get out.
- The picture names each room, and outlines it with pink dashes. Shades and the color of a walk go by each point's own limit.

## Lengths in metres
If the plan's unit is exactly `mm` or `cm`, `--metres` gives the lengths in the report and the picture in metres. With any other unit, or none, the program exits with 2 and writes neither.

    tmp/escape examples/office.plan --summary --metres

```
Check              Limit  Longest  Over limit  Unreachable  Result
All exits open      25.0     32.1         308          225  FAIL
West stair closed   36.0     32.1           0          225  FAIL
Lobby closed        36.0     32.1           0          225  FAIL
East stair closed   36.0     33.4           0          225  FAIL

FAIL in 4 of 4 checks: 15,261 points sampled, 0.2 m apart.
```

- A walk is rounded up to one decimal place, so 32,009 mm is 32.1 m, and a walk that's over its limit never looks within it.
- Limits and the grid's spacing are exact, as in `18.0` and `7.005`. So a walk of 7,003 mm is written as 7.1, though it passes a limit of 7.005.
- Coordinates stay as the plan has them, and the plan's numbers are still read in its own unit.
- Nothing else changes. The same points are listed, each room has the same worst check, and the exit code is the same.

## How it works
1. Every line between two corners is decided, in exact integers. Beams go out from each corner and split at the walls in their way, and the corners that they reach are tested against those walls, eight at a time. Any other corner is behind a wall that stopped a beam. src/sight.stet has the rule, and src/beams.stet and src/sight_lines.stet the vector code.
2. A search outward from the exits finds each corner's walks to its two nearest exits, which is enough to answer for any one being closed (src/routes.stet).
3. Each sampled point takes the minimum over the corners that it can see. The floor that's in sight of a corner is found as triangles, leaving out directions in which another walk is sure to be shorter (src/sectors.stet). The points in those are taken in patches of 32 by 32 (src/surveys.stet), and only what the report and the picture need is kept.
4. The rooms on each patch (src/footprints.stet) give its points their limits (src/zonings.stet). Each room's points are added up by their nearest exit, which is enough to answer for every check (src/room_tallies.stet).

These times are for the full report, on four cores with AVX-512. Without it they're about a quarter longer. `python3 bench/floors.py FOLDER` writes the three plans.

| Floor | Corners | Points | Report | With the picture |
|-|-|-|-|-|
| 2,500 furnished rooms, 100 exits | 50,000 | 5.9 million | 0.13 s, 32 MB | 0.23 s, 36 MB |
| The same, with every room named | 50,000 | 5.9 million | 0.20 s, 37 MB | 0.34 s, 43 MB |
| An open hall of desks, 36 exits | 14,000 | 2.1 million | 0.10 s, 23 MB | 0.11 s, 24 MB |

The first floor's picture is 143 MB, and its extra time goes on writing that to the disk. A symmetrical floor can take up to about twice as long, since ties between equal walks are settled on one core. A floor whose corners are crowded into a small part of it, or are in lines of thousands, can take many seconds and gigabytes. A point is added up once for each room that it's in, so 100 rooms that each cover all of the first floor take 4 s. What's drawn beyond the floor's bounding rectangle isn't searched. A grid of over 25 million points is refused unless you raise `--max-points`.

## What's proved
Each of these holds for any coordinates. Where a proof stops, the sentence after it says what's only tested.

**Walls and joints** (src/joints.stet)
- A route whose legs are clear by the plain rule, and that turns only at corners, crosses no wall. Nor does it slip between two walls that meet, whether it goes straight past their joint, runs along one of them or turns there. The corner that's made from the walls at a point is one that this holds for. That the program's routes are made of such legs and corners is only tested.

**Sight lines** (src/beams.stet, src/sight_lines.stet)
- Each lane of the vector test gives the plain rule's answer for its corner and its wall. It's only ever given a wall that faces the eye.
- A corner that's ruled out in bulk is really out of sight. The floor is cut into strips. For any point of those in the directions that are traced, either a beam with that point's line in it crosses the point's strip, or one of the plan's walls blocks that line by the plain rule. That holds for each side of the line. Making the strips cover the floor, leaving out only the walls beyond it, choosing the directions, finding the corners and walls that a beam has in a strip, and putting the lanes' answers together are only tested.

**Lengths** (src/lengths.stet, src/quick_lengths.stet)
- The length of a leg is the true length rounded up to 1/1024 of a unit, whether it's between two corners or from a sampled point. The length in whole units is rounded up again.

**Metres** (src/notations.stet)
- The number of metres that's worked out for a walk is its length rounded up to a tenth, and for a limit or the spacing it's exact. So a walk that's over its limit gets a greater number than the limit does. If the limit has just one decimal, no other walk does. Writing those numbers out, each in its place, is only tested.
- A plan's unit is accepted for metres exactly if it's `mm` or `cm`. That the command then refuses any other, and writes nothing, is only tested.

**Shortest walks** (src/walks.stet, src/patches.stet, src/surveys.stet)
- Whichever exit is closed, the two walks kept for a corner give the shortest of all those that were offered to it. The float test that the search makes first lets through any walk that's as short as a known one of more than zero length. That the search gives this test the right lengths, and offers every walk that matters, is only tested.
- Whichever exit is closed, a sampled point gets the shortest walk by way of all the corners that are listed for it, and has none if there are none. The floats drop no better walk, and nothing is left over from another patch. That the list has only corners in sight, and every one that's of use, is only tested.
- Closing an exit never shortens the walk of a corner or of a sampled point. No corner's walk, and none of a check's longest walks, leads to the closed exit.

**Failing points and the verdict** (src/listings.stet, src/checks.stet, src/inspections.stet)

These start from the walks and the rooms that were found for each point.
- Every point of the grid reaches the checks, once and in its own place. A check lists each sampled point that's unreachable or over its own limit, once, with the right fault, and lists no other. A line of the list stays within one row, and none of its points has a longer walk than the line says.
- There's one check with every exit open, by `limit`, and one with each exit closed, by `limit-closed`. A point's own limit is the lowest that its rooms give, or the floor's if none gives one. The floor's `limit-closed` is its `limit` if it was left out. That a room's is too, and finding which rooms a point is in, are only tested.
- A plan passes exactly if something was sampled, and every sampled point is within its own limit in every check. That's also exactly when nothing is listed. The verdict then says PASS, and otherwise FAIL.
- A plan that has been checked always goes on to be reported. If that fails, the exit code is 3. If not, it's 0 for a plan that passes, and 1 for one that doesn't. It's 2 if the plan couldn't be read or checked.

**Rooms** (src/room_tallies.stet, src/room_checks.stet)
- A room's two rows both pass exactly if none of the points that were added up for it fails any check. Those are just the sampled points of its share of each patch. That every share goes to the right room is only tested.
- Every room gets its two rows, and only if it has had a sampled point. That's checked on every run, and the plan is refused otherwise.

## What's only tested
- The program as a whole. On random plans full of joints, overlaps and rooms, its sight lines, distances and printed report match a plain version exactly. Each route is checked leg by leg, and distances are also compared with those of a walker who never touches a wall.
- Reading the plan, with any line endings, cutting doors, refusing an exit that has a second point or is on a joint, choosing the sampled points, and that a plan which can be checked isn't refused.
- That a check's longest walks are the longest, that a room's second row is its worst, the tables' totals and limits, that rooms change no walk or sampled point, the printing of the lists and tables, the picture, and that it only replaces a file that's empty or begins with `<svg`.
- That `--metres` changes nothing but the lengths. On random plans and the large floor, the report and the picture match those without it, converted by a plain version.

## What's checked as it runs
Overflow and indexes. Where one of those isn't proved safe, a test stops the program before it can give a wrong answer.
