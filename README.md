# Escape distance checker

Finds the true walking distance to an exit from all over a floor plan, around its walls and furniture, and checks it against a limit. It then repeats the check with each exit closed, lists every point that fails, and draws the longest walks.

    stet build -o tmp/escape
    tmp/escape examples/office.plan --svg tmp/office.svg --summary

```
Check              Limit  Longest  Over limit  Unreachable  Result
All exits open     25000    32009         308          225  FAIL
West stair closed  36000    32009           0          225  FAIL
Lobby closed       36000    32009           0          225  FAIL
East stair closed  36000    33372           0          225  FAIL

FAIL in 4 of 4 checks: 15,261 points sampled, 200 mm apart.
```

Without `--summary`, it first prints each check's longest walk, corner by corner, and all of its failing points, with neighbors in a row on one line. With no file, it reads standard input. It exits with 0 if the plan passes, 1 if it fails, 2 if it can't be checked, and 3 if output was lost.

## Writing a plan
Lines may come in any order, and `#` starts a comment. A point is `x,y`, with y upward. All numbers are whole, in one unit of your choice, and a coordinate is within 1,000,000,000 of zero.

```
unit mm                             # only a label, and optional
floor 0,0 12000,8000                # the outline: two corners of a rectangle, or a polygon
wall 5000,0 5000,6000 12000,6000    # two or more points, joined in order
door 5000,1000 5000,1900            # an opening in the walls that it lies along
furniture 7000,2000 9000,3000       # solid, and also a rectangle or a polygon
exit Front door 0,4000              # a name, and the middle of the doorway
exit Yard 12000,7000
limit 18000                         # the longest walk allowed with all exits open
limit-closed 25000                  # and with one closed; the same, if it's left out
grid 250                            # the distance between sampled points
```

- Walls have no thickness, so draw a thick wall, a column or a courtyard as furniture.
- Any gap is a way through, however narrow. If a wall can't end exactly on a slanted one, run it a little past.
- Only the grid's points are checked. The worst spot in a room may be between them, so choose a spacing that's well below the size of the smallest room.

## How it works
1. Every line between two corners is decided, in exact integers. Beams go out from each corner and split at the walls in their way, and the corners that they reach are tested against those walls, eight at a time. Any other corner is behind a wall that stopped a beam. src/sight.stet has the rule, and src/beams.stet and src/sight_lines.stet the vector code.
2. A search outward from the exits finds each corner's walks to its two nearest exits, which is enough to answer for any one being closed (src/routes.stet).
3. Each sampled point takes the minimum over the corners that it can see. The floor that's in sight of a corner is found as triangles, leaving out directions in which another walk is sure to be shorter (src/sectors.stet). The points in those are taken in patches of 32 by 32 (src/surveys.stet), and only what the report and the picture need is kept.

These times are for the full report, on four cores with AVX-512. Without it they're about a quarter longer. `python3 bench/floors.py FOLDER` writes the two plans.

| Floor | Corners | Points | Report | With the picture |
|-|-|-|-|-|
| 2,500 furnished rooms, 100 exits | 50,000 | 5.9 million | 0.13 s, 32 MB | 0.23 s, 36 MB |
| An open hall of desks, 36 exits | 14,000 | 2.1 million | 0.10 s, 23 MB | 0.11 s, 24 MB |

The first floor's picture is 143 MB, and its extra time goes on writing that to the disk. A symmetrical floor can take up to about twice as long, since ties between equal walks are settled on one core. A grid of over 25 million points is refused unless you raise `--max-points`.

## What's proved
- Each lane of the vector test gives the plain rule's answer for its corner, against a wall that faces the eye, at any coordinates.
- By that rule, a line through the joint of two walls, one on each side of it, is blocked.
- The length of a leg between two corners is the true length rounded up to 1/1024 of a unit, and a printed length is rounded up to a whole one.
- Whichever exit is closed, the two walks kept for a corner give the shortest of all those that were offered to it. Closing an exit never shortens that walk, and it never leads to the closed exit.
- The vector step that offers a walk to a sampled point keeps its two walks in order and to different exits, and leaves it the shorter of the new walk and its old one, whichever exit is closed.
- Given the stretches of failing points that were found, a check's list has every point of those that are unreachable or over its limit, and no other.

## What's only tested
- That beams meet the right walls and reach every corner in sight, that only hidden or useless corners are skipped for a point, and that the shortest walks are found. On random plans full of joints and overlaps, sight lines and distances match a plain version exactly.
- That a whole route never slips through a joint, as it turns at one or runs along a wall. Distances are compared with those of a walker who never touches a wall.
- The length of a sampled point's first leg, which is worked out in floats, and matches the proved one.
- Finding the stretches of failing points, and each check's longest walks.
- Reading the plan, cutting doors, choosing the sampled points, giving each check its limit, the verdict, the printed report and the picture.
