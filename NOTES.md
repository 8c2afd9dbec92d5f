# Notes

## Open questions about the spec
There are none.

## Rules that must always hold
1. No route goes through a wall or a piece of furniture, or slips through a joint where two of them meet.
2. The fast sight-line test gives exactly the plain one's answer, for any whole-number coordinates.
3. The distance given for a point is its shortest walk to an open exit, and rounding never makes it look shorter. So closing an exit never shortens a walk, and nobody is sent to the one that's closed.
4. A sampled point is reported exactly if it's unreachable or over its own limit, whatever the order of the plan's lines. A room's two rows both pass exactly if none of its points is reported.
5. A plan passes only if something was sampled, every room has a sampled point, and nothing was reported.
6. No plan is accepted with a door's end on nothing, a second point in an exit's line, or any point in its unit. Comments don't count.
7. A plan gets the same answer, and a mistake the same line number, whether its lines end with LF, CR LF or a lone CR.
8. The grid's left and right margins differ by at most one unit, and so do its bottom and top.
9. Rooms never change a walk, or which points are sampled.
10. `--metres` changes only how lengths are written, in a plan that it accepts.
11. The picture never changes a file that has something in it and doesn't begin with `<svg`, even by way of a link or a stream.
12. Wherever a plan's walls, doors and furniture lie, they never cover a title, a legend or another panel.

## Other rules
These are the ones that neither SPEC.md nor README.md gives.

**Plans**
- A comment runs on past a form feed or Unicode's line separator, since neither ends a line.
- A word is written like a point whatever the size of its two numbers, and even if only a no-break space sets it apart.
- An outline may not touch or cross itself. Walls and furniture may overlap each other and the floor's outline.
- A door is never shut, opens all the wall that it lies along, and can't be on the floor's outline.
- An exit is on the floor's outline or inside it, and not where a wall joins another wall or the outline. Nor is it on a joint with furniture that has open floor on more than one side.
- No two exits share a name or a place, but they may be as close as you like. One exit is enough to be checked, and the floor then fails when it's closed.
- A door or an exit that's of no use is accepted, since an inspector has to be able to draw a blocked one.
- Two rooms have the same name only if it's spelled exactly alike, once its words are joined by single spaces. The later one is the mistake. A room may have an exit's name.
- A mistake in reading the plan is reported before a unit that `--metres` refuses, and any other refusal after it. A floor with no sampled point is refused before the first room with none.

**Walks and the report**
- A route may touch a wall. It ends at the exit's one point, and not at the nearest jamb.
- An exit on an inner wall can be reached from both sides, but isn't a way through. Closing an exit only stops walks from ending there.
- A point that's exactly on a wall, or in or on furniture, isn't sampled. `--max-points` counts it all the same.
- A walk of exactly the limit passes. Since each leg is rounded up, a walk that's under the limit by less than 1/1024 of a unit for each leg may be listed as over it.
- Of two walks that are exactly as long, either may be shown, but a plan always gets the same one, on any number of cores.
- A line of failing points runs on across rooms.
- Limit, in both tables and in a panel's title, covers the row's unreachable points too.

**The picture**
- Its panels are one below another. Each has the floor's longest walk to each open exit, and not the rooms' own.
- Rooms' names are smaller on a floor that's crowded with them.
- If the report is redirected to the picture's file, the picture replaces it.
- If another program writes something that isn't a picture to that file while the plan is being checked, it's kept, and the exit code is 3, with no report. The last look is just before the save, and a write in that moment isn't seen.
