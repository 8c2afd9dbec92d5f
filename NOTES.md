# Notes

## Open questions about the spec
- **Should a point with something joined to it count as an exit's second point?** Only a word that's exactly two whole numbers and a comma does. So `exit Front 0,1000, 0,2800` and `exit Front (0,1000) 0,2800` are accepted, as exits at 0,2800 with odd names.

## Rules that must always hold
1. No route goes through a wall or a piece of furniture, or slips through a joint where two of them meet.
2. The fast sight-line test gives exactly the plain one's answer, for any whole-number coordinates.
3. The distance given for a point is its shortest walk to an open exit, and rounding never makes it look shorter.
4. Closing an exit never shortens a walk, and nobody is sent to the exit that's closed.
5. Every sampled point that is unreachable or over the limit is reported, and no other point is.
6. A plan passes only if something was sampled, and nothing was reported.
7. No exit is accepted with a second point in its line, outside a comment.
8. A plan gets the same answer, and a mistake the same line number, whether its lines end with LF, CR LF or a lone CR. A CR directly before an LF is one ending.
9. A file that has something in it, and doesn't begin with `<svg`, is never changed by the picture.

## Other rules
- A walk ends at the exit's one point, and not at the nearest jamb.
- A walker has no width, so any gap wider than zero is a way through, and a route may touch a wall.
- The two limits cover the whole floor. Rooms have none of their own.
- A floor with one exit is checked like any other, and fails when that's closed.
- Only the grid's points are checked, so a room with none doesn't fail, even if it's sealed.
- Any two different places count as two exits, however close they are.
- A door or an exit that's of no use is accepted, since an inspector has to be able to draw a blocked one.
- The grid starts half a step in from the floor's leftmost and lowest points. A point that's exactly on a wall, or in or on furniture, isn't sampled.
- A walk of exactly the limit passes. Each leg is rounded up to 1/1024 of a unit, so a walk that's under the limit by less than that for each leg may be listed as over it.
- Nothing but LF, CR LF and CR ends a line, so a comment runs on past a form feed or Unicode's line separator.
- Of two walks that are exactly as long, either may be shown, but a plan always gets the same one, on any number of cores.
- An outline may not touch or cross itself. Walls and furniture may overlap each other and the floor's outline.
- A door must lie exactly along a wall, or have both ends on walls or furniture. It's always open, opens all the wall that it lies along, never cuts furniture, and can't be on the floor's outline.
- An exit is on the floor's outline or inside it, and not where a wall joins another wall or the outline. Nor is it on a joint with furniture that has open floor on more than one side. No two exits share a name or a place.
- A word in an exit's name counts as a point whatever the size of its two numbers, with or without a sign, and even if only a no-break space sets it apart.
- An exit on an inner wall can be reached from both sides, but isn't a way through. Closing an exit only stops walks from ending there.
- The picture has a panel for each check, one below another, with the longest walk to each open exit. If the report is redirected to the picture's file, the picture replaces it.
- The rule for replacing a file also covers one that a link or a stream leads to, as in `--svg /dev/stdout >> notes`.
- If another program writes something that isn't a picture to the picture's file while the plan is being checked, that's kept too. The picture then can't be saved, so the exit code is 3, with no report. The last look is just before the save, and a write in that moment isn't seen.
- The extreme plans that README.md describes may take many seconds and gigabytes. They needn't be faster or smaller.
