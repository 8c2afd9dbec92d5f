# Notes

## Open questions about the spec
- Should a unit also be refused if it has a keyword in it? A line with no point can still be swallowed: `unit mm limit-closed 9000` is accepted as a unit, and the checks with an exit closed then go by `limit`. That can pass a floor wrongly, but only if `limit-closed` was the lower of the two. A swallowed `limit` or `grid` is refused as missing.

## Rules that must always hold
1. No route goes through a wall or a piece of furniture, or slips through a joint where two of them meet.
2. The fast sight-line test gives exactly the plain one's answer, for any whole-number coordinates.
3. The distance given for a point is its shortest walk to an open exit, and rounding never makes it look shorter.
4. Closing an exit never shortens a walk, and nobody is sent to the exit that's closed.
5. A sampled point is reported exactly if it's unreachable or over its own limit, whatever the order of the plan's lines.
6. A plan passes only if something was sampled, every room has a sampled point, and nothing was reported.
7. No exit is accepted with a second point in its line, and no unit with any, outside a comment.
8. A plan gets the same answer, and a mistake the same line number, whether its lines end with LF, CR LF or a lone CR. A CR directly before an LF is one ending.
9. A file that has something in it, and doesn't begin with `<svg`, is never changed by the picture.
10. A room's two rows both pass exactly if none of its points fails any check.
11. Rooms never change a walk, or which points are sampled. A plan without rooms has nothing about them in its report or picture, and is no slower for them.
12. `--metres` changes only how lengths are written. The points listed, the counts, the routes, the shades, each room's worst check, each pass or FAIL, and the exit code of a plan that's checked are the same with it as without.
13. Without `--metres`, lengths are written in the plan's own unit, and the report and the picture are no slower for the option.
14. No door is accepted with an end that's on nothing.
15. Wherever a plan's walls, doors and furniture lie, they never cover a title, a legend or another panel.
16. The grid's left and right margins differ by at most one unit, and so do its bottom and top.
17. Centring the grid changes nothing in the report of a floor whose width and height are multiples of the spacing, not even which of two equal walks is shown, and makes it no slower.

## Other rules
- A walk ends at the exit's one point, and not at the nearest jamb.
- A walker has no width, so any gap wider than zero is a way through, and a route may touch a wall.
- In each check, a point is held to the lowest limit that its rooms give for that check, even if that's above the floor's. If none gives one, it has the floor's. A room's `limit` is also its `limit-closed`, if that's left out.
- A line of failing points runs on across rooms.
- A room's worst check with an exit closed has the most points unreachable, then the most over the limit, then the longest walk in whole units of the plan, even with `--metres`, then the exit that's first in the plan.
- With `--metres`, a walk is rounded up to a tenth of a metre, even if one that passes then looks over its limit. Limits and the grid's spacing are exact, with at least one decimal. Coordinates stay as the plan has them.
- `--metres` is refused unless the plan's unit is exactly `mm` or `cm`, so also for `MM` and `m`. A mistake in reading the plan is reported before that, and any other refusal after it.
- Limit, in both tables and in a panel's title, covers all of the row's sampled points, including those that are unreachable.
- Two rooms have the same name only if it's spelled exactly alike, once its words are joined by single spaces. The later one is the mistake. A room may have an exit's name.
- A floor with one exit is checked like any other, and fails when that's closed.
- Only the grid's points are checked, so a space with none doesn't fail, even if it's sealed, unless it's named as a room. The first room with none is refused, but a floor with none is refused before that.
- Any two different places count as two exits, however close they are.
- A door or an exit that's of no use is accepted, since an inspector has to be able to draw a blocked one.
- `--max-points` counts all of the grid's points, whether or not they're sampled. A point that's exactly on a wall, or in or on furniture, isn't sampled.
- A walk of exactly the limit passes. Each leg is rounded up to 1/1024 of a unit, so a walk that's under the limit by less than that for each leg may be listed as over it.
- Nothing but LF, CR LF and CR ends a line, so a comment runs on past a form feed or Unicode's line separator.
- Of two walks that are exactly as long, either may be shown, but a plan always gets the same one, on any number of cores.
- An outline may not touch or cross itself. Walls and furniture may overlap each other and the floor's outline.
- A door is never shut. It opens all the wall that it lies along and no other, never cuts furniture, and can't be on the floor's outline.
- An exit is on the floor's outline or inside it, and not where a wall joins another wall or the outline. Nor is it on a joint with furniture that has open floor on more than one side. No two exits share a name or a place.
- A word in an exit's name or a unit counts as a point whatever the size of its two numbers, with or without a sign, and even if only a no-break space sets it apart. A word with anything joined to it, such as `0,1000,` or `(0,1000)`, doesn't.
- An exit on an inner wall can be reached from both sides, but isn't a way through. Closing an exit only stops walks from ending there.
- The picture has a panel for each check, one below another, with the longest walk to each open exit. If the report is redirected to the picture's file, the picture replaces it.
- In the picture, a point's shade and the color of a walk from it go by that point's own limit. The walks that are drawn are the floor's, and not each room's.
- A room's outline is dashed, in a color of its own. Names are smaller on a floor that's crowded with them.
- The rule for replacing a file also covers one that a link or a stream leads to, as in `--svg /dev/stdout >> notes`.
- If another program writes something that isn't a picture to the picture's file while the plan is being checked, that's kept too. The picture then can't be saved, so the exit code is 3, with no report. The last look is just before the save, and a write in that moment isn't seen.
- The extreme plans that README.md describes may take many seconds and gigabytes. They needn't be faster or smaller.
