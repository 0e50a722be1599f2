# Notes

## Open questions about the spec
- **What shape is the hoop?** It's taken to be a rectangle. For a round hoop, give a rectangle that fits inside it.
- **What if an outline doesn't fit the hoop?** The design is refused. Cropping or shrinking it would spoil the badge without warning.
- **Does the length limit apply to jumps?** It's taken to, since that's the safer reading.
- **What step do the motors have?** Positions are whole micrometers. A machine that rounds them more coarsely has to give a hoop and a length limit that leave room for that.
- **Which wins when a hole and a wall beside it are both less than two threads wide?** The wall is sewn, on the nearest row, so that a letter isn't broken. The hole may then close, without warning. Keeping both would take rows off the even spacing, and the alternative is to refuse the shape.
- **Should a crack in the outline, or a thin arm of a wide hole, be enlarged as a thin hole is?** It isn't, so one that's narrower than the thread may close.
- **Is the underlay's inset a distance in every direction?** It's measured along the rows, and from the ends of each line of underlay. Beside a slanted or curved edge, a line can come nearer than that, though the fill still covers it.
- **Which wins when no row can reach a part without leaving the hoop?** The hoop does. The part is left out, and a shape that has no other part is refused. That takes a hoop that's hardly wider than the spacing, or a sliver along the hoop's side: a few micrometers of it, at usual spacings.
- **May travel lie under another color?** It may. Dark thread could show through a real pale fill, which the library doesn't model.

## Rules that must always hold
1. The needle never leaves the hoop.
2. No stitch is longer than the machine's limit.
3. Travel never shows. It lies under stitching that comes later, or else the thread is trimmed and the needle jumps.
4. No loose thread is dragged over the badge: it's trimmed before every jump and color change.
5. Holes stay open.
6. The whole shape is filled, out to its narrowest tips.
7. Where shapes overlap, the one that was given later is on top.

## Other rules that a user would notice
- An outline may wind either way and cross itself. Holes may overlap each other and the outline's edge. A spike with no width isn't sewn.
- A shape isn't cut out of those beneath it. To save thread there, give the lower shape a hole.
- A refusal names the first shape that leaves the hoop, or else the first that has nothing to sew.
- Shapes of one color are sewn together, unless that would pass an earlier shape whose bounding box meets theirs.
- Every part of a shape that a row can reach has one within one spacing of it, or about two and a thread's width beside a hole that was enlarged. A tip between two rows goes to the nearer one that's in the hoop.
- A hole that's thinner on average than one and a half threads is enlarged, so that it can be seen.
- The allowance for pull stops at the hoop. It takes at most half of a gap between two rows, and never leaves less than two threads' width of one. Where the spacing is half the thread's width or less, that goes too for the part of a gap that overlapping rows share.
- Where there's room, a row is at least one thread's width long, even if there's no pull.
- A fill whose spacing is more than the thread's width is open. It gets no underlay, it's trimmed between strips, and nothing travels across it. Near its edges, part of a row may be doubled.
- In an open fill, the thread turns before a hole or a gap, or else it's trimmed. It may cross one that's less than about half a thread wide across the rows, or one thread along them.
- Underlay runs across the rows, or along the middle of a narrow stroke. A part that's too narrow for its inset gets none.
- Between two shapes of one color, the needle travels if they overlap or if one later shape covers the whole way. A way under a chain of several shapes isn't looked for.
- A stitch at the end of a row can be up to 1.4 times the shape's stitch length, to avoid a very short one. The machine's limit still holds.
- A stitch length over the machine's limit is shortened to it, or on slanted rows to 2 micrometers under it, which leaves room for rounding.
- Each thread begins and ends with a lock of up to 1 mm, out and back along its own line.
