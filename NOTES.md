# Notes
README.md explains the terms, and has the rules that a caller needs first.

## Rules that must always hold
1. The needle never leaves the hoop.
2. No stitch or jump is longer than the machine's limit.
3. Travel never shows, in open fills too. It lies under stitching that comes later, or else the thread is trimmed and the needle jumps. It can't count on stitching that was left out.
4. No loose thread is dragged over the badge: it's trimmed before every jump and color change.
5. Holes stay open.
6. The whole shape is filled, out to its narrowest tips, unless it's left to the cloth, and apart from what's hidden if the caller asks for cutting.
7. Where shapes overlap, the one that was given later is on top.
8. Leaving out hidden stitching never bares cloth or changes the color that shows, at any settings. Only where the turns and locks fall may differ.
9. A shape that's left to the cloth costs no stitch, trim or color change of its own.
10. If no color is named as the cloth's, or no shape has it, every shape is sewn as if the cloth had none.
11. Leaving a shape to the cloth never breaks one of its strokes or loses a line.
12. Underlay keeps its inset, and never shows.

## Other rules that a user would notice

### The hoop and the outlines
- The hoop is a rectangle. For a round hoop, give a rectangle that fits inside it.
- Positions are whole micrometers. A machine that rounds them more coarsely has to give a hoop and a length limit that leave room for that.
- An outline may wind either way and cross itself. Holes may overlap each other and the outline's edge. A spike with no width isn't sewn.
- A design that doesn't fit is refused, and never cropped or shrunk. A refusal names the first shape whose outline leaves the hoop, or else the first that has nothing to sew. That's judged on all the shapes as given, even those that are hidden or left to the cloth.
- A part that no row can reach without leaving the hoop is left out, and a shape that has no other part has nothing to sew. That takes a hoop that's hardly wider than the spacing, or a sliver along the hoop's side: a few micrometers of it, at usual spacings.

### Rows and stitches
- Every part of a shape that a row can reach has one within one spacing of it, or about two and a thread's width beside a hole that was enlarged. A tip between two rows goes to the nearer one that's in the hoop. So along the rows, thread can stop up to half a spacing short of an edge, which is why cloth can show in a seam.
- The allowance for pull stops at the hoop. It takes at most half of a gap between two rows, and never leaves less than two threads' width of one. Where the spacing is half the thread's width or less, that goes too for the part of a gap that overlapping rows share.
- Where there's room, a row is at least one thread's width long, even if there's no pull. The stub that a cut leaves can be shorter, if the spacing is under half a thread's width.
- A stitch at the end of a row can be up to 1.4 times the shape's stitch length, to avoid a very short one. A stitch length over the machine's limit is shortened to it, or on slanted rows to 2 micrometers under it, which leaves room for rounding.
- Each thread begins and ends with a lock of up to 1 mm, out and back along its own line. A lock has no least length, so a very short one may not hold.

### Holes
- A hole that's thinner on average than one and a half threads is enlarged, so that it can be seen. A crack in the outline, or a thin arm of a wide hole, isn't, so one that's narrower than the thread may close.
- Where a hole and a wall beside it are both less than two threads wide, the wall is sewn, on the nearest row. The hole may then close, without warning.

### Open fills
- A fill whose spacing is more than the thread's width is open. It gets no underlay, and nothing travels across it, so it's trimmed between strips. Its thread turns before a hole or a gap, or else it's trimmed, though it may cross one that's less than about half a thread wide across the rows, or one thread along them.
- Apart from locks, its row may be sewn twice only within 1 mm and two spacings of an edge, a hole or a cut, or under later dense stitching. Otherwise it's trimmed. The planner doesn't count on later stitching for that, so it trims there too, and only travels on to the next shape from a row that's near an edge all along it.
- Its row can cross a hole, within one spacing of the rim. It can also end outside its outline, by up to half a spacing besides the pull and about a thread's width, or a whole spacing beside the hoop. At spacings of about 3 mm and more, such an end can fence off a bit of a ground in the cloth's color, which is then sewn as if a stroke were broken.

### Underlay
- Underlay runs across the rows, or along a narrow stroke, and a part that's too narrow for its inset gets none. On the four cloths, with rows at any angle, a dense stroke has it all along if it's at least as wide as twice the inset and three threads. Its middle is then within 3 mm of underlay, apart from the last 2 mm at each end. A dot that's no longer than that width may get none.
- The inset is measured along the rows, and from the ends of each line of underlay. Beside a slanted or curved edge, or a sharp notch, a line can come nearer than that, though the fill still covers it.

### Order and travel
- Shapes of one color are sewn together, unless that would pass an earlier shape whose bounding box meets theirs.
- Between two shapes of one color, the needle travels if they overlap or if one later shape covers the whole way. It may cross a cut in the same way, though with an overlap of less than a thread's width the way may not be found. A way under a chain of several shapes isn't looked for, so the thread is trimmed between islands in the holes of two different shapes, or where the cover is itself cut in two.
- Hidden travel has no greatest length. It follows the order of the shapes, so giving neighbors in turn saves thread.
- Travel may lie under another color. Dark thread could show through a real pale fill, which the library doesn't model.

### Cutting
- A place is hidden when one later shape with a dense fill, of any color, covers it and everything within the overlap of it, and it's in a circle of the least width that lies wholly inside that shape. Holes cover nothing, and where that shape's thread doesn't really cover a place, the lower shape stays, whatever the overlap.
- Each later shape is judged alone, as it was given, even if it's hidden itself. Where two only meet edge to edge, a strip of the lower shape stays.
- Hidden places get no fill and no underlay. Rows err toward sewing more, by at most the pull, two spacings and a thread's width. Those are the lower shape's spacings, counted from where the later shape's thread really covers, which can be half of its own spacing inside its edge. A part that's less than two spacings over the least width may be left uncut.
- A row's cut end gets the allowance for pull, and at least half a thread's width. A cut isn't a hole, so a thin one is never enlarged.
- A shape that's wholly hidden isn't sewn, causes no color change, and isn't an error. Some of it may still be sewn in three cases:
  - It keeps any ends of its rows that would show past its cover. For a dense fill, that takes an overlap of less than about the pull and a thread's width together. An open fill's rows can end farther outside its outline, so their ends may stay at a larger overlap too.
  - If it takes several shapes to hide it, and they have less than about 0.15 mm to spare, slivers may stay.
  - One that's only just hidden may be sewn if one of its holes sticks out past the cover.

### The cloth's color
- Dense and open fills are both left to the cloth, and the same shapes are left with and without cutting. A shape that's left hides no stitching and no travel. One that has to be sewn is cut like any other, and one small overlap or slim tip can cost a whole ground.
- Shapes overlap if they share any area, as they're drawn. Holes aren't area, and meeting at an edge or a corner isn't overlap. A slanted edge has about a micrometer of room for rounding, at any tilt. An earlier shape isn't opened to let the cloth through, and an overlap counts even if that shape is sewn in the cloth's color too, or a later one covers the overlap, or cutting leaves the earlier one out.
- Neighbors' rows end past their edges, and a shape that's left no longer covers those ends. That's accepted along an edge and at a corner.
- Thread closes over a place if the shape has no clear cloth within a tip's length of it, which is four times the pull and a thread's width together. Cloth is clear if it's a quarter of a thread's width from all earlier thread of other colors. That takes in a turn at both ends of each row, though only one is sewn, and what's fenced in between them.
- Thread breaks a stroke if it parts a shape's clear cloth, or opens a loop of it. Specks, as README.md measures them, are ignored in that, and a hole of less than about 0.02 square millimeters makes no loop. Each shape is judged alone, so a stroke that only meets another shape ends in a tip, and up to a tip's length of it may close. To avoid that, draw a letter as one shape, or mark it "sew whole".
