# Reviews

## 2027-01-06, at 1d37598
Three bugs were found. The library was called through its C interface, and each run was drawn and
judged by a separate model, with thread as a line of even width.

### What was tried
- 14,000 random stacks, cut and uncut, with and without the cloth's color. They had shared edges,
  repeated and self-crossing outlines, and thread from 0.1 to 2 mm. None panicked, showed travel or
  underlay, or was clearly barer than NOTES.md allows. Cutting changed more than a thread's
  width of the picture in four, all with open fills. In the two that were looked at, turns had moved.
- 21,000 random pairs, half with a navy shape that fills a hole in a dense one, and half cut. None
  was clearly past the limits in NOTES.md for closing over a shape, or for keeping hidden rows.
- 1,680 holes in letters from four fonts, 3 to 10 mm high, at six angles. All kept some bare cloth.
- Empty and one-point outlines, holes far outside the hoop, the largest color and angles, and
  settings that are out of range.
- Twelve large designs in a 40 cm hoop, such as outlines of 50,000 points, 4,900 inlaid dots and a
  stack of 300 discs. The slowest call took 8 s.

Below, the cloth is felt with navy named as its color, the hoop is 100 mm, the limit is 7 mm, thread
and spacing are 0.4 mm, stitches are 3.5 mm and rows are at 0 degrees, unless a case says otherwise.
Points are in micrometers, and a box is given by two opposite corners.

### Bugs, worst first
**1. A navy line between two open fills comes out solid gold.**
- Input: a gold box (-10000, -10000) to (0, 10000) and a gold box (400, -10000) to (10000, 10000),
  both with a spacing of 900. Then a navy box (0, -10000) to (400, 10000), with rows at 90 degrees.
- Right: navy is sewn. Gold thread closes over all 20 mm of it, and NOTES.md counts cloth as clear
  only if it's clear of "all earlier thread of other colors".
- Seen: `plan`, and `plan_cut` at 1 mm and 6 mm, give the run for the gold boxes alone. None of the
  line shows, and an unbroken gold line is in its place. With no color named, all of it is navy. At
  spacings from 650 to 1,200, at most 2% of it shows. At 500 and 600, it's sewn.

**2. A navy shape that only meets a nearly level edge is sewn.**
- Input: gold (-30000, -10000), (30000, -10000), (30000, 100), (-30000, 0). Then navy (-10000, 33),
  (10000, 67), (10000, 20000), (-10000, 20000). Navy's lower corners are on gold's top edge, each
  rounded by a third of a micrometer.
- Right: only gold is sewn, with 1.9 m of thread. NOTES.md says that meeting at an edge isn't overlap,
  and that a slanted edge has about a micrometer of room for rounding.
- Seen: navy is sewn too, cut or not, for 3.1 m and a second color. With x and y swapped, it's left.
  Of 200 such pairs at each tilt, 120 were sewn at 0.05 degrees, 52 at 0.2, and none from 0.3 up.
- Curves can do it too. Take a gold ring from radius 39.5 to 42 mm whose hole has 1,000 corners, then
  a navy disc with those corners and the midpoints between them, rounded down. It takes 17.0 m. With
  720 or 2,000 corners, it takes 2.4 m.

**3. An open fill has a doubled row far from any edge.** This one is minor.
- Input: a gold 80 mm square with a spacing of 1,500, and a central round hole of radius 3 mm.
- Right: NOTES.md says that nothing travels across an open fill, and allows part of a row to be
  doubled only "near its edges".
- Seen: on the row at y = -3750, the needle travels 38 mm from beside the hole to x = 40200, and
  fills back over it. So one line is doubled across half of the square, up to 18 mm from any edge.
  A picture can't show that, since both threads use the same needle holes.

### For the owner to decide
These follow NOTES.md, but could spoil a badge or lose the saving.
- **Small lettering that's left to the cloth loses its thin strokes, without warning.** README.md
  suggests holes that the letters fill exactly. Done with 5 mm DejaVu Serif Bold, in white with rows
  at 90 degrees, "A" loses its bar and "e" reads as "c". An 8 mm "H" with 2 mm stems and a bar of 4 by
  0.3 mm shows 1.5% of that bar, and reads as "II". With a 5 mm bar, it's sewn. The 2.4 mm that's
  allowed for a tip counts from both ends of a stroke. Should a shape be sewn if thread would cut it
  in two? Marking the letters "sew whole" avoids it.
- **One small place costs the whole ground.** Each of these sews the navy disc of an 84 mm badge,
  which is about 15 m of thread, and the caller isn't told why:
  - The disc comes after its gold ring, and their shared circle has 72 corners in one and 144 in the
    other. They overlap by under 0.04 mm.
  - It comes after the ring and a white 20 mm disc that touches the ring, and fills the rest exactly.
    Thread would close the two slim tips where those touch.
  - It lies on a 4 mm gold square, in a place that a later white disc covers.

Limits that the owner has already accepted are as described. A 0.3 mm arm of a wide hole, or a 0.3 mm
slit between 0.25 mm walls, can close completely, and navy can travel under white.
