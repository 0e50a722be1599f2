# Reviews

## 2027-01-07, at 6d9bb19
Three more bugs were found, and two of them are minor. The code hasn't changed since the review
below, so its three bugs stand. This one looked where that didn't: at underlay, locks, trims, seams,
wide spacings and the C interface. It called a release build through C.

### What was tried
- Underlay in straight strokes from 1.2 to 4.2 mm wide, at eight angles, on all four cloths.
- About 9,800 random stacks, with their corners reversed, repeated or started elsewhere, with angles
  less 180 degrees, and in a larger hoop. The run never changed.
- 146,000 pairs of one color that overlap by 1 mm or more, or that a later bar joins, and as many
  convex shapes. None had a needless trim.
- 10,000 random stacks, cut and uncut. Cutting added a color change in nine. In 20,000 pairs with
  nothing hidden, which met at an edge or fell just short of the overlap, it changed nothing.
- 16,000 stacks with settings at the ends of their ranges, such as 5 mm of pull and 20 mm of spacing.
  None panicked, and no cut run showed more than three 0.09 mm pixels of travel or underlay.
- 1,500 slits from 0.05 to 1 mm wide. All showed cloth, with no more than 0.7 mm closed in one place.
- Four C threads at once, with 1,320 calls that planned, cut or were stopped. Their runs were the
  same, and memory stayed under 13 MB. Also an invalid texture, README.md's example, and the small
  caller with a full disk or a bad path.
- More large designs. Two took 54 s, but needed outlines of 50,000 corners, so they aren't counted:
  - Cutting a disc that such a disc hides with 5 micrometers to spare. With 0.3 mm, it takes 0.1 s.
  - Leaving 4,900 navy dots to the cloth, inside such a ring and well clear of it. With no color
    named, that takes 0.2 s.

The settings are those of the review below, but no color is named as the cloth's. Cutting is at an
overlap of 1 mm and a least width of 6 mm.

### Bugs, worst first
**1. A slanted stroke gets no underlay, though a narrower one does.**
- Input: on pique, a box (-30000, -1400) to (30000, 1400), with rows at 30 degrees.
- Right: it has underlay. NOTES.md says that a narrow stroke gets a line along its middle, and only
  excuses a part that's "too narrow for its inset". This is 2.8 mm wide, and the inset is 0.5 mm.
- Seen: there's no underlay at all, at any width tried from 2.2 to 2.8 mm. From 1.2 to 2 mm, a line
  runs along the stroke, and at 3 mm there's 11 mm of underlay. Each cloth has such widths. With rows
  at 20 degrees, they're 1.6 to 2.8 mm on pique and fleece, and 1.8 mm on felt.
- A badge's border has it too. On pique, the ticket's ring from radius 39.5 to 42 mm, with rows at 30
  degrees, has two arcs of 60 mm with no underlay. That's nearly half of it.

**2. A wholly hidden shape is sewn if one of its holes sticks out past its cover.** This one is minor.
- Input, cut: gold (20000, 0), (0, 20000), (-20000, 0), (0, -20000), with a box (5000, 5000) to
  (15000, 15000) as a hole, which takes a notch from its side. Then white (21450, 0), (0, 21450),
  (-21450, 0), (0, -21450), with rows at 90 degrees.
- Right: only white is sewn. It covers gold by 1.025 mm all round. NOTES.md says that a wholly hidden
  shape isn't sewn and causes no color change, and allows slivers only if it takes several to hide it.
- Seen: 0.3 m of gold is sewn, with a color change and a trim, and none of it shows. With the same
  notch drawn in the outline, or with no notch, only white is sewn.
- A crescent does it too: a disc of radius 20 mm, less one of 16 mm that's 10 mm off center, under a
  disc of 21.05 or 21.1 mm. Under one of 21.2 mm, it's left out.

**3. A wholly hidden open fill is sewn, at the suggested overlap.** This one is minor.
- Input, cut: a gold box (-10000, -10000) to (10000, 10000), with a spacing of 3,000 and rows at 45
  degrees. Then a white box (-11200, -11200) to (11200, 11200), with rows at 90 degrees.
- Right: only white is sewn. NOTES.md says that a hidden shape keeps ends of its rows only at "an
  overlap of less than about the pull and a thread's width together", which is 0.6 mm here.
- Seen: four gold stubs are sewn at white's edge, for four more trims and a color change. Uncut, gold's
  rows end there too, 1.2 mm outside its outline, so rule 8 asks for them. Either the rows go too far,
  or the limit that the owner accepted is understated. At a spacing of 5,000, they go 1.9 mm outside.

The earlier review's bug 3 needs no hole. Take a gold 80 mm square with a spacing of 1,500, and then
a dense gold disc of radius 3 mm in its middle. The row at y = -750 is doubled from x = -200 to -40200.

### For the owner to decide
These follow NOTES.md, but could spoil a badge or waste thread.
- **Cloth shows in the seam of two dense shapes that meet exactly,** if the seam is nearly along the
  rows of both. Take gold (-30000, -10200), (30000, -10200), (30000, 2000), (-30000, 0), and then red
  (-30000, 0), (30000, 2000), (30000, 10200), (-30000, 10200). Five dashes of cloth show, each 5 mm by
  0.2 mm, before any pull. Other pairs had 0.3 mm. Should rows reach a shape's edge there?
- **An open fill's row can run right across a wide hole.** Take a 30 mm square with a spacing of 3,000,
  and a round hole of radius 2 mm at (0, 12200). The row at y = 13500 crosses 3 mm of the hole, 0.7 mm
  inside its rim, since it stands for the wall beyond. Should rule 5 come before rule 6 there?
- **A lock has no least length.** One was under 0.1 mm in 2% of the random stacks, so its stitches
  fall in one needle hole and may not hold. Take a box (-18200, -14800) to (11800, 200), with the hole
  (-18500, -12600), (-17200, -14400), (-17300, -14200). A thread of 342 stitches begins with a lock of
  0.04 mm. Another design had a whole thread of six stitches within 2 micrometers.
- **Hidden travel has no limit, and follows the order of the shapes.** In a 40 cm hoop, 2,500 gold dots
  that show through holes in a later field take 148 m of travel if they're given row by row. Shuffled,
  they take 751 m, which is more than all of the fill. Should a long way be trimmed instead?

## 2027-01-06, at 1d37598
Three bugs were found. The library was called through its C interface, and each run was drawn and
judged by a separate model, with thread as a line of even width.

### What was tried
- 14,000 random stacks, cut and uncut, with and without the cloth's color. They had shared edges,
  repeated and self-crossing outlines, and thread from 0.1 to 2 mm. None panicked, showed travel or
  underlay, or was clearly barer than NOTES.md allows. Cutting changed more than a thread's
  width of the picture in four, all with open fills. In the two that were looked at, turns had moved.
- 21,000 random pairs, half with a navy shape that fills a hole in a dense one, and half cut. None
  was clearly past the limits in NOTES.md for closing over a shape, or for keeping hidden rows.
- 1,680 holes in letters from four fonts, 3 to 10 mm high, at six angles. All kept some bare cloth.
- Empty and one-point outlines, holes far outside the hoop, the largest color and angles, and
  settings that are out of range.
- Twelve large designs in a 40 cm hoop, such as outlines of 50,000 points, 4,900 inlaid dots and a
  stack of 300 discs. The slowest call took 8 s.

Below, the cloth is felt with navy named as its color, the hoop is 100 mm, the limit is 7 mm, thread
and spacing are 0.4 mm, stitches are 3.5 mm and rows are at 0 degrees, unless a case says otherwise.
Points are in micrometers, and a box is given by two opposite corners.

### Bugs, worst first
**1. A navy line between two open fills comes out solid gold.**
- Input: a gold box (-10000, -10000) to (0, 10000) and a gold box (400, -10000) to (10000, 10000),
  both with a spacing of 900. Then a navy box (0, -10000) to (400, 10000), with rows at 90 degrees.
- Right: navy is sewn. Gold thread closes over all 20 mm of it, and NOTES.md counts cloth as clear
  only if it's clear of "all earlier thread of other colors".
- Seen: `plan`, and `plan_cut` at 1 mm and 6 mm, give the run for the gold boxes alone. None of the
  line shows, and an unbroken gold line is in its place. With no color named, all of it is navy. At
  spacings from 650 to 1,200, at most 2% of it shows. At 500 and 600, it's sewn.

**2. A navy shape that only meets a nearly level edge is sewn.**
- Input: gold (-30000, -10000), (30000, -10000), (30000, 100), (-30000, 0). Then navy (-10000, 33),
  (10000, 67), (10000, 20000), (-10000, 20000). Navy's lower corners are on gold's top edge, each
  rounded by a third of a micrometer.
- Right: only gold is sewn, with 1.9 m of thread. NOTES.md says that meeting at an edge isn't overlap,
  and that a slanted edge has about a micrometer of room for rounding.
- Seen: navy is sewn too, cut or not, for 3.1 m and a second color. With x and y swapped, it's left.
  Of 200 such pairs at each tilt, 120 were sewn at 0.05 degrees, 52 at 0.2, and none from 0.3 up.
- Curves can do it too. Take a gold ring from radius 39.5 to 42 mm whose hole has 1,000 corners, then
  a navy disc with those corners and the midpoints between them, rounded down. It takes 17.0 m. With
  720 or 2,000 corners, it takes 2.4 m.

**3. An open fill has a doubled row far from any edge.** This one is minor.
- Input: a gold 80 mm square with a spacing of 1,500, and a central round hole of radius 3 mm.
- Right: NOTES.md says that nothing travels across an open fill, and allows part of a row to be
  doubled only "near its edges".
- Seen: on the row at y = -3750, the needle travels 38 mm from beside the hole to x = 40200, and
  fills back over it. So one line is doubled across half of the square, up to 18 mm from any edge.
  A picture can't show that, since both threads use the same needle holes.

### For the owner to decide
These follow NOTES.md, but could spoil a badge or lose the saving.
- **Small lettering that's left to the cloth loses its thin strokes, without warning.** README.md
  suggests holes that the letters fill exactly. Done with 5 mm DejaVu Serif Bold, in white with rows
  at 90 degrees, "A" loses its bar and "e" reads as "c". An 8 mm "H" with 2 mm stems and a bar of 4 by
  0.3 mm shows 1.5% of that bar, and reads as "II". With a 5 mm bar, it's sewn. The 2.4 mm that's
  allowed for a tip counts from both ends of a stroke. Should a shape be sewn if thread would cut it
  in two? Marking the letters "sew whole" avoids it.
- **One small place costs the whole ground.** Each of these sews the navy disc of an 84 mm badge,
  which is about 15 m of thread, and the caller isn't told why:
  - The disc comes after its gold ring, and their shared circle has 72 corners in one and 144 in the
    other. They overlap by under 0.04 mm.
  - It comes after the ring and a white 20 mm disc that touches the ring, and fills the rest exactly.
    Thread would close the two slim tips where those touch.
  - It lies on a 4 mm gold square, in a place that a later white disc covers.

Limits that the owner has already accepted are as described. A 0.3 mm arm of a wide hole, or a 0.3 mm
slit between 0.25 mm walls, can close completely, and navy can travel under white.
