# fillstitch
This library turns colored outlines, such as those of a club badge, into the commands that an
embroidery machine sews. The machine's C program gives it the shapes and the fabric, and gets back a
*run*, which is an ordered list of stitches, jumps, trims and color changes. Motors and hoop control
stay in C.

It can also save thread in two ways. It can leave out the stitching that later shapes hide, and it
can let the cloth stand in for shapes that have the cloth's own color.

## Terms
- A **fill** covers a shape with parallel **rows** of stitches, and a **turn** is the stitch from one
  row to the next. The **spacing** is the distance between rows.
- A **dense fill** has rows that touch. An **open fill** has a spacing of more than the thread's
  width, so the cloth shows between its rows, and nothing can be hidden under it.
- **Pull** is the way that tight thread draws the cloth in, which makes rows come out short. The
  library makes up for it by sewing each end of a row a little past the outline.
- **Underlay** is sparse stitching that's sewn first, to hold the cloth still beneath a dense fill.
  Its **inset** is how far it stays from the shape's edges.
- **Travel** is stitching that only takes the needle somewhere else. The library hides it under
  stitching that comes later.
- A **trim** cuts the thread, and a **jump** then moves the needle without sewing. The library does
  that wherever travel would show. A **lock** is a short stitch that keeps a cut end from pulling out.

## Try it
You need `stet` and a C compiler. These commands build the library and a small caller, whose
simulated machine sews a sample badge on pique. It prints its counts and the length of thread, and
draws the result in out/badge.png.
```sh
stet build --lib c fillstitch.stet -o out
cc -O2 -iquote out hosts/c/sew.c hosts/c/samples.c hosts/c/simulator.c hosts/c/png.c \
  out/fillstitch_rt.c out/fillstitch_try.c out/libfillstitch.a -pthread -lm -o out/sew
out/sew badge pique out/badge.png
```
Use `awkward` in place of `badge` to see hairlines, small lettering, pinholes and slits. The other
cloths are `canvas`, `felt` and `fleece`. Put `--cut` first to leave out hidden stitching, or
`--cloth-color 1F3A78` to sew on cloth of the badge's navy, or both.

To ship the library, write `stet release` in place of `stet build`. That also checks the proofs and
runs the tests, which takes a few minutes.

## Call it from C
This program plans a red triangle with a hole, and prints the run. Lengths are in micrometers, and
positions are measured from the middle of the hoop, where the needle starts. out/fillstitch.h
describes each setting and gives its range.
```c
#include <stdio.h>
#include "fillstitch.h"

static const char *const ACTIONS[] = {
    [fillstitch_Action_stitch] = "stitch", [fillstitch_Action_jump] = "jump",
    [fillstitch_Action_trim] = "trim", [fillstitch_Action_change_color] = "color"};

int main(void) {
  fillstitch_Point outline[] = {{-9000, -9000}, {9000, -9000}, {0, 9000}};
  fillstitch_Point eye[] = {{-2000, -5000}, {2000, -5000}, {0, -1000}};
  fillstitch_PointList holes[] = {{.data = eye, .size = 3}};
  fillstitch_Shape shape = {.color = 0xC42B35, .outline = {.data = outline, .size = 3},
                            .holes = {.data = holes, .size = 1},
                            .angle = 30, .spacing = 360, .stitch_length = 3500};
  fillstitch_Fabric fabric = fillstitch_fabric_for(fillstitch_Cloth_felt);
  fillstitch_Machine machine = {.hoop_width = 100000, .hoop_height = 100000,
                                .max_stitch = 7000, .thread_width = 400};

  fillstitch_Heap heap = {0};
  fillstitch_CommandListOrProblem run;
  fillstitch_ShapeSlice shapes = {&shape, 1};
  bool is_planned = fillstitch_try_plan(&heap, shapes, &fabric, &machine, &run) == fillstitch_RETURNED
                    && run.kind == fillstitch_CommandListOrProblem_ok;
  for (size_t i = 0; is_planned && i < run.ok.size; i++) {
    fillstitch_Command command = run.ok.data[i];
    printf("%s %ld %ld\n", ACTIONS[command.action.kind], (long)command.at.x, (long)command.at.y);
  }
  fillstitch_free_heap(&heap);  // This frees the run too.
  return !is_planned;
}
```
Build the library as above, and save the program as out/example.c. Then compile it and run it.
```sh
cc -O2 -iquote out out/example.c \
  out/fillstitch_rt.c out/fillstitch_try.c out/libfillstitch.a -pthread -lm -o out/example
out/example
```
Each line has a command, and where the needle is afterward. The run begins like this.
```text
color 0 0
jump 2317 -4014
jump 4635 -8028
stitch 4635 -8028
```
Where shapes overlap, the one that was given later is on top. A design is refused, with a shape's
index, if an outline leaves the hoop or has no area to sew. A setting that's out of range stops the
call, and `fillstitch_stopped()` says why. hosts/c/sew.c shows how to handle each of those, and
NOTES.md has the finer rules.

**Where two dense shapes meet, overlap them by a thread's width, or give them different directions.**
Cloth can show in an exact seam that runs along the rows of both.

## Leave out hidden stitching
Leaving out what later shapes hide is called *cutting*. To ask for it, call `plan_cut` in place of
`plan`, with two more lengths. **Start from an overlap of 1 mm and a least width of 6 mm.**
```c
fillstitch_Cutting cutting = {.overlap = 1000, .least_width = 6000};
fillstitch_try_plan_cut(&heap, shapes, &fabric, &machine, &cutting, &run);
```
- The **overlap**, from 0 to 5 mm, is how far a lower shape runs on under each edge of a later one,
  so that no seam gapes when the cloth pulls.
- The **least width**, from 0 to 100 mm, is how wide a part of the later shape has to be to hide
  anything. Small letters, thin strokes and narrow tips sit on whole stitching.
- Set a shape's `is_sewn_whole` to mark it "sew whole". Nothing is then left out of it, but it still
  hides the shapes beneath it.

An open fill hides nothing, and a shape that's wholly hidden isn't sewn. If nothing is hidden, the
run is the same as without cutting.

**Cutting under small shapes can add stitches,** since each cut gives its rows two more ends, and
the needle has to travel round it. Three stacked discs and a square go from 40.7 m of thread to
19.7 m, with 42% fewer stitches. But 900 squares of 10 mm on one large one save a tenth of the
thread, and take 8% more stitches. Raise the least width to leave such shapes uncut.

## Let the cloth stand in for its own color
Name the cloth's color in the fabric, as you give a shape's, and call `plan` or `plan_cut`. Any value
will do, including 0. A fabric from `fabric_for` names none, and nor does one whose initializer leaves
the field out.
```c
fabric.color = (fillstitch_U32OrNone){.is_some = true, .value = 0x1F3A78};
```
A shape of that color is then *left to the cloth*, and the run is exactly the one for the other shapes
alone. If there are no others, the run is empty, and that isn't an error. On navy felt, the sample
badge goes from 24.0 m of thread to 9.2 m.

**A shape of the cloth's color is still sewn, all of it, in any of these cases.**
- It's marked "sew whole". That's how to ask for stitching in the cloth's own tone.
- It overlaps an earlier shape that's sewn, as navy lettering does on a white disc. To let the cloth
  show there, give the disc holes that the letters fill exactly. Meeting at an edge isn't overlap.
- The thread of earlier shapes beside it would close over a fine line or a long tip of it. On felt,
  that can happen to a line of less than about 1 mm between two of them.
- That thread would close right across one of its strokes, however short, with cloth showing on both
  sides, or would break a loop. Specks at a tip don't count. **A speck is a patch of clear cloth of
  less than half the thread's width squared,** which is 0.08 square millimeters for 0.4 mm thread. It
  has to be within a tip's length of a larger patch, which is 2.4 mm on felt.

**Mark small lettering "sew whole".** Each letter is judged alone, so some would be sewn and others
left. Those that are left come out thinner, and can lose their serifs.

## What's proved and what's only tested
Nothing here has been sewn on a real machine, so try the fabric settings on a scrap first. The proofs
and the tests all take thread to be a line of even width, on cloth that doesn't move.

### Proved
These hold for every design, cut or not, if the call returns.
- No stitch or jump is longer than the machine's limit.
- The thread is trimmed before each jump and color change, and at the end.
- The needle never leaves the hoop.
- Both ends of every row get a stitch in their shape's color, unless they're the same point, or the
  shape is left to the cloth. In a cut design, that goes for the rows that remain.
- Cutting takes nothing from a shape that's marked "sew whole", or that has no dense fill after it.
- A shape is only left to the cloth if it has the color that was named, and isn't marked "sew whole".
  If all the shapes are like that, the run is empty.
- A design is refused as outside the hoop exactly when a corner of an outline is. Otherwise it's
  refused exactly when a shape has no rows. The index is that of the first such shape. That a shape
  with some area has rows is only tested.

### Proved in part
The library *scans* a shape along evenly spaced *lines* to find what's inside it. Each stretch of a
line that gets thread is a row, and connected rows make a *piece*. The proofs below are about single
steps of planning, and not about the finished run. They trust the scan, and they leave out the
rounding of slanted rows.

**Travel is hidden.**
- It's proved that a route for travel or underlay runs along rows. It crosses between two only where
  they touch, and half a thread's width inside both, to within a micrometer.
- It's proved that in a fill, a route keeps to rows that are marked as still to be sewn, and that the
  last pass over each part of a row is fill. A route between two shapes is under a later piece.
- The short step on and off that piece is only tested. So are the locks, where a turn lies between
  its two rows, and that each route is found from the right marks.
- It's only tested that an open fill's rows are sewn twice only near its edges, and that no other
  travel is sewn.

**Holes stay open.**
- It's proved that before a row is lengthened for pull, it lies only where some of the shape is
  within one spacing to its side.
- It's proved that pull leaves at least half of each gap along a line. It also leaves at least two
  threads' width, or all of a narrower gap.
- It's only tested that a thin hole is enlarged, that a turn keeps out of holes, and that any cloth
  shows between the threads.

**Tips are filled.**
- It's proved that before cutting, every part of a shape between two lines, however thin, gets a row
  on one of them. Places where either line is out of the hoop are only tested.
- A shape that has a thin hole may then lose parts of rows. It's proved that each lost place still has
  a row within a thread's width along the lines, and a spacing or a thread's width across them.
- It's only tested which holes count as thin, that rows are only lost beside them, and that a hole's
  wall stays in one piece.

**Underlay is inset.**
- It's proved that its route is planned to cross from row to row at least the inset inside the shape,
  measured along the rows.
- It's only tested that any is laid, and that a stroke has it all along. So is the inset at its ends
  and where it runs along a row, and that of the stitches themselves, which may cut the route's corners.

**Cutting changes nothing that shows.**
- It's proved that what remains of a cut row lies within it, and keeps its color, direction, spacing,
  stitch length and texture. Every part that was judged to be needed stays.
- Judging what's needed is only tested, and so is dropping a shape as wholly hidden. So it's only
  tested that no cloth is bared, no color changes, and enough is left out.

**The cloth stands in only where it shows.**
- It's proved that a shape is sewn if it's found to overlap an earlier one that's sewn, and that
  leaving shapes to the cloth doesn't reorder the others.
- Finding overlaps is only tested, and so is sewing a shape that earlier thread would close over or
  break.
- It's only tested that the rest of that color are left, and that the run is exactly the one for the
  other shapes.

**The later shape is on top.**
- It's proved that grouping pieces by color lists each once, and never swaps two whose bounding boxes
  meet. A box takes in the thread's width at each end of each row.
- It's only tested that the pieces start in their shapes' order, and are sewn in the grouped one.

### Only tested
The scan is only tested, and so is that a call finishes without a panic. The same goes for the
stitching between a row's two ends, and for what each shape's direction, spacing, stitch length and
texture, and the fabric's pull and underlay, look like on the cloth.

The tests try all the rules on random designs, against a plain model of the cloth. One check judges
what shows by where each thread lies, without the planner's labels. Another compares the color on top
with and without cutting. That one is also run on thousands of fixed designs, in which a lower shape
draws back in small steps from a later one's hole or edge. The C tests look at the simulated machine's
pixels.

### Checked on every call
Each setting has to be in its range. The hoop's proof also relies on the size of the stitch
direction's sine and cosine, which is checked too, and is tested for all 180 directions.

## How long it takes
| Design | Rough time |
|-|-|
| The sample badge | 4 ms |
| A 40 cm design with 2,500 holes | 2 s |
| 40,000 small shapes | 4 s |
| Three stacked discs and a square, cut | Under 0.1 s |
| 900 squares of 10 mm on a large one, cut | 3 s |
| 22,500 such squares in a 2 m hoop, cut | 100 s, and 3 GB of memory |
| A checkerboard of 22,500 squares of 2 mm | 2 s, or 6 s on cloth of one of its colors |
| A checkerboard that fills a 2 m hoop | 8 s, or 30 s on cloth of one of its colors |

With tens of thousands of shapes, the time grows as the square of their number. The time and memory
for cutting grow with the length of the edges that are cut. Deciding what to leave to the cloth takes
longer the more edge those shapes share with earlier ones.

## Work on it
fillstitch.stet has the calls that C can make. In the code, a piece is called a *patch*.

| In src/ | Its job |
|-|-|
| design, machine | Define what the caller gives and gets, and what a safe run is |
| spans, geometry, frame | Do plain geometry, and turn a shape to its stitch direction |
| scan, lines | Cut a shape into lines, and put back the tips and holes that fall between them |
| layout | Make rows of those lines, and widen them for the pull |
| turns, survey | Choose each turn, and keep those of an open fill out of holes and gaps |
| patch, pieces | Find the lanes where a thread can cross and be covered, and group connected rows |
| doubling, interior | Decide where an open fill may be sewn twice, by finding what's far from every edge |
| mask, regions | Hold an area as thin slices, and find how it hangs together |
| coverage | Make masks of what a shape's rows and turns cover |
| sparing, contact, crowding | Decide which shapes are left to the cloth, by their overlaps and their neighbors' thread |
| hiding, clearance | Find the places that later shapes hide |
| remains | Cut a shape's rows down to what's still needed |
| layers | Gather the colors |
| underlay, spines, strips, fill | Sew a connected piece, in an order that never cuts the needle off |
| travel, bridge | Find covered routes within a piece, and from one piece to the next |
| needle | Make the commands, within the machine's limits |
| lemmas/ | Hold the terms and lemmas that only proofs use |

`stet prove` checks the proofs, and `stet test --scripts` runs all the tests. A module's own tests are
beside it, and the others are in these places.

| Where | What's there |
|-|-|
| tests/ | Tests of whole runs, in a file for each subject |
| tests/cutting/, tests/cloth_color/ | Those of cutting, and of the cloth's color |
| tests/models/ | The models that judge a run, which share no geometry with the planner |
| tests/helpers/, src/drawing.tests | Shared settings, outlines and random designs |
| hosts/c/tests.c | Quick checks from C, which test/hosts.sh runs with the sample caller and the example above |
| hosts/c/large_tests.c | Large, timed designs, which test/large.sh runs |
