# fillstitch
A library that turns outlined shapes into a run of embroidery stitches, for a machine's C program to
call. It splits each shape into strips, lays underlay, widens the rows for fabric pull, and hides
the needle's travel under stitching that comes later. Where there's no cover, it trims and jumps.
If it's asked to, it also leaves out the stitching that later shapes hide, and the shapes that
have the cloth's own color.

## Try it
This builds the library and a small caller, whose simulated machine sews a club badge into a PNG.
Use `awkward` in place of `badge` for hairlines, small lettering, pinholes and slits. Put
`--cut` first to leave out hidden stitching, or `--cloth-color 1F3A78` to sew on cloth of the
badge's navy, or both. It prints its counts, and the length of thread.
```sh
stet release fillstitch.stet --lib c -o out
cc -O2 -iquote out hosts/c/sew.c hosts/c/samples.c hosts/c/simulator.c hosts/c/png.c \
  out/fillstitch_rt.c out/fillstitch_try.c out/libfillstitch.a -pthread -lm -o out/sew
out/sew badge pique out/badge.png
```

## Call it
Lengths are in micrometers, and positions are from the middle of the hoop, where the needle starts.
out/fillstitch.h describes each setting and gives its range.
```c
#include <stdio.h>
#include "fillstitch.h"

int main(void) {
  fillstitch_Point outline[] = {{-9000, -9000}, {9000, -9000}, {0, 9000}};
  fillstitch_Point eye[] = {{-2000, -5000}, {2000, -5000}, {0, -1000}};
  fillstitch_PointList holes[] = {{.data = eye, .size = 3}};
  fillstitch_Shape shape = {.color = 0xC42B35, .outline = {.data = outline, .size = 3},
                            .holes = {.data = holes, .size = 1},
                            .angle = 30, .spacing = 360, .stitch_length = 3500};
  fillstitch_Fabric fabric = fillstitch_fabric_for(fillstitch_Cloth_felt);
  fillstitch_Machine machine = {.hoop_width = 100000, .hoop_height = 100000,
                                .max_stitch = 7000, .thread_width = 400};

  fillstitch_Heap heap = {0};
  fillstitch_CommandListOrProblem run;
  fillstitch_ShapeSlice shapes = {&shape, 1};
  bool is_planned = fillstitch_try_plan(&heap, shapes, &fabric, &machine, &run) == fillstitch_RETURNED
                    && run.kind == fillstitch_CommandListOrProblem_ok;
  for (size_t i = 0; is_planned && i < run.ok.size; i++) {
    // The kind is a stitch, a jump, a trim or a change of color.
    fillstitch_Command command = run.ok.data[i];
    printf("%d %ld %ld\n", command.action.kind, (long)command.at.x, (long)command.at.y);
  }
  fillstitch_free_heap(&heap);
  return !is_planned;
}
```
A design is refused, with the shape's index, if an outline leaves the hoop or has no area to sew. A
setting that's out of range stops the call, and `fillstitch_stopped()` says why. hosts/c/sew.c
handles each of those.

**Where two dense shapes meet, overlap them by a thread's width, or give them different directions.**
Cloth can show in an exact seam that runs along the rows of both.

The sample badge is planned in about 4 ms, and a 40 cm design with 2,500 holes in about 2 s. With
tens of thousands of shapes, the time grows as the square of their number: 40,000 take about 4 s.

## Leave out hidden stitching
Call `plan_cut` in place of `plan`, with two lengths. **Start from an overlap of 1 mm and a least
width of 6 mm.**
```c
fillstitch_Cutting cutting = {.overlap = 1000, .least_width = 6000};
fillstitch_try_plan_cut(&heap, shapes, &fabric, &machine, &cutting, &run);
```
- The **overlap**, from 0 to 5 mm, is how far a lower shape runs on under each edge of a later one,
  so that no seam gapes when the cloth pulls.
- The **least width**, from 0 to 100 mm, is how wide a part of the later shape has to be to hide
  anything. Small letters, thin strokes and narrow tips sit on whole stitching.
- Set a shape's `is_sewn_whole` to leave nothing out of it. It still hides those beneath it.

An open fill hides nothing, and a shape that's wholly hidden isn't sewn. NOTES.md has all the rules.

**Cutting under small shapes can add stitches,** since each cut gives its rows two more ends, and
the needle has to travel round it. Three stacked discs and a square go from 40.7 m of thread to
19.7 m, with 42% fewer stitches. But 900 squares of 10 mm on one large one save a tenth of the
thread, and take 8% more stitches. Raise the least width to leave such shapes uncut.

The discs are planned and cut in under 0.1 s, and the 900 squares in about 3 s. Time and memory grow
with the length of the edges that are cut: 22,500 such squares in a 2 m hoop take 100 s and 3 GB.

## Let the cloth stand in for its own color
Name the cloth's color in the fabric, as you give a shape's, and call `plan` or `plan_cut`. Any value
will do, including 0. A fabric from `fabric_for` names none, and nor does one whose initializer leaves
the field out.
```c
fabric.color = (fillstitch_U32OrNone){.is_some = true, .value = 0x1F3A78};
```
A shape of that color is then left to the cloth, and the run is the one for the other shapes alone.
It's empty if there are no others. On navy felt, the sample badge goes from 24.0 m of thread to 9.2 m.

**A shape of the cloth's color is still sewn, all of it, if:**
- Its `is_sewn_whole` is set. That's how to ask for stitching in the cloth's own tone.
- It overlaps an earlier shape that's sewn, as navy lettering does on a white disc. To let the cloth
  show there, give the disc holes that the letters fill exactly. Meeting at an edge isn't overlap.
- The thread of earlier shapes beside it would close over a fine line or a long tip of it. On felt,
  that can happen to a line of less than about 1 mm between two of them.
- That thread would close right across one of its strokes, however short, with cloth showing on both
  sides, or would break a loop. Specks at a tip don't count. **A speck is a patch of clear cloth of
  less than half the thread's width squared,** which is 0.08 square millimeters for 0.4 mm thread. It
  has to be within a tip's length of a larger patch, which is 2.4 mm on felt.

**Mark small lettering "sew whole".** Each letter is judged alone, so some would be sewn and others
left. Those that are left come out thinner, and can lose their serifs.

Refusals are still judged on all the shapes. NOTES.md has the exact rules.

Deciding takes longer the more edge such shapes share with earlier ones. A checkerboard of 22,500
squares of 2 mm is planned in about 6 s in place of 2 s, and one that fills a 2 m hoop in 30 s in
place of 8 s.

## How it works
| In src/ | Its job |
|-|-|
| scan, lines | Cut a shape into rows, and put back the tips and holes that fall between them |
| patch, pieces | Widen the rows, find the lanes where a thread can cross and be covered, and group connected rows |
| survey | Say whether a turn in an open fill would cross a hole or a gap |
| interior | Find the parts of rows that are far from every edge |
| sparing, regions | Decide which shapes are left to the cloth, and find the strokes that thread would break |
| hiding, mask, clearance | Find the places that later shapes hide, and those that their thread really covers |
| remains | Cut a shape's rows down to what's still needed |
| layers | Gather the colors |
| underlay, spines, strips, fill | Sew a connected piece, in an order that never cuts the needle off |
| travel, bridge | Find covered routes within a piece, and from one piece to the next |
| needle, machine | Make the commands, within the machine's limits |
| lemmas/ | Hold the terms and lemmas that only proofs use |

## What's proved
A shape is scanned along evenly spaced *lines*, and each stretch of a line that gets thread is a
*row*. Connected rows make a *piece*.

For every design, cut or not, if the call returns:
- No stitch or jump is longer than the machine's limit.
- The thread is trimmed before each jump and color change, and at the end.
- The needle never leaves the hoop.
- Both ends of every row get a stitch in their shape's color, unless they're the same point, or the
  shape is left to the cloth. In a cut design, that goes for the rows that remain.
- Cutting takes nothing from a shape that's marked "sew whole", or that has no dense fill after it.
- A shape is only left to the cloth if it has the color that was named, and isn't marked "sew whole".
  If all the shapes are like that, the run is empty.
- A design is refused as outside the hoop exactly when a corner of an outline is. Otherwise it's
  refused exactly when a shape has no rows. The index is that of the first such shape. That a shape
  with some area has rows is only tested.

The rules below are only proved in part. Their proofs are about single steps of planning, and not
about the finished run. They trust the scan to say what's inside a shape, and they leave out the
rounding of slanted rows.

| Rule | Proved | Only tested |
|-|-|-|
| Travel is hidden | A route for travel or underlay runs along rows. It crosses between two only where they touch, and half a thread's width inside both, to within a micrometer. In a fill, it keeps to rows that are marked as still to be sewn, and the last pass over each part of a row is fill. A route between two shapes is under a piece that comes later. | The short step on and off that piece, the locks, where a turn lies between its two rows, that each route is found from the right marks, that an open fill is only doubled near its edges, and that no other travel is sewn |
| Holes stay open | Before it's lengthened for pull, a row lies only where some of the shape is within one spacing to its side. Pull leaves at least half of each gap along a line, and at least two threads' width, or all of a narrower gap. | Enlarging a thin hole, that a turn keeps out of holes, and that any cloth shows between the threads |
| Tips are filled | Before cutting, every part of a shape between two lines, however thin, gets a row on one of them. A shape that has a thin hole may then lose parts of rows. Each lost place still has a row within a thread's width along the lines, and a spacing or a thread's width across them. | Which holes count as thin, that rows are only lost beside them, that a hole's wall stays in one piece, and places where either line is out of the hoop |
| Underlay is inset | Its route is planned to cross from row to row at least the inset inside the shape, measured along the rows. | That any is laid, that a stroke has it all along, the inset at its ends and where it runs along a row, and the inset of the stitches themselves, which may cut the route's corners |
| Cutting changes nothing that shows | When a row is cut, what remains lies within it, and keeps its color, direction, spacing, stitch length and texture. Every part that was judged to be needed stays. | Judging what's needed, and dropping a shape as wholly hidden. So it's only tested that no cloth is bared, no color changes, and enough is left out |
| The cloth stands in only where it shows | A shape is sewn if it's found to overlap an earlier one that's sewn. Leaving shapes to the cloth doesn't reorder the others. | Finding overlaps, that a shape is sewn if earlier thread would close over it or break a stroke, that the rest of that color are left, and that the run is exactly the one for the other shapes |
| The later shape is on top | Grouping pieces by color lists each once, and never swaps two whose bounding boxes meet. A box takes in the thread's width at each end of each row. | That the pieces start in their shapes' order, and are sewn in the grouped one |

## What's only tested
Everything in the last column above, the scan, and that a call finishes without a panic. So is the
stitching between a row's two ends, and what each shape's direction, spacing, stitch length and
texture, and the fabric's pull and underlay, look like on the cloth. REVIEWS.md has the cases in which
a review found these parts to go wrong. Each has been fixed, or is in NOTES.md as a limit.

tests/ tries all the rules on random designs, against a plain model of the cloth. One check judges
what shows by where each thread lies, without the planner's labels. Another compares the color on top
with and without cutting. hosts/c/tests.c looks at the simulated machine's pixels. They all take
thread to be a line of even width on cloth that doesn't move.
Nothing here has been sewn on a real machine, so try the fabric settings on a scrap first.

## What's checked on every call
Each setting has to be in its range. The hoop's proof also relies on the size of the stitch
direction's sine and cosine, which is checked too, and is tested for all 180 directions.
