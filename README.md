# fillstitch
A library that turns outlined shapes into a run of embroidery stitches, for a machine's C program to
call. It splits each shape into strips, lays underlay, widens the rows for fabric pull, and hides
the needle's travel under stitching that comes later. Where there's no cover, it trims and jumps.
If it's asked to, it also leaves out the stitching that later shapes hide, and the shapes that
have the cloth's own color.

## Try it
This builds the library and a small caller, whose simulated machine sews a club badge into a PNG.
Use `awkward` in place of `badge` for hairlines, small lettering, pinholes and slits. Put
`--cut` first to leave out hidden stitching, or `--cloth-color 1F3A78` to sew on cloth of the
badge's navy, or both. It prints its counts, and the length of thread.
```sh
stet release fillstitch.stet --lib c -o out
cc -O2 -iquote out hosts/c/sew.c hosts/c/samples.c hosts/c/simulator.c hosts/c/png.c \
  out/fillstitch_rt.c out/fillstitch_try.c out/libfillstitch.a -pthread -lm -o out/sew
out/sew badge pique out/badge.png
```

## Call it
Lengths are in micrometers, and positions are from the middle of the hoop, where the needle starts.
out/fillstitch.h describes each setting and gives its range.
```c
#include <stdio.h>
#include "fillstitch.h"

int main(void) {
  fillstitch_Point outline[] = {{-9000, -9000}, {9000, -9000}, {0, 9000}};
  fillstitch_Point eye[] = {{-2000, -5000}, {2000, -5000}, {0, -1000}};
  fillstitch_PointList holes[] = {{.data = eye, .size = 3}};
  fillstitch_Shape shape = {.color = 0xC42B35, .outline = {.data = outline, .size = 3},
                            .holes = {.data = holes, .size = 1},
                            .angle = 30, .spacing = 360, .stitch_length = 3500};
  fillstitch_Fabric fabric = fillstitch_fabric_for(fillstitch_Cloth_felt);
  fillstitch_Machine machine = {.hoop_width = 100000, .hoop_height = 100000,
                                .max_stitch = 7000, .thread_width = 400};

  fillstitch_Heap heap = {0};
  fillstitch_CommandListOrProblem run;
  fillstitch_ShapeSlice shapes = {&shape, 1};
  bool is_planned = fillstitch_try_plan(&heap, shapes, &fabric, &machine, &run) == fillstitch_RETURNED
                    && run.kind == fillstitch_CommandListOrProblem_ok;
  for (size_t i = 0; is_planned && i < run.ok.size; i++) {
    // The kind is a stitch, a jump, a trim or a change of color.
    fillstitch_Command command = run.ok.data[i];
    printf("%d %ld %ld\n", command.action.kind, (long)command.at.x, (long)command.at.y);
  }
  fillstitch_free_heap(&heap);
  return !is_planned;
}
```
A design is refused, with the shape's index, if an outline leaves the hoop or has no area to sew. A
setting that's out of range stops the call, and `fillstitch_stopped()` says why. hosts/c/sew.c
handles each of those.

The sample badge is planned in about 4 ms, and a 40 cm design with 2,500 holes in about 2 s. With
tens of thousands of shapes, the time grows as the square of their number: 40,000 take about 4 s.

## Leave out hidden stitching
Call `plan_cut` in place of `plan`, with two lengths. **Start from an overlap of 1 mm and a least
width of 6 mm.**
```c
fillstitch_Cutting cutting = {.overlap = 1000, .least_width = 6000};
fillstitch_try_plan_cut(&heap, shapes, &fabric, &machine, &cutting, &run);
```
- The **overlap**, from 0 to 5 mm, is how far a lower shape runs on under each edge of a later one,
  so that no seam gapes when the cloth pulls.
- The **least width**, from 0 to 100 mm, is how wide a part of the later shape has to be to hide
  anything. Small letters, thin strokes and narrow tips sit on whole stitching.
- Set a shape's `is_sewn_whole` to leave nothing out of it. It still hides those beneath it.

An open fill hides nothing, and a shape that's wholly hidden isn't sewn. NOTES.md has all the rules.

**Cutting under small shapes can add stitches,** since each cut gives its rows two more ends, and
the needle has to travel round it. Three stacked discs and a square go from 40.7 m of thread to
19.7 m, with 42% fewer stitches. But 900 squares of 10 mm on one large one save a tenth of the
thread, and take 8% more stitches. Raise the least width to leave such shapes uncut.

The discs are planned and cut in under 0.1 s, and the 900 squares in about 3 s. Time and memory grow
with the length of the edges that are cut: 22,500 such squares in a 2 m hoop take 100 s and 3 GB.

## Let the cloth stand in for its own color
Name the cloth's color in the fabric, as you give a shape's, and call `plan` or `plan_cut`. Any value
will do, including 0. A fabric from `fabric_for` names none, and nor does one whose initializer leaves
the field out.
```c
fabric.color = (fillstitch_U32OrNone){.is_some = true, .value = 0x1F3A78};
```
A shape of that color is then left to the cloth, and the run is the one for the other shapes alone.
It's empty if there are no others. On navy felt, the sample badge goes from 24.0 m of thread to 9.2 m.

**A shape of the cloth's color is still sewn, all of it, if:**
- Its `is_sewn_whole` is set. That's how to ask for stitching in the cloth's own tone.
- It overlaps an earlier shape that's sewn, as navy lettering does on a white disc. To let the cloth
  show there, give the disc holes that the letters fill exactly. Meeting at an edge isn't overlap.
- The thread of earlier shapes beside it would close over a fine line or a long tip of it. On felt,
  that can happen to a line of less than about 1 mm between two of them.

Refusals are still judged on all the shapes. NOTES.md has the exact rules.

Deciding takes longer the more edge such shapes share with earlier ones. A checkerboard of 22,500
squares of 2 mm is planned in about 6 s in place of 2 s, and one that fills a 2 m hoop in 30 s in
place of 8 s.

## How it works
| In src/ | Its job |
|-|-|
| scan, lines | Cut a shape into rows, and put back the tips and holes that fall between them |
| patch, pieces | Widen the rows, find the lanes where a thread can cross and be covered, and group connected rows |
| survey | Say whether a turn in an open fill would cross a hole or a gap |
| sparing | Decide which shapes are left to the cloth |
| hiding, mask, clearance | Find the places that later shapes hide, and those that their thread really covers |
| remains | Cut a shape's rows down to what's still needed |
| layers | Gather the colors |
| underlay, strips, fill | Sew a connected piece, in an order that never cuts the needle off |
| travel, bridge | Find covered routes within a piece, and from one piece to the next |
| needle, machine | Make the commands, within the machine's limits |
| lemmas/ | Hold the terms and lemmas that only proofs use |

## What's proved
For every design, cut or not:
- No stitch or jump is longer than the machine's limit.
- The thread is trimmed before each jump and color change, and at the end.
- The needle never leaves the hoop. It's never asked to either, so the check that keeps it there
  can't stop a call.
- Each end of every row of every shape gets a stitch in that shape's color, unless the row is so
  short that its ends are the same point, or the shape is left to the cloth. In a cut design, that
  goes for the rows that remain. Those are all the rows of a shape that's marked "sew whole", or that
  has no dense fill after it and isn't of the cloth's color.
- A shape is only left to the cloth if it has the color that was named, and isn't marked "sew whole".
  If all the shapes are like that, the run is empty.
- A design is refused as outside the hoop exactly when a corner of an outline is. Otherwise it's
  refused exactly when a shape has no rows. The index is that of the first such shape. That a shape
  with some area has rows is only tested.

The other rules are proved in part. These proofs are about rows, before they're turned onto the
cloth and rounded, and they start from what the scan says is inside a shape.

| Rule | Proved | Where the proof stops |
|-|-|-|
| Travel is hidden | A route for travel or underlay runs along rows, and crosses between two only by a lane. A lane is between rows that touch, and at least half a thread's width inside both. A stitch that cuts a corner stays within a micrometer of the lanes. Within a fill, a route keeps off the rows that are marked as sewn, and the rest are all sewn later. The last pass over each part of a row is fill. A way between two shapes is under a piece that comes later. | The short step on and off that piece, the locks, where a turn lies between its two rows, and that each search is given the right marks and no travel bypasses it |
| Holes stay open | Before it's widened, a row lies only where the scan finds some of the shape within one spacing across. Widening leaves at least half of each gap along a line, and two threads' width of it, or all of a narrower one. | Enlarging a thin hole, that a turn keeps out of holes, and whether cloth is left bare between the threads |
| Tips are filled | Before any hidden stitching is left out, all that the scan finds between two lines, however thin, is given to a row of one of them, wherever both are in the hoop. Only thin holes cut any of that away. However many there are, thread stays within a thread's width of each cut along the rows, and a spacing or a thread's width across them. | Which holes count as thin, that a wall stays in one piece, and parts where a line is out of the hoop |
| Underlay is inset | Its route crosses from row to row at least the inset inside the shape's part of both. | The way between two crossings, and the inset at a line's ends |
| Cutting changes nothing that shows | What remains of a row lies within it, and has its shape's color, direction, spacing, stitch length and texture. All of a row that's found to be needed stays. | Finding what's hidden and what's needed, and so that no cloth is bared, no color changes, and enough is left out |
| The cloth stands in only where it shows | A shape that's left to the cloth isn't found to overlap any earlier one that's sewn. The others keep their order. | Finding overlaps and thread that would close over a shape, that every other shape of that color is left, and that the run is exactly the one for the rest |
| The later shape is on top | Gathering colors lists each piece once, and never swaps two whose bounding boxes meet. A box holds the thread's width at each end of each row. | That the pieces are sewn in that order |

## What's only tested
Everything in the last column above, the scan, and that a call finishes without a panic. So is what
each shape's direction, spacing, stitch length and texture, and the fabric's pull and underlay, look
like on the cloth.

tests/ tries all the rules on random designs, against a plain model of the cloth. One check judges
what shows by where each thread lies, without the planner's labels. Another compares the color on top
with and without cutting. hosts/c/tests.c looks at the simulated machine's pixels. They all take
thread to be a line of even width on cloth that doesn't move.
Nothing here has been sewn on a real machine, so try the fabric settings on a scrap first.

## What's checked on every call
Each setting has to be in its range. The hoop's proof also relies on the size of the stitch
direction's sine and cosine, which is checked too, and is tested for all 180 directions.
