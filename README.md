# fillstitch
A library that turns outlined shapes into a run of embroidery stitches, for a machine's C program to
call. It splits each shape into strips, lays underlay, widens the rows for fabric pull, and hides
the needle's travel under stitching that comes later. Where there's no cover, it trims and jumps.

## Try it
This builds the library and a small caller, whose simulated machine sews a club badge into a PNG.
Use `awkward` in place of `badge` for hairlines, small lettering, pinholes and slits.
```sh
stet release fillstitch.stet --lib c -o out
cc -O2 -iquote out hosts/c/sew.c hosts/c/samples.c hosts/c/simulator.c hosts/c/png.c \
  out/fillstitch_rt.c out/fillstitch_try.c out/libfillstitch.a -pthread -lm -o out/sew
out/sew badge pique out/badge.png
```

## Call it
Lengths are in micrometers, and positions are from the middle of the hoop, where the needle starts.
out/fillstitch.h describes each setting and gives its range.
```c
#include <stdio.h>
#include "fillstitch.h"

int main(void) {
  fillstitch_Point outline[] = {{-9000, -9000}, {9000, -9000}, {0, 9000}};
  fillstitch_Point eye[] = {{-2000, -5000}, {2000, -5000}, {0, -1000}};
  fillstitch_PointList holes[] = {{.data = eye, .size = 3}};
  fillstitch_Shape shape = {.color = 0xC42B35, .outline = {.data = outline, .size = 3},
                            .holes = {.data = holes, .size = 1},
                            .angle = 30, .spacing = 360, .stitch_length = 3500};
  fillstitch_Fabric fabric = fillstitch_fabric_for(fillstitch_Cloth_felt);
  fillstitch_Machine machine = {.hoop_width = 100000, .hoop_height = 100000,
                                .max_stitch = 7000, .thread_width = 400};

  fillstitch_Heap heap = {0};
  fillstitch_CommandListOrProblem run;
  fillstitch_ShapeSlice shapes = {&shape, 1};
  bool is_planned = fillstitch_try_plan(&heap, shapes, &fabric, &machine, &run) == fillstitch_RETURNED
                    && run.kind == fillstitch_CommandListOrProblem_ok;
  for (size_t i = 0; is_planned && i < run.ok.size; i++) {
    // The kind is a stitch, a jump, a trim or a change of color.
    fillstitch_Command command = run.ok.data[i];
    printf("%d %ld %ld\n", command.action.kind, (long)command.at.x, (long)command.at.y);
  }
  fillstitch_free_heap(&heap);
  return !is_planned;
}
```
A design is refused, with the shape's index, if an outline leaves the hoop or has no area to sew. A
setting that's out of range stops the call, and `fillstitch_stopped()` says why. hosts/c/sew.c
handles each of those.

The sample badge is planned in about 4 ms, and a 40 cm design with 2,500 holes in under 2 s.

## How it works
| In src/ | Its job |
|-|-|
| scan, lines | Cut a shape into rows, and put back the tips and holes that fall between them |
| patch | Widen the rows, and find the lanes where a thread can cross between two and be covered |
| layers | Gather the colors |
| underlay, strips, fill | Sew a connected piece, in an order that never cuts the needle off |
| travel, bridge | Find covered routes within a piece, and from one piece to the next |
| needle, machine | Make the commands, within the machine's limits |

## What's proved
For every run that's returned:
- No stitch or jump is longer than the machine's limit.
- The thread is trimmed before each jump and color change, and at the end.
- The needle never leaves the hoop. That's checked on every call: a point outside it would stop the
  call, and it's only tested that none does.

A design is refused as outside the hoop exactly when a corner of an outline is.

Three parts of the planner are proved too, but the code that feeds and uses them is only tested:
- Gathering colors lists each piece once, and never swaps two whose bounding boxes meet.
- A row's share of the gap beside it leaves at least half of that gap open.
- A lane lies between two rows that touch, and at least half a thread's width inside both.

## What's only tested
That travel and underlay are hidden, holes stay open, tips are filled, the later shape is on top,
and planning finishes. tests/ tries those on random designs against a plain model of the cloth, and
hosts/c/tests.c looks at the simulated machine's pixels. Both take thread to be a line of even width
on cloth that doesn't move. Nothing here has been sewn on a real machine, so try the fabric settings
on a scrap first.
