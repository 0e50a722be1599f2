// Plans large designs on cloth of one of their colors, in which each shape only meets its neighbors.
#include <math.h>
#include <stdio.h>
#include <stdlib.h>
#include <time.h>

#include "samples.h"

enum { NAVY = 1, GOLD = 2 };

// Frees the design, and returns the time that it took to plan. All of navy has to be left to the cloth.
static double seconds_for(Design design, const char *name) {
  fillstitch_Machine machine = {.hoop_width = 400000, .hoop_height = 400000, .max_stitch = 7000, .thread_width = 400};
  fillstitch_Fabric fabric = fillstitch_fabric_for(fillstitch_Cloth_felt);
  fabric.color = (fillstitch_U32OrNone){.is_some = true, .value = NAVY};
  clock_t start = clock();
  fillstitch_CommandListOrProblem run =
      fillstitch_plan((fillstitch_ShapeSlice){design.shapes, design.count}, &fabric, &machine);
  double seconds = (double)(clock() - start) / CLOCKS_PER_SEC;

  bool is_gold_alone = run.kind == fillstitch_CommandListOrProblem_ok && run.ok.size > 0;
  for (size_t i = 0; is_gold_alone && i < run.ok.size; i++) {
    fillstitch_Action action = run.ok.data[i].action;
    is_gold_alone = action.kind != fillstitch_Action_change_color || action.change_color == GOLD;
  }
  printf("%s: %.1f s\n", name, seconds);
  if (!is_gold_alone || seconds > 40) {
    fprintf(stderr, "%s: %s\n", name, is_gold_alone ? "it took too long" : "the run isn't all gold");
    exit(1);
  }

  fillstitch_drop_CommandList(&run.ok);
  design_free(&design);
  return seconds;
}

static void dot(Design *design, int i) { pen_oval(design, i % 50 * 7.5 - 184, i / 50 * 7.5 - 184, 1.5, 1.2); }

// A gold field with 2,500 holes, and a navy dot in each.
static Design inlay(void) {
  Design design = {.scale = 1};
  pen_begin_shape(&design, GOLD, 17);
  for (int i = 0; i < 4; i++) pen_point(&design, i % 3 ? 200 : -200, i / 2 ? 200 : -200);
  for (int i = 0; i < 2500; i++) {
    pen_begin_hole(&design);
    dot(&design, i);
  }
  for (int i = 0; i < 2500; i++) {
    pen_begin_shape(&design, NAVY, 7 * i);
    dot(&design, i);
  }
  return design;
}

static Design checkerboard(void) {
  enum { SIDE = 150 };
  Design design = {0};
  for (int i = 0; i < SIDE * SIDE; i++) {
    pen_place(&design, i % SIDE * 2 - SIDE, i / SIDE * 2 - SIDE, 2, 0);
    pen_begin_shape(&design, (i % SIDE + i / SIDE) % 2 ? GOLD : NAVY, 7 * i);
    for (int corner = 0; corner < 4; corner++) pen_point(&design, corner % 3 != 0, corner / 2);
  }
  return design;
}

// Each ring's bounds hold all of those before it.
static Design target(int rings) {
  Design design = {.scale = 1};
  for (int i = 1; i <= rings; i++) {
    pen_begin_shape(&design, i % 2 ? GOLD : NAVY, 31 * i);
    pen_oval(&design, 0, 0, 2 * i + 2, 2 * i + 2);
    pen_begin_hole(&design);
    pen_oval(&design, 0, 0, 2 * i, 2 * i);
  }
  return design;
}

int main(void) {
  seconds_for(inlay(), "2,500 inlaid dots");
  seconds_for(checkerboard(), "22,500 squares");

  // Four times the rings have sixteen times the edge. Comparing each pair's thread would take 64 times as long.
  double few = seconds_for(target(24), "24 rings");
  return seconds_for(target(96), "96 rings") < 40 * few ? 0 : 1;
}
