// Plans large designs, and checks how long they take. It runs the group of tests that its argument names.
#include <math.h>
#include <stdio.h>
#include <string.h>
#include <time.h>

#include "testing.h"

enum { NAVY = 1, GOLD = 2 };

static const fillstitch_Machine LARGE_MACHINE = {
    .hoop_width = 400000, .hoop_height = 400000, .max_stitch = 7000, .thread_width = 400};

static fillstitch_Fabric felt(void) { return fillstitch_fabric_for(fillstitch_Cloth_felt); }

// Draws a square round this middle.
static void pen_square(Design *design, double x, double y, double side) {
  for (int i = 0; i < 4; i++) pen_point(design, x + (i % 3 ? side : -side) / 2, y + (i / 2 ? side : -side) / 2);
}

// A picture of 150 by 150 squares that touch, which are numbered row by row.
enum { TILES_ACROSS = 150, TILES = TILES_ACROSS * TILES_ACROSS };

static void pen_tile(Design *design, int tile) {
  pen_square(design, tile % TILES_ACROSS * 2 + 1 - TILES_ACROSS, tile / TILES_ACROSS * 2 + 1 - TILES_ACROSS, 2);
}

typedef struct {
  fillstitch_CommandList run;
  double seconds;  // Of processor time.
} Timed;

// The design mustn't be refused.
static Timed timed_plan(Design design, fillstitch_Fabric fabric, fillstitch_Machine machine,
                        const fillstitch_Cutting *cutting) {
  clock_t start = clock();
  fillstitch_CommandListOrProblem run = plan(design, fabric, machine, cutting);
  double seconds = (double)(clock() - start) / CLOCKS_PER_SEC;
  EXPECT(run.kind == fillstitch_CommandListOrProblem_ok);
  printf("%zu shapes: %.1f s\n", design.count, seconds);
  return (Timed){run.ok, seconds};
}

// A jacket back: a field with 2,500 holes, a ragged outline of 20,000 corners, and 2,500 small shapes.
static void test_jacket_back(void) {
  Design design = {.scale = 1}, *d = &design;
  pen_begin_shape(d, 0x204080, 17);
  for (int i = 0; i < 20000; i++) {
    double angle = 2 * M_PI * i / 20000, radius = 195 + 4 * sin(300 * angle) + 0.05 * (i % 3);
    pen_point(d, radius * cos(angle), radius * sin(angle));
  }
  for (int i = 0; i < 2500; i++) {
    pen_begin_hole(d);
    pen_oval(d, i % 50 * 5.2 - 128, i / 50 * 5.2 - 128, 1.5, 0.2 + i % 7 * 0.2);
  }
  for (int i = 0; i < 2500; i++) {
    pen_begin_shape(d, i % 3 ? 0xFFFFFF : 0xC02030, 7 * i);
    pen_oval(d, i % 50 * 5.2 - 125.4, i / 50 * 5.2 - 125.4, 1.6, 1.2);
  }

  Simulator simulator = sew(design, fillstitch_fabric_for(fillstitch_Cloth_pique), LARGE_MACHINE, NULL);
  EXPECT(simulator.color_changes == 3);
  simulator_free(&simulator);
  design_free(&design);
}

// The tiles are given `stride` apart, and their colors are random.
static double seconds_for_mosaic(int colors, int stride) {
  Design design = {.scale = 1};
  uint32_t random = 1;
  for (int i = 0; i < TILES; i++) {
    random = random * 1664525 + 1013904223;
    pen_begin_shape(&design, (random >> 16) % colors, 0);
    pen_tile(&design, i * stride % TILES);
  }

  Timed timed = timed_plan(design, felt(), LARGE_MACHINE, NULL);
  fillstitch_drop_CommandList(&timed.run);
  design_free(&design);
  return timed.seconds;
}

// However many rounds the colors need, gathering them costs little more than one color would.
static void test_mosaics(void) {
  double plain = seconds_for_mosaic(1, 1);
  int layouts[][2] = {{2, 1}, {6, 1}, {6, 151}, {40, 7919}};
  for (size_t i = 0; i < sizeof layouts / sizeof *layouts; i++) {
    double seconds = seconds_for_mosaic(layouts[i][0], layouts[i][1]);
    EXPECT(seconds < 15 && seconds < 8 * plain);
  }
}

static void test_largest_hoop(void) {
  Design design = {.scale = 1};
  pen_begin_shape(&design, 0, 45);
  pen_square(&design, 0, 0, 2000);
  fillstitch_Machine machine = {.hoop_width = 2000000, .hoop_height = 2000000, .max_stitch = 7000, .thread_width = 400};
  Timed timed = timed_plan(design, fillstitch_fabric_for(fillstitch_Cloth_fleece), machine, NULL);
  EXPECT(timed.run.size > 4000000);
  fillstitch_drop_CommandList(&timed.run);
  design_free(&design);
}

// A square that fills a large hoop is cut under each of 900 small ones.
static void test_many_cuts(int angle) {
  enum { SIDE = 30, PITCH = 13 };
  Design design = {.scale = 1};
  pen_begin_shape(&design, 1, angle)->spacing = 400;
  pen_square(&design, 0, 0, 398);
  for (int i = 0; i < SIDE * SIDE; i++) {
    pen_begin_shape(&design, 2, 7 * i)->spacing = 400;
    pen_square(&design, (i % SIDE - 14.5) * PITCH, (i / SIDE - 14.5) * PITCH, 10);
  }

  Timed timed = timed_plan(design, felt(), LARGE_MACHINE, &SAMPLE_CUTTING);
  EXPECT(timed.seconds < 10);

  // The first color is sewn alone, so that the cuts can be seen.
  fillstitch_CommandList first = {.data = timed.run.data, .size = 1};
  while (first.data[first.size].action.kind != fillstitch_Action_change_color) first.size++;
  Simulator simulator = simulator_new(LARGE_MACHINE);
  EXPECT(simulator_run(&simulator, first) == NULL && simulator.trims == 1);
  for (size_t i = 1; i < design.count; i++) {
    fillstitch_Point middle = middle_of(design.shapes[i].outline);
    for (int dy = -2000; dy <= 2000; dy += 100) {
      for (int dx = -2000; dx <= 2000; dx += 100) {
        EXPECT(!simulator_pixel_at(&simulator, (fillstitch_Point){middle.x + dx, middle.y + dy})->has_thread);
      }
    }
  }

  fillstitch_CommandList rest = {.data = first.data + first.size, .size = timed.run.size - first.size};
  EXPECT(simulator_run(&simulator, rest) == NULL);
  expect_travel_hidden(&simulator);
  fillstitch_drop_CommandList(&timed.run);
  simulator_free(&simulator);
  design_free(&design);
}

// Plans and cuts a stack of discs, each a little smaller than the last.
static double seconds_for_stack(int depth) {
  Design design = {.scale = 1};
  for (int i = 0; i < depth; i++) {
    pen_begin_shape(&design, i % 5, 31 * i);
    pen_oval(&design, 0, 0, 30 - 10.0 * i / depth, 30 - 10.0 * i / depth);
  }

  Timed timed = timed_plan(design, felt(), SAMPLE_MACHINE, &SAMPLE_CUTTING);
  fillstitch_drop_CommandList(&timed.run);
  design_free(&design);
  return timed.seconds;
}

// Ten times the layers take about ten times as long, and not a hundred.
static void test_deep_stack(void) { EXPECT(seconds_for_stack(100) < 30 * seconds_for_stack(10)); }

// Frees the design, and returns the time that it took to plan on navy cloth. Each of its shapes only meets its
// neighbors, so all of navy has to be left to the cloth.
static double expect_navy_left(Design design) {
  Timed timed = timed_plan(design, felt_dyed(NAVY), LARGE_MACHINE, NULL);
  EXPECT(timed.seconds <= 40 && timed.run.size > 0);
  for (size_t i = 0; i < timed.run.size; i++) {
    fillstitch_Action action = timed.run.data[i].action;
    EXPECT(action.kind != fillstitch_Action_change_color || action.change_color == GOLD);
  }

  fillstitch_drop_CommandList(&timed.run);
  design_free(&design);
  return timed.seconds;
}

static void pen_dot(Design *design, int i) { pen_oval(design, i % 50 * 7.5 - 184, i / 50 * 7.5 - 184, 1.5, 1.2); }

// A gold field with 2,500 holes, and a navy dot in each.
static void test_inlay(void) {
  Design design = {.scale = 1};
  pen_begin_shape(&design, GOLD, 17);
  pen_square(&design, 0, 0, 400);
  for (int i = 0; i < 2500; i++) {
    pen_begin_hole(&design);
    pen_dot(&design, i);
  }
  for (int i = 0; i < 2500; i++) {
    pen_begin_shape(&design, NAVY, 7 * i);
    pen_dot(&design, i);
  }
  expect_navy_left(design);
}

static void test_checkerboard(void) {
  Design design = {.scale = 1};
  for (int i = 0; i < TILES; i++) {
    pen_begin_shape(&design, (i % TILES_ACROSS + i / TILES_ACROSS) % 2 ? GOLD : NAVY, 7 * i);
    pen_tile(&design, i);
  }
  expect_navy_left(design);
}

// Each ring's bounds hold all of those before it.
static Design target(int rings) {
  Design design = {.scale = 1};
  for (int i = 1; i <= rings; i++) {
    pen_begin_shape(&design, i % 2 ? GOLD : NAVY, 31 * i);
    pen_oval(&design, 0, 0, 2 * i + 2, 2 * i + 2);
    pen_begin_hole(&design);
    pen_oval(&design, 0, 0, 2 * i, 2 * i);
  }
  return design;
}

// Four times the rings have sixteen times the edge. Comparing each pair's thread would take 64 times as long.
static void test_many_rings(void) {
  double few = expect_navy_left(target(24));
  EXPECT(expect_navy_left(target(96)) < 40 * few);
}

int main(int argc, char **argv) {
  const char *group = argc == 2 ? argv[1] : "";
  if (strcmp(group, "whole") == 0) {
    test_jacket_back();
    test_mosaics();
    test_largest_hoop();
  } else if (strcmp(group, "cut") == 0) {
    test_many_cuts(0);
    test_many_cuts(37);
    test_deep_stack();
  } else if (strcmp(group, "cloth-color") == 0) {
    test_inlay();
    test_checkerboard();
    test_many_rings();
  } else {
    fputs("Usage: large_tests whole|cut|cloth-color\n", stderr);
    return 2;
  }
}
