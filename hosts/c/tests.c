// Calls the library as a machine would, and checks what ends up on the simulated cloth.
#include <math.h>
#include <stdio.h>
#include <stdlib.h>
#include <time.h>

#include "samples.h"
#include "simulator.h"

#define EXPECT(condition) expect(condition, #condition, __LINE__)

static void expect(bool is_true, const char *condition, int line) {
  if (is_true) return;
  fprintf(stderr, "tests.c:%d: failed: %s\n", line, condition);
  exit(1);
}

static fillstitch_CommandListOrProblem plan(Design design, fillstitch_Cloth cloth, fillstitch_Machine machine) {
  fillstitch_Fabric fabric = fillstitch_fabric_for(cloth);
  return fillstitch_plan((fillstitch_ShapeSlice){design.shapes, design.count}, &fabric, &machine);
}

static fillstitch_CommandListOrProblem plan_cut(Design design, fillstitch_Cloth cloth, fillstitch_Machine machine,
                                                fillstitch_Cutting cutting) {
  fillstitch_Fabric fabric = fillstitch_fabric_for(cloth);
  return fillstitch_plan_cut((fillstitch_ShapeSlice){design.shapes, design.count}, &fabric, &machine, &cutting);
}

static void expect_travel_hidden(const Simulator *simulator) {
  for (size_t i = 0; i < (size_t)simulator->width * simulator->height; i++) {
    fillstitch_Purpose top = simulator->pixels[i].purpose;
    EXPECT(top != fillstitch_Purpose_travel && top != fillstitch_Purpose_underlay);
  }
}

// Sews a run, and checks that the machine accepts it and that no pixel shows travel or underlay.
static Simulator sew_run(fillstitch_CommandListOrProblem run, fillstitch_Machine machine) {
  EXPECT(run.kind == fillstitch_CommandListOrProblem_ok);
  Simulator simulator = simulator_new(machine);
  EXPECT(simulator_run(&simulator, run.ok) == NULL);
  fillstitch_drop_CommandList(&run.ok);
  expect_travel_hidden(&simulator);
  return simulator;
}

static Simulator sew(Design design, fillstitch_Cloth cloth, fillstitch_Machine machine) {
  return sew_run(plan(design, cloth, machine), machine);
}

enum { BARE = -1 };

static bool shows_near(const Simulator *simulator, fillstitch_Point point, int64_t color, int distance) {
  for (int dy = -distance; dy <= distance; dy += 10) {
    for (int dx = -distance; dx <= distance; dx += 10) {
      const Pixel *pixel = simulator_pixel_at(simulator, (fillstitch_Point){point.x + dx, point.y + dy});
      if (hypot(dx, dy) <= distance && color == (pixel->has_thread ? (int64_t)pixel->color : BARE)) return true;
    }
  }
  return false;
}

static fillstitch_Point middle_of(fillstitch_PointList ring) {
  fillstitch_Point low = ring.data[0], high = low;
  for (size_t i = 0; i < ring.size; i++) {
    low = (fillstitch_Point){fmin(low.x, ring.data[i].x), fmin(low.y, ring.data[i].y)};
    high = (fillstitch_Point){fmax(high.x, ring.data[i].x), fmax(high.y, ring.data[i].y)};
  }
  return (fillstitch_Point){(low.x + high.x) / 2, (low.y + high.y) / 2};
}

static void test_badge(fillstitch_Cloth cloth) {
  Design design = sample_badge();
  Simulator simulator = sew(design, cloth, SAMPLE_MACHINE);
  EXPECT(simulator.trims <= (long)design.count);
  EXPECT(!simulator_pixel_at(&simulator, middle_of(design.shapes[0].holes.data[0]))->has_thread);
  simulator_free(&simulator);
  design_free(&design);
}

// Nothing overlaps in this design, so each corner has thread beside it, and each hole is bare
// within a pixel of its middle.
static void test_tips_and_holes(fillstitch_Cloth cloth, int turn) {
  Design design = sample_awkward();
  for (size_t i = 0; i < design.count; i++) design.shapes[i].angle += turn;
  Simulator simulator = sew(design, cloth, SAMPLE_MACHINE);
  for (size_t i = 0; i < design.count; i++) {
    fillstitch_Shape shape = design.shapes[i];
    for (size_t j = 0; j < shape.outline.size; j++) {
      EXPECT(shows_near(&simulator, shape.outline.data[j], shape.color, (int)shape.spacing - 100));
    }
    for (size_t j = 0; j < shape.holes.size; j++) {
      EXPECT(shows_near(&simulator, middle_of(shape.holes.data[j]), BARE, 70));
    }
  }
  simulator_free(&simulator);
  design_free(&design);
}

static void test_tight_machine(void) {
  Design design = sample_badge();
  fillstitch_Machine machine = {.hoop_width = 82000, .hoop_height = 82000, .max_stitch = 1000, .thread_width = 400};
  Simulator simulator = sew(design, fillstitch_Cloth_fleece, machine);
  simulator_free(&simulator);

  machine.hoop_height--;
  fillstitch_CommandListOrProblem run = plan(design, fillstitch_Cloth_fleece, machine);
  EXPECT(run.kind == fillstitch_CommandListOrProblem_failed && run.failed.kind == fillstitch_Problem_outside_hoop);
  EXPECT(run.failed.outside_hoop == (int64_t)design.count - 1);
  design_free(&design);
}

static void test_bad_setting(void) {
  Design design = sample_badge();
  design.shapes[3].spacing = 0;
  fillstitch_Heap heap = {0};
  fillstitch_Fabric fabric = {0};
  fillstitch_CommandListOrProblem run;
  fillstitch_ShapeSlice shapes = {design.shapes, design.count};
  EXPECT(fillstitch_try_plan(&heap, shapes, &fabric, &SAMPLE_MACHINE, &run) != fillstitch_RETURNED);
  fillstitch_free_heap(&heap);
  design_free(&design);
}

// A jacket back: a field with 2,500 holes, a ragged outline of 20,000 corners, and 2,500 small shapes.
static void test_large_design(void) {
  Design design = {.scale = 1}, *d = &design;
  pen_begin_shape(d, 0x204080, 17);
  for (int i = 0; i < 20000; i++) {
    double angle = 2 * M_PI * i / 20000, radius = 195 + 4 * sin(300 * angle) + 0.05 * (i % 3);
    pen_point(d, radius * cos(angle), radius * sin(angle));
  }
  for (int i = 0; i < 2500; i++) {
    pen_begin_hole(d);
    pen_oval(d, i % 50 * 5.2 - 128, i / 50 * 5.2 - 128, 1.5, 0.2 + i % 7 * 0.2);
  }
  for (int i = 0; i < 2500; i++) {
    pen_begin_shape(d, i % 3 ? 0xFFFFFF : 0xC02030, 7 * i);
    pen_oval(d, i % 50 * 5.2 - 125.4, i / 50 * 5.2 - 125.4, 1.6, 1.2);
  }

  fillstitch_Machine machine = {.hoop_width = 400000, .hoop_height = 400000, .max_stitch = 7000, .thread_width = 400};
  Simulator simulator = sew(design, fillstitch_Cloth_pique, machine);
  EXPECT(simulator.color_changes == 3);
  simulator_free(&simulator);
  design_free(&design);
}

// Returns the time that it takes to plan a picture of 150 by 150 squares that touch. They're given
// `stride` squares apart, and their colors are random.
static double seconds_for_mosaic(int colors, int stride) {
  enum { SIDE = 150 };
  Design design = {.scale = 1};
  uint32_t random = 1;
  for (int i = 0; i < SIDE * SIDE; i++) {
    int square = i * stride % (SIDE * SIDE);
    random = random * 1664525 + 1013904223;
    pen_begin_shape(&design, (random >> 16) % colors, 0);
    pen_place(&design, square % SIDE * 2 - SIDE, square / SIDE * 2 - SIDE, 2, 0);
    for (int corner = 0; corner < 4; corner++) pen_point(&design, corner % 3 != 0, corner / 2);
  }

  fillstitch_Machine machine = {.hoop_width = 400000, .hoop_height = 400000, .max_stitch = 7000, .thread_width = 400};
  clock_t start = clock();
  fillstitch_CommandListOrProblem run = plan(design, fillstitch_Cloth_felt, machine);
  double seconds = (double)(clock() - start) / CLOCKS_PER_SEC;
  EXPECT(run.kind == fillstitch_CommandListOrProblem_ok);
  fillstitch_drop_CommandList(&run.ok);
  design_free(&design);
  return seconds;
}

// However many rounds the colors need, gathering them costs little more than one color would.
static void test_mosaics(void) {
  double plain = seconds_for_mosaic(1, 1);
  int layouts[][2] = {{2, 1}, {6, 1}, {6, 151}, {40, 7919}};
  for (size_t i = 0; i < sizeof layouts / sizeof *layouts; i++) {
    double seconds = seconds_for_mosaic(layouts[i][0], layouts[i][1]);
    EXPECT(seconds < 15 && seconds < 8 * plain);
  }
}

static void test_largest_hoop(void) {
  Design design = {.scale = 1};
  pen_begin_shape(&design, 0, 45);
  for (int i = 0; i < 4; i++) pen_point(&design, i % 3 ? 1000 : -1000, i / 2 ? 1000 : -1000);
  fillstitch_Machine machine = {.hoop_width = 2000000, .hoop_height = 2000000, .max_stitch = 7000, .thread_width = 400};
  fillstitch_CommandListOrProblem run = plan(design, fillstitch_Cloth_fleece, machine);
  EXPECT(run.kind == fillstitch_CommandListOrProblem_ok && run.ok.size > 4000000);
  fillstitch_drop_CommandList(&run.ok);
  design_free(&design);
}

static void test_cut_badge(fillstitch_Cloth cloth) {
  Design design = sample_badge();
  Simulator whole = sew(design, cloth, SAMPLE_MACHINE);
  Simulator cut = sew_run(plan_cut(design, cloth, SAMPLE_MACHINE, SAMPLE_CUTTING), SAMPLE_MACHINE);
  EXPECT(cut.thread_length < 0.97 * whole.thread_length && cut.color_changes == whole.color_changes);
  EXPECT(!simulator_pixel_at(&cut, middle_of(design.shapes[0].holes.data[0]))->has_thread);
  simulator_free(&cut);

  for (size_t i = 0; i < design.count; i++) design.shapes[i].is_sewn_whole = true;
  cut = sew_run(plan_cut(design, cloth, SAMPLE_MACHINE, SAMPLE_CUTTING), SAMPLE_MACHINE);
  EXPECT(cut.thread_length == whole.thread_length && cut.stitches == whole.stitches);
  simulator_free(&cut);
  simulator_free(&whole);
  design_free(&design);
}

static void test_cutting_ranges(void) {
  Design design = sample_badge();
  fillstitch_Fabric fabric = {0};
  fillstitch_ShapeSlice shapes = {design.shapes, design.count};
  struct { int64_t overlap, least_width; bool is_allowed; } cases[] = {
      {0, 0, true}, {5000, 100000, true}, {5001, 0, false}, {-1, 0, false}, {0, 100001, false}, {0, -1, false}};
  for (size_t i = 0; i < sizeof cases / sizeof *cases; i++) {
    fillstitch_Heap heap = {0};
    fillstitch_Cutting cutting = {.overlap = cases[i].overlap, .least_width = cases[i].least_width};
    fillstitch_CommandListOrProblem run;
    fillstitch_TryStatus status = fillstitch_try_plan_cut(&heap, shapes, &fabric, &SAMPLE_MACHINE, &cutting, &run);
    EXPECT((status == fillstitch_RETURNED) == cases[i].is_allowed);
    fillstitch_free_heap(&heap);
  }
  design_free(&design);
}

static void add_square(Design *design, uint32_t color, int angle, double x, double y, double side) {
  pen_place(design, x, y, side / 2, 0);
  pen_begin_shape(design, color, angle)->spacing = 400;
  for (int i = 0; i < 4; i++) pen_point(design, i % 3 ? 1 : -1, i / 2 ? 1 : -1);
}

// A square that fills a large hoop is cut under each of 900 small ones.
static void test_many_cuts(int angle) {
  enum { SIDE = 30, PITCH = 13 };
  Design design = {0};
  add_square(&design, 1, angle, 0, 0, 398);
  for (int i = 0; i < SIDE * SIDE; i++) {
    add_square(&design, 2, 7 * i, (i % SIDE - 14.5) * PITCH, (i / SIDE - 14.5) * PITCH, 10);
  }

  fillstitch_Machine machine = {.hoop_width = 400000, .hoop_height = 400000, .max_stitch = 7000, .thread_width = 400};
  clock_t start = clock();
  fillstitch_CommandListOrProblem run = plan_cut(design, fillstitch_Cloth_felt, machine, SAMPLE_CUTTING);
  EXPECT((double)(clock() - start) / CLOCKS_PER_SEC < 10);
  EXPECT(run.kind == fillstitch_CommandListOrProblem_ok);

  // The first color is sewn alone, so that the cuts can be seen.
  fillstitch_CommandList first = {.data = run.ok.data, .size = 1};
  while (first.data[first.size].action.kind != fillstitch_Action_change_color) first.size++;
  Simulator simulator = simulator_new(machine);
  EXPECT(simulator_run(&simulator, first) == NULL && simulator.trims == 1);
  for (size_t i = 1; i < design.count; i++) {
    fillstitch_Point middle = middle_of(design.shapes[i].outline);
    for (int dy = -2000; dy <= 2000; dy += 100) {
      for (int dx = -2000; dx <= 2000; dx += 100) {
        EXPECT(!simulator_pixel_at(&simulator, (fillstitch_Point){middle.x + dx, middle.y + dy})->has_thread);
      }
    }
  }

  fillstitch_CommandList rest = {.data = first.data + first.size, .size = run.ok.size - first.size};
  EXPECT(simulator_run(&simulator, rest) == NULL);
  expect_travel_hidden(&simulator);
  fillstitch_drop_CommandList(&run.ok);
  simulator_free(&simulator);
  design_free(&design);
}

// Returns the time that it takes to plan and cut a stack of discs, each a little smaller than the last.
static double seconds_for_stack(int depth) {
  Design design = {.scale = 1};
  for (int i = 0; i < depth; i++) {
    pen_begin_shape(&design, i % 5, 31 * i);
    pen_oval(&design, 0, 0, 30 - 10.0 * i / depth, 30 - 10.0 * i / depth);
  }

  clock_t start = clock();
  fillstitch_CommandListOrProblem run = plan_cut(design, fillstitch_Cloth_felt, SAMPLE_MACHINE, SAMPLE_CUTTING);
  double seconds = (double)(clock() - start) / CLOCKS_PER_SEC;
  EXPECT(run.kind == fillstitch_CommandListOrProblem_ok);
  fillstitch_drop_CommandList(&run.ok);
  design_free(&design);
  return seconds;
}

// Ten times the layers take about ten times as long, and not a hundred.
static void test_deep_stack(void) { EXPECT(seconds_for_stack(100) < 30 * seconds_for_stack(10)); }

static fillstitch_CommandListOrProblem plan_on(Design design, uint32_t color, fillstitch_Machine machine) {
  fillstitch_Fabric fabric = fillstitch_fabric_for(fillstitch_Cloth_felt);
  fabric.color = (fillstitch_U32OrNone){.is_some = true, .value = color};
  return fillstitch_plan((fillstitch_ShapeSlice){design.shapes, design.count}, &fabric, &machine);
}

// The ground is left to the cloth. Every other color lies on the ground, so it has to be sewn.
static void test_badge_on_its_own_colors(void) {
  Design design = sample_badge();
  uint32_t ground = design.shapes[0].color, stars = design.shapes[4].color;
  Simulator plain = sew(design, fillstitch_Cloth_felt, SAMPLE_MACHINE);
  Simulator dyed = sew_run(plan_on(design, ground, SAMPLE_MACHINE), SAMPLE_MACHINE);
  EXPECT(dyed.color_changes == plain.color_changes - 1 && dyed.thread_length < 0.5 * plain.thread_length);
  for (size_t i = 0; i < (size_t)dyed.width * dyed.height; i++) {
    EXPECT(!dyed.pixels[i].has_thread || dyed.pixels[i].color != ground);
  }
  simulator_free(&dyed);

  dyed = sew_run(plan_on(design, stars, SAMPLE_MACHINE), SAMPLE_MACHINE);
  EXPECT(dyed.thread_length == plain.thread_length && dyed.stitches == plain.stitches);
  simulator_free(&dyed);
  simulator_free(&plain);
  design_free(&design);
}

int main(void) {
  for (fillstitch_Cloth cloth = fillstitch_Cloth_canvas; cloth <= fillstitch_Cloth_fleece; cloth++) {
    test_badge(cloth);
    test_cut_badge(cloth);
    for (int turn = 0; turn < 180; turn += 30) test_tips_and_holes(cloth, turn + cloth);
  }
  test_tight_machine();
  test_bad_setting();
  test_large_design();
  test_mosaics();
  test_largest_hoop();
  test_cutting_ranges();
  test_many_cuts(0);
  test_many_cuts(37);
  test_deep_stack();
  test_badge_on_its_own_colors();
  puts("The C tests passed.");
}
