// Calls the library as a machine would, and checks what ends up on the simulated cloth. These checks are
// quick, and the large designs are in large_tests.c.
#include <math.h>
#include <stdio.h>

#include "testing.h"

enum { BARE = -1 };

static bool shows_near(const Simulator *simulator, fillstitch_Point point, int64_t color, int distance) {
  for (int dy = -distance; dy <= distance; dy += 10) {
    for (int dx = -distance; dx <= distance; dx += 10) {
      const Pixel *pixel = simulator_pixel_at(simulator, (fillstitch_Point){point.x + dx, point.y + dy});
      if (hypot(dx, dy) <= distance && color == (pixel->has_thread ? (int64_t)pixel->color : BARE)) return true;
    }
  }
  return false;
}

static void test_badge(fillstitch_Cloth cloth) {
  Design design = sample_badge();
  Simulator simulator = sew(design, fillstitch_fabric_for(cloth), SAMPLE_MACHINE, NULL);
  EXPECT(simulator.trims <= (long)design.count);
  EXPECT(!simulator_pixel_at(&simulator, middle_of(design.shapes[0].holes.data[0]))->has_thread);
  simulator_free(&simulator);
  design_free(&design);
}

// Nothing overlaps in this design, so each corner has thread beside it, and each hole is bare
// within a pixel of its middle.
static void test_tips_and_holes(fillstitch_Cloth cloth, int turn) {
  Design design = sample_awkward();
  for (size_t i = 0; i < design.count; i++) design.shapes[i].angle += turn;
  Simulator simulator = sew(design, fillstitch_fabric_for(cloth), SAMPLE_MACHINE, NULL);
  for (size_t i = 0; i < design.count; i++) {
    fillstitch_Shape shape = design.shapes[i];
    for (size_t j = 0; j < shape.outline.size; j++) {
      EXPECT(shows_near(&simulator, shape.outline.data[j], shape.color, (int)shape.spacing - 100));
    }
    for (size_t j = 0; j < shape.holes.size; j++) {
      EXPECT(shows_near(&simulator, middle_of(shape.holes.data[j]), BARE, 70));
    }
  }
  simulator_free(&simulator);
  design_free(&design);
}

static void test_tight_machine(void) {
  Design design = sample_badge();
  fillstitch_Machine machine = {.hoop_width = 82000, .hoop_height = 82000, .max_stitch = 1000, .thread_width = 400};
  Simulator simulator = sew(design, fillstitch_fabric_for(fillstitch_Cloth_fleece), machine, NULL);
  simulator_free(&simulator);

  machine.hoop_height--;
  fillstitch_CommandListOrProblem run = plan(design, fillstitch_fabric_for(fillstitch_Cloth_fleece), machine, NULL);
  EXPECT(run.kind == fillstitch_CommandListOrProblem_failed && run.failed.kind == fillstitch_Problem_outside_hoop);
  EXPECT(run.failed.outside_hoop == (int64_t)design.count - 1);
  design_free(&design);
}

static void test_bad_setting(void) {
  Design design = sample_badge();
  design.shapes[3].spacing = 0;
  fillstitch_Heap heap = {0};
  fillstitch_Fabric fabric = {0};
  fillstitch_CommandListOrProblem run;
  fillstitch_ShapeSlice shapes = {design.shapes, design.count};
  EXPECT(fillstitch_try_plan(&heap, shapes, &fabric, &SAMPLE_MACHINE, &run) != fillstitch_RETURNED);
  fillstitch_free_heap(&heap);
  design_free(&design);
}

static void test_cut_badge(fillstitch_Cloth cloth) {
  Design design = sample_badge();
  Simulator whole = sew(design, fillstitch_fabric_for(cloth), SAMPLE_MACHINE, NULL);
  Simulator cut = sew(design, fillstitch_fabric_for(cloth), SAMPLE_MACHINE, &SAMPLE_CUTTING);
  EXPECT(cut.thread_length < 0.97 * whole.thread_length && cut.color_changes == whole.color_changes);
  EXPECT(!simulator_pixel_at(&cut, middle_of(design.shapes[0].holes.data[0]))->has_thread);
  simulator_free(&cut);

  for (size_t i = 0; i < design.count; i++) design.shapes[i].is_sewn_whole = true;
  cut = sew(design, fillstitch_fabric_for(cloth), SAMPLE_MACHINE, &SAMPLE_CUTTING);
  EXPECT(cut.thread_length == whole.thread_length && cut.stitches == whole.stitches);
  simulator_free(&cut);
  simulator_free(&whole);
  design_free(&design);
}

static void test_cutting_ranges(void) {
  Design design = sample_badge();
  fillstitch_Fabric fabric = {0};
  fillstitch_ShapeSlice shapes = {design.shapes, design.count};
  struct { int64_t overlap, least_width; bool is_allowed; } cases[] = {
      {0, 0, true}, {5000, 100000, true}, {5001, 0, false}, {-1, 0, false}, {0, 100001, false}, {0, -1, false}};
  for (size_t i = 0; i < sizeof cases / sizeof *cases; i++) {
    fillstitch_Heap heap = {0};
    fillstitch_Cutting cutting = {.overlap = cases[i].overlap, .least_width = cases[i].least_width};
    fillstitch_CommandListOrProblem run;
    fillstitch_TryStatus status = fillstitch_try_plan_cut(&heap, shapes, &fabric, &SAMPLE_MACHINE, &cutting, &run);
    EXPECT((status == fillstitch_RETURNED) == cases[i].is_allowed);
    fillstitch_free_heap(&heap);
  }
  design_free(&design);
}

// The ground is left to the cloth. Every other color lies on the ground, so it has to be sewn.
static void test_badge_on_its_own_colors(void) {
  Design design = sample_badge();
  uint32_t ground = design.shapes[0].color, stars = design.shapes[4].color;
  Simulator plain = sew(design, fillstitch_fabric_for(fillstitch_Cloth_felt), SAMPLE_MACHINE, NULL);
  Simulator dyed = sew(design, felt_dyed(ground), SAMPLE_MACHINE, NULL);
  EXPECT(dyed.color_changes == plain.color_changes - 1 && dyed.thread_length < 0.5 * plain.thread_length);
  for (size_t i = 0; i < (size_t)dyed.width * dyed.height; i++) {
    EXPECT(!dyed.pixels[i].has_thread || dyed.pixels[i].color != ground);
  }
  simulator_free(&dyed);

  dyed = sew(design, felt_dyed(stars), SAMPLE_MACHINE, NULL);
  EXPECT(dyed.thread_length == plain.thread_length && dyed.stitches == plain.stitches);
  simulator_free(&dyed);
  simulator_free(&plain);
  design_free(&design);
}

int main(void) {
  for (fillstitch_Cloth cloth = fillstitch_Cloth_canvas; cloth <= fillstitch_Cloth_fleece; cloth++) {
    test_badge(cloth);
    test_cut_badge(cloth);
    for (int turn = 0; turn < 180; turn += 30) test_tips_and_holes(cloth, turn + cloth);
  }
  test_tight_machine();
  test_bad_setting();
  test_cutting_ranges();
  test_badge_on_its_own_colors();
  puts("The C tests passed.");
}
