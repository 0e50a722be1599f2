#include "testing.h"

#include <math.h>
#include <stdio.h>
#include <stdlib.h>

void expect(bool is_true, const char *condition, const char *file, int line) {
  if (is_true) return;
  fprintf(stderr, "%s:%d: failed: %s\n", file, line, condition);
  exit(1);
}

fillstitch_Fabric felt_dyed(uint32_t color) {
  fillstitch_Fabric fabric = fillstitch_fabric_for(fillstitch_Cloth_felt);
  fabric.color = (fillstitch_U32OrNone){.is_some = true, .value = color};
  return fabric;
}

fillstitch_CommandListOrProblem plan(Design design, fillstitch_Fabric fabric, fillstitch_Machine machine,
                                     const fillstitch_Cutting *cutting) {
  fillstitch_ShapeSlice shapes = {design.shapes, design.count};
  return cutting ? fillstitch_plan_cut(shapes, &fabric, &machine, cutting) : fillstitch_plan(shapes, &fabric, &machine);
}

Simulator sew(Design design, fillstitch_Fabric fabric, fillstitch_Machine machine, const fillstitch_Cutting *cutting) {
  fillstitch_CommandListOrProblem run = plan(design, fabric, machine, cutting);
  EXPECT(run.kind == fillstitch_CommandListOrProblem_ok);
  Simulator simulator = simulator_new(machine);
  EXPECT(simulator_run(&simulator, run.ok) == NULL);
  fillstitch_drop_CommandList(&run.ok);
  expect_travel_hidden(&simulator);
  return simulator;
}

void expect_travel_hidden(const Simulator *simulator) {
  for (size_t i = 0; i < (size_t)simulator->width * simulator->height; i++) {
    fillstitch_Purpose top = simulator->pixels[i].purpose;
    EXPECT(top != fillstitch_Purpose_travel && top != fillstitch_Purpose_underlay);
  }
}

fillstitch_Point middle_of(fillstitch_PointList ring) {
  fillstitch_Point low = ring.data[0], high = low;
  for (size_t i = 0; i < ring.size; i++) {
    low = (fillstitch_Point){fmin(low.x, ring.data[i].x), fmin(low.y, ring.data[i].y)};
    high = (fillstitch_Point){fmax(high.x, ring.data[i].x), fmax(high.y, ring.data[i].y)};
  }
  return (fillstitch_Point){(low.x + high.x) / 2, (low.y + high.y) / 2};
}
