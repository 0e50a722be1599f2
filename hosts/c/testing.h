// What tests.c and large_tests.c share.
#ifndef TESTING_H
#define TESTING_H

#include "samples.h"
#include "simulator.h"

#define EXPECT(condition) expect(condition, #condition, __FILE__, __LINE__)

void expect(bool is_true, const char *condition, const char *file, int line);

// Returns felt that has a color named as its own.
fillstitch_Fabric felt_dyed(uint32_t color);

// The design is cut unless `cutting` is NULL.
fillstitch_CommandListOrProblem plan(Design design, fillstitch_Fabric fabric, fillstitch_Machine machine,
                                     const fillstitch_Cutting *cutting);

// Plans a design and sews it. The machine has to accept the run, and no pixel may show travel or underlay.
Simulator sew(Design design, fillstitch_Fabric fabric, fillstitch_Machine machine, const fillstitch_Cutting *cutting);

void expect_travel_hidden(const Simulator *simulator);

// Returns the middle of a ring's bounding box.
fillstitch_Point middle_of(fillstitch_PointList ring);

#endif
