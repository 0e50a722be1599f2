// Sample designs, and the pen that draws their outlines. The pen works in millimeters.
#ifndef SAMPLES_H
#define SAMPLES_H

#include "fillstitch.h"

typedef struct {
  fillstitch_Shape *shapes;
  size_t count;
  double x, y, scale, degrees;  // Where the pen's origin is, and how it's scaled and turned.
} Design;

extern const fillstitch_Machine SAMPLE_MACHINE;
extern const fillstitch_Cutting SAMPLE_CUTTING;

void pen_place(Design *design, double x, double y, double scale, double degrees);

// The result lasts until the next shape is begun.
fillstitch_Shape *pen_begin_shape(Design *design, uint32_t color, int angle);
void pen_begin_hole(Design *design);
void pen_point(Design *design, double x, double y);
void pen_oval(Design *design, double x, double y, double radius_x, double radius_y);
void design_free(Design *design);

Design sample_badge(void);
Design sample_awkward(void);

#endif
