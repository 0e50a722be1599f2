#include "samples.h"

#include <math.h>
#include <stdlib.h>

enum { NAVY = 0x1F3A78, GOLD = 0xF2B632, WHITE = 0xF6F3EA, RED = 0xC42B35, SKY = 0x5AA9DC };

const fillstitch_Machine SAMPLE_MACHINE = {
    .hoop_width = 90000, .hoop_height = 90000, .max_stitch = 7000, .thread_width = 400};
const fillstitch_Cutting SAMPLE_CUTTING = {.overlap = 1000, .least_width = 6000};

// Returns `items` with room for one more after the first `count`.
static void *grown(void *items, size_t count, size_t size) {
  bool is_full = (count & (count - 1)) == 0;
  if (is_full && !(items = realloc(items, (count ? 2 * count : 1) * size))) abort();
  return items;
}

static double radians(double degrees) { return degrees * M_PI / 180; }

void pen_place(Design *d, double x, double y, double scale, double degrees) {
  *d = (Design){d->shapes, d->count, x, y, scale, degrees};
}

fillstitch_Shape *pen_begin_shape(Design *d, uint32_t color, int angle) {
  d->shapes = grown(d->shapes, d->count, sizeof *d->shapes);
  d->shapes[d->count] = (fillstitch_Shape){.color = color, .angle = angle, .spacing = 360, .stitch_length = 3500};
  return &d->shapes[d->count++];
}

void pen_begin_hole(Design *d) {
  fillstitch_PointListList *holes = &d->shapes[d->count - 1].holes;
  holes->data = grown(holes->data, holes->size, sizeof *holes->data);
  holes->data[holes->size++] = (fillstitch_PointList){0};
}

// A list's capacity stays 0, which tells the library that the memory is the caller's.
void pen_point(Design *d, double x, double y) {
  fillstitch_Shape *shape = &d->shapes[d->count - 1];
  fillstitch_PointList *ring = shape->holes.size ? &shape->holes.data[shape->holes.size - 1] : &shape->outline;
  double c = d->scale * cos(radians(d->degrees)), s = d->scale * sin(radians(d->degrees));
  ring->data = grown(ring->data, ring->size, sizeof *ring->data);
  ring->data[ring->size++] =
      (fillstitch_Point){.x = llround(1000 * (d->x + x * c - y * s)), .y = llround(1000 * (d->y + x * s + y * c))};
}

static void arc(Design *d, double x, double y, double radius_x, double radius_y, int from, int to) {
  for (int degrees = from; degrees != to; degrees += from < to ? 2 : -2) {
    pen_point(d, x + radius_x * cos(radians(degrees)), y + radius_y * sin(radians(degrees)));
  }
}

void pen_oval(Design *d, double x, double y, double radius_x, double radius_y) {
  arc(d, x, y, radius_x, radius_y, 0, 360);
}

static void points(Design *d, const double *numbers, size_t count) {
  for (size_t i = 0; i < count; i += 2) pen_point(d, numbers[i], numbers[i + 1]);
}
#define POINTS(d, ...) points(d, (double[]){__VA_ARGS__}, sizeof (double[]){__VA_ARGS__} / sizeof(double))

void design_free(Design *d) {
  for (size_t i = 0; i < d->count; i++) {
    for (size_t j = 0; j < d->shapes[i].holes.size; j++) free(d->shapes[i].holes.data[j].data);
    free(d->shapes[i].holes.data);
    free(d->shapes[i].outline.data);
  }
  free(d->shapes);
}

static void star(Design *d, int tips, double outer, double inner) {
  for (int i = 0; i < 2 * tips; i++) {
    double radius = i % 2 ? inner : outer, angle = radians(90 + 180.0 * i / tips);
    pen_point(d, radius * cos(angle), radius * sin(angle));
  }
}

// Writes OAR, 100 units high and centered on x = 0, with hairlines and thin serifs.
static void lettering(Design *d, uint32_t color, int angle) {
  pen_begin_shape(d, color, angle);
  pen_oval(d, -102, 50, 46, 52);
  pen_begin_hole(d);
  pen_oval(d, -102, 50, 27, 47);

  pen_begin_shape(d, color, angle);
  POINTS(d, -52, 0, -20, 0, -20, 3, -33, 5, -24, 29, 11, 29, 20, 5, 8, 3, 8, 0, 52, 0, 52, 3, 41, 5, 2, 103, -2, 103,
         -40, 5, -52, 3);
  pen_begin_hole(d);
  POINTS(d, -22, 34, 9, 34, -6, 75);

  pen_begin_shape(d, color, angle);
  POINTS(d, 60, 100, 60, 97, 71, 95, 71, 5, 60, 3, 60, 0, 101, 0, 101, 3, 90, 5, 90, 46, 100, 46, 126, 0, 154, 0,
         154, 3, 145, 6, 119, 48);
  arc(d, 110, 74, 31, 26, -70, 90);
  pen_begin_hole(d);
  POINTS(d, 90, 95, 90, 52);
  arc(d, 102, 73.5, 19, 21.5, -90, 90);
}

static void oar(Design *d, double degrees) {
  pen_place(d, 0, 13, 1, degrees);
  pen_begin_shape(d, GOLD, (int)degrees + 90);
  POINTS(d, -17, -0.9, 7, -0.9, 12, -2.9, 21, -3.2, 21, 3.2, 12, 2.9, 7, 0.9, -17, 0.9);
}

Design sample_badge(void) {
  Design design = {.scale = 1}, *d = &design;
  pen_begin_shape(d, NAVY, 30);
  pen_oval(d, 0, 0, 38, 38);
  pen_begin_hole(d);
  pen_oval(d, 0, 30.5, 2.2, 2.2);  // For a lanyard.

  pen_begin_shape(d, SKY, 0)->texture = fillstitch_Texture_chevron;
  arc(d, 0, 0, 38, 38, 216, 324);
  for (double x = 30; x >= -30; x -= 0.5) pen_point(d, x, -20.5 - 3 * fabs(cos(radians(15 * x))));

  oar(d, 35);
  oar(d, 145);
  for (int side = -1; side <= 1; side += 2) {
    pen_place(d, 26 * side, 10, 1, 0);
    pen_begin_shape(d, WHITE, 0);
    star(d, 5, 5.5, 2);
  }

  pen_place(d, 0, -16.5, 0.16, 0);
  lettering(d, WHITE, 20);

  pen_place(d, 0, 0, 1, 0);
  pen_begin_shape(d, GOLD, 120)->texture = fillstitch_Texture_brick;
  pen_oval(d, 0, 0, 41, 41);
  pen_begin_hole(d);
  pen_oval(d, 0, 0, 36.5, 36.5);
  return design;
}

Design sample_awkward(void) {
  Design design = {.scale = 1}, *d = &design;
  pen_place(d, -13, 23, 0.18, 0);
  lettering(d, NAVY, 0);
  pen_place(d, 30, 34, 0.07, 0);
  lettering(d, NAVY, 0);
  pen_place(d, 30, 24, 0.07, 0);
  lettering(d, NAVY, 60);

  pen_place(d, -28, 3, 1, 3);
  pen_begin_shape(d, RED, 0);
  star(d, 12, 15, 3);

  pen_place(d, 2, 3, 1, 0);
  pen_begin_shape(d, RED, 45);  // A spiral.
  for (int i = 0; i < 240; i++) {
    double turns = (i < 120 ? i : 239 - i) / 40.0, radius = 1 + 3.6 * turns + (i < 120 ? 0.1 + 0.7 * turns : 0);
    pen_point(d, radius * cos(2 * M_PI * turns), radius * sin(2 * M_PI * turns));
  }

  pen_place(d, 30, 3, 1, 0);
  pen_begin_shape(d, RED, 110);  // A star whose outline crosses itself.
  for (int i = 0; i < 5; i++) pen_point(d, 12 * sin(radians(144 * i)), 12 * cos(radians(144 * i)));

  // Holes from a pinprick upward, and slits in three directions, in a dense fill and an open one.
  for (int is_open = 0; is_open <= 1; is_open++) {
    pen_place(d, is_open ? 2 : -42, -41, 1, 0);
    pen_begin_shape(d, WHITE, is_open ? 30 : 0)->spacing = is_open ? 900 : 360;
    POINTS(d, 0, 0, 40, 0, 40, 25, 0, 25);
    for (int i = 0; i < 6; i++) {
      pen_begin_hole(d);
      pen_oval(d, 3 + i * (3.5 + 0.55 * i), 18, 0.1 + 0.1 * i * i, 0.1 + 0.1 * i * i);
    }
    pen_begin_hole(d);
    POINTS(d, 3, 6, 15, 6, 15, 6.2, 3, 6.2);
    pen_begin_hole(d);
    POINTS(d, 20, 2, 20.2, 2, 20.2, 11, 20, 11);
    pen_begin_hole(d);
    POINTS(d, 26, 2, 26.3, 2, 35.3, 11, 35, 11);
  }
  return design;
}
