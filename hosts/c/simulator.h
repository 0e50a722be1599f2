// A simulated embroidery machine, which draws its thread on a picture of the cloth.
#ifndef SIMULATOR_H
#define SIMULATOR_H

#include "fillstitch.h"

typedef struct {
  uint8_t rgb[3];
  bool has_thread;
  fillstitch_Purpose purpose;  // Of the thread that's on top.
  uint32_t color;
} Pixel;

typedef struct {
  fillstitch_Machine machine;
  int width, height;
  Pixel *pixels;
  fillstitch_Point needle;
  uint32_t color;  // 0xRRGGBB
  bool is_threaded;  // Whether the thread is still attached to the cloth.
  long stitches, jumps, trims, color_changes;
  double thread_length;  // Of all that lies on the cloth, in micrometers.
} Simulator;

Simulator simulator_new(fillstitch_Machine machine);
void simulator_free(Simulator *simulator);

// Gives the cloth a color, as 0xRRGGBB. Call it before anything is sewn.
void simulator_dye(Simulator *simulator, uint32_t color);

// Returns NULL, or the fault at which a real machine would have stopped or spoiled the cloth.
const char *simulator_run(Simulator *simulator, fillstitch_CommandList commands);

const Pixel *simulator_pixel_at(const Simulator *simulator, fillstitch_Point point);
bool simulator_save_png(const Simulator *simulator, const char *path);

#endif
