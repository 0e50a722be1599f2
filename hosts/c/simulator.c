#include "simulator.h"

#include <math.h>
#include <stdlib.h>
#include <string.h>

#include "png.h"

enum { PIXEL_SIZE = 60 };  // In micrometers.
enum { UNDYED = 0xB0A898 };

static void *allocate(size_t count, size_t size) {
  void *memory = calloc(count, size);
  if (!memory) abort();
  return memory;
}

Simulator simulator_new(fillstitch_Machine machine) {
  Simulator simulator = {.machine = machine};
  simulator.width = (int)(machine.hoop_width / PIXEL_SIZE) + 1;
  simulator.height = (int)(machine.hoop_height / PIXEL_SIZE) + 1;
  size_t count = (size_t)simulator.width * simulator.height;
  simulator.pixels = allocate(count, sizeof(Pixel));
  simulator_dye(&simulator, UNDYED);
  return simulator;
}

void simulator_free(Simulator *simulator) { free(simulator->pixels); }

void simulator_dye(Simulator *s, uint32_t color) {
  uint8_t rgb[] = {color >> 16 & 255, color >> 8 & 255, color & 255};
  for (size_t i = 0, count = (size_t)s->width * s->height; i < count; i++) memcpy(s->pixels[i].rgb, rgb, 3);
}

// The picture has y going up.
static double column_of(const Simulator *s, int64_t x) { return (x + s->machine.hoop_width / 2.0) / PIXEL_SIZE; }
static double row_of(const Simulator *s, int64_t y) { return (s->machine.hoop_height / 2.0 - y) / PIXEL_SIZE; }

const Pixel *simulator_pixel_at(const Simulator *s, fillstitch_Point point) {
  return &s->pixels[(size_t)row_of(s, point.y) * s->width + (size_t)column_of(s, point.x)];
}

// Draws a round thread that's darker at its sides, and where it dips into the cloth.
static void draw_thread(Simulator *s, fillstitch_Point from, fillstitch_Point to, fillstitch_Purpose purpose) {
  double x0 = column_of(s, from.x), y0 = row_of(s, from.y);
  double dx = column_of(s, to.x) - x0, dy = row_of(s, to.y) - y0, length = hypot(dx, dy);
  if (length == 0) return;

  // Needle holes are rounded to a micrometer, so the fill gets 3 more to close the cracks.
  double radius = (s->machine.thread_width / 2.0 + (purpose == fillstitch_Purpose_fill ? 3 : 0)) / PIXEL_SIZE;
  double sheen = 0.92 + 0.14 * fabs(dx + dy) / length / sqrt(2);
  int left = (int)fmax(fmin(x0, x0 + dx) - radius, 0), right = (int)fmin(fmax(x0, x0 + dx) + radius, s->width - 1);
  int top = (int)fmax(fmin(y0, y0 + dy) - radius, 0), bottom = (int)fmin(fmax(y0, y0 + dy) + radius, s->height - 1);
  for (int y = top; y <= bottom; y++) {
    for (int x = left; x <= right; x++) {
      double px = x + 0.5 - x0, py = y + 0.5 - y0;
      double along = fmin(fmax((px * dx + py * dy) / length, 0), length);
      double off_x = px - dx * along / length, off_y = py - dy * along / length;
      double off = sqrt(off_x * off_x + off_y * off_y) / radius;
      if (off > 1) continue;

      double dip = fmax(1 - fmin(along, length - along) / (2 * radius), 0);
      double light = sheen * (1 - 0.3 * off * off) * (1 - 0.2 * dip);
      Pixel *pixel = &s->pixels[(size_t)y * s->width + x];
      *pixel = (Pixel){.has_thread = true, .purpose = purpose, .color = s->color};
      for (int i = 0; i < 3; i++) pixel->rgb[i] = (uint8_t)fmin((s->color >> (16 - 8 * i) & 255) * light, 255);
    }
  }
}

static const char *obey(Simulator *s, fillstitch_Command command) {
  int64_t dx = command.at.x - s->needle.x, dy = command.at.y - s->needle.y;
  if (2 * llabs(command.at.x) > s->machine.hoop_width || 2 * llabs(command.at.y) > s->machine.hoop_height) {
    return "the needle hit the hoop";
  }
  if (dx * dx + dy * dy > s->machine.max_stitch * s->machine.max_stitch) return "a move was too long";

  switch (command.action.kind) {
    case fillstitch_Action_stitch:
      if (s->color_changes == 0) return "no color was chosen";
      if (s->is_threaded) {
        draw_thread(s, s->needle, command.at, command.action.stitch);
        s->thread_length += hypot(dx, dy);
      }
      s->is_threaded = true;
      s->stitches++;
      break;
    case fillstitch_Action_jump:
      if (s->is_threaded) return "a jump dragged the thread";
      s->jumps++;
      break;
    case fillstitch_Action_trim:
      s->is_threaded = false;
      s->trims++;
      break;
    case fillstitch_Action_change_color:
      if (s->is_threaded) return "the color was changed before a trim";
      s->color = command.action.change_color;
      s->color_changes++;
      break;
  }
  s->needle = command.at;
  return NULL;
}

const char *simulator_run(Simulator *simulator, fillstitch_CommandList commands) {
  for (size_t i = 0; i < commands.size; i++) {
    const char *fault = obey(simulator, commands.data[i]);
    if (fault) return fault;
  }
  return simulator->is_threaded ? "the thread was left uncut" : NULL;
}

bool simulator_save_png(const Simulator *simulator, const char *path) {
  size_t count = (size_t)simulator->width * simulator->height;
  uint8_t *rgb = allocate(count, 3);
  for (size_t i = 0; i < count; i++) memcpy(rgb + 3 * i, simulator->pixels[i].rgb, 3);
  bool is_saved = png_save(path, rgb, simulator->width, simulator->height);
  free(rgb);
  return is_saved;
}
