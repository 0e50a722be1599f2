// Sews a sample design on the simulated machine, and saves a picture of it.
#include <stdio.h>
#include <stdlib.h>
#include <string.h>

#include "samples.h"
#include "simulator.h"

static const char *const CLOTH_NAMES[] = {
    [fillstitch_Cloth_canvas] = "canvas",
    [fillstitch_Cloth_felt] = "felt",
    [fillstitch_Cloth_pique] = "pique",
    [fillstitch_Cloth_fleece] = "fleece",
};

static bool find_cloth(const char *name, fillstitch_Cloth *cloth) {
  for (*cloth = 0; *cloth < sizeof CLOTH_NAMES / sizeof *CLOTH_NAMES; ++*cloth) {
    if (strcmp(name, CLOTH_NAMES[*cloth]) == 0) return true;
  }
  return false;
}

static bool read_color(const char *text, uint32_t *color) {
  if (strlen(text) != 6 || strspn(text, "0123456789abcdefABCDEF") != 6) return false;
  *color = (uint32_t)strtoul(text, NULL, 16);
  return true;
}

static bool draw(fillstitch_CommandList commands, fillstitch_Fabric fabric, const char *path) {
  Simulator simulator = simulator_new(SAMPLE_MACHINE);
  if (fabric.color.is_some) simulator_dye(&simulator, fabric.color.value);
  const char *fault = simulator_run(&simulator, commands);
  bool is_saved = !fault && simulator_save_png(&simulator, path);
  if (fault) {
    fprintf(stderr, "The machine stopped: %s\n", fault);
  } else if (!is_saved) {
    perror(path);
  } else {
    printf("%ld stitches, %ld jumps, %ld trims, %ld color changes, %.1f m of thread\n", simulator.stitches,
           simulator.jumps, simulator.trims, simulator.color_changes, simulator.thread_length / 1e6);
  }
  simulator_free(&simulator);
  return is_saved;
}

static bool sew(Design design, fillstitch_Fabric fabric, bool is_cut, const char *path) {
  // The try form returns a status where the plain one would abort, as on a setting that's out of range.
  fillstitch_Heap heap = {0};
  fillstitch_ShapeSlice shapes = {design.shapes, design.count};
  fillstitch_CommandListOrProblem plan;
  bool is_sewn = false;
  fillstitch_TryStatus status =
      is_cut ? fillstitch_try_plan_cut(&heap, shapes, &fabric, &SAMPLE_MACHINE, &SAMPLE_CUTTING, &plan)
             : fillstitch_try_plan(&heap, shapes, &fabric, &SAMPLE_MACHINE, &plan);
  if (status != fillstitch_RETURNED) {
    fprintf(stderr, "The design can't be planned: %s\n", fillstitch_stopped());
  } else if (plan.kind == fillstitch_CommandListOrProblem_ok) {
    is_sewn = draw(plan.ok, fabric, path);
  } else if (plan.failed.kind == fillstitch_Problem_outside_hoop) {
    fprintf(stderr, "Shape %ld doesn't fit the hoop.\n", (long)plan.failed.outside_hoop + 1);
  } else {
    fprintf(stderr, "Shape %ld has nothing to sew.\n", (long)plan.failed.nothing_to_sew + 1);
  }
  fillstitch_free_heap(&heap);  // This frees the commands too.
  return is_sewn;
}

static int usage(void) {
  fputs("Usage: sew [--cut] [--cloth-color RRGGBB] badge|awkward canvas|felt|pique|fleece PICTURE.png\n", stderr);
  return 2;
}

int main(int argc, char **argv) {
  bool is_cut = false;
  fillstitch_U32OrNone color = {0};
  for (; argc > 4; argc--, argv++) {
    if (strcmp(argv[1], "--cut") == 0) {
      is_cut = true;
    } else if (strcmp(argv[1], "--cloth-color") == 0 && read_color(argv[2], &color.value)) {
      color.is_some = true;
      argc--;
      argv++;
    } else {
      return usage();
    }
  }

  fillstitch_Cloth cloth;
  if (argc != 4 || (strcmp(argv[1], "badge") && strcmp(argv[1], "awkward")) || !find_cloth(argv[2], &cloth)) {
    return usage();
  }

  fillstitch_Fabric fabric = fillstitch_fabric_for(cloth);
  fabric.color = color;
  Design design = strcmp(argv[1], "badge") == 0 ? sample_badge() : sample_awkward();
  bool is_sewn = sew(design, fabric, is_cut, argv[3]);
  design_free(&design);
  return is_sewn ? 0 : 1;
}
