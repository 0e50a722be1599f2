#ifndef PNG_H
#define PNG_H

#include <stdbool.h>
#include <stdint.h>

// Saves rows of RGB pixels, uncompressed. On failure, errno says why.
bool png_save(const char *path, const uint8_t *rgb, int width, int height);

#endif
