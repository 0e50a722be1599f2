#include "png.h"

#include <errno.h>
#include <stdio.h>

typedef struct {
  FILE *file;
  uint32_t crc, adler_low, adler_high;
} Writer;

static void put_byte(Writer *writer, uint8_t byte) {
  putc(byte, writer->file);
  writer->crc ^= byte;
  for (int bit = 0; bit < 8; bit++) writer->crc = writer->crc >> 1 ^ (writer->crc & 1 ? 0xEDB88320 : 0);
}

static void put_be(Writer *writer, uint32_t value, int size) {
  while (size--) put_byte(writer, (uint8_t)(value >> 8 * size));
}

static void put_pixel_byte(Writer *writer, uint8_t byte) {
  put_byte(writer, byte);
  writer->adler_low = (writer->adler_low + byte) % 65521;
  writer->adler_high = (writer->adler_high + writer->adler_low) % 65521;
}

static void begin_chunk(Writer *writer, const char *name, uint32_t size) {
  put_be(writer, size, 4);
  writer->crc = 0xFFFFFFFF;
  while (*name) put_byte(writer, (uint8_t)*name++);
}

static void end_chunk(Writer *writer) { put_be(writer, ~writer->crc, 4); }

bool png_save(const char *path, const uint8_t *rgb, int width, int height) {
  // Each row is one of deflate's stored blocks, whose size has 16 bits.
  uint32_t row_size = 3 * (uint32_t)width + 1;
  if (row_size > 0xFFFF) {
    errno = EFBIG;
    return false;
  }

  Writer writer = {.file = fopen(path, "wb"), .adler_low = 1};
  if (!writer.file) return false;
  fputs("\x89PNG\r\n\x1a\n", writer.file);

  begin_chunk(&writer, "IHDR", 13);
  put_be(&writer, width, 4);
  put_be(&writer, height, 4);
  put_be(&writer, 0x0802, 2);  // 8 bits each of red, green and blue.
  put_be(&writer, 0, 3);
  end_chunk(&writer);

  begin_chunk(&writer, "IDAT", 2 + height * (5 + row_size) + 4);
  put_be(&writer, 0x7801, 2);
  for (int y = 0; y < height; y++) {
    uint8_t header[] = {y == height - 1, row_size, row_size >> 8, ~row_size, ~row_size >> 8};
    for (size_t i = 0; i < sizeof header; i++) put_byte(&writer, header[i]);
    put_pixel_byte(&writer, 0);  // No filter.
    for (int i = 0; i < 3 * width; i++) put_pixel_byte(&writer, *rgb++);
  }
  put_be(&writer, writer.adler_high << 16 | writer.adler_low, 4);
  end_chunk(&writer);

  begin_chunk(&writer, "IEND", 0);
  end_chunk(&writer);
  bool has_failed = ferror(writer.file);
  return fclose(writer.file) == 0 && !has_failed;
}
