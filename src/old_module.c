// The C side of old_module.stet.
// files: legacy
// cc: -Ilegacy legacy/panel.c
#include <stdlib.h>
#include "panel.h"
#include "stet.h"

static StetOutcome old_module_save(U32Slice pixels, uint32_t width, uint32_t height,
                                   uint32_t border, StetOutcome ok(Bytes result)) {
  if (pixels.size != (uint64_t)width * height) return stet_fail("the pixels don't fit that size");

  uint8_t *file;
  size_t file_size;
  panel_status status = panel_save(pixels.data, width, height, border, &file, &file_size);
  if (status != PANEL_OK) return stet_fail("%s", panel_message(status));

  Bytes result = stet_bytes(file, file_size);
  free(file);
  return ok(result);
}

static StetOutcome old_module_measure(Bytes file, StetOutcome ok(Sizes result)) {
  panel_sizes sizes;
  panel_status status = panel_measure(file.data, file.size, &sizes);
  if (status != PANEL_OK) return stet_fail("%s", panel_message(status));
  return ok((Sizes){
      .original = {.width = sizes.original_width, .height = sizes.original_height},
      .minimum = {.width = sizes.minimum_width, .height = sizes.minimum_height},
  });
}

static StetOutcome old_module_draw_pixels(Bytes file, uint32_t width, uint32_t height,
                                          StetOutcome ok(U32List result)) {
  uint32_t *pixels;
  panel_status status = panel_draw(file.data, file.size, width, height, &pixels);
  if (status != PANEL_OK) return stet_fail("%s", panel_message(status));

  U32List result = {0};
  stet_append(&result, pixels, (size_t)width * height);
  free(pixels);
  return ok(result);
}
