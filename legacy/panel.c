#include "panel.h"

#include <stdbool.h>
#include <stdlib.h>
#include <string.h>

enum { FIXED, STRETCHED, REPEATED };
enum { MAGIC_BYTES = 4, COUNT_BYTES = 2, BAND_BYTES = 5, PIXEL_BYTES = 4 };
static const char magic[] = "PANL";

struct band {
  uint32_t kind, length, stored;
};

struct axis {
  const uint8_t *bands;
  uint32_t count;
  uint32_t length, stored, minimum, flexible; /* These are totals over the bands. */
};

struct panel {
  struct axis columns, rows;
  const uint8_t *pixels;
};

const char *panel_message(panel_status status) {
  switch (status) {
    case PANEL_OK: return "no error";
    case PANEL_DAMAGED: return "it isn't a panel file, or it's damaged";
    case PANEL_BAD_ARTWORK: return "the artwork is too large, or its borders leave no middle";
    case PANEL_TOO_SMALL: return "that's below the panel's minimum size";
    case PANEL_RIGID: return "the panel has no band that can grow in that direction";
    case PANEL_NO_MEMORY: return "there isn't enough memory";
  }
  abort();
}

static uint32_t get_number(const uint8_t *at, int bytes) {
  uint32_t number = 0;
  while (bytes--) number = number << 8 | *at++;
  return number;
}

static uint8_t *put_number(uint8_t *at, uint32_t number, int bytes) {
  while (bytes--) *at++ = (uint8_t)(number >> 8 * bytes);
  return at;
}

/* Saving */

static uint8_t *put_whole_band(uint8_t *at, uint32_t kind, uint32_t length) {
  at = put_number(at, kind, 1);
  at = put_number(at, length, 2);
  return put_number(at, length, 2);
}

static uint8_t *put_bordered_axis(uint8_t *at, uint32_t length, uint32_t border) {
  at = put_number(at, border ? 3 : 1, COUNT_BYTES);
  if (border) at = put_whole_band(at, FIXED, border);
  at = put_whole_band(at, STRETCHED, length - 2 * border);
  if (border) at = put_whole_band(at, FIXED, border);
  return at;
}

static bool can_save_axis(uint32_t length, uint32_t border) {
  return length <= PANEL_MAX_SIDE && 2 * (uint64_t)border < length;
}

panel_status panel_save(const uint32_t *pixels, uint32_t width, uint32_t height, uint32_t border,
                        uint8_t **file, size_t *file_size) {
  if (!can_save_axis(width, border) || !can_save_axis(height, border)) return PANEL_BAD_ARTWORK;

  size_t count = (size_t)width * height;
  size_t largest_header = MAGIC_BYTES + 2 * (COUNT_BYTES + 3 * BAND_BYTES);
  if (count > (SIZE_MAX - largest_header) / PIXEL_BYTES) return PANEL_NO_MEMORY;
  uint8_t *start = malloc(largest_header + count * PIXEL_BYTES);
  if (!start) return PANEL_NO_MEMORY;

  memcpy(start, magic, MAGIC_BYTES);
  uint8_t *at = put_bordered_axis(start + MAGIC_BYTES, width, border);
  at = put_bordered_axis(at, height, border);
  for (size_t i = 0; i < count; i++) at = put_number(at, pixels[i], PIXEL_BYTES);

  *file = start;
  *file_size = (size_t)(at - start);
  return PANEL_OK;
}

/* Reading */

static struct band band_at(const struct axis *axis, uint32_t index) {
  const uint8_t *at = axis->bands + index * BAND_BYTES;
  return (struct band){at[0], get_number(at + 1, 2), get_number(at + 3, 2)};
}

static uint32_t band_minimum(struct band band) { return band.kind == STRETCHED ? 1 : band.stored; }

static uint32_t band_flexible(struct band band) { return band.kind == FIXED ? 0 : band.length; }

static bool read_axis(const uint8_t **at, const uint8_t *end, struct axis *axis) {
  if (end - *at < COUNT_BYTES) return false;
  *axis = (struct axis){.bands = *at + COUNT_BYTES, .count = get_number(*at, COUNT_BYTES)};
  if (axis->count == 0 || (size_t)(end - axis->bands) < axis->count * BAND_BYTES) return false;
  *at = axis->bands + axis->count * BAND_BYTES;

  for (uint32_t i = 0; i < axis->count; i++) {
    struct band band = band_at(axis, i);
    if (band.kind > REPEATED || band.stored == 0 || band.stored > band.length) return false;
    if (band.kind == FIXED && band.stored != band.length) return false;
    axis->length += band.length;
    axis->stored += band.stored;
    axis->minimum += band_minimum(band);
    axis->flexible += band_flexible(band);
  }
  return axis->length <= PANEL_MAX_SIDE;
}

static bool read_panel(const uint8_t *file, size_t file_size, struct panel *panel) {
  if (file_size < MAGIC_BYTES || memcmp(file, magic, MAGIC_BYTES) != 0) return false;
  const uint8_t *at = file + MAGIC_BYTES, *end = file + file_size;
  if (!read_axis(&at, end, &panel->columns) || !read_axis(&at, end, &panel->rows)) return false;
  panel->pixels = at;
  return (uint64_t)(end - at) == (uint64_t)panel->columns.stored * panel->rows.stored * PIXEL_BYTES;
}

panel_status panel_measure(const uint8_t *file, size_t file_size, panel_sizes *sizes) {
  struct panel panel;
  if (!read_panel(file, file_size, &panel)) return PANEL_DAMAGED;
  sizes->original_width = panel.columns.length;
  sizes->original_height = panel.rows.length;
  sizes->minimum_width = panel.columns.minimum;
  sizes->minimum_height = panel.rows.minimum;
  return PANEL_OK;
}

/* Drawing */

static bool can_grow_to(const struct axis *axis, uint32_t size) {
  return size <= axis->length || axis->flexible > 0;
}

/* Works out which stored line goes at each of `size` places. */
static void lay_out(const struct axis *axis, uint32_t size, uint32_t *sources) {
  bool grows = size > axis->length;
  uint64_t change = grows ? size - axis->length : axis->length - size;
  uint64_t total_weight = grows ? axis->flexible : axis->length - axis->minimum;
  uint64_t weight_so_far = 0, change_so_far = 0;
  uint32_t first_stored = 0;

  for (uint32_t i = 0; i < axis->count; i++) {
    struct band band = band_at(axis, i);

    /* Rounding the running total, and not each share, makes the shares add up exactly. */
    weight_so_far += grows ? band_flexible(band) : band.length - band_minimum(band);
    uint64_t share = change ? change * weight_so_far / total_weight - change_so_far : 0;
    change_so_far += share;

    uint64_t drawn = grows ? band.length + share : band.length - share;
    for (uint64_t at = 0; at < drawn; at++) {
      uint64_t line = band.kind == STRETCHED ? at * band.stored / drawn : at % band.stored;
      *sources++ = first_stored + (uint32_t)line;
    }
    first_stored += band.stored;
  }
}

panel_status panel_draw(const uint8_t *file, size_t file_size, uint32_t width, uint32_t height,
                        uint32_t **pixels) {
  struct panel panel;
  if (!read_panel(file, file_size, &panel)) return PANEL_DAMAGED;
  if (width < panel.columns.minimum || height < panel.rows.minimum) return PANEL_TOO_SMALL;
  if (!can_grow_to(&panel.columns, width) || !can_grow_to(&panel.rows, height)) return PANEL_RIGID;
  if (width > SIZE_MAX / height) return PANEL_NO_MEMORY;

  uint32_t *xs = calloc(width, sizeof *xs), *ys = calloc(height, sizeof *ys);
  uint32_t *out = *pixels = xs && ys ? calloc((size_t)width * height, sizeof *out) : NULL;
  if (out) {
    lay_out(&panel.columns, width, xs);
    lay_out(&panel.rows, height, ys);
    for (uint32_t y = 0; y < height; y++) {
      const uint8_t *row = panel.pixels + (size_t)ys[y] * panel.columns.stored * PIXEL_BYTES;
      for (uint32_t x = 0; x < width; x++) {
        *out++ = get_number(row + xs[x] * PIXEL_BYTES, PIXEL_BYTES);
      }
    }
  }

  free(xs);
  free(ys);
  return out ? PANEL_OK : PANEL_NO_MEMORY;
}
