/* Saves resizable panels with equal borders, and draws them at any size.
 *
 * A panel file holds, with every number big-endian:
 *
 *   "PANL"
 *   the column bands, left to right:  u16 count, then each band
 *   the row bands, top to bottom:     u16 count, then each band
 *   the stored pixels, row by row:    u32 0xRRGGBBAA
 *
 * A band is a u8 kind, its u16 length in the artwork, and the u16 number of lines (columns or rows)
 * that are stored for it, which is from 1 to its length. The stored pixels are those where a stored
 * column crosses a stored row. On each axis the lengths add up to at most PANEL_MAX_SIDE.
 *
 *   0  fixed      All of it is stored, and it's always drawn at its length.
 *   1  stretched  Its lines are scaled to fit, with no blending. It can shrink to one line.
 *   2  repeated   Its lines are tiled, with the last copy cut short. It can shrink to one copy.
 *
 * Stretched and repeated bands share extra room in proportion to their lengths, and give room up in
 * proportion to how much they can spare. An axis that has only fixed bands has only one size.
 */
#ifndef PANEL_H
#define PANEL_H

#include <stddef.h>
#include <stdint.h>

#define PANEL_MAX_SIDE 65535

typedef enum {
  PANEL_OK,
  PANEL_DAMAGED,
  PANEL_BAD_ARTWORK,
  PANEL_TOO_SMALL,
  PANEL_RIGID,
  PANEL_NO_MEMORY
} panel_status;

const char *panel_message(panel_status status);

/* Writes a panel whose outer `border` pixels are fixed, and whose middle is stretched, whatever is
 * in it. The caller frees *file. */
panel_status panel_save(const uint32_t *pixels, uint32_t width, uint32_t height, uint32_t border,
                        uint8_t **file, size_t *file_size);

typedef struct {
  uint32_t original_width, original_height, minimum_width, minimum_height;
} panel_sizes;

panel_status panel_measure(const uint8_t *file, size_t file_size, panel_sizes *sizes);

/* Draws width * height pixels, row by row. The caller frees *pixels. */
panel_status panel_draw(const uint8_t *file, size_t file_size, uint32_t width, uint32_t height,
                        uint32_t **pixels);

#endif
