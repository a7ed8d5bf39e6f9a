// The C side of png_file.stet. This avoids libpng's simplified API, which corrects gamma and so
// would change the artwork's pixels.
// cc: -lpng -lz
#include <arpa/inet.h>
#include <png.h>
#include <stdio.h>
#include <stdlib.h>
#include <string.h>
#include <zlib.h>
#include "stet.h"

static const png_uint_32 idat_chunk = 0x49444154;  // "IDAT"

// libpng reports an error by a longjmp, so whatever has to outlast one is kept here, outside the
// function that calls setjmp.
typedef struct {
  Bytes file;  // What's left to read, or what has been written.
  uint32_t *pixels, width, height;
  z_stream check;  // The compressed data that has been read so far.
  int check_status;
  char error[200];
} Job;

static void on_error(png_structp png, const char *message) {
  Job *job = png_get_error_ptr(png);
  snprintf(job->error, sizeof job->error, "%s", message);
  png_longjmp(png, 1);
}

// These leave no doubt about any pixel.
static const char *const harmless_warnings[] = {
    "IDAT: Extra compressed data",
    "IDAT: Too much image data",
    "PLTE: ignored in grayscale PNG",
    "tRNS: invalid with alpha channel",
    "tRNS chunk has out-of-range samples for bit_depth",
};

// libpng only warns when it drops a malformed transparency chunk, or finds a wrong checksum late.
static void on_warning(png_structp png, const char *message) {
  for (size_t i = 0; i < sizeof harmless_warnings / sizeof *harmless_warnings; i++) {
    if (strcmp(message, harmless_warnings[i]) == 0) return;
  }
  on_error(png, message);
}

// Once libpng has the last row, it may skip the rest of the compressed data, checksum and all. So
// zlib gets that data too, and follows it to its end.
static void check_data(Job *job, png_bytep data, size_t size) {
  job->check.next_in = data;
  job->check.avail_in = size;
  while (job->check_status == Z_OK && job->check.avail_in > 0) {
    Bytef unused[1 << 16];
    job->check.next_out = unused;
    job->check.avail_out = sizeof unused;
    job->check_status = inflate(&job->check, Z_NO_FLUSH);
  }
}

// The messages are those that libpng gives when it does notice.
static void finish_check(png_structp png, Job *job) {
  if (job->check_status == Z_STREAM_END) return;
  if (job->check_status == Z_OK) png_error(png, "Not enough image data");
  const char *reason = job->check.msg ? job->check.msg : zError(job->check_status);
  char message[100];
  snprintf(message, sizeof message, "IDAT: %s", reason);
  png_error(png, message);
}

static void on_read(png_structp png, png_bytep data, size_t size) {
  Job *job = png_get_io_ptr(png);
  if (size > job->file.size) png_error(png, "the file is cut short");
  memcpy(data, job->file.data, size);
  job->file.data += size;
  job->file.size -= size;

  bool is_in_body = png_get_io_state(png) & PNG_IO_CHUNK_DATA;
  if (is_in_body && png_get_io_chunk_type(png) == idat_chunk) check_data(job, data, size);
}

static void on_write(png_structp png, png_bytep data, size_t size) {
  Job *job = png_get_io_ptr(png);
  stet_append(&job->file, data, size);
}

static void on_flush(png_structp png) {}

// Turns the palette indexes at the start of each row into pixels. libpng would do that too, but it
// makes a pixel black if the palette doesn't have it.
static void apply_palette(png_structp png, png_infop info, Job *job) {
  png_colorp colors = NULL;
  png_bytep alphas = NULL;
  int color_count = 0, alpha_count = 0;
  png_get_PLTE(png, info, &colors, &color_count);
  png_get_tRNS(png, info, &alphas, &alpha_count, NULL);

  for (size_t y = 0; y < job->height; y++) {
    png_bytep row = (png_bytep)(job->pixels + y * job->width);

    // Going backward, no pixel is written over an index that's still to be read.
    for (size_t x = job->width; x-- > 0;) {
      int index = row[x];
      if (index >= color_count) png_error(png, "it has a pixel that isn't in its palette");
      png_color color = colors[index];
      png_byte alpha = index < alpha_count ? alphas[index] : 0xff;
      memcpy(row + 4 * x, (png_byte[]){color.red, color.green, color.blue, alpha}, 4);
    }
  }
}

static bool read_png(png_structp png, png_infop info, Job *job) {
  if (setjmp(png_jmpbuf(png))) return false;
  png_set_read_fn(png, job, on_read);
  // By default libpng drops a damaged transparency chunk, and carries on.
  png_set_crc_action(png, PNG_CRC_ERROR_QUIT, PNG_CRC_ERROR_QUIT);
  // Chunks that hold no pixels, such as color profiles, are skipped at any size with no warning.
  png_set_keep_unknown_chunks(png, PNG_HANDLE_CHUNK_NEVER, NULL, -1);
  png_set_chunk_malloc_max(png, 0);
  png_read_info(png, info);
  if (png_get_bit_depth(png, info) > 8) png_error(png, "it has 16 bits a channel, and panels have 8");

  bool has_palette = png_get_color_type(png, info) == PNG_COLOR_TYPE_PALETTE;
  if (has_palette) {
    png_set_packing(png);
  } else {
    png_set_expand(png);
    png_set_gray_to_rgb(png);
    png_set_add_alpha(png, 0xff, PNG_FILLER_AFTER);
  }
  int passes = png_set_interlace_handling(png);
  png_read_update_info(png, info);

  // calloc's pages cost nothing until they're written, so a header that lies wastes no memory.
  job->width = png_get_image_width(png, info);
  job->height = png_get_image_height(png, info);
  job->pixels = calloc(job->height, job->width * sizeof *job->pixels);
  if (!job->pixels) png_error(png, "there isn't enough memory");

  for (int pass = 0; pass < passes; pass++) {
    for (size_t y = 0; y < job->height; y++) {
      png_read_row(png, (png_bytep)(job->pixels + y * job->width), NULL);
    }
  }
  // Without `info`, libpng wouldn't notice a transparency chunk that comes too late.
  png_read_end(png, info);
  finish_check(png, job);
  if (has_palette) apply_palette(png, info, job);
  return true;
}

static StetOutcome png_file_read_pixels(Bytes file, StetOutcome ok(Decoded result)) {
  if (png_sig_cmp(file.data, 0, file.size) != 0) return stet_fail("it isn't a PNG file");

  Job job = {.file = file};
  png_structp png = png_create_read_struct(PNG_LIBPNG_VER_STRING, &job, on_error, on_warning);
  png_infop info = png_create_info_struct(png);
  if (!info || inflateInit(&job.check) != Z_OK) abort();
  bool is_read = read_png(png, info, &job);
  inflateEnd(&job.check);
  png_destroy_read_struct(&png, &info, NULL);

  U32List pixels = {0};
  if (is_read) stet_append(&pixels, job.pixels, (size_t)job.width * job.height);
  free(job.pixels);
  if (!is_read) return stet_fail("%s", job.error);

  for (size_t i = 0; i < pixels.size; i++) pixels.data[i] = ntohl(pixels.data[i]);
  return ok((Decoded){.size = {.width = job.width, .height = job.height}, .pixels = pixels});
}

// Uses job->pixels to hold one row.
static bool write_png(png_structp png, png_infop info, Job *job, const uint32_t *pixels) {
  if (setjmp(png_jmpbuf(png))) return false;
  png_set_write_fn(png, job, on_write, on_flush);
  png_set_user_limits(png, PNG_UINT_31_MAX, PNG_UINT_31_MAX);
  png_set_IHDR(png, info, job->width, job->height, 8, PNG_COLOR_TYPE_RGBA, PNG_INTERLACE_NONE,
               PNG_COMPRESSION_TYPE_DEFAULT, PNG_FILTER_TYPE_DEFAULT);
  png_write_info(png, info);

  for (size_t y = 0; y < job->height; y++) {
    for (size_t x = 0; x < job->width; x++) job->pixels[x] = htonl(pixels[y * job->width + x]);
    png_write_row(png, (png_bytep)job->pixels);
  }
  png_write_end(png, NULL);
  return true;
}

static StetOutcome png_file_write_pixels(U32Slice pixels, uint32_t width, uint32_t height,
                                         StetOutcome ok(Bytes result)) {
  if (pixels.size != (uint64_t)width * height) return stet_fail("the pixels don't fit that size");

  Job job = {.pixels = calloc(width, sizeof(uint32_t)), .width = width, .height = height};
  if (!job.pixels) return stet_fail("there isn't enough memory");
  png_structp png = png_create_write_struct(PNG_LIBPNG_VER_STRING, &job, on_error, on_warning);
  png_infop info = png_create_info_struct(png);
  if (!info) abort();
  bool is_written = write_png(png, info, &job, pixels.data);
  png_destroy_write_struct(&png, &info);

  free(job.pixels);
  return is_written ? ok(job.file) : stet_fail("%s", job.error);
}
