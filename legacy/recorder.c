/* Packs each action into a record, and appends it to the file. */
#include <stdlib.h>

#include "ink.h"

typedef struct { uint8_t *bytes; size_t size, capacity; } record;

static void put(record *r, int byte) {
  r->bytes = ink_reserve(r->bytes, &r->capacity, r->size + 1, 1);
  r->bytes[r->size++] = (uint8_t)byte;
}

static void put_point(record *r, ink_point point) {
  put(r, point.x & 0xff);
  put(r, point.x >> 8);
  put(r, point.y & 0xff);
  put(r, point.y >> 8);
}

/* Goes from one sample to the next in as few steps as will fit. */
static void put_steps(record *r, ink_point from, ink_point to) {
  int dx = to.x - from.x, dy = to.y - from.y;
  int longest = abs(dx) > abs(dy) ? abs(dx) : abs(dy);
  int steps = longest == 0 ? 1 : (longest + INK_MAX_STEP - 1) / INK_MAX_STEP;
  for (int i = 0; i < steps; i++) {
    int step_x = dx * (i + 1) / steps - dx * i / steps;
    int step_y = dy * (i + 1) / steps - dy * i / steps;
    put(r, (step_x + INK_MAX_STEP) << 4 | (step_y + INK_MAX_STEP));
  }
}

static void put_path(record *r, const ink_point *path, size_t count) {
  put_point(r, path[0]);
  for (size_t i = 1; i < count; i++) put_steps(r, path[i - 1], path[i]);
}

/* Leaves room for the rest of the head, which finish fills in. */
static record start(char kind) {
  record r = {0};
  put(&r, kind);
  while (r.size < INK_HEAD_SIZE) put(&r, 0);
  return r;
}

static ink_written append(FILE *file, const void *bytes, size_t size) {
  return fwrite(bytes, 1, size, file) == size && fflush(file) == 0 ? INK_WRITTEN : INK_WRITE_FAILED;
}

static ink_written finish(FILE *file, record *r) {
  ink_written outcome = INK_INVALID;
  size_t body_size = r->size - INK_HEAD_SIZE;
  if (body_size <= UINT32_MAX) {
    for (int i = 0; i < 4; i++) r->bytes[1 + i] = (uint8_t)(body_size >> 8 * i);
    r->bytes[5] = ink_head_check(r->bytes);
    uint32_t crc = ink_crc32(r->bytes, r->size);
    for (int i = 0; i < INK_CRC_SIZE; i++) put(r, (crc >> 8 * i) & 0xff);
    outcome = append(file, r->bytes, r->size);
  }

  free(r->bytes);
  return outcome;
}

static int is_layer(ink_layer layer) { return layer == INK_PUPIL || layer == INK_TEACHER; }

static int is_path(const ink_point *path, size_t count) {
  for (size_t i = 0; i < count; i++) {
    if (!ink_is_on_page(path[i])) return 0;
  }
  return count > 0;
}

ink_written ink_begin(FILE *file) { return append(file, INK_MAGIC, INK_MAGIC_SIZE); }

ink_written ink_draw(FILE *file, ink_layer layer, ink_pen pen, const ink_point *path,
                     size_t count) {
  if (!is_layer(layer) || pen.radius == 0 || !is_path(path, count)) return INK_INVALID;

  record r = start('D');
  put(&r, layer);
  put(&r, pen.radius);
  put(&r, pen.red);
  put(&r, pen.green);
  put(&r, pen.blue);
  put_path(&r, path, count);
  return finish(file, &r);
}

ink_written ink_erase(FILE *file, ink_layer layer, uint8_t radius, const ink_point *path,
                      size_t count) {
  if (!is_layer(layer) || radius < INK_MIN_ERASER_RADIUS || !is_path(path, count)) {
    return INK_INVALID;
  }

  record r = start('E');
  put(&r, layer);
  put(&r, radius);
  put_path(&r, path, count);
  return finish(file, &r);
}

ink_written ink_move(FILE *file, ink_layer layer, ink_box box, ink_point to) {
  if (!is_layer(layer) || !ink_is_valid_move(box, to)) return INK_INVALID;

  record r = start('M');
  put(&r, layer);
  put_point(&r, box.low);
  put_point(&r, box.high);
  put_point(&r, to);
  return finish(file, &r);
}

ink_written ink_undo(FILE *file, ink_layer layer) {
  if (!is_layer(layer)) return INK_INVALID;

  record r = start('U');
  put(&r, layer);
  return finish(file, &r);
}

ink_written ink_close(FILE *file) {
  record r = start('C');
  return finish(file, &r);
}
