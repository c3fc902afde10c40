/* Works out a page in three passes: it checks and lists the records, goes backward to strike out
 * those that were undone, and then plays the rest. */
#include <stdlib.h>
#include <string.h>

#include "ink.h"

typedef struct { uint8_t kind; const uint8_t *body; size_t size; int is_undone; } record;
typedef struct { record *items; size_t count, capacity; } records;

/* Where each part of a body starts. The layer is always first. */
enum { RADIUS_AT = 1, COLOR_AT = 2, DRAW_PATH_AT = 5, ERASE_PATH_AT = 2 };
enum { LOW_AT = 1, HIGH_AT = 5, TO_AT = 9, MOVE_SIZE = 13, POINT_SIZE = 4 };

static uint32_t get32(const uint8_t *b) { return b[0] | b[1] << 8 | b[2] << 16 | (uint32_t)b[3] << 24; }
static ink_point get_point(const uint8_t *b) { return (ink_point){b[0] | b[1] << 8, b[2] | b[3] << 8}; }
static ink_box get_box(record move) {
  return (ink_box){get_point(move.body + LOW_AT), get_point(move.body + HIGH_AT)};
}

/* Unpacks the path that starts at `at` in the body. Returns NULL if it isn't valid. */
static ink_point *get_path(record r, size_t at, size_t *count) {
  if (r.size < at + POINT_SIZE) return NULL;
  const uint8_t *steps = r.body + at + POINT_SIZE;
  size_t capacity = 0;
  *count = r.size - at - POINT_SIZE + 1;
  ink_point *path = ink_reserve(NULL, &capacity, *count, sizeof *path);

  path[0] = get_point(r.body + at);
  int is_valid = ink_is_on_page(path[0]);
  for (size_t i = 1; is_valid && i < *count; i++) {
    int dx = (steps[i - 1] >> 4) - INK_MAX_STEP, dy = (steps[i - 1] & 15) - INK_MAX_STEP;
    path[i] = (ink_point){path[i - 1].x + dx, path[i - 1].y + dy};
    is_valid = dx <= INK_MAX_STEP && dy <= INK_MAX_STEP && ink_is_on_page(path[i]);
  }

  if (is_valid) return path;
  free(path);
  return NULL;
}

static int has_path(record r, size_t at) {
  size_t count;
  ink_point *path = get_path(r, at, &count);
  int is_valid = path != NULL;
  free(path);
  return is_valid;
}

static int is_action(record r) {
  if (r.size == 0 || r.body[0] >= INK_LAYERS) return 0;
  switch (r.kind) {
    case 'D': return has_path(r, DRAW_PATH_AT) && r.body[RADIUS_AT] > 0;
    case 'E': return has_path(r, ERASE_PATH_AT) && r.body[RADIUS_AT] >= INK_MIN_ERASER_RADIUS;
    case 'M': return r.size == MOVE_SIZE && ink_is_valid_move(get_box(r), get_point(r.body + TO_AT));
    case 'U': return r.size == 1;
    default: return 0;
  }
}

/* Bytes to put in place of those that a cut took from a record's body. If any bytes can make it
 * valid, one of these can. A box reaches to the page's far corner, but if the cut left half of that
 * corner's x or y, the other half may have to be one less. */
typedef struct { uint8_t kind, size, body[MOVE_SIZE]; } filler;

static const filler fillers[] = {
    {'D', DRAW_PATH_AT + POINT_SIZE, {[RADIUS_AT] = 1}},
    {'E', ERASE_PATH_AT + POINT_SIZE, {[RADIUS_AT] = INK_MIN_ERASER_RADIUS}},
    {'M', MOVE_SIZE, {[HIGH_AT] = 51, 8, 153, 11}},
    {'M', MOVE_SIZE, {[HIGH_AT] = 51, 7, 153, 11}},
    {'M', MOVE_SIZE, {[HIGH_AT] = 51, 8, 153, 10}},
    {'U', 1, {0}},
    {'C', 0, {0}},
};

/* Tests whether the filler helps to make a valid record of the `count` bytes at `head`. */
static int fits(filler f, const uint8_t *head, size_t count) {
  if (head[0] != f.kind) return 0;

  /* A valid path can be made any longer, with steps that stay in place. */
  int can_grow = f.kind == 'D' || f.kind == 'E';
  uint8_t size_bytes[4] = {f.size};
  if (can_grow) memset(size_bytes, 0xff, sizeof size_bytes);
  for (size_t i = 1; i < count && i <= sizeof size_bytes; i++) size_bytes[i - 1] = head[i];
  size_t size = get32(size_bytes);

  size_t rest = count > INK_HEAD_SIZE ? count - INK_HEAD_SIZE : 0;
  record r = {f.kind, head + count - rest, rest < size ? rest : size, 0};
  if (rest > size) {
    uint32_t crc = ink_crc32(head, INK_HEAD_SIZE + size);
    for (size_t i = size; i < rest; i++, crc >>= 8) {
      if (r.body[i] != (crc & 0xff)) return 0;
    }
  }

  if (r.size < f.size) {
    r.body = memcpy(f.body, r.body, r.size);
    r.size = f.size;
  }
  if (can_grow ? size < r.size : size != r.size) return 0;
  return r.kind == 'C' ? r.size == 0 : is_action(r);
}

/* Judges a file that ends after `count` bytes of a record. Damage can leave a record that seems to
 * run past the file's end too, so it's only a cut if more bytes could make the record valid. */
static ink_condition judge_unfinished(const uint8_t *head, size_t count) {
  if (count == 0) return INK_CUT_SHORT;
  for (size_t i = 0; i < sizeof fillers / sizeof *fillers; i++) {
    if (fits(fillers[i], head, count)) return INK_CUT_SHORT;
  }
  return INK_DAMAGED;
}

static ink_condition list_records(const uint8_t *bytes, size_t size, records *list) {
  for (size_t i = 0; i < INK_MAGIC_SIZE; i++) {
    if (i == size) return INK_CUT_SHORT;
    if (bytes[i] != INK_MAGIC[i]) return INK_DAMAGED;
  }

  for (size_t at = INK_MAGIC_SIZE;;) {
    const uint8_t *head = bytes + at;
    if (size - at < INK_HEAD_SIZE) return judge_unfinished(head, size - at);
    if (head[5] != ink_head_check(head)) return INK_DAMAGED;

    record r = {head[0], head + INK_HEAD_SIZE, get32(head + 1), 0};
    if (size - at - INK_HEAD_SIZE < (uint64_t)r.size + INK_CRC_SIZE) {
      return judge_unfinished(head, size - at);
    }
    if (get32(r.body + r.size) != ink_crc32(head, INK_HEAD_SIZE + r.size)) return INK_DAMAGED;

    at += INK_HEAD_SIZE + r.size + INK_CRC_SIZE;
    if (r.kind == 'C') return r.size == 0 && at == size ? INK_WHOLE : INK_DAMAGED;
    if (!is_action(r)) return INK_DAMAGED;
    list->items = ink_reserve(list->items, &list->capacity, list->count + 1, sizeof r);
    list->items[list->count++] = r;
  }
}

static void strike_out_undone(records *list) {
  size_t undos[INK_LAYERS] = {0};
  for (size_t i = list->count; i-- > 0;) {
    record *r = &list->items[i];
    if (r->kind == 'U') {
      undos[r->body[0]]++;
    } else if (undos[r->body[0]] > 0) {
      undos[r->body[0]]--;
      r->is_undone = 1;
    }
  }
}

static int is_in_box(ink_point p, ink_box box, int margin) {
  return p.x >= box.low.x - margin && p.x <= box.high.x + margin &&
         p.y >= box.low.y - margin && p.y <= box.high.y + margin;
}

static void play_draw(ink_marks *layer, record r) {
  const uint8_t *color = r.body + COLOR_AT;
  ink_pen pen = {r.body[RADIUS_AT], color[0], color[1], color[2]};
  size_t count;
  ink_point *path = get_path(r, DRAW_PATH_AT, &count);
  layer->marks = ink_reserve(layer->marks, &layer->capacity, layer->count + count, sizeof(ink_mark));
  for (size_t i = 0; i < count; i++) layer->marks[layer->count++] = (ink_mark){path[i], pen, i > 0};
  free(path);
}

static int64_t square(int64_t n) { return n * n; }

/* Tests whether any point of the path is within `reach` of the line from a to b. */
static int is_touched(ink_point a, ink_point b, const ink_point *path, size_t count, int reach) {
  int dx = b.x - a.x, dy = b.y - a.y, length2 = dx * dx + dy * dy;
  for (size_t i = 0; i < count; i++) {
    int x = path[i].x - a.x, y = path[i].y - a.y, along = x * dx + y * dy;
    int is_near = along <= 0         ? square(x) + square(y) <= square(reach)
                  : along >= length2 ? square(x - dx) + square(y - dy) <= square(reach)
                                     : square(x * dy - y * dx) <= square(reach) * length2;
    if (is_near) return 1;
  }
  return 0;
}

static void play_erase(ink_marks *layer, record r) {
  size_t count, kept = 0;
  ink_point *path = get_path(r, ERASE_PATH_AT, &count);
  ink_box box = {path[0], path[0]};
  for (size_t i = 1; i < count; i++) {
    if (path[i].x < box.low.x) box.low.x = path[i].x;
    if (path[i].y < box.low.y) box.low.y = path[i].y;
    if (path[i].x > box.high.x) box.high.x = path[i].x;
    if (path[i].y > box.high.y) box.high.y = path[i].y;
  }

  ink_point previous = {0, 0};
  for (size_t i = 0; i < layer->count; i++) {
    ink_mark mark = layer->marks[i];
    int reach = r.body[RADIUS_AT] + mark.pen.radius, is_kept = 1;
    if (is_in_box(mark.point, box, reach + INK_MAX_STEP)) {
      is_kept = !is_touched(mark.point, mark.point, path, count, reach);
      if (mark.is_joined && is_touched(previous, mark.point, path, count, reach)) mark.is_joined = 0;
    }

    previous = mark.point;
    if (is_kept) layer->marks[kept++] = mark;
  }

  layer->count = kept;
  free(path);
}

static void play_move(ink_marks *layer, record r) {
  ink_box box = get_box(r);
  ink_point to = get_point(r.body + TO_AT);
  for (size_t start = 0, end = 0; start < layer->count; start = end) {
    int is_inside = 1;
    do {
      is_inside = is_inside && is_in_box(layer->marks[end].point, box, 0);
    } while (++end < layer->count && layer->marks[end].is_joined);

    for (size_t i = start; is_inside && i < end; i++) {
      layer->marks[i].point.x += to.x - box.low.x;
      layer->marks[i].point.y += to.y - box.low.y;
    }
  }
}

ink_condition ink_read_page(const uint8_t *bytes, size_t size, ink_page *page) {
  memset(page, 0, sizeof *page);
  records list = {0};
  ink_condition condition = list_records(bytes, size, &list);
  if (condition == INK_DAMAGED) list.count = 0;

  strike_out_undone(&list);
  for (size_t i = 0; i < list.count; i++) {
    record r = list.items[i];
    if (r.is_undone) continue;
    ink_marks *layer = &page->layers[r.body[0]];
    if (r.kind == 'D') play_draw(layer, r);
    if (r.kind == 'E') play_erase(layer, r);
    if (r.kind == 'M') play_move(layer, r);
  }

  free(list.items);
  return condition;
}

void ink_free_page(ink_page *page) {
  for (int i = 0; i < INK_LAYERS; i++) free(page->layers[i].marks);
  memset(page, 0, sizeof *page);
}
