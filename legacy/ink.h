/* The tablet notebook's own library. FORMAT.md describes its files. */
#ifndef INK_H
#define INK_H

#include <stddef.h>
#include <stdint.h>
#include <stdio.h>

#define INK_MAGIC "INK1"

enum {
  INK_MAGIC_SIZE = 4,
  INK_HEAD_SIZE = 6,
  INK_CRC_SIZE = 4,
  INK_PAGE_WIDTH = 2100,
  INK_PAGE_HEIGHT = 2970,
  INK_MAX_STEP = 7,
  INK_MIN_ERASER_RADIUS = 5
};

typedef enum { INK_PUPIL, INK_TEACHER, INK_LAYERS } ink_layer;
typedef struct { int x, y; } ink_point;
typedef struct { ink_point low, high; } ink_box; /* Both corners are inside it. */
typedef struct { uint8_t radius, red, green, blue; } ink_pen;

/* The recorder. Each call appends one record and flushes it, so a tablet that loses power loses at
 * most the action that it was writing. An invalid action writes nothing. */

typedef enum { INK_WRITTEN, INK_INVALID, INK_WRITE_FAILED } ink_written;

ink_written ink_begin(FILE *file);
ink_written ink_draw(FILE *file, ink_layer layer, ink_pen pen, const ink_point *path, size_t count);
ink_written ink_erase(FILE *file, ink_layer layer, uint8_t radius, const ink_point *path,
                      size_t count);
ink_written ink_move(FILE *file, ink_layer layer, ink_box box, ink_point to);
ink_written ink_undo(FILE *file, ink_layer layer);
ink_written ink_close(FILE *file);

/* The page reader. */

/* A point that's left on the page. A stroke is a run of marks, of which only the first isn't joined
 * to the one before it. */
typedef struct { ink_point point; ink_pen pen; int is_joined; } ink_mark;
typedef struct { ink_mark *marks; size_t count, capacity; } ink_marks;
typedef struct { ink_marks layers[INK_LAYERS]; } ink_page;

typedef enum { INK_WHOLE, INK_CUT_SHORT, INK_DAMAGED } ink_condition;

/* Fills in `page`, which the caller has to free. A damaged file leaves it blank. */
ink_condition ink_read_page(const uint8_t *bytes, size_t size, ink_page *page);
void ink_free_page(ink_page *page);

/* Helpers that the library's parts share. */

int ink_is_on_page(ink_point point);
int ink_is_valid_move(ink_box box, ink_point to);
uint8_t ink_head_check(const uint8_t *head);
uint32_t ink_crc32(const uint8_t *bytes, size_t size);

/* Returns `items` with room for at least `count` of them. Aborts if memory runs out. */
void *ink_reserve(void *items, size_t *capacity, size_t count, size_t item_size);

#endif
