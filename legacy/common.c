#include <stdlib.h>

#include "ink.h"

int ink_is_on_page(ink_point point) {
  return point.x >= 0 && point.x < INK_PAGE_WIDTH && point.y >= 0 && point.y < INK_PAGE_HEIGHT;
}

int ink_is_valid_move(ink_box box, ink_point to) {
  if (!ink_is_on_page(box.low) || !ink_is_on_page(box.high) || !ink_is_on_page(to)) return 0;
  if (box.low.x > box.high.x || box.low.y > box.high.y) return 0;

  ink_point far_corner = {to.x + box.high.x - box.low.x, to.y + box.high.y - box.low.y};
  return ink_is_on_page(far_corner);
}

uint8_t ink_head_check(const uint8_t *head) {
  return (uint8_t)(0xff ^ head[0] ^ head[1] ^ head[2] ^ head[3] ^ head[4]);
}

uint32_t ink_crc32(const uint8_t *bytes, size_t size) {
  uint32_t crc = 0xffffffff;
  for (size_t i = 0; i < size; i++) {
    crc ^= bytes[i];
    for (int bit = 0; bit < 8; bit++) crc = (crc >> 1) ^ (crc & 1 ? 0xedb88320 : 0);
  }
  return ~crc;
}

void *ink_reserve(void *items, size_t *capacity, size_t count, size_t item_size) {
  if (count <= *capacity) return items;
  if (count > SIZE_MAX / 2 / item_size) abort();

  *capacity = count > 2 * *capacity ? count : 2 * *capacity;
  items = realloc(items, *capacity * item_size);
  if (!items) abort();
  return items;
}
