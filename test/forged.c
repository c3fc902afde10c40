/* Gives the old reader records that pass their checks, whatever their bodies hold. forged.sh runs
 * it. The reader's source is included so that it can be given a body by itself: inside a file, a
 * read just past the body would land in the CRC, where no sanitizer would see it. */
#include "../legacy/reader.c"

enum { MAX_BODY_SIZE = 16, MAX_FILE_SIZE = 256 };

typedef struct { uint8_t kind; size_t size; uint8_t body[MAX_BODY_SIZE]; } sample;
typedef struct { size_t size; uint8_t bytes[MAX_FILE_SIZE]; } notebook;

#define POINT(x, y) (x) % 256, (x) / 256, (y) % 256, (y) / 256

/* Valid actions at the ends of each range, so that one changed byte can break any rule. */
static const sample samples[] = {
    {'D', 11, {0, 1, 9, 9, 9, POINT(7, 7), 0x00, 0xee}},
    {'D', 11, {1, 255, 9, 9, 9, POINT(2092, 2962), 0xee, 0x00}},
    {'E', 8, {0, 5, POINT(0, 0), 0xe7, 0x07}},
    {'E', 8, {1, 255, POINT(2099, 2969), 0x70, 0x7e}},
    {'M', 13, {0, POINT(0, 0), POINT(7, 7), POINT(2092, 2962)}},
    {'M', 13, {1, POINT(2092, 2962), POINT(2099, 2969), POINT(0, 0)}},
    {'U', 1, {0}},
};

static const sample closing = {'C', 0, {0}};

/* FORMAT.md's rules for a body, written without any of the library's helpers. */

static int number(const uint8_t *bytes) { return bytes[0] + 256 * bytes[1]; }

static int keeps_path_rules(sample s, size_t at) {
  if (s.size < at + 4) return 0;
  int x = number(s.body + at), y = number(s.body + at + 2);
  for (at += 4; x >= 0 && x <= 2099 && y >= 0 && y <= 2969; at++) {
    if (at == s.size) return 1;
    if (s.body[at] / 16 == 15 || s.body[at] % 16 == 15) return 0;
    x += s.body[at] / 16 - 7;
    y += s.body[at] % 16 - 7;
  }
  return 0;
}

static int keeps_move_rules(const uint8_t *axis, int edge) {
  int low = number(axis), high = number(axis + 4), to = number(axis + 8);
  return low <= high && high <= edge && to + high - low <= edge;
}

static int keeps_rules(sample s) {
  if (s.size == 0 || s.body[0] > 1) return 0;
  if (s.kind == 'D') return keeps_path_rules(s, 5) && s.body[1] >= 1;
  if (s.kind == 'E') return keeps_path_rules(s, 2) && s.body[1] >= 5;
  if (s.kind == 'U') return s.size == 1;
  return s.kind == 'M' && s.size == 13 && keeps_move_rules(s.body + 1, 2099) &&
         keeps_move_rules(s.body + 3, 2969);
}

static void expect(int is_true, sample s, const char *problem) {
  if (is_true) return;
  fprintf(stderr, "%s: kind %d, body", problem, s.kind);
  for (size_t i = 0; i < s.size; i++) fprintf(stderr, " %02x", s.body[i]);
  fputc('\n', stderr);
  exit(1);
}

static void seal(notebook *file, sample s) {
  uint8_t *start = file->bytes + file->size;
  uint8_t head[] = {s.kind, (uint8_t)s.size, 0, 0, 0, (uint8_t)(0xff ^ s.kind ^ s.size)};
  memcpy(start, head, sizeof head);
  memcpy(start + sizeof head, s.body, s.size);
  file->size += sizeof head + s.size;

  uint32_t crc = ink_crc32(start, sizeof head + s.size);
  for (int i = 0; i < 4; i++) file->bytes[file->size++] = (uint8_t)(crc >> 8 * i);
}

/* The copy ends where its block does, even if it's empty, so that any read past it is caught. */
static uint8_t *tight_copy(const uint8_t *bytes, size_t size) {
  uint8_t *block = malloc(size + 1);
  if (!block) abort();
  return memcpy(block + 1, bytes, size);
}

static void free_copy(uint8_t *copy) { free(copy - 1); }

static void expect_condition(const notebook *file, ink_condition expected, sample s) {
  uint8_t *bytes = tight_copy(file->bytes, file->size);
  ink_page page;
  expect(ink_read_page(bytes, file->size, &page) == expected, s, "the file is misjudged");

  size_t marks = page.layers[INK_PUPIL].count + page.layers[INK_TEACHER].count;
  expect(expected != INK_DAMAGED || marks == 0, s, "a damaged file has ink");
  ink_free_page(&page);
  free_copy(bytes);
}

static void try_record(sample s) {
  int is_valid = keeps_rules(s), is_closing = s.kind == 'C' && s.size == 0;
  uint8_t *body = tight_copy(s.body, s.size);
  expect(is_action((record){s.kind, body, s.size, 0}) == is_valid, s, "the body is misjudged");
  free_copy(body);

  /* Each layer has a stroke for it to act on. */
  notebook file = {4, "INK1"};
  seal(&file, samples[0]);
  seal(&file, samples[1]);
  seal(&file, s);
  expect_condition(&file, is_closing ? INK_WHOLE : is_valid ? INK_CUT_SHORT : INK_DAMAGED, s);

  /* Undoing a bad record doesn't excuse it. */
  seal(&file, (sample){'U', 1, {s.body[0] % 2}});
  seal(&file, closing);
  expect_condition(&file, is_valid ? INK_WHOLE : INK_DAMAGED, s);
}

/* For a valid sample that may have been resized, finds how many of its record's first bytes a valid
 * record could start with. */
static size_t innocent_bytes(sample s) {
  if (keeps_rules(s)) return 6 + s.size + 4;
  if (s.kind == 'M' || s.kind == 'U') return 1;     /* The size's first byte gives it away. */
  if (s.size < (s.kind == 'D' ? 9u : 6u)) return 4; /* The size's last byte does. */
  while (!keeps_rules(s)) s.size--;
  return 6 + s.size;
}

static void try_each_cut(sample s) {
  notebook file = {4, "INK1"};
  seal(&file, s);
  size_t last_cut = 4 + innocent_bytes(s);
  while (file.size-- > 0) {
    expect_condition(&file, file.size <= last_cut ? INK_CUT_SHORT : INK_DAMAGED, s);
  }
}

/* Tries every value of the kind, and of each byte of the body. */
static void try_each_change(sample s) {
  for (int value = 0; value < 256; value++) {
    sample forged = s;
    forged.kind = (uint8_t)value;
    try_record(forged);
    for (size_t at = 0; at < s.size; at++) {
      forged = s;
      forged.body[at] = (uint8_t)value;
      try_record(forged);
      if (keeps_rules(forged)) try_each_cut(forged);
    }
  }
}

int main(void) {
  for (size_t i = 0; i < sizeof samples / sizeof *samples; i++) {
    sample s = samples[i];
    expect(keeps_rules(s), s, "the sample isn't valid");
    for (s.size = 0; s.size <= MAX_BODY_SIZE; s.size++) {
      try_each_cut(s);
      try_each_change(s);
    }
  }
  return 0;
}
