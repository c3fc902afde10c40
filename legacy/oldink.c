/* Runs the notebook's library without a tablet.
 *
 *   oldink record < SCRIPT > FILE
 *   oldink read < FILE
 *
 * Each line of a script is blank, a comment that starts with #, or one of these, where LAYER is
 * pupil or teacher:
 *
 *   draw LAYER RADIUS RRGGBB X,Y...
 *   erase LAYER RADIUS X,Y...
 *   move LAYER TOP_LEFT BOTTOM_RIGHT NEW_TOP_LEFT
 *   undo LAYER
 *
 * `read` prints a draw line for each stroke that's left on the page.
 */
#define _POSIX_C_SOURCE 200809L
#include <stdlib.h>
#include <string.h>

#include "ink.h"

static const char *const layer_names[INK_LAYERS] = {"pupil", "teacher"};
static const char separators[] = " ,\t\r\n";

static const char *next_word(void) { return strtok(NULL, separators); }

/* Returns -1 unless the word is a number from 0 to `most`. */
static int to_number(const char *word, int base, int most) {
  if (!word) return -1;
  char *end;
  long number = strtol(word, &end, base);
  return *end == 0 && number >= 0 && number <= most ? (int)number : -1;
}

/* Reads the rest of the line. A bad number makes a point off the page, which the recorder refuses. */
static ink_point *read_points(size_t *count) {
  ink_point *points = NULL;
  size_t capacity = 0;
  for (const char *word; (word = next_word()); ++*count) {
    points = ink_reserve(points, &capacity, *count + 1, sizeof *points);
    points[*count].x = to_number(word, 10, UINT16_MAX);
    points[*count].y = to_number(next_word(), 10, UINT16_MAX);
  }
  return points;
}

static ink_written record_line(char *line) {
  const char *verb = strtok(line, separators);
  if (!verb || verb[0] == '#') return INK_WRITTEN;

  const char *name = next_word();
  if (!name) return INK_INVALID;
  ink_layer layer = INK_PUPIL;
  while (layer < INK_LAYERS && strcmp(name, layer_names[layer]) != 0) layer++;

  int is_draw = strcmp(verb, "draw") == 0, is_erase = strcmp(verb, "erase") == 0;
  int radius = is_draw || is_erase ? to_number(next_word(), 10, UINT8_MAX) : 0;
  int color = is_draw ? to_number(next_word(), 16, 0xffffff) : 0;
  if (radius < 0 || color < 0) return INK_INVALID;

  size_t count = 0;
  ink_point *points = read_points(&count);
  ink_written outcome = INK_INVALID;
  if (is_draw) {
    ink_pen pen = {(uint8_t)radius, (uint8_t)(color >> 16), (uint8_t)(color >> 8), (uint8_t)color};
    outcome = ink_draw(stdout, layer, pen, points, count);
  } else if (is_erase) {
    outcome = ink_erase(stdout, layer, (uint8_t)radius, points, count);
  } else if (strcmp(verb, "move") == 0 && count == 3) {
    outcome = ink_move(stdout, layer, (ink_box){points[0], points[1]}, points[2]);
  } else if (strcmp(verb, "undo") == 0 && count == 0) {
    outcome = ink_undo(stdout, layer);
  }

  free(points);
  return outcome;
}

static int record_script(void) {
  char *line = NULL;
  size_t capacity = 0, line_number = 0;
  ink_written outcome = ink_begin(stdout);
  while (outcome == INK_WRITTEN && getline(&line, &capacity, stdin) >= 0) {
    line_number++;
    outcome = record_line(line);
  }
  free(line);

  if (ferror(stdin)) {
    perror("oldink: can't read the script");
    return 2;
  }
  if (outcome == INK_WRITTEN) outcome = ink_close(stdout);
  if (outcome == INK_INVALID) fprintf(stderr, "oldink: line %zu isn't valid\n", line_number);
  if (outcome == INK_WRITE_FAILED) perror("oldink: can't write the file");
  return outcome == INK_WRITTEN ? 0 : 2;
}

static void print_layer(const char *name, const ink_marks *layer) {
  for (size_t i = 0; i < layer->count; i++) {
    ink_mark mark = layer->marks[i];
    if (!mark.is_joined) {
      printf("draw %s %d %02x%02x%02x", name, mark.pen.radius, mark.pen.red, mark.pen.green,
             mark.pen.blue);
    }
    printf(" %d,%d", mark.point.x, mark.point.y);
    if (i + 1 == layer->count || !layer->marks[i + 1].is_joined) putchar('\n');
  }
}

static int print_page(void) {
  uint8_t *bytes = NULL;
  size_t size = 0, capacity = 0;
  for (int byte; (byte = getchar()) != EOF;) {
    bytes = ink_reserve(bytes, &capacity, size + 1, 1);
    bytes[size++] = (uint8_t)byte;
  }

  ink_page page;
  ink_condition condition = ink_read_page(bytes, size, &page);
  for (int i = 0; i < INK_LAYERS; i++) print_layer(layer_names[i], &page.layers[i]);
  if (condition == INK_CUT_SHORT) puts("# cut short");
  ink_free_page(&page);
  free(bytes);

  if (ferror(stdin) || fflush(stdout) != 0) {
    perror("oldink");
    return 2;
  }
  if (condition == INK_DAMAGED) fputs("oldink: the file is damaged\n", stderr);
  return condition == INK_DAMAGED;
}

int main(int argc, char **argv) {
  if (argc == 2 && strcmp(argv[1], "record") == 0) return record_script();
  if (argc == 2 && strcmp(argv[1], "read") == 0) return print_page();

  fputs("usage: oldink record < SCRIPT > FILE\n       oldink read < FILE\n", stderr);
  return 2;
}
