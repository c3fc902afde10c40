// The C side of old.stet, which passes its values to and from the library in legacy/.
// files: legacy
// cc: -Ilegacy legacy/common.c legacy/recorder.c legacy/reader.c
#include <stdlib.h>

#include "ink.h"
#include "stet.h"

static ink_layer to_layer(Layer layer) { return layer == Layer_teacher ? INK_TEACHER : INK_PUPIL; }
static ink_point to_point(Point point) { return (ink_point){(int)point.x, (int)point.y}; }

static const ink_point *to_path(PointList points) {
  ink_point *path = stet_allocate(points.size * sizeof *path);
  for (size_t i = 0; i < points.size; i++) path[i] = to_point(points.data[i]);
  return path;
}

static ink_written record_change(FILE *file, ink_layer layer, Change change) {
  switch (change.kind) {
    case Change_draw: {
      Stroke stroke = change.draw;
      ink_pen pen = {(uint8_t)stroke.pen.radius, stroke.pen.red, stroke.pen.green, stroke.pen.blue};
      return ink_draw(file, layer, pen, to_path(stroke.points), stroke.points.size);
    }
    case Change_erase: {
      Rub rub = change.erase;
      return ink_erase(file, layer, (uint8_t)rub.radius, to_path(rub.centres), rub.centres.size);
    }
    case Change_move: {
      Drag drag = change.move;
      ink_box box = {to_point(drag.area.low), to_point(drag.area.high)};
      return ink_move(file, layer, box, to_point(drag.to));
    }
  }
  abort();
}

static Bytes old_record(ActionList actions) {
  char *bytes;
  size_t size;
  FILE *file = open_memstream(&bytes, &size);
  if (!file) abort();

  ink_written outcome = ink_begin(file);
  for (size_t i = 0; outcome == INK_WRITTEN && i < actions.size; i++) {
    Action action = actions.data[i];
    outcome = action.kind == Action_undo
                  ? ink_undo(file, to_layer(action.undo))
                  : record_change(file, to_layer(action.change.item0), action.change.item1);
  }

  // An Action's types rule out what the recorder refuses, so this takes a bug or a lack of memory.
  if (outcome != INK_WRITTEN || ink_close(file) != INK_WRITTEN || fclose(file) != 0) abort();

  Bytes result = stet_bytes(bytes, size);
  free(bytes);
  return result;
}

static StrokeList from_marks(ink_marks layer) {
  StrokeList strokes = {0};
  Point *points = stet_allocate(layer.count * sizeof *points);
  for (size_t i = 0; i < layer.count; i++) {
    ink_mark mark = layer.marks[i];
    points[i] = (Point){mark.point.x, mark.point.y};
    if (!mark.is_joined) {
      Pen pen = {mark.pen.radius, mark.pen.red, mark.pen.green, mark.pen.blue};
      stet_push(&strokes, (Stroke){pen, {.data = points + i, .size = 0}});
    }
    strokes.data[strokes.size - 1].points.size++;
  }
  return strokes;
}

static ReadingOrNone old_read(Bytes file) {
  ink_page page;
  ink_condition condition = ink_read_page(file.data, file.size, &page);
  Reading reading = {
      .page = {from_marks(page.layers[INK_PUPIL]), from_marks(page.layers[INK_TEACHER])},
      .is_cut_short = condition == INK_CUT_SHORT,
  };

  ink_free_page(&page);
  return (ReadingOrNone){.is_some = condition != INK_DAMAGED, .value = reading};
}
