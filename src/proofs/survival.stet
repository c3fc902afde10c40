// The rules about which ink is on a file's page, told one point or line at a time.
part of page

// Each point and line on the page was put there by a draw or a move that wasn't undone, and no
// erasure that wasn't undone has touched it since.
pub proof fn no_erased_ink_is_on_the_page(file: [u8], layer: Layer, mark: eraser.Mark) {
  spec changes = not_undone(format.actions_in(file), layer)
  claim if read(file) returns reading {
    if shows(reading.page.strokes(layer), mark) {
      any at in 0..changes.size {
        puts(changes, at, mark) and not is_erased_after(changes, at, mark)
      }
    }
  }

  shown_is_not_erased(changes, mark)
}

// Each point and line that was drawn or moved somewhere is still there, unless an erasure has
// touched it since, or a move has put it somewhere else.
pub proof fn all_other_ink_is_on_the_page(file: [u8], layer: Layer, at: Size, mark: eraser.Mark) {
  spec changes = not_undone(format.actions_in(file), layer)

  require puts(changes, at, mark) and not is_erased_after(changes, at, mark)
  require every later in at + 1..changes.size { not lifts(changes, later, mark) }

  claim if read(file) returns reading { shows(reading.page.strokes(layer), mark) }

  put_is_shown(changes, at, mark)
}

spec fn has_mark(stroke: Stroke, mark: eraser.Mark) -> Bool {
  eraser.marks(stroke.pen, stroke.points).has(mark)
}

spec fn shows(strokes: [Stroke], mark: eraser.Mark) -> Bool {
  any stroke in strokes { has_mark(stroke, mark) }
}

// Whether this change draws the mark, or moves ink that's still on the page to its place.
spec fn puts(changes: [Change], at: Int, mark: eraser.Mark) -> Bool {
  change = changes.get(at) else return false
  match change {
    :draw(stroke) => has_mark(stroke, mark)
    :erase(_) => false
    :move(drag) => any stroke in played(changes[..at]) {
      is_inside(stroke, drag.area) and has_mark(moved(stroke, drag), mark)
    }
  }
}

// Whether this change moves a stroke that has the mark.
spec fn lifts(changes: [Change], at: Int, mark: eraser.Mark) -> Bool {
  changes.get(at) is some(:move(drag)) and any stroke in played(changes[..at]) {
    is_inside(stroke, drag.area) and has_mark(stroke, mark)
  }
}

spec fn is_erased_after(changes: [Change], at: Int, mark: eraser.Mark) -> Bool {
  any later, change in changes {
    later > at and change is :erase(rub) and eraser.is_touched(mark, rub)
  }
}

proof fn shown_is_not_erased(changes: [Change], mark: eraser.Mark) {
  claim if shows(played(changes), mark) {
    any at in 0..changes.size {
      puts(changes, at, mark) and not is_erased_after(changes, at, mark)
    }
  }

  if changes.size > 0 {
    shown_is_not_erased(changes[..changes.size - 1], mark)
    last_change(changes, mark)
  }
}

proof fn put_is_shown(changes: [Change], at: Int, mark: eraser.Mark) {
  claim if puts(changes, at, mark) {
    shows(played(changes), mark)
      or is_erased_after(changes, at, mark)
      or any later in at + 1..changes.size { lifts(changes, later, mark) }
  }

  if changes.size > 0 {
    put_is_shown(changes[..changes.size - 1], at, mark)
    last_change(changes, mark)
  }
}

proof fn last_change(changes: [Change], mark: eraser.Mark) {
  require changes.size > 0

  spec at = changes.size - 1
  spec was_shown = shows(played(changes[..at]), mark)
  spec is_shown = shows(played(changes), mark)
  spec is_erased = changes[at] is :erase(rub) and eraser.is_touched(mark, rub)
  claim if is_shown { puts(changes, at, mark) or (was_shown and not is_erased) }
  claim if puts(changes, at, mark) { is_shown }
  claim if was_shown { is_shown or is_erased or lifts(changes, at, mark) }

  if changes[at] is :erase(rub) {
    erasure_shows_the_untouched(played(changes[..at]), rub, mark)
  }
}

proof fn erasure_shows_the_untouched(strokes: [Stroke], rub: Rub, mark: eraser.Mark) {
  claim shows(strokes.flat_map(stroke => eraser.remains(stroke, rub)), mark)
    == (shows(strokes, mark) and not eraser.is_touched(mark, rub))

  prove every stroke in strokes {
    shows(eraser.remains(stroke, rub), mark)
      == (has_mark(stroke, mark) and not eraser.is_touched(mark, rub))
  } by {
    eraser.the_untouched_marks_remain(stroke, rub)
  }
}
