// Replays a history, to find the ink that was left on the page.
part proofs/page, proofs/survival

import ./eraser { Eraser }
import ./format
import ./geometry
import ./ink { Action, Area, Change, Drag, Layer, Point, Rub, Stroke }

pub data Page { pupil: List<Stroke>, teacher: List<Stroke> }

pub fn Page.strokes(self, layer: Layer) -> [Stroke] {
  match layer {
    :pupil => @pupil
    :teacher => @teacher
  }
}

pub fn Page.summary(self) -> Text {
  strokes = @pupil.size + @teacher.size
  points = @pupil.sum(stroke => stroke.points.size) + @teacher.sum(stroke => stroke.points.size)
  "{points.with_noun("point", "points")} in {strokes.with_noun("stroke", "strokes")}"
}

// A history that only draws this page's strokes.
pub fn Page.redrawn(self) -> List<Action> {
  claim replay(result) == self
  claim every action in result { action is :change(_, :draw(_)) }

  pupil = @pupil.map(stroke => Action.change(:pupil, :draw(stroke)))
  teacher = @teacher.map(stroke => Action.change(:teacher, :draw(stroke)))
  proof draws_add_their_strokes([], pupil, :pupil, @pupil)
  proof draws_add_their_strokes(pupil, teacher, :teacher, @teacher)
  pupil + teacher
}

// What a reader makes of a file that isn't damaged.
pub data Reading { page: Page, is_cut_short: Bool }

pub fn read(file: [u8]) -> Reading {
  claim never panics
  claim terminates
  claim succeeds == (format.read(file) succeeds)
  claim if format.read(file) returns history {
    succeeds and result.is_cut_short == history.is_cut_short and every layer: Layer {
      result.page.strokes(layer) == played(not_undone(history.actions, layer))
    }
  }

  history = format.read(file)
  Reading { page: replay(history.actions), is_cut_short: history.is_cut_short }
}

pub fn replay(actions: [Action]) -> Page {
  claim every layer: Layer { result.strokes(layer) == played(not_undone(actions, layer)) }

  Page { pupil: play(standing(actions, :pupil)), teacher: play(standing(actions, :teacher)) }
}

// The layer's changes that weren't undone. The others are never played, so nothing has to be put
// back.
fn standing(actions: [Action], layer: Layer) -> List<Change> {
  claim result == not_undone(actions, layer)

  var changes = List<Change>()
  for action in actions {
    match action {
      :change(whose, change) => if whose == layer { changes.push(change) }
      :undo(whose) => if whose == layer { _ = changes.pop() }
    }
  }

  changes
}

spec fn not_undone(actions: [Action], layer: Layer) -> [Change] {
  last = actions.last() else return []
  before = not_undone(actions[..actions.size - 1], layer)
  if last.layer() != layer { return before }
  match last {
    :change(_, change) => before + [change]
    :undo(_) => before[..max(before.size - 1, 0)]
  }
}

// The strokes that these changes leave, by FORMAT.md's "What's left on the page".
spec fn played(changes: [Change]) -> [Stroke] {
  last = changes.last() else return []
  before = played(changes[..changes.size - 1])
  match last {
    :draw(stroke) => before + [stroke]
    :erase(rub) => before.flat_map(stroke => eraser.remains(stroke, rub))
    :move(drag) => before.map(stroke => moved(stroke, drag))
  }
}

// A stroke with its bounds, which let most rubs and drags pass it by without reading its points.
type Piece { stroke: Stroke, bounds: Area }
  claim every point in @stroke.points { geometry.has_point(@bounds, point) }
  claim geometry.is_tight(@bounds, @stroke.points)

fn Piece.new(take stroke: Stroke) -> Piece {
  Piece { bounds: geometry.bounds(stroke.points), stroke }
}

fn play(take changes: List<Change>) -> List<Stroke> {
  claim result == played(old changes)

  var pieces = List<Piece>()
  for at, change in take changes {
    invariant strokes_of(pieces) == played((old changes)[..at])

    match take change {
      :draw(stroke) => pieces.push(Piece(stroke))
      :erase(rub) => pieces = erased(pieces, rub)
      :move(drag) => for edit piece in pieces { piece.move(drag) }
    }
  }

  pieces.map(piece => piece.stroke)
}

fn erased(take pieces: List<Piece>, rub: Rub) -> List<Piece> {
  // Every point and line that the eraser touched is gone. All the others are left, in order.
  claim marks_of(result) == eraser.untouched(marks_of(old pieces), rub)
  claim strokes_of(result) == strokes_of(old pieces).flat_map(stroke => eraser.remains(stroke, rub))

  rubber = Eraser(rub)
  var left = List<Piece>()
  for at, piece in take pieces {
    invariant marks_of(left) == eraser.untouched(marks_of((old pieces)[..at]), rub)
    invariant strokes_of(left)
      == strokes_of((old pieces)[..at]).flat_map(stroke => eraser.remains(stroke, rub))

    if rubber.split(piece.stroke, piece.bounds) is some(strokes) {
      left.append(pieces_of(strokes))
    } else {
      left.push(piece)
    }
  }

  left
}

fn pieces_of(take strokes: List<Stroke>) -> List<Piece> {
  claim marks_of(result) == eraser.marks_of(old strokes)
  claim strokes_of(result) == old strokes

  var pieces = List<Piece>()
  for stroke in take strokes { pieces.push(Piece(stroke)) }

  pieces
}

spec fn strokes_of(pieces: [Piece]) -> [Stroke] { pieces.map(piece => piece.stroke) }

spec fn marks_of(pieces: [Piece]) -> [eraser.Mark] {
  pieces.flat_map(piece => eraser.marks(piece.stroke.pen, piece.stroke.points))
}

spec fn is_inside(stroke: Stroke, area: Area) -> Bool {
  every point in stroke.points {
    area.low.x <= point.x <= area.high.x and area.low.y <= point.y <= area.high.y
  }
}

// A drag takes a stroke along if all of it is in the box, and each point keeps its place in the
// box.
spec fn moved(stroke: Stroke, drag: Drag) -> Stroke {
  if not is_inside(stroke, drag.area) { return stroke }
  points = stroke.points.map(point => Point {
    x: drag.to.x + (point.x - drag.area.low.x),
    y: drag.to.y + (point.y - drag.area.low.y),
  })

  Stroke { pen: stroke.pen, points }
}

fn Piece.move(edit self, drag: Drag) {
  claim @stroke == moved(old @stroke, drag)
  claim never panics  // So no point is ever moved off the page.

  area = drag.area
  if not geometry.has_point(area, @bounds.low) or not geometry.has_point(area, @bounds.high) {
    return
  }

  (dx, dy) = (drag.to.x - area.low.x, drag.to.y - area.low.y)
  points = @stroke.points.map(point => Point { x: point.x + dx, y: point.y + dy })
  self = Piece(Stroke { pen: @stroke.pen, points })
}
