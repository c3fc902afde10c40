// Splits strokes where an eraser touched them.
part proofs/eraser

import ./geometry { Reach, are_apart, has_point, is_near_line }
import ./ink { Area, Pen, Point, Rub, Stroke }

// For claims, ink is a list of marks. Each is a line between two neighbouring points of a stroke,
// or one of its points, as a line from there to itself.
pub data Mark { pen: Pen, from: Point, to: Point }

pub spec fn marks(pen: Pen, points: [Point]) -> [Mark] {
  to = points.last() else return []
  earlier = points[..points.size - 1]
  from = earlier.last() else return [Mark { pen, from: to, to }]
  marks(pen, earlier) + [Mark { pen, from, to }, Mark { pen, from: to, to }]
}

pub spec fn is_touched(mark: Mark, rub: Rub) -> Bool {
  any centre in rub.centres {
    is_near_line(centre, mark.from, mark.to, rub.radius + mark.pen.radius)
  }
}

pub spec fn untouched(all: [Mark], rub: Rub) -> [Mark] {
  all.filter(mark => not is_touched(mark, rub))
}

// The strokes that a rub leaves of one. Marks alone can't say this: where a pen rested, a stroke
// has the same marks whether or not it's split there, and a later move would tell the two apart.
pub spec fn remains(stroke: Stroke, rub: Rub) -> [Stroke] {
  remains_before(stroke, rub, stroke.points.size)
}

spec fn remains_before(stroke: Stroke, rub: Rub, end: Int) -> [Stroke] {
  require 0 <= end <= stroke.points.size
  decreases end

  if end == 0 { return [] }
  last = stroke.points[end - 1]
  if is_touched(Mark { pen: stroke.pen, from: last, to: last }, rub) {
    return remains_before(stroke, rub, end - 1)
  }

  start = piece_start(stroke, rub, end - 1)
  remains_before(stroke, rub, start)
    + [Stroke { pen: stroke.pen, points: stroke.points[start..end] }]
}

// Goes back from a point for as long as the lines are untouched.
spec fn piece_start(stroke: Stroke, rub: Rub, at: Int) -> Int {
  require 0 <= at < stroke.points.size
  claim 0 <= result <= at

  if at == 0 { return 0 }
  line = Mark { pen: stroke.pen, from: stroke.points[at - 1], to: stroke.points[at] }
  if is_touched(line, rub) { at } else { piece_start(stroke, rub, at - 1) }
}

// A rub's centres are kept in short runs, so that one test of a run's bounds can rule out all of
// them. A child who wipes the whole page makes tens of thousands.
const run_size = 32

type Run { centres: List<Point>, bounds: Area }
  claim every centre in @centres { has_point(@bounds, centre) }

pub type Eraser { pub readonly rub: Rub, runs: List<Run> }
  claim @runs.flat_map(run => run.centres) == @rub.centres

pub fn Eraser.new(rub: Rub) -> Eraser {
  claim result.rub == rub

  var runs = List<Run>(), start = 0
  while start < rub.centres.size {
    centres = rub.centres[start..].first_items(run_size)
    runs.push(Run { centres, bounds: geometry.bounds(centres) })
    start += centres.size
  }

  Eraser { rub, runs }
}

// Returns the pieces of the stroke that are left, in order. Returns none if the eraser came nowhere
// near it, so that the caller can keep the stroke without copying it.
pub fn Eraser.split(self, stroke: Stroke, bounds: Area) -> List<Stroke>? {
  proved require every point in stroke.points { has_point(bounds, point) }
  spec before = marks(stroke.pen, stroke.points)
  claim untouched(before, @rub) == if result is some(left) { marks_of(left) } else { before }
  claim remains(stroke, @rub) == if result is some(left) { left } else { [stroke] }

  // The ink spreads from a stroke's line by the pen's radius, and touching any of it counts.
  pen = stroke.pen
  reach = @rub.radius + pen.radius
  runs = @runs.filter(run => not are_apart(run.bounds, bounds, reach))
  if runs.is_empty() {
    proof far_stroke_is_untouched(self, pen, stroke.points, bounds)
    proof far_stroke_is_whole(self, stroke, bounds, stroke.points.size - 1)
    return none
  }

  var pieces = List<Stroke>(), points = List<Point>()
  for at, point in stroke.points {
    invariant marks_of(pieces) + marks(pen, points)
      == untouched(marks(pen, stroke.points[..at]), @rub)
    invariant if points.size > 0 { at > 0 and points.last() == stroke.points[at - 1] }
    invariant if points.size == 0 and at > 0 {
      is_touched(Mark { pen, from: stroke.points[at - 1], to: stroke.points[at - 1] }, @rub)
    }

    invariant points.size <= at and points == stroke.points[at - points.size..at]
    invariant pieces == remains_before(stroke, @rub, at - points.size)
    invariant if points.size > 0 {
      piece_start(stroke, @rub, at - 1) == at - points.size
        and not is_touched(
          Mark { pen, from: stroke.points[at - 1], to: stroke.points[at - 1] },
          @rub,
        )
    }

    proof near_runs_are_enough(self, runs, bounds, Mark { pen, from: point, to: point })
    proof near_runs_are_enough(self, runs, bounds, Mark {
      pen,
      from: stroke.points[max(at - 1, 0)],
      to: point,
    })

    proof untouched_line_has_untouched_ends(@rub, pen, stroke.points[max(at - 1, 0)], point)

    if points.last() is some(previous) and touches(runs, reach, previous, point) {
      pieces.push(Stroke { pen, points: replace(edit points, []) })
    }

    // If the line that leads to a point is clear, so is the point.
    if not points.is_empty() or not touches(runs, reach, point, point) { points.push(point) }
  }

  if not points.is_empty() { pieces.push(Stroke { pen, points }) }
  pieces
}

pub spec fn marks_of(strokes: [Stroke]) -> [Mark] {
  strokes.flat_map(stroke => marks(stroke.pen, stroke.points))
}

fn touches(runs: [Run], reach: Reach, a: Point, b: Point) -> Bool {
  claim result == any_is_near(runs, reach, a, b)

  line = geometry.span(a, b)
  proof apart_runs_miss(runs, reach, a, b, line)
  runs.any(run => {
    not are_apart(run.bounds, line, reach)
      and run.centres.any(centre => is_near_line(centre, a, b, reach))
  })
}
