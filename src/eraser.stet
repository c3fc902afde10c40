// Splits strokes where an eraser touched them.
import ./geometry { Reach, are_apart, is_near_line }
import ./ink { Area, EraserRadius, Pen, Point, Rub, Stroke }

// A rub's centres are kept in short runs, so that one test of a run's bounds can rule out all of
// them. A child who wipes the whole page makes tens of thousands.
const run_size = 32

type Run { centres: List<Point>, bounds: Area }
pub type Eraser { radius: EraserRadius, runs: List<Run> }

pub fn Eraser.new(rub: Rub) -> Eraser {
  var runs = List<Run>()
  for centres in rub.centres.chunks(run_size) {
    runs.push(Run { centres, bounds: geometry.bounds(centres) })
  }

  Eraser { radius: rub.radius, runs }
}

// The ink spreads from a stroke's line by the pen's radius, and touching any of it counts.
fn Eraser.reach(self, pen: Pen) -> Reach { @radius + pen.radius }

// Returns the part of this eraser that may touch a stroke with these bounds, if there's any.
pub fn Eraser.near(self, bounds: Area, pen: Pen) -> Eraser? {
  runs = @runs.filter(run => not are_apart(run.bounds, bounds, @reach(pen)))
  if runs.is_empty() { none } else { Eraser { radius: @radius, runs } }
}

fn Eraser.touches(self, pen: Pen, a: Point, b: Point) -> Bool {
  reach = @reach(pen)
  line = geometry.span(a, b)
  @runs.any(
    run => not are_apart(run.bounds, line, reach)
      and run.centres.any(centre => is_near_line(centre, a, b, reach))
  )
}

// Returns the pieces of the stroke that are left, in order.
pub fn Eraser.split(self, stroke: Stroke) -> List<Stroke> {
  pen = stroke.pen
  var pieces = List<Stroke>(), points = List<Point>()
  for point in stroke.points {
    if points.last() is some(previous) and @touches(pen, previous, point) {
      pieces.push(Stroke { pen, points: replace(edit points, []) })
    }

    // If the line that leads to a point is clear, so is the point.
    if not points.is_empty() or not @touches(pen, point, point) { points.push(point) }
  }

  if not points.is_empty() { pieces.push(Stroke { pen, points }) }
  pieces
}
