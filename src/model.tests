// A slow, plain reading of FORMAT.md's "What's left on the page", which calls none of the real
// code.
import ./ink { Action, Change, Layer, Point, Rub, Stroke }

// Keeps a picture of the layer after each change, and undoes by going back to the one before.
pub fn strokes(actions: [Action], layer: Layer) -> List<Stroke> {
  var now = List<Stroke>(), past = List<List<Stroke>>()
  for action in actions {
    if action is :change(whose, change) and whose == layer {
      past.push(now)
      now = changed(now, change)
    }

    if action == :undo(layer) and past.pop() is some(before) { now = before }
  }

  now
}

fn changed(before: [Stroke], change: Change) -> List<Stroke> {
  match change {
    :draw(stroke) => copy before + [stroke]
    :erase(rub) => before.flat_map(stroke => pieces(stroke, rub))
    :move(drag) => before.map(stroke => {
      (low, high) = (drag.area.low, drag.area.high)
      if not stroke.points.all(p => low.x <= p.x <= high.x and low.y <= p.y <= high.y) {
        return stroke
      }

      points =
        stroke.points.map(p => Point { x: p.x - low.x + drag.to.x, y: p.y - low.y + drag.to.y })
      Stroke { ..stroke, points }
    })
  }
}

fn pieces(stroke: Stroke, rub: Rub) -> List<Stroke> {
  reach = rub.radius + stroke.pen.radius
  var result = List<Stroke>()
  for i, point in stroke.points {
    if rub.centres.any(c => touches(c, reach, point, point)) { continue }
    if i == 0 or rub.centres.any(c => touches(c, reach, stroke.points[i - 1], point)) {
      result.push(Stroke { ..stroke, points: [point] })
    } else {
      result[result.size - 1].points.push(point)
    }
  }

  result
}

// The line's nearest spot to c is a whole number of nths of the way along, where n is its length
// squared. So this tries every such spot, with all lengths multiplied by n.
fn touches(c: Point, reach: Int, a: Point, b: Point) -> Bool {
  (dx, dy) = (b.x - a.x, b.y - a.y)
  if (c.x - a.x).abs() > reach + dx.abs() or (c.y - a.y).abs() > reach + dy.abs() { return false }

  n = max(dx * dx + dy * dy, 1)
  for k in 0..=n {
    (x, y) = (n * (a.x - c.x) + k * dx, n * (a.y - c.y) + k * dy)
    if x * x + y * y <= n * reach * n * reach { return true }
  }

  false
}
