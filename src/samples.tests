// Short ways to write actions, and random histories, for the other tests.
import crc
import random
import ./ink {
  Action, Area, Drag, EraserRadius, Layer, Pen, PenRadius, Point, Rub, Stroke, Trace, X, Y,
}

pub fn trace(points: [(X, Y)]) -> Trace { points.map(((x, y)) => Point { x, y }) }

// A stroke of the thinnest black pen.
pub fn stroke(points: [(X, Y)]) -> Stroke {
  Stroke { pen: Pen { radius: 1, red: 0, green: 0, blue: 0 }, points: trace(points) }
}

pub fn draw(layer: Layer, points: [(X, Y)]) -> Action { :change(layer, :draw(stroke(points))) }

// A rub of the smallest eraser.
pub fn erase(layer: Layer, centres: [(X, Y)]) -> Action {
  :change(layer, :erase(Rub { radius: 5, centres: trace(centres) }))
}

pub fn move(layer: Layer, low: (X, Y), high: (X, Y), to: (X, Y)) -> Action {
  points = trace([low, high, to])
  :change(layer, :move(Drag { area: Area { low: points[0], high: points[1] }, to: points[2] }))
}

// A head whose check is right.
pub fn head(kind: u8, body_size: u32) -> List<u8> {
  size = body_size.le_bytes()
  concat([[kind], size, [0xff ^ kind ^ size[0] ^ size[1] ^ size[2] ^ size[3]]])
}

// A record whose checks are right, whatever it holds.
pub fn sealed(kind: u8, body: [u8]) -> List<u8> {
  var record = head(kind, u32(body.size))
  record.extend(body)
  record.put_le32(crc.crc32(0, record))
  record
}

// A history of everyday pens and erasers.
pub fn history(seed: u64, length: Int) -> List<Action> {
  history_at(Scale { side: 120, max_pen_radius: 4, max_eraser_radius: 12 }, seed, length)
}

// A history of pens and erasers of every size.
pub fn wide_history(seed: u64, length: Int) -> List<Action> {
  history_at(Scale { side: 800, max_pen_radius: 255, max_eraser_radius: 255 }, seed, length)
}

// A short stroke, and an eraser that's pressed about as far from it as it can reach.
pub fn graze(seed: u64, pen_radius: PenRadius, eraser_radius: EraserRadius) -> List<Action> {
  var rng = random.new(seed)
  points = random_trace(edit rng, Point { x: 1000, y: 1000 }, 30, 6)
  aim = points[rng.below(points.size)]
  reach = pen_radius + eraser_radius
  dx = rng.below(2 * reach + 1) - reach
  dy = (reach * reach - dx * dx).isqrt() + rng.below(2)
  centre = Point { x: aim.x + dx, y: aim.y + if rng.below(2) == 0 { dy } else { -dy } }
  pressed(
    Stroke { pen: Pen { radius: pen_radius, red: 0, green: 0, blue: 0 }, points },
    eraser_radius,
    centre,
  )
}

pub fn pressed(original: Stroke, radius: EraserRadius, centre: Point) -> List<Action> {
  [:change(:pupil, :draw(original)), :change(:pupil, :erase(Rub { radius, centres: [centre] }))]
}

type Scale { side: Int, max_pen_radius: Int, max_eraser_radius: Int }

// A history that's crowded into the page's first or last corner, so that its actions meet each
// other and the edges. No step is so long that the recorder would add points.
fn history_at(scale: Scale, seed: u64, length: Int) -> List<Action> {
  var rng = random.new(seed), actions = List<Action>()
  corner = if rng.below(2) == 0 {
    Point { x: 0, y: 0 }
  } else {
    Point { x: ink.page_width - scale.side, y: ink.page_height - scale.side }
  }

  for _ in 0..length { actions.push(random_action(edit rng, corner, scale)) }
  actions
}

fn random_action(edit rng: random.Rng, corner: Point, scale: Scale) -> Action {
  side = scale.side
  layer: Layer = if rng.below(3) == 0 { :teacher } else { :pupil }
  match rng.below(10) {
    0..=3 => {
      radius = 1 + rng.below(scale.max_pen_radius)
      pen = Pen { radius, red: u8(rng.below(256)), green: 7, blue: 200 }
      :change(layer, :draw(Stroke { pen, points: random_trace(edit rng, corner, side, 40) }))
    }
    4..=6 => {
      most = if rng.below(5) == 0 { 80 } else { 4 }
      centres = random_trace(edit rng, corner, side, most)
      :change(layer, :erase(Rub { radius: 5 + rng.below(scale.max_eraser_radius - 4), centres }))
    }
    7 => {
      width = rng.below(side)
      height = rng.below(side)
      low = random_point(edit rng, corner, side - width, side - height)
      to = random_point(edit rng, corner, side - width, side - height)
      area = Area { low, high: Point { x: low.x + width, y: low.y + height } }
      :change(layer, :move(Drag { area, to }))
    }
    else => :undo(layer)
  }
}

fn random_point(edit rng: random.Rng, corner: Point, width: Int, height: Int) -> Point {
  Point { x: corner.x + rng.below(width), y: corner.y + rng.below(height) }
}

// The pen wanders, and slides along any edge that it meets.
fn random_trace(edit rng: random.Rng, corner: Point, side: Int, most: Int) -> Trace {
  var point = random_point(edit rng, corner, side, side)
  var points: Trace = [point]
  for _ in 0..rng.below(most) {
    point = Point {
      x: (point.x + rng.below(15) - 7).clamp(corner.x, corner.x + side - 1),
      y: (point.y + rng.below(15) - 7).clamp(corner.y, corner.y + side - 1),
    }

    points.push(point)
  }

  points
}
