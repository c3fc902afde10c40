// Short ways to write actions, and random histories, for the other tests.
import crc
import random
import ./ink { Action, Area, Drag, Layer, Pen, Point, Rub, Stroke, Trace, X, Y }

pub fn trace(points: [(X, Y)]) -> Trace { points.map(((x, y)) => Point { x, y }) }

// A stroke of the thinnest black pen.
pub fn stroke(points: [(X, Y)]) -> Stroke {
  Stroke { pen: Pen { radius: 1, red: 0, green: 0, blue: 0 }, points: trace(points) }
}

pub fn draw(layer: Layer, points: [(X, Y)]) -> Action { :change(layer, :draw(stroke(points))) }

// A rub of the smallest eraser.
pub fn erase(layer: Layer, centres: [(X, Y)]) -> Action {
  :change(layer, :erase(Rub { radius: 5, centres: trace(centres) }))
}

pub fn move(layer: Layer, low: (X, Y), high: (X, Y), to: (X, Y)) -> Action {
  points = trace([low, high, to])
  :change(layer, :move(Drag { area: Area { low: points[0], high: points[1] }, to: points[2] }))
}

// A record whose checks are right, whatever it holds.
pub fn sealed(kind: u8, body: [u8]) -> List<u8> {
  var record: List<u8> = [kind]
  record.put_le32(u32(body.size))
  record.push(0xff ^ kind ^ record[1] ^ record[2] ^ record[3] ^ record[4])
  record.extend(body)
  record.put_le32(crc.crc32(0, record))
  record
}

// A history that's crowded into the page's first or last corner, so that its actions meet each
// other and the edges. No step is so long that the recorder would add points.
pub fn history(seed: u64, length: Int) -> List<Action> {
  var rng = random.new(seed), actions = List<Action>()
  corner = if rng.below(2) == 0 {
    Point { x: 0, y: 0 }
  } else {
    Point { x: ink.page_width - side, y: ink.page_height - side }
  }

  for _ in 0..length { actions.push(random_action(edit rng, corner)) }
  actions
}

const side = 120

fn random_action(edit rng: random.Rng, corner: Point) -> Action {
  layer: Layer = if rng.below(3) == 0 { :teacher } else { :pupil }
  match rng.below(10) {
    0..=3 => {
      pen = Pen { radius: 1 + rng.below(4), red: u8(rng.below(256)), green: 7, blue: 200 }
      :change(layer, :draw(Stroke { pen, points: random_trace(edit rng, corner, 40) }))
    }
    4..=6 => {
      most = if rng.below(5) == 0 { 80 } else { 4 }
      centres = random_trace(edit rng, corner, most)
      :change(layer, :erase(Rub { radius: 5 + rng.below(8), centres }))
    }
    7 => {
      width = rng.below(side)
      height = rng.below(side)
      low = random_point(edit rng, corner, side - width, side - height)
      to = random_point(edit rng, corner, side - width, side - height)
      area = Area { low, high: Point { x: low.x + width, y: low.y + height } }
      :change(layer, :move(Drag { area, to }))
    }
    else => :undo(layer)
  }
}

fn random_point(edit rng: random.Rng, corner: Point, width: Int, height: Int) -> Point {
  Point { x: corner.x + rng.below(width), y: corner.y + rng.below(height) }
}

// The pen wanders, and slides along any edge that it meets.
fn random_trace(edit rng: random.Rng, corner: Point, most: Int) -> Trace {
  var point = random_point(edit rng, corner, side, side)
  var points: Trace = [point]
  for _ in 0..rng.below(most) {
    point = Point {
      x: (point.x + rng.below(15) - 7).clamp(corner.x, corner.x + side - 1),
      y: (point.y + rng.below(15) - 7).clamp(corner.y, corner.y + side - 1),
    }

    points.push(point)
  }

  points
}
