// What a pen can do on a page. Lengths are in tenths of a millimetre, from the page's top left.

pub const page_width = 2100
pub const page_height = 2970

pub type X = Int where 0 <= it < page_width
pub type Y = Int where 0 <= it < page_height
pub data Point { x: X, y: Y }
pub type Trace = List<Point> where it.size > 0

// Returns none if the point is off the page.
pub fn Point.on_page(x: Int, y: Int) -> Point? { Point { x: try X.of(x), y: try Y.of(y) } }

// A box, with its edges.
pub data Area { low: Point, high: Point } where low.x <= high.x and low.y <= high.y

// Returns none if the corners are the wrong way round.
pub fn Area.between(low: Point, high: Point) -> Area? {
  if low.x <= high.x and low.y <= high.y { Area { low, high } } else { none }
}

pub type PenRadius = Int where 1 <= it <= 255
pub data Pen { radius: PenRadius, red: u8, green: u8, blue: u8 }
pub data Stroke { pen: Pen, points: Trace }

// The eraser is a disc, pressed at each of these centres.
pub type EraserRadius = Int where 5 <= it <= 255
pub data Rub { radius: EraserRadius, centres: Trace }

// Drags an area so that its top left corner is at `to`. All of it stays on the page.
pub data Drag { area: Area, to: Point } where fits_at(area, to)

fn fits_at(area: Area, to: Point) -> Bool {
  to.x + (area.high.x - area.low.x) < page_width and to.y + (area.high.y - area.low.y) < page_height
}

// Returns none if any of the area would leave the page.
pub fn Drag.on_page(area: Area, to: Point) -> Drag? {
  if fits_at(area, to) { Drag { area, to } } else { none }
}

pub type Layer = pupil | teacher
pub type Change = draw(Stroke) | erase(Rub) | move(Drag)
pub type Action = change(Layer, Change) | undo(Layer)

pub spec fn Action.layer(self) -> Layer {
  match self {
    :change(layer, _) | :undo(layer) => layer
  }
}
