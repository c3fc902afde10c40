// Unpacks a notebook file into its actions. FORMAT.md describes the bytes.
part proofs/fields, proofs/format, proofs/unfinished

import crc
import ./ink { Action, Area, Drag, EraserRadius, Layer, Pen, PenRadius, Point, Rub, Stroke, Trace }

pub const magic: [u8] = "INK1"
const head_size = 6
const crc_size = 4
const max_step = 7

pub const closing_size = head_size + crc_size

pub data History { actions: List<Action>, is_cut_short: Bool }

pub table Problem | message: LogLine {
  not_a_notebook  | "it doesn't start as a notebook file does"
  bad_check       | "a record fails its check"
  bad_action      | "a record isn't a valid action"
  bad_ending      | "the rest isn't the start of a valid record"
  after_close     | "there's more after the closing record"
}

pub data Damage { offset: Size, problem: Problem }

Damage is Shown {
  fn text(self) -> LogLine { "damaged at byte {@offset}: {@problem.message}" }
}

type Record { kind: u8, body: [u8] }

// Returns the actions of the file's complete records. A damaged file gives none at all, because
// what can't be read may erase or undo what can.
pub fn read(file: [u8]) -> History {
  claim succeeds == (has_magic(file) and ending(file, magic.size) != :damaged)
  claim if succeeds {
    result.actions == actions_in(file)
      and result.is_cut_short == (ending(file, magic.size) == :cut_short)
  }

  if not magic.starts_with(file.first_items(magic.size)) {
    fail Damage { offset: 0, problem: :not_a_notebook }
  }

  var actions = List<Action>(), at = magic.size
  while at < file.size {
    invariant at >= 0 and ending(file, magic.size) == ending(file, at)

    record = record_at(file, at) else {
      if could_be_finished(file[at..]) { break }
      fail Damage { offset: at, problem: :bad_ending }
    }

    end = at + head_size + record.body.size + crc_size
    if record.kind == 'C' and record.body.is_empty() {
      if end < file.size { fail Damage { offset: end, problem: :after_close } }
      return History { actions, is_cut_short: false }
    }

    actions.push(action_of(record.kind, record.body)
      else fail Damage { offset: at, problem: :bad_action })
    at = end
  }

  History { actions, is_cut_short: true }
}

// Returns none if the file ends inside the record.
fn record_at(file: [u8], at: Size) -> Record? {
  claim fails == (framing(file, at) == :broken)
  claim if succeeds { (result is none) == (framing(file, at) == :incomplete) }
  claim if succeeds and result is some(record) {
    record.kind == file[at] and record.body == body_at(file, at)
  }

  head = try file.slice(at, at + head_size)
  if (head[0] ^ head[1] ^ head[2] ^ head[3] ^ head[4] ^ head[5]) != 0xff {
    fail Damage { offset: at, problem: :bad_check }
  }

  body_end = at + head_size + Int(try head.le32(1))
  stored_crc = try file.le32(body_end)
  if stored_crc != crc.crc32(0, file[at..body_end]) {
    fail Damage { offset: at, problem: :bad_check }
  }

  Record { kind: head[0], body: file[at + head_size..body_end] }
}

// Bytes to put in place of those that a cut took from a record's size and body.
type Filler { kind: u8, size: [u8; 4], body: List<u8> }

// If any bytes can make a record valid, one of these can. A path gets the most room, and a box
// reaches to the page's far corner. If the cut left half of that corner's x or y, the other half
// may have to be one less.
const fillers: List<Filler> = [
  Filler { kind: 'D', size: [255; 4], body: [0, 1, 0, 0, 0, 0, 0, 0, 0] },
  Filler { kind: 'E', size: [255; 4], body: [0, 5, 0, 0, 0, 0] },
  Filler { kind: 'M', size: [13, 0, 0, 0], body: [0, 0, 0, 0, 0, 51, 8, 153, 11, 0, 0, 0, 0] },
  Filler { kind: 'M', size: [13, 0, 0, 0], body: [0, 0, 0, 0, 0, 51, 7, 153, 11, 0, 0, 0, 0] },
  Filler { kind: 'M', size: [13, 0, 0, 0], body: [0, 0, 0, 0, 0, 51, 8, 153, 10, 0, 0, 0, 0] },
  Filler { kind: 'U', size: [1, 0, 0, 0], body: [0] },
  Filler { kind: 'C', size: [0, 0, 0, 0], body: [] },
]

// Whether more bytes could make a valid record of an incomplete one. Damage can leave a record that
// seems to run past the file's end too, and the head's check doesn't always find it.
fn could_be_finished(start: [u8]) -> Bool {
  proved require start.size > 0 and framing(start, 0) == :incomplete
  claim result == starts_a_record(start)

  proof fillers_decide(start)
  fillers.any(filler => filler.fits(start))
}

fn Filler.fits(self, start: [u8]) -> Bool {
  if start.first() != @kind { return false }

  size = Int(filled(start[1..].first_items(4), @size).load_le32(0))
  rest = start[min(head_size, start.size)..]
  if rest.size > size {
    right_crc = crc.crc32(0, start[..head_size + size]).le_bytes()
    if not right_crc.starts_with(rest[size..]) { return false }
  }

  // A valid path can be made any longer, with steps that stay in place.
  body = filled(rest.first_items(size), @body)
  (size == body.size or (size > body.size and @kind is 'D' | 'E')) and is_valid_body(@kind, body)
}

fn filled(present: [u8], filler: [u8]) -> List<u8> {
  present + filler[min(present.size, filler.size)..]
}

fn is_valid_body(kind: u8, body: [u8]) -> Bool {
  if kind == 'C' { body.is_empty() } else { action_of(kind, body) is not none }
}

fn action_of(kind: u8, body: [u8]) -> Action? {
  claim every action: Action { (result == action) == packs_action(kind, body, action) }

  layer: Layer = match try body.first() {
    0 => :pupil
    1 => :teacher
    else => return none
  }

  fields = body[1..]
  match kind {
    'D' => :change(layer, :draw(try stroke_of(fields)))
    'E' => :change(layer, :erase(try rub_of(fields)))
    'M' => :change(layer, :move(try drag_of(fields)))
    'U' if fields.is_empty() => :undo(layer)
    else => none
  }
}

fn stroke_of(fields: [u8]) -> Stroke? {
  claim every stroke: Stroke { (result == stroke) == packs_stroke(fields, stroke) }

  [radius, red, green, blue, ..] = fields else return none
  pen = Pen { radius: try PenRadius.of(radius), red, green, blue }
  Stroke { pen, points: try trace_of(fields[4..]) }
}

fn rub_of(fields: [u8]) -> Rub? {
  claim every rub: Rub { (result == rub) == packs_rub(fields, rub) }

  radius = try EraserRadius.of(try fields.first())
  Rub { radius, centres: try trace_of(fields[1..]) }
}

fn drag_of(fields: [u8]) -> Drag? {
  claim every drag: Drag { (result == drag) == packs_drag(fields, drag) }

  if fields.size != 12 { return none }
  area = try Area.between(try point_at(fields, 0), try point_at(fields, 4))
  Drag.on_page(area, try point_at(fields, 8))
}

fn point_at(fields: [u8], at: Size) -> Point? {
  claim every point: Point { (result == point) == packs_point(fields, at, point) }

  Point.on_page(try fields.le16(at), try fields.le16(at + 2))
}

fn trace_of(path: [u8]) -> Trace? {
  claim every trace: Trace { (result == trace) == packs_path(path, trace) }

  var point = try point_at(path, 0)
  var points: Trace = [point]
  for at, step in path[4..] {
    invariant packs_path(path[..4 + at], points) and point == points[at]
    invariant every trace: Trace {
      if packs_path(path, trace) { points == trace[..at + 1] }
    }

    dx = Int(step >> 4) - max_step
    dy = Int(step & 15) - max_step
    if dx > max_step or dy > max_step { return none }
    point = try Point.on_page(point.x + dx, point.y + dy)
    points.push(point)
  }

  points
}
