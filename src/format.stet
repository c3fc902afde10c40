// Unpacks a notebook file into its actions. FORMAT.md describes the bytes.
part proofs/fields, proofs/format

import crc
import ./ink { Action, Area, Drag, EraserRadius, Layer, Pen, PenRadius, Point, Rub, Stroke, Trace }

const magic: [u8] = "INK1"
const head_size = 6
const crc_size = 4
const max_step = 7

pub data History { actions: List<Action>, is_cut_short: Bool }

pub table Problem | message: LogLine {
  not_a_notebook  | "it doesn't start as a notebook file does"
  bad_check       | "a record fails its check"
  bad_action      | "a record isn't a valid action"
  after_close     | "there's more after the closing record"
}

pub data Damage { offset: Size, problem: Problem }

Damage is Shown {
  fn text(self) -> LogLine { "damaged at byte {@offset}: {@problem.message}" }
}

type Record { kind: u8, body: [u8] }

// Returns the actions of the file's complete records. A damaged file gives none at all, because
// what can't be read may erase or undo what can.
pub fn read(file: [u8]) -> History {
  claim succeeds == (has_magic(file) and ending(file, magic.size) != :damaged)
  claim if succeeds {
    result.actions == actions_in(file)
      and result.is_cut_short == (ending(file, magic.size) == :cut_short)
  }

  if not magic.starts_with(file.first_items(magic.size)) {
    fail Damage { offset: 0, problem: :not_a_notebook }
  }

  var actions = List<Action>(), at = magic.size
  while at < file.size {
    invariant at >= 0 and ending(file, magic.size) == ending(file, at)

    record = record_at(file, at) else break
    end = at + head_size + record.body.size + crc_size
    if record.kind == 'C' and record.body.is_empty() {
      if end < file.size { fail Damage { offset: end, problem: :after_close } }
      return History { actions, is_cut_short: false }
    }

    actions.push(action_of(record.kind, record.body)
      else fail Damage { offset: at, problem: :bad_action })
    at = end
  }

  History { actions, is_cut_short: true }
}

// Returns none if the file ends inside the record.
fn record_at(file: [u8], at: Size) -> Record? {
  claim fails == (framing(file, at) == :broken)
  claim if succeeds { (result is none) == (framing(file, at) == :incomplete) }
  claim if succeeds and result is some(record) {
    record.kind == file[at] and record.body == body_at(file, at)
  }

  head = try file.slice(at, at + head_size)
  if (head[0] ^ head[1] ^ head[2] ^ head[3] ^ head[4] ^ head[5]) != 0xff {
    fail Damage { offset: at, problem: :bad_check }
  }

  body_end = at + head_size + Int(try head.le32(1))
  stored_crc = try file.le32(body_end)
  if stored_crc != crc.crc32(0, file[at..body_end]) {
    fail Damage { offset: at, problem: :bad_check }
  }

  Record { kind: head[0], body: file[at + head_size..body_end] }
}

fn action_of(kind: u8, body: [u8]) -> Action? {
  claim every action: Action { (result == action) == packs_action(kind, body, action) }

  layer: Layer = match try body.first() {
    0 => :pupil
    1 => :teacher
    else => return none
  }

  fields = body[1..]
  match kind {
    'D' => :change(layer, :draw(try stroke_of(fields)))
    'E' => :change(layer, :erase(try rub_of(fields)))
    'M' => :change(layer, :move(try drag_of(fields)))
    'U' if fields.is_empty() => :undo(layer)
    else => none
  }
}

fn stroke_of(fields: [u8]) -> Stroke? {
  claim every stroke: Stroke { (result == stroke) == packs_stroke(fields, stroke) }

  [radius, red, green, blue, ..] = fields else return none
  pen = Pen { radius: try PenRadius.of(radius), red, green, blue }
  Stroke { pen, points: try trace_of(fields[4..]) }
}

fn rub_of(fields: [u8]) -> Rub? {
  claim every rub: Rub { (result == rub) == packs_rub(fields, rub) }

  radius = try EraserRadius.of(try fields.first())
  Rub { radius, centres: try trace_of(fields[1..]) }
}

fn drag_of(fields: [u8]) -> Drag? {
  claim every drag: Drag { (result == drag) == packs_drag(fields, drag) }

  if fields.size != 12 { return none }
  area = try Area.between(try point_at(fields, 0), try point_at(fields, 4))
  Drag.on_page(area, try point_at(fields, 8))
}

fn point_at(fields: [u8], at: Size) -> Point? {
  claim every point: Point { (result == point) == packs_point(fields, at, point) }

  Point.on_page(try fields.le16(at), try fields.le16(at + 2))
}

fn trace_of(path: [u8]) -> Trace? {
  claim every trace: Trace { (result == trace) == packs_path(path, trace) }

  var point = try point_at(path, 0)
  var points: Trace = [point]
  for at, step in path[4..] {
    invariant packs_path(path[..4 + at], points) and point == points[at]
    invariant every trace: Trace {
      if packs_path(path, trace) { points == trace[..at + 1] }
    }

    dx = Int(step >> 4) - max_step
    dy = Int(step & 15) - max_step
    if dx > max_step or dy > max_step { return none }
    point = try Point.on_page(point.x + dx, point.y + dy)
    points.push(point)
  }

  points
}
