// FORMAT.md's table of bodies. It goes from an action to its bytes, and calls none of the code that
// unpacks them.
part of format

spec fn packs_action(kind: u8, body: [u8], action: Action) -> Bool {
  layer_number = if action.layer() == :pupil { 0 } else { 1 }
  if body.size == 0 or body[0] != layer_number { return false }
  match action {
    :change(_, :draw(stroke)) => kind == 'D' and packs_stroke(body[1..], stroke)
    :change(_, :erase(rub)) => kind == 'E' and packs_rub(body[1..], rub)
    :change(_, :move(drag)) => kind == 'M' and packs_drag(body[1..], drag)
    :undo(_) => kind == 'U' and body.size == 1
  }
}

spec fn packs_stroke(fields: [u8], stroke: Stroke) -> Bool {
  fields.size >= 4
    and fields[0] == stroke.pen.radius
    and fields[1] == stroke.pen.red
    and fields[2] == stroke.pen.green
    and fields[3] == stroke.pen.blue
    and packs_path(fields[4..], stroke.points)
}

spec fn packs_rub(fields: [u8], rub: Rub) -> Bool {
  fields.size >= 1 and fields[0] == rub.radius and packs_path(fields[1..], rub.centres)
}

spec fn packs_drag(fields: [u8], drag: Drag) -> Bool {
  fields.size == 12
    and packs_point(fields, 0, drag.area.low)
    and packs_point(fields, 4, drag.area.high)
    and packs_point(fields, 8, drag.to)
}

spec fn packs_point(fields: [u8], at: Int, point: Point) -> Bool {
  0 <= at <= fields.size - 4
    and Int(fields[at]) + 256 * Int(fields[at + 1]) == point.x
    and Int(fields[at + 2]) + 256 * Int(fields[at + 3]) == point.y
}

spec fn packs_path(path: [u8], points: [Point]) -> Bool {
  points.size > 0
    and path.size == 3 + points.size
    and packs_point(path, 0, points[0])
    and every i in 1..points.size { packs_step(path[3 + i], points[i - 1], points[i]) }
}

spec fn packs_step(byte: u8, from: Point, to: Point) -> Bool {
  (dx, dy) = (to.x - from.x, to.y - from.y)
  -7 <= dx <= 7 and -7 <= dy <= 7 and byte == 16 * (dx + 7) + (dy + 7)
}
