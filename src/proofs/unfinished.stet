// Why a few fillers can tell whether any bytes at all would finish a record.
part of format

proof fn fillers_decide(start: [u8]) {
  require start.size > 0 and framing(start, 0) == :incomplete
  claim starts_a_record(start) == any filler in fillers { filler.fits(start) }

  prove every filler in fillers {
    if filler.fits(start) { starts_a_record(start) }
  } by {
    a_fit_can_be_finished(filler, start)
  }

  prove every record: List<u8> {
    if is_valid_record(record) and start.is_prefix_of(record) {
      any filler in fillers { filler.fits(start) }
    }
  } by {
    some_filler_fits(record, start)
  }
}

const stay: u8 = 0x77  // A step of no length.

proof fn a_fit_can_be_finished(filler: Filler, start: [u8]) {
  require start.size > 0 and framing(start, 0) == :incomplete
  claim if filler.fits(start) { starts_a_record(start) }

  if filler.fits(start) {
    kind = filler.kind
    size_bytes = filled(start[1..].first_items(4), filler.size)
    size = Int(size_bytes.load_le32(0))
    body = filled(start[min(head_size, start.size)..].first_items(size), filler.body)
    whole = body + repeated_byte(stay, size - body.size)
    if size > body.size { body_can_grow(kind, body, whole) }
    head = [
      kind,
      size_bytes[0],
      size_bytes[1],
      size_bytes[2],
      size_bytes[3],
      0xff ^ kind ^ size_bytes[0] ^ size_bytes[1] ^ size_bytes[2] ^ size_bytes[3],
    ]
    front = head[..] + whole
    record = front + crc.crc32_of(0, front).le_bytes()
    sealing_makes_a_record(head, whole, record)
    if start.size >= head_size {
      one_check_is_right(kind, size_bytes[0], size_bytes[1], size_bytes[2], size_bytes[3], start[5])
    }

    prove start.is_prefix_of(record)  // So a cut of this record would leave just these bytes.
  }
}

proof fn one_check_is_right(a: u8, b: u8, c: u8, d: u8, e: u8, check: u8) {
  claim ((a ^ b ^ c ^ d ^ e ^ check) == 0xff) == (check == (0xff ^ a ^ b ^ c ^ d ^ e))
}

proof fn sealing_makes_a_record(head: [u8], body: [u8], record: [u8]) {
  require head.size == head_size and body_size(head, 0) == body.size
  require (head[0] ^ head[1] ^ head[2] ^ head[3] ^ head[4] ^ head[5]) == 0xff
  require is_valid_body(head[0], body)
  require record == head + body + crc.crc32_of(0, head + body).le_bytes()
  claim is_valid_record(record)
}

proof fn body_can_grow(kind: u8, body: [u8], longer: [u8]) {
  require kind is 'D' | 'E' and body.is_prefix_of(longer) and longer.size < 1 << 32
  require every i in body.size..longer.size { longer[i] == stay }
  claim if action_of(kind, body) is not none { action_of(kind, longer) is not none }

  if action_of(kind, body) is some(:change(layer, :draw(stroke))) {
    points = resting(stroke.points, longer.size - body.size)
    path_can_grow(body[1..][4..], longer[1..][4..], stroke.points)
    prove packs_action(kind, longer, :change(layer, :draw(Stroke { pen: stroke.pen, points })))
  }

  if action_of(kind, body) is some(:change(layer, :erase(rub))) {
    centres = resting(rub.centres, longer.size - body.size)
    path_can_grow(body[1..][1..], longer[1..][1..], rub.centres)
    prove packs_action(kind, longer, :change(layer, :erase(Rub { radius: rub.radius, centres })))
  }
}

spec fn resting(points: [Point], count: Int) -> [Point] {
  require points.size > 0 and count >= 0
  claim result.size == points.size + count
  claim every i, point in result { point == points[min(i, points.size - 1)] }

  if count == 0 { points } else { resting(points, count - 1) + [points[points.size - 1]] }
}

proof fn path_can_grow(path: [u8], longer: [u8], points: [Point]) {
  require packs_path(path, points) and path.is_prefix_of(longer)
  require every i in path.size..longer.size { longer[i] == stay }
  claim packs_path(longer, resting(points, longer.size - path.size))
}

proof fn some_filler_fits(record: [u8], start: [u8]) {
  require start.size > 0 and framing(start, 0) == :incomplete
  claim if is_valid_record(record) and start.is_prefix_of(record) {
    any filler in fillers { filler.fits(start) }
  }

  if is_valid_record(record) and start.is_prefix_of(record) {
    body = body_at(record, 0)
    count = min(max(start.size - head_size, 0), body.size)
    filler = fillers[filler_for(record[0], body, count)]
    cut_body_can_be_filled(record[0], body, count)
    size = Int(filled(start[1..].first_items(4), filler.size).load_le32(0))
    prove if start.size >= 5 or record[0] is not 'D' | 'E' {
      size == body.size
    } else {
      size >= body.size
    }
  }
}

// Which filler suits a valid body that's cut after `count` bytes.
spec fn filler_for(kind: u8, body: [u8], count: Int) -> Int {
  require count <= body.size
  claim 0 <= result < fillers.size

  match kind {
    'D' => 0
    'E' => 1
    'M' if count == 6 and body[5] > 51 => 3
    'M' if count == 8 and body[7] > 153 => 4
    'M' => 2
    'U' => 5
    else => 6
  }
}

proof fn cut_body_can_be_filled(kind: u8, body: [u8], count: Int) {
  require 0 <= count <= body.size < 1 << 32 and is_valid_body(kind, body)

  spec filler = fillers[filler_for(kind, body, count)]
  spec mended = filled(body[..count], filler.body)
  claim filler.kind == kind
  claim if kind is 'D' | 'E' {
    filler.body.size <= body.size
  } else {
    filler.body.size == body.size
  }

  claim is_valid_body(kind, mended)

  if action_of(kind, body) is some(:change(layer, change)) {
    whose = if count == 0 { Layer.pupil } else { layer }
    match change {
      :draw(stroke) => {
        pen = Pen { radius: mended[1], red: mended[2], green: mended[3], blue: mended[4] }
        points = if count >= 9 { stroke.points[..count - 8] } else { [point_in(mended, 5)] }
        prove packs_action(kind, mended, :change(whose, :draw(Stroke { pen, points })))
      }
      :erase(rub) => {
        centres = if count >= 6 { rub.centres[..count - 5] } else { [point_in(mended, 2)] }
        prove packs_action(kind, mended, :change(whose, :erase(Rub { radius: mended[1], centres })))
      }
      :move(_) => {
        prove is_valid_body(kind, mended) by { cases count }
      }
    }
  }
}

spec fn point_in(body: [u8], at: Int) -> Point {
  require 0 <= at <= body.size - 4

  x = Int(body[at]) + 256 * Int(body[at + 1])
  y = Int(body[at + 2]) + 256 * Int(body[at + 3])
  Point.on_page(x, y) else Point { x: 0, y: 0 }
}
