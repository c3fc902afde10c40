import codec
import ./old { Old }
import ./samples

fn hex(digits: Str) -> List<u8> { codec.from_hex(digits) else panic("the test's hex is valid") }

// What the old recorder writes for one action of each kind, as test/legacy.sh checks.
fn one_of_each() -> List<u8> {
  hex(
    "494e4b31"
      + "440c000000b700031020302c011400e6c7c7aaf3c35a"
      + "4506000000bc0105010002002ab04355"
      + "4d0d000000bf0001000200030004000500060020eb7bc6"
      + "5501000000ab017f9f291d"
      + "4300000000bcc626d9fa"
  )
}

fn at(x: ink.X, y: ink.Y) -> Point { Point { x, y } }

test "each kind of action is unpacked" {
  pen = Pen { radius: 3, red: 0x10, green: 0x20, blue: 0x30 }
  points: Trace = [at(300, 20), at(307, 19), at(312, 19), at(317, 19)]
  actions: List<Action> = [
    :change(:pupil, :draw(Stroke { pen, points })),
    :change(:teacher, :erase(Rub { radius: 5, centres: [at(1, 2)] })),
    :change(:pupil, :move(Drag { area: Area { low: at(1, 2), high: at(3, 4) }, to: at(5, 6) })),
    :undo(:teacher),
  ]

  expect read(one_of_each()) == History { actions, is_cut_short: false }
}

test "a file that's cut at any byte gives its complete actions" {
  file = one_of_each()
  for size in 0..file.size {
    complete = [26, 42, 65, 76].count(end => end <= size)
    expect read(file[..size])
      == History { actions: read(file).actions[..complete], is_cut_short: true }
  }
}

test "a changed byte is damage, and is never taken for a cut" {
  whole = one_of_each()
  for offset in 0..whole.size {
    for flipped in 1..=255 {
      var file = copy whole
      file[offset] ^= u8(flipped)
      expect read(file) fails Damage { .. }
    }
  }
}

test "bytes that are lost before the closing record are never taken for a cut" {
  whole = one_of_each()
  starts = [4, 26, 42, 65, 76]
  for end in 1..whole.size {
    for start in 0..end {
      file = concat([whole[..start], whole[end..]])
      if starts.has(start) and starts.has(end) {
        // The format has no way to tell that whole records are missing.
        expect not read(file).is_cut_short
      } else if end > starts[4] and Old.read(file) is some(older) {
        // With part of the closing record lost too, what's left may be the start of a valid file.
        expect older.is_cut_short
        expect read(file) == read(whole[..start])
      } else {
        expect read(file) fails Damage { .. }
        expect Old.read(file) is none
      }
    }
  }
}

test "a head that passes its check can't hide the rest of a closed file" (
  seed: u64,
  position: u8,
  new_kind: u8?,
  overshoot: u32,
) {
  actions = samples.history(seed, 12)
  whole = Old.record(actions)
  start = Old.record(actions[..position % 13]).size - 10
  rest = whole[start + 6..]
  kind = new_kind.map(choice => "DEMUC?"[choice % 6]) else whole[start]
  head = samples.head(kind, overshoot.saturating_add(u32(rest.size)))

  file = concat([whole[..start], head, rest])
  expect read(file) fails Damage { .. }
  expect Old.read(file) is none
}

test "a record that passes its checks but breaks a rule is damage" {
  (kind, body) = each(
    ("D", "020100000000000000"),    // There's no layer 2.
    ("D", "000000000000000000"),    // The pen has no radius.
    ("D", "0001000000000000"),      // Its first point isn't whole.
    ("D", "000100000034080000"),    // It starts off the page.
    ("D", "00010000000000000067"),  // It steps off the page.
    ("D", "000100000000000000f7"),  // The step is too long.
    ("E", "000400000000"),          // The eraser is too small.
    ("E", "0005000000007f"),
    ("M", "00020000000100000000000000"),  // The box is inside out.
    ("M", "00000000000100000033080000"),  // The box ends up off the page.
    ("M", "00000000000000010000009a0b"),
    ("M", "0000000000000000000000000000"),
    ("U", ""),
    ("U", "0000"),
    ("C", "00"),
    ("R", "00"),
  )

  file = concat(["INK1", samples.sealed(kind[0], hex(body))])
  expect read(file) fails Damage { offset: 4, problem: :bad_action }
  expect Old.read(file) is none
}

// The proofs take these limits from the code's own types, so they can't tell if one is wrong.
test "each of the format's limits is accepted, and one past it is damage" {
  (kind, at_limit, past_limit) = each(
    ("D", "000100000000000000", "000000000000000000"),  // The thinnest pen.
    ("D", "00ff00000033080000", "00ff00000034080000"),  // The widest pen, at the right edge.
    ("E", "000500000000", "000400000000"),  // The smallest eraser.
    ("E", "00ff0000990b", "00ff00009a0b"),  // The largest eraser, at the bottom edge.
    ("M", "00010001000100010000000000", "00010001000000010000000000"),  // The narrowest box.
    ("M", "00010001000100010000000000", "00010001000100000000000000"),  // The flattest box.
    // The whole page can't move.
    ("M", "00000000003308990b00000000", "00000000003308990b01000000"),
    ("M", "00000000003308990b00000000", "00000000003308990b00000100"),
  )

  good = concat(["INK1", samples.sealed(kind[0], hex(at_limit))])
  bad = concat(["INK1", samples.sealed(kind[0], hex(past_limit))])
  expect read(good).actions.size == 1 and Old.read(good) is not none
  expect read(bad) fails Damage { offset: 4, problem: :bad_action }
  expect Old.read(bad) is none
}

expect read("%PDF") fails Damage { offset: 0, problem: :not_a_notebook }
expect read("X") fails Damage { offset: 0, problem: :not_a_notebook }
expect read(concat([one_of_each(), "\0"])) fails Damage { offset: 86, problem: :after_close }
