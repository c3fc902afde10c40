// These tests call the real C code.
import ./format { History }
import ./page
import ./samples

test "what the old recorder writes reads back the same" (seed: u64, length: u8) {
  actions = samples.history(seed, length)
  expect format.read(Old.record(actions)) == History { actions, is_cut_short: false }
}

test "the old recorder fills in points where the pen went fast" {
  file = Old.record([samples.draw(:pupil, [(20, 0), (0, 4), (0, 4)])])
  expect format.read(file).actions
    == [samples.draw(:pupil, [(20, 0), (14, 1), (7, 2), (0, 4), (0, 4)])]
}

// An Action's own generator tries the ends of each range, such as a line across the whole page.
test "the old recorder takes any actions" (actions: List<Action>) {
  expect format.read(Old.record(actions)).actions.size == actions.size
}

fn new_reading(file: [u8]) -> Reading? {
  page.read(file) catch _ { return none }
}

test "both readers find the same points" (seed: u64, length: u8) {
  file = Old.record(samples.history(seed, length))
  expect Old.read(file) == page.read(file)
}

test "both readers agree on long lines, wide pens and large erasers" (actions: List<Action>) {
  file = Old.record(actions)
  expect Old.read(file) == page.read(file)
}

test "at every cut, both readers give the page as of the last complete action" {
  actions = samples.history(each(1, 2, 3), 25)
  file = Old.record(actions)
  closing_size = 10
  ends = List.filled_by(actions.size, i => Old.record(actions[..i + 1]).size - closing_size)
  for size in 0..file.size {
    complete = actions[..ends.count(end => end <= size)]
    expected = Reading { page: page.replay(complete), is_cut_short: true }
    expect page.read(file[..size]) == expected and Old.read(file[..size]) == expected
  }
}

// The forged record passes its checks, so each reader has to judge its fields.
test "both readers agree on a forged record" (seed: u64, position: u8, new_byte: u8?) {
  actions = samples.history(seed, 12)
  before = Old.record(actions[..11])
  start = before.size - 10
  whole = Old.record(actions)
  var body = copy whole[start + 6..whole.size - 14]
  at = Int(position) % body.size
  if new_byte is some(byte) { body[at] = byte } else { body.truncate(at) }

  file = concat([before[..start], samples.sealed(whole[start], body), before[start..]])
  expect Old.read(file) == new_reading(file)
}

test "both readers agree on an incomplete record, whichever of its bytes is changed" {
  actions: List<Action> = each(
    [samples.draw(:pupil, [(2099, 2969), (2092, 2969)])],
    [samples.erase(:teacher, [(0, 0), (0, 7)])],
    [samples.move(:pupil, (2050, 2820), (2099, 2969), (0, 0))],
    [samples.move(:teacher, (0, 0), (2047, 2815), (52, 154))],
    [:undo(:pupil)],
    [],
  )

  whole = Old.record(actions)
  first_end = if actions.is_empty() { whole.size } else { whole.size - 10 }
  for at in 4..first_end - 1 {
    for byte in 0..=255 {
      var file = copy whole
      file[at] = u8(byte)
      if at < 9 { file[9] ^= file[at] ^ whole[at] }  // The head still passes its check.
      for size in [at + 1, first_end - 1] {
        expect Old.read(file[..size]) == new_reading(file[..size])
      }
    }
  }
}

test "both readers agree on a file with any tail" (is_closed: Bool, tail: List<u8>) {
  file = concat([if is_closed { Old.record([]) } else { copy "INK".bytes }, tail])
  expect Old.read(file) == new_reading(file)
}
