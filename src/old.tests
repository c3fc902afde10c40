// These tests call the real C code.
import ./format { History }
import ./samples

test "what the old recorder writes reads back the same" (seed: u64, length: u8) {
  actions = samples.history(seed, length)
  expect format.read(Old.record(actions)) == History { actions, is_cut_short: false }
}

test "the old recorder fills in points where the pen went fast" {
  file = Old.record([samples.draw(:pupil, [(20, 0), (0, 4), (0, 4)])])
  expect format.read(file).actions
    == [samples.draw(:pupil, [(20, 0), (14, 1), (7, 2), (0, 4), (0, 4)])]
}

// An Action's own generator tries the ends of each range, such as a line across the whole page.
test "the old recorder takes any actions" (actions: List<Action>) {
  expect format.read(Old.record(actions)).actions.size == actions.size
}
