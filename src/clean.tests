import ./samples { draw, erase, stroke }

test "a clean copy has the same page, and nothing but its strokes" (seed: u64, length: u8) {
  original = page.replay(samples.history(seed, length))
  file = record(original)
  expect page.read(file) == Reading { page: original, is_cut_short: false }

  // By FORMAT.md, an empty file takes 14 bytes, and a stroke takes 18 and one for each point.
  strokes = original.pupil + original.teacher
  expect file.size == 14 + strokes.sum(each_stroke => 18 + each_stroke.points.size)
}

fn dot() -> Page { Page { pupil: [stroke([(1, 1)])], teacher: [] } }

test "a copy is refused if the recorder loses ink, keeps history or writes nonsense" {
  with_history = [draw(:pupil, [(1, 1)]), draw(:pupil, [(50, 50)]), erase(:pupil, [(50, 50)])]
  Old.record.answer_next(each(Old.record([]), Old.record(with_history), copy "junk".bytes))
  expect record(dot()) fails UnfaithfulCopy {}
}

test "a copy is refused if the old reader can't read it" {
  Old.read.answer_next(none)
  expect record(dot()) fails UnfaithfulCopy {}
}
