import ./page { Page }
import ./samples { draw, erase, stroke }

test "a clean copy has the same page, and nothing but its strokes" (seed: u64, length: u8) {
  original = page.replay(samples.history(seed, length))
  file = record(Reading { page: original, is_cut_short: false })
  expect page.read(file) == Reading { page: original, is_cut_short: false }

  // By FORMAT.md, an empty file takes 14 bytes, and a stroke takes 18 and one for each point.
  strokes = original.pupil + original.teacher
  expect file.size == 14 + strokes.sum(each_stroke => 18 + each_stroke.points.size)
}

test "wherever a file is cut, its copy is cut short too, and cleans to itself" (
  seed: u64,
  length: u8,
  cut: u16,
) {
  whole = Old.record(samples.history(seed, length))
  original = page.read(whole[..Int(cut) % whole.size])
  file = record(original)
  expected = Reading { page: original.page, is_cut_short: true }
  expect page.read(file) == expected and Old.read(file) == expected
  expect file + samples.sealed('C', []) == record(Reading { ..original, is_cut_short: false })
  expect record(page.read(file)) == file
}

fn dot(is_cut_short: Bool) -> Reading {
  Reading { page: Page { pupil: [stroke([(1, 1)])], teacher: [] }, is_cut_short }
}

test "a copy is refused if the recorder loses ink, keeps history or writes nonsense" {
  with_history = [draw(:pupil, [(1, 1)]), draw(:pupil, [(50, 50)]), erase(:pupil, [(50, 50)])]
  Old.record.answer_next(each(Old.record([]), Old.record(with_history), copy "junk".bytes))
  expect record(dot(each(false, true))) fails UnfaithfulCopy {}
}

test "a copy is refused if the old reader can't read it" {
  Old.read.answer_next(none)
  expect record(dot(each(false, true))) fails UnfaithfulCopy {}
}
