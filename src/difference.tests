import ./ink { Pen }
import ./page { Page }
import ./samples { stroke }

fn marked(teacher: [Stroke]) -> Reading {
  Reading { page: Page { pupil: [stroke([(9, 9)])], teacher }, is_cut_short: false }
}

fn said(new: Reading?, older: Reading?) -> Text? {
  first_difference(new, older).map(difference => difference.describe())
}

test "each kind of difference is described" {
  line = stroke([(1, 2), (3, 4)])
  ours = marked([line])
  expect said(ours, ours) is none and said(none, none) is none
  expect said(ours, none) == "only the old reader finds it damaged"
  expect said(none, ours) == "only the new reader finds it damaged"
  expect said(ours, Reading { ..ours, is_cut_short: true }) == "only one reader finds it cut short"
  expect said(ours, marked([line, line])) == "the teacher has 1 stroke, but the old reader finds 2"
  expect said(ours, marked([Stroke { ..line, pen: Pen { ..line.pen, red: 1 } }]))
    == "the teacher's stroke 1 has another pen in the old reader"
  expect said(ours, marked([stroke([(1, 2)])]))
    == "the teacher's stroke 1 has 2 points, but the old reader finds 1"
  expect said(ours, marked([stroke([(1, 2), (3, 5)])]))
    == "the teacher's stroke 1 has point 2 at 3,4, but the old reader finds 3,5"
}
