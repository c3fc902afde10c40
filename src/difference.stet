// Finds where this program's reading of a file differs from the old reader's.
import ./ink { Layer, Point, Stroke }
import ./page { Reading }

// Positions count from 0. Wherever there's a pair, the new reader's value comes first.
pub type Difference =
  | only_old_refuses
  | only_new_refuses
  | ending
  | stroke_count(Layer, Size, Size)
  | stroke(Layer, Size, StrokeDifference)

pub type StrokeDifference = pen | point_count(Size, Size) | point(Size, Point, Point)

// A reading is none if its reader found the file damaged.
pub fn first_difference(new: Reading?, older: Reading?) -> Difference? {
  claim (result is none) == (new == older)

  ours = new else return older.map(_ => Difference.only_new_refuses)
  theirs = older else return :only_old_refuses
  if ours.is_cut_short != theirs.is_cut_short { return :ending }

  in_layer(:pupil, ours.page.pupil, theirs.page.pupil)
    else in_layer(:teacher, ours.page.teacher, theirs.page.teacher)
}

fn in_layer(layer: Layer, ours: [Stroke], theirs: [Stroke]) -> Difference? {
  claim (result is none) == (ours == theirs)

  for i in 0..min(ours.size, theirs.size) {
    if in_stroke(ours[i], theirs[i]) is some(how) { return :stroke(layer, i, how) }
  }

  if ours.size == theirs.size { none } else { :stroke_count(layer, ours.size, theirs.size) }
}

fn in_stroke(ours: Stroke, theirs: Stroke) -> StrokeDifference? {
  claim (result is none) == (ours == theirs)

  if ours.pen != theirs.pen { return :pen }
  (a, b) = (ours.points[..], theirs.points[..])
  for i in 0..min(a.size, b.size) {
    if a[i] != b[i] { return :point(i, a[i], b[i]) }
  }

  if a.size == b.size { none } else { :point_count(a.size, b.size) }
}

pub fn Difference.describe(self) -> Text {
  match self {
    :only_old_refuses => "only the old reader finds it damaged"
    :only_new_refuses => "only the new reader finds it damaged"
    :ending => "only one reader finds it cut short"
    :stroke_count(layer, ours, theirs) => "the {layer.name} has {ours.with_noun("stroke", "strokes")}, but the old reader finds {theirs}"
    :stroke(layer, i, how) => "the {layer.name}'s stroke {i + 1} {how.describe()}"
  }
}

fn StrokeDifference.describe(self) -> Text {
  match self {
    :pen => "has another pen in the old reader"
    :point_count(ours, theirs) =>
      "has {ours.with_noun("point", "points")}, but the old reader finds {theirs}"
    :point(i, a, b) => "has point {i + 1} at {a.x},{a.y}, but the old reader finds {b.x},{b.y}"
  }
}
