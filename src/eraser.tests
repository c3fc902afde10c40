import ./ink { X, Y }
import ./samples { stroke, trace }

// The smallest eraser reaches a line of the thinnest pen from 6 away.
fn erased(original: Stroke, centres: [(X, Y)]) -> List<Stroke> {
  eraser = Eraser(Rub { radius: 5, centres: trace(centres) })
  eraser.split(original, geometry.bounds(original.points)) else [original]
}

fn line() -> Stroke { stroke([(0, 10), (7, 10), (14, 10), (21, 10), (28, 10)]) }

test "erasing the middle of a stroke leaves its two ends" {
  expect erased(line(), [(14, 10)]) == [stroke([(0, 10), (7, 10)]), stroke([(21, 10), (28, 10)])]
}

test "a stroke can lose an end, be left as dots, or go altogether" {
  expect erased(line(), [(0, 10)]) == [stroke([(7, 10), (14, 10), (21, 10), (28, 10)])]
  expect erased(line(), [(7, 10), (21, 10)])
    == [stroke([(0, 10)]), stroke([(14, 10)]), stroke([(28, 10)])]
  expect erased(line(), [(3, 10), (14, 10), (25, 10)]) == []
}

test "a line is cut even if the eraser misses both of its ends" {
  expect erased(line(), [(10, 16)])
    == [stroke([(0, 10), (7, 10)]), stroke([(14, 10), (21, 10), (28, 10)])]
  expect erased(line(), [(10, 17)]) == [line()]
}

test "a stroke isn't split where its pen rested" {
  rested: List<(X, Y)> = [(0, 10), (7, 10), (7, 10), (14, 10)]
  expect erased(stroke(rested + [(21, 10)]), [(21, 10)]) == [stroke(rested)]
}

test "a dot is erased if the eraser just touches its edge" {
  dot = stroke([(10, 10)])
  expect erased(dot, [(16, 10)]) == []
  expect erased(dot, [(16, 11)]) == [dot]
  expect erased(Stroke { ..dot, pen: Pen { ..dot.pen, radius: 2 } }, [(16, 11)]) == []
}

test "every centre of a long rub counts" {
  var centres = List.filled<(X, Y)>(70, (500, 500))
  centres[each(0..70)] = (10, 10)
  expect erased(stroke([(10, 10)]), centres) == []
}

test "the thinnest line can't slip between the discs of the smallest, fastest eraser" {
  // The centres are as far apart as a file allows, and the line crosses the step between them.
  at = each(10..=17)
  across = stroke([(at - 3, at + 3), (at + 3, at - 3)])
  expect erased(across, [(10, 10), (17, 17)]).all(piece => piece.points.size == 1)
}
