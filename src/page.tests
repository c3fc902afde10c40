import ./model
import ./samples { draw, erase, move, stroke }

fn line(layer: Layer) -> Action {
  draw(layer, [(0, 10), (7, 10), (14, 10), (21, 10), (28, 10)])
}

test "a pupil's eraser, move and undo leave the teacher's marks alone" {
  action = each(erase(:pupil, [(14, 10)]), move(:pupil, (0, 0), (50, 50), (9, 9)), :undo(:pupil))
  before = replay([line(:pupil), line(:teacher)])
  after = replay([line(:pupil), line(:teacher), action])
  expect after.teacher == before.teacher and after.pupil != before.pupil
}

test "an eraser doesn't take what's drawn or moved there later" {
  expect replay([erase(:pupil, [(14, 10)]), line(:pupil)]) == replay([line(:pupil)])

  dot = draw(:pupil, [(90, 90)])
  expect replay([dot, erase(:pupil, [(5, 5)]), move(:pupil, (90, 90), (90, 90), (5, 5))]).pupil
    == [stroke([(5, 5)])]
}

test "a move takes only whole strokes, and an erased stroke's pieces are whole" {
  drag = move(:pupil, (21, 10), (28, 10), (100, 200))
  expect replay([line(:pupil), drag]) == replay([line(:pupil)])
  expect replay([line(:pupil), erase(:pupil, [(14, 10)]), drag]).pupil
    == [stroke([(0, 10), (7, 10)]), stroke([(100, 200), (107, 200)])]
}

test "a move leaves a stroke that's one over any edge of its box" {
  diamond = draw(:pupil, [(15, 15), (10, 15), (15, 10), (20, 15), (15, 20), (15, 16)])
  drag = each(
    move(:pupil, (11, 10), (20, 20), (0, 0)),
    move(:pupil, (10, 11), (20, 20), (0, 0)),
    move(:pupil, (10, 10), (19, 20), (2090, 0)),
    move(:pupil, (10, 10), (20, 19), (0, 2960)),
  )

  expect replay([diamond, drag]) == replay([diamond])
}

test "a stroke can be moved from the page's first corner to its last" {
  expect replay([draw(:pupil, [(0, 0), (7, 7)]), move(:pupil, (0, 0), (7, 7), (2092, 2962))]).pupil
    == [stroke([(2092, 2962), (2099, 2969)])]
}

test "undoing an erasure makes the stroke whole again, and undoing once more removes it" {
  expect replay([line(:pupil), erase(:pupil, [(14, 10)]), :undo(:pupil)]) == replay([line(:pupil)])
  expect replay([line(:pupil), erase(:pupil, [(14, 10)]), :undo(:pupil), :undo(:pupil)]).pupil == []
}

test "an undo reaches back past the other person's actions, and past what's already undone" {
  marking = [line(:teacher), draw(:teacher, [(5, 5)]), :undo(:teacher)]
  second_thought = [draw(:pupil, [(9, 9)]), :undo(:pupil)]
  erasing = [line(:pupil), erase(:pupil, [(14, 10)])]
  expect replay(erasing[..] + marking + second_thought + [:undo(:pupil)])
    == replay([line(:pupil), line(:teacher)])
}

test "an undo with nothing to undo isn't saved up for later" {
  expect replay([:undo(:pupil), line(:pupil)]) == replay([line(:pupil)])
}

test "matches a simple model" (seed: u64, length: u8) {
  actions = samples.history(seed, length % 64)
  page = replay(actions)
  for layer in Layer.all { expect page.strokes(layer) == model.strokes(actions, layer) }
}
