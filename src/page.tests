import ./model
import ./old { Old }
import ./samples { draw, erase, move, stroke }

fn line(layer: Layer) -> Action {
  draw(layer, [(0, 10), (7, 10), (14, 10), (21, 10), (28, 10)])
}

test "a pupil's eraser, move and undo leave the teacher's marks alone" {
  action = each(erase(:pupil, [(14, 10)]), move(:pupil, (0, 0), (50, 50), (9, 9)), :undo(:pupil))
  before = replay([line(:pupil), line(:teacher)])
  after = replay([line(:pupil), line(:teacher), action])
  expect after.teacher == before.teacher and after.pupil != before.pupil
}

test "an eraser doesn't take what's drawn or moved there later" {
  expect replay([erase(:pupil, [(14, 10)]), line(:pupil)]) == replay([line(:pupil)])

  dot = draw(:pupil, [(90, 90)])
  expect replay([dot, erase(:pupil, [(5, 5)]), move(:pupil, (90, 90), (90, 90), (5, 5))]).pupil
    == [stroke([(5, 5)])]
}

test "a move takes only whole strokes, and an erased stroke's pieces are whole" {
  drag = move(:pupil, (21, 10), (28, 10), (100, 200))
  expect replay([line(:pupil), drag]) == replay([line(:pupil)])
  expect replay([line(:pupil), erase(:pupil, [(14, 10)]), drag]).pupil
    == [stroke([(0, 10), (7, 10)]), stroke([(100, 200), (107, 200)])]
}

test "a move leaves a stroke that's one over any edge of its box" {
  diamond = draw(:pupil, [(15, 15), (10, 15), (15, 10), (20, 15), (15, 20), (15, 16)])
  drag = each(
    move(:pupil, (11, 10), (20, 20), (0, 0)),
    move(:pupil, (10, 11), (20, 20), (0, 0)),
    move(:pupil, (10, 10), (19, 20), (2090, 0)),
    move(:pupil, (10, 10), (20, 19), (0, 2960)),
  )

  expect replay([diamond, drag]) == replay([diamond])
}

test "a stroke can be moved from the page's first corner to its last" {
  expect replay([draw(:pupil, [(0, 0), (7, 7)]), move(:pupil, (0, 0), (7, 7), (2092, 2962))]).pupil
    == [stroke([(2092, 2962), (2099, 2969)])]
}

test "undoing an erasure makes the stroke whole again, and undoing once more removes it" {
  expect replay([line(:pupil), erase(:pupil, [(14, 10)]), :undo(:pupil)]) == replay([line(:pupil)])
  expect replay([line(:pupil), erase(:pupil, [(14, 10)]), :undo(:pupil), :undo(:pupil)]).pupil == []
}

test "an undo reaches back past the other person's actions, and past what's already undone" {
  marking = [line(:teacher), draw(:teacher, [(5, 5)]), :undo(:teacher)]
  second_thought = [draw(:pupil, [(9, 9)]), :undo(:pupil)]
  erasing = [line(:pupil), erase(:pupil, [(14, 10)])]
  expect replay(erasing[..] + marking + second_thought + [:undo(:pupil)])
    == replay([line(:pupil), line(:teacher)])
}

test "an undo with nothing to undo isn't saved up for later" {
  expect replay([:undo(:pupil), line(:pupil)]) == replay([line(:pupil)])
}

// The readers share a formula for touching a line, so each has to match the model, which doesn't.
fn expect_the_models_page(actions: [Action]) {
  expected = Page {
    pupil: model.strokes(actions, :pupil),
    teacher: model.strokes(actions, :teacher),
  }

  expect replay(actions) == expected
  expect Old.read(Old.record(actions)) == Reading { page: expected, is_cut_short: false }
}

test "matches a simple model" (seed: u64, length: u8) {
  expect_the_models_page(samples.history(seed, length % 64))
}

test "matches the model with pens and erasers of any size" (seed: u64, length: u8) {
  expect_the_models_page(samples.wide_history(seed, length % 64))
}

test "matches the model where an eraser grazes a stroke, at every reach" {
  for reach in 6..=510 {
    eraser_radius = max(reach / 2, 5)
    for attempt in 0..10 {
      seed = u64(10 * reach + attempt)
      expect_the_models_page(samples.graze(seed, reach - eraser_radius, eraser_radius))
    }
  }
}

test "at every reach, a line is cut from just that far away and no further" {
  thin = stroke([(1000, 1000), (1006, 1000)])
  for reach in 6..=510 {
    radius = max(reach / 2, 5)
    wide = Stroke { ..thin, pen: ink.Pen { ..thin.pen, radius: reach - radius } }
    touch = samples.pressed(wide, radius, Point { x: 1003, y: 1000 + reach })
    miss = samples.pressed(wide, radius, Point { x: 1003, y: 1001 + reach })
    expect replay(touch).pupil == wide.points.map(point => Stroke { ..wide, points: [point] })
    expect replay(miss).pupil == [wide]
    expect_the_models_page(touch)
    expect_the_models_page(miss)
  }
}
