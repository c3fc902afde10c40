// Why an eraser's shortcuts don't change what it touches.
part of eraser

spec fn any_is_near(runs: [Run], reach: Reach, a: Point, b: Point) -> Bool {
  any run in runs {
    any centre in run.centres { is_near_line(centre, a, b, reach) }
  }
}

proof fn apart_runs_miss(runs: [Run], reach: Reach, a: Point, b: Point, area: Area) {
  require has_point(area, a) and has_point(area, b)
  claim every run in runs {
    if are_apart(run.bounds, area, reach) {
      every centre in run.centres { not is_near_line(centre, a, b, reach) }
    }
  } by {
    prove if are_apart(run.bounds, area, reach) {
      every centre in run.centres { not is_near_line(centre, a, b, reach) }
    } by {
      apart_run_misses(run, reach, a, b, area)
    }
  }
}

proof fn apart_run_misses(run: Run, reach: Reach, a: Point, b: Point, area: Area) {
  require has_point(area, a) and has_point(area, b) and are_apart(run.bounds, area, reach)
  claim every centre in run.centres { not is_near_line(centre, a, b, reach) } by {
    geometry.apart_is_not_near(centre, a, b, reach, run.bounds, area)
  }
}

proof fn near_runs_are_enough(eraser: Eraser, runs: [Run], bounds: Area, mark: Mark) {
  spec reach = eraser.rub.radius + mark.pen.radius

  require runs == eraser.runs.filter(run => not are_apart(run.bounds, bounds, reach))
  require has_point(bounds, mark.from) and has_point(bounds, mark.to)

  claim any_is_near(runs, reach, mark.from, mark.to) == is_touched(mark, eraser.rub)

  apart_runs_miss(eraser.runs, reach, mark.from, mark.to, bounds)
}

proof fn far_stroke_is_untouched(eraser: Eraser, pen: Pen, points: [Point], bounds: Area) {
  spec reach = eraser.rub.radius + pen.radius

  require eraser.runs.filter(run => not are_apart(run.bounds, bounds, reach)) == []
  require every point in points { has_point(bounds, point) }

  claim untouched(marks(pen, points), eraser.rub) == marks(pen, points)

  if points.last() is some(to) {
    far_stroke_is_untouched(eraser, pen, points[..points.size - 1], bounds)
    near_runs_are_enough(eraser, [], bounds, Mark { pen, from: to, to })
    near_runs_are_enough(eraser, [], bounds, Mark {
      pen,
      from: points[max(points.size - 2, 0)],
      to,
    })
  }
}

proof fn far_stroke_is_whole(eraser: Eraser, stroke: Stroke, bounds: Area, at: Int) {
  spec pen = stroke.pen
  spec reach = eraser.rub.radius + pen.radius

  require eraser.runs.filter(run => not are_apart(run.bounds, bounds, reach)) == []
  require every point in stroke.points { has_point(bounds, point) }
  require 0 <= at < stroke.points.size

  spec to = stroke.points[at]
  claim piece_start(stroke, eraser.rub, at) == 0
  claim not is_touched(Mark { pen, from: to, to }, eraser.rub)

  near_runs_are_enough(eraser, [], bounds, Mark { pen, from: to, to })
  if at > 0 {
    near_runs_are_enough(eraser, [], bounds, Mark { pen, from: stroke.points[at - 1], to })
    far_stroke_is_whole(eraser, stroke, bounds, at - 1)
  }
}

proof fn untouched_line_has_untouched_ends(rub: Rub, pen: Pen, from: Point, to: Point) {
  spec reach = rub.radius + pen.radius
  claim if not is_touched(Mark { pen, from, to }, rub) {
    not is_touched(Mark { pen, from, to: from }, rub)
      and not is_touched(Mark { pen, from: to, to }, rub)
  }

  if not is_touched(Mark { pen, from, to }, rub) {
    prove every centre in rub.centres {
      not is_near_line(centre, from, from, reach) and not is_near_line(centre, to, to, reach)
    } by {
      geometry.a_missed_line_has_missed_ends(centre, from, to, reach)
    }
  }
}

// The two accounts of an erasure, by strokes and by marks, agree.
pub proof fn the_untouched_marks_remain(stroke: Stroke, rub: Rub) {
  claim marks_of(remains(stroke, rub)) == untouched(marks(stroke.pen, stroke.points), rub)

  marks_remain_before(stroke, rub, stroke.points.size)
}

proof fn marks_remain_before(stroke: Stroke, rub: Rub, end: Int) {
  require 0 <= end <= stroke.points.size
  claim marks_of(remains_before(stroke, rub, end))
    == untouched(marks(stroke.pen, stroke.points[..end]), rub)

  if end > 0 {
    marks_remain_before(stroke, rub, end - 1)
    (from, to) = (stroke.points[max(end - 2, 0)], stroke.points[end - 1])
    untouched_line_has_untouched_ends(rub, stroke.pen, from, to)
  }
}
