// Distances on the page. They're all worked out in whole numbers, so that there's no rounding for
// this reader and the old one to disagree about.
part proofs/geometry

import ./ink { Area, Point }

pub type Reach = Int where 0 <= it <= 510

// Whether `centre` is within `reach` of the line from a to b, which may be a single point.
pub fn is_near_line(centre: Point, a: Point, b: Point, reach: Reach) -> Bool {
  (dx, dy) = (b.x - a.x, b.y - a.y)
  (x, y) = (centre.x - a.x, centre.y - a.y)
  along = x * dx + y * dy
  length_squared = dx * dx + dy * dy
  if along <= 0 { return x * x + y * y <= reach * reach }
  if along >= length_squared {
    return (x - dx) * (x - dx) + (y - dy) * (y - dy) <= reach * reach
  }

  across = x * dy - y * dx
  across * across <= reach * reach * length_squared
}

pub fn has_point(area: Area, point: Point) -> Bool {
  area.low.x <= point.x <= area.high.x and area.low.y <= point.y <= area.high.y
}

// Whether a gap wider than `reach` separates the areas.
pub fn are_apart(a: Area, b: Area, reach: Reach) -> Bool {
  a.low.x - b.high.x > reach
    or b.low.x - a.high.x > reach
    or a.low.y - b.high.y > reach
    or b.low.y - a.high.y > reach
}

// The smallest area that has both points.
pub fn span(a: Point, b: Point) -> Area {
  Area {
    low: Point { x: min(a.x, b.x), y: min(a.y, b.y) },
    high: Point { x: max(a.x, b.x), y: max(a.y, b.y) },
  }
}

// Whether each of the area's four edges has a point on it.
pub spec fn is_tight(area: Area, points: [Point]) -> Bool {
  points.any(point => point.x == area.low.x)
    and points.any(point => point.y == area.low.y)
    and points.any(point => point.x == area.high.x)
    and points.any(point => point.y == area.high.y)
}

// The smallest area that has all the points.
pub fn bounds(points: [Point]) -> Area {
  require points.size > 0
  claim every point in points { has_point(result, point) }
  claim is_tight(result, points)

  var area = span(points[0], points[0])
  for point in points {
    area = Area { low: span(area.low, point).low, high: span(area.high, point).high }
  }

  area
}
