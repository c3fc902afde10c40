// Shows that is_near_line means what it says, from the distance between two points alone.
part of geometry

// Whether the spot that's k nths of the way from a to b is within `reach` of `centre`. Every length
// is multiplied by n, to keep it whole.
spec fn is_near_spot(centre: Point, a: Point, b: Point, reach: Int, k: Int, n: Int) -> Bool {
  x = n * (centre.x - a.x) - k * (b.x - a.x)
  y = n * (centre.y - a.y) - k * (b.y - a.y)
  x * x + y * y <= n * n * reach * reach
}

pub proof fn no_spot_of_a_missed_line_is_in_reach(
  centre: Point,
  a: Point,
  b: Point,
  reach: Reach,
  k: Int,
  n: Int,
) {
  require 0 <= k <= n and n > 0
  require not is_near_line(centre, a, b, reach)
  claim not is_near_spot(centre, a, b, reach, k, n)

  (dx, dy) = (b.x - a.x, b.y - a.y)
  (x, y) = (centre.x - a.x, centre.y - a.y)
  along = x * dx + y * dy
  if along <= 0 {
    start_is_nearest(x, y, dx, dy, reach, k, n)
  } else if along >= dx * dx + dy * dy {
    start_is_nearest(x - dx, y - dy, -dx, -dy, reach, n - k, n)
  } else {
    no_nearer_than_across(x, y, dx, dy, reach, k, n)
  }
}

spec fn norm(x: Int, y: Int) -> Int { x * x + y * y }

proof fn start_is_nearest(x: Int, y: Int, dx: Int, dy: Int, reach: Int, k: Int, n: Int) {
  require k >= 0 and n > 0 and x * dx + y * dy <= 0 and norm(x, y) > reach * reach
  claim norm(n * x - k * dx, n * y - k * dy) > n * n * reach * reach
}

proof fn no_nearer_than_across(x: Int, y: Int, dx: Int, dy: Int, reach: Int, k: Int, n: Int) {
  require n > 0 and (x * dy - y * dx) * (x * dy - y * dx) > reach * reach * norm(dx, dy)
  claim norm(n * x - k * dx, n * y - k * dy) > n * n * reach * reach

  across = x * dy - y * dx
  slide = n * (x * dx + y * dy) - k * norm(dx, dy)
  prove norm(n * x - k * dx, n * y - k * dy) * norm(dx, dy)
    == n * n * across * across + slide * slide
  prove n * n * across * across > n * n * reach * reach * norm(dx, dy)
  prove norm(n * x - k * dx, n * y - k * dy) * norm(dx, dy) > n * n * reach * reach * norm(dx, dy)
}

// How many nths of the way from a to b the nearest spot to `centre` is, as (k, n).
spec fn nearest_spot(centre: Point, a: Point, b: Point) -> (Int, Int) {
  along = (centre.x - a.x) * (b.x - a.x) + (centre.y - a.y) * (b.y - a.y)
  length_squared = norm(b.x - a.x, b.y - a.y)
  if along <= 0 {
    (0, 1)
  } else if along >= length_squared {
    (1, 1)
  } else {
    (along, length_squared)
  }
}

pub proof fn a_touched_line_has_a_spot_in_reach(centre: Point, a: Point, b: Point, reach: Reach) {
  require is_near_line(centre, a, b, reach)

  spec spot = nearest_spot(centre, a, b)
  claim 0 <= spot.0 <= spot.1 and spot.1 > 0 and is_near_spot(centre, a, b, reach, spot.0, spot.1)

  if 0 < spot.0 < spot.1 { foot_is_in_reach(centre, a, b, reach, spot.0, spot.1) }
}

proof fn foot_is_in_reach(centre: Point, a: Point, b: Point, reach: Int, k: Int, n: Int) {
  spec dx = b.x - a.x
  spec dy = b.y - a.y
  spec x = centre.x - a.x
  spec y = centre.y - a.y

  require k == x * dx + y * dy and n == norm(dx, dy)
  require (x * dy - y * dx) * (x * dy - y * dx) <= reach * reach * n

  claim is_near_spot(centre, a, b, reach, k, n)

  distance_to_foot(x, y, dx, dy, k, n)
}

proof fn distance_to_foot(x: Int, y: Int, dx: Int, dy: Int, k: Int, n: Int) {
  require k == x * dx + y * dy and n == norm(dx, dy)
  claim norm(n * x - k * dx, n * y - k * dy) == n * (x * dy - y * dx) * (x * dy - y * dx)
}

// This is why bounds can stand in for the points inside them.
pub proof fn apart_is_not_near(
  centre: Point,
  a: Point,
  b: Point,
  reach: Reach,
  around_centre: Area,
  around_line: Area,
) {
  require has_point(around_centre, centre)
    and has_point(around_line, a)
    and has_point(around_line, b)
  require are_apart(around_centre, around_line, reach)
  claim not is_near_line(centre, a, b, reach)

  if is_near_line(centre, a, b, reach) {
    a_touched_line_has_a_spot_in_reach(centre, a, b, reach)
    (k, n) = nearest_spot(centre, a, b)
    x = n * (centre.x - a.x) - k * (b.x - a.x)
    y = n * (centre.y - a.y) - k * (b.y - a.y)
    near_on_one_axis(centre.x - a.x, centre.x - b.x, reach, k, n, x, y)
    near_on_one_axis(centre.y - a.y, centre.y - b.y, reach, k, n, y, x)
  }
}

proof fn near_on_one_axis(from_a: Int, from_b: Int, reach: Int, k: Int, n: Int, x: Int, y: Int) {
  require 0 <= k <= n and n > 0 and reach >= 0
  require x == (n - k) * from_a + k * from_b and x * x + y * y <= n * n * reach * reach
  claim min(from_a, from_b) <= reach and max(from_a, from_b) >= -reach

  prove -(n * reach) <= x <= n * reach
}

// This is why a point at the end of a clear line needs no test.
pub proof fn a_missed_line_has_missed_ends(centre: Point, a: Point, b: Point, reach: Reach) {
  require not is_near_line(centre, a, b, reach)
  claim not is_near_line(centre, a, a, reach) and not is_near_line(centre, b, b, reach)

  no_spot_of_a_missed_line_is_in_reach(centre, a, b, reach, 0, 1)
  no_spot_of_a_missed_line_is_in_reach(centre, a, b, reach, 1, 1)
}
