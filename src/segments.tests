fn toward(altitude: F64, azimuth: F64) -> Direction {
  flat = altitude.to_radians().cos()
  vectors.vec3(
    flat * azimuth.to_radians().sin(),
    flat * azimuth.to_radians().cos(),
    altitude.to_radians().sin(),
  )
}

// Undoes the stereographic projection.
fn direction_of(point: Point) -> Direction {
  east = -F64(point.x) / 10_000.0
  north = -F64(point.y) / 10_000.0
  squared = east * east + north * north
  vectors.vec3(2.0 * east, 2.0 * north, 1.0 - squared) / (1.0 + squared)
}

fn degrees_between(a: Direction, b: Direction) -> F64 { space.angle_between(a, b).to_degrees() }

fn last_of(path: [Point]) -> (Int, Int)? { path.last().map(point => (point.x, point.y)) }

test "a segment that's wholly below the horizon isn't drawn" {
  expect visible_path(toward(-1.0, 10.0), toward(-0.001, 170.0)).is_empty()
}

test "a segment is cut where it crosses the horizon, and not below its lower star" {
  expect last_of(visible_path(toward(10.0, 80.0), toward(-10.0, 100.0))) == (-10_000, 0)
}

test "a segment to the nadir is cut straight below its upper star" {
  expect last_of(visible_path(toward(30.0, 180.0), vectors.vec3(0.0, 0.0, -1.0))) == (0, 10_000)
}

test "a segment that only touches the horizon is one spot on the rim" {
  path = visible_path(toward(-20.0, 30.0), toward(0.0, 0.0))
  expect path.size == 2 and path.all(point => (point.x, point.y) == (0, -10_000))
}

test "a segment along the horizon follows the rim" {
  path = visible_path(toward(0.0, 0.0), toward(0.0, 170.0))
  expect path.size > 100 and path.all(point => F64(point.x).hypot(F64(point.y)) > 9999.0)
}

test "a segment between two stars in one place is one spot" {
  star = toward(40.0, 40.0)
  expect visible_path(star, star) == [disc.project(star), disc.project(star)]
}

type Altitude = F64 where -90.0 <= it <= 90.0
type Azimuth = F64 where 0.0 <= it <= 360.0

// Finds the horizon by halving the arc again and again.
fn crossing_by_bisection(up: Direction, down: Direction) -> Direction {
  var above = up, below = down
  for _ in 0..60 {
    middle = (above + below).normalize() else panic("the stars aren't opposite")
    if middle.z >= 0.0 { above = middle } else { below = middle }
  }

  above
}

test "a path runs along the great circle, and covers all of it that's up" (
  start_at: (Altitude, Azimuth),
  end_at: (Altitude, Azimuth),
) {
  start = toward(start_at.0, start_at.1)
  end = toward(end_at.0, end_at.1)

  // No one arc joins opposite stars, so a figures file may not join them.
  if (start + end).length() < 1e-12 { return }

  path = visible_path(start, end).map(direction_of)
  if start.z < 0.0 and end.z < 0.0 {
    expect path.is_empty()
    return
  }

  first = if start.z >= 0.0 { start } else { crossing_by_bisection(end, start) }
  last = if end.z >= 0.0 { end } else { crossing_by_bisection(start, end) }
  expect degrees_between(path[0], first) < 0.03
  expect degrees_between(path[path.size - 1], last) < 0.03
  for i in 1..path.size {
    expect degrees_between(path[i - 1], path[i]) < 1.56
    detour = degrees_between(first, path[i]) + degrees_between(path[i], last)
    expect detour.is_near(degrees_between(first, last), 0.06)
  }
}
