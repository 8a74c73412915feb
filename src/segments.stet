// Cuts a constellation's segment at the horizon.
//
// A segment is the shorter arc of the great circle through two stars. The horizon is a great circle
// too, so a segment crosses it at most once, and is wholly below it if both of its ends are.
import vectors
import extra/space
import ./disc { Point }
import ./sky { Direction, is_up }

// An arc is drawn as straight steps of at most this many degrees, which print as a smooth curve.
const step_degrees = 1.5

// Returns the points along the part of a segment that's above the horizon, in order. The stars'
// directions are unit vectors, and aren't opposite.
pub fn visible_path(start: Direction, end: Direction) -> List<Point> {
  claim result.is_empty() == (not is_up(start) and not is_up(end))

  // Each end of the path is on its star if that's up, and otherwise on the rim.
  claim if result.first() is some(first) { stands_for(first, start) }
  claim if result.last() is some(last) { stands_for(last, end) }

  if not is_up(start) and not is_up(end) { return [] }
  (visible_start, first) = stop_toward(start, end)
  (visible_end, last) = stop_toward(end, start)
  [first] + points_between(visible_start, visible_end) + [last]
}

spec fn stands_for(point: Point, star: Direction) -> Bool {
  if star.z >= 0.0 { point == disc.project(star) } else { disc.is_on_rim(point) }
}

// Returns where the visible part stops on this star's side, in the sky and on the chart. At least
// one of the two stars is up.
fn stop_toward(star: Direction, other: Direction) -> (Direction, Point) {
  if is_up(star) { return (star, disc.project(star)) }

  // Weighting each star by the other's height cancels their heights, and stays on their arc.
  azimuth = sky.azimuth(star * other.z - other * star.z)
  heading = space.direction_from_degrees(azimuth)
  (vectors.vec3(heading.y, heading.x, 0.0), disc.polar(disc.radius, azimuth))
}

// Returns evenly spaced points along the arc between two directions that are up, without its ends.
fn points_between(start: Direction, end: Direction) -> List<Point> {
  angle = space.angle_between(start, end)
  steps = (angle.to_degrees() / step_degrees).ceil().to_int() else panic("an angle is finite")
  var points = List<Point>()
  for step in 1..steps {
    // Neither weight is negative, so rounding can't take the sum below the horizon.
    passed = angle * F64(step) / F64(steps)
    points.push(disc.project(start * (angle - passed).sin() + end * passed.sin()))
  }

  points
}
