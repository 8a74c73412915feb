// Cuts a constellation's segment at the horizon.
//
// A segment is the shorter arc of the great circle through two stars. The horizon is a great circle
// too, so a segment crosses it at most once, and is wholly below it if both of its ends are.
import vectors { Vec3 }
import extra/space
import ./disc { Point }
import ./sky { Direction, is_up }

// An arc is drawn as straight steps of at most this many degrees, which print as a smooth curve.
const step_degrees = 1.5

// Returns the points along the part of a segment that's above the horizon, in order. The stars'
// directions are unit vectors, and aren't opposite.
pub fn visible_path(start: Direction, end: Direction) -> List<Point> {
  claim result.is_empty() == (not is_up(start) and not is_up(end))

  // Each end of the path is on its star if that's up, and otherwise on the rim, where the segment
  // meets the horizon.
  claim if result.first() is some(first) { stands_for(first, start, end) }
  claim if result.last() is some(last) { stands_for(last, end, start) }

  if not is_up(start) and not is_up(end) { return [] }
  (visible_start, first) = stop_toward(start, end)
  (visible_end, last) = stop_toward(end, start)
  [first] + points_between(visible_start, visible_end) + [last]
}

spec fn stands_for(point: Point, star: Direction, other: Direction) -> Bool {
  if star.z >= 0.0 {
    point == disc.project(star)
  } else {
    disc.is_on_rim(point) and any fraction: F64 { is_cut_at(point, other, star, fraction) }
  }
}

// An arc is the straight chord between its stars, as it's seen from the center. This says that the
// chord is level with the horizon at this fraction of its length, and that the point is that way.
spec fn is_cut_at(point: Point, above: Direction, below: Direction, fraction: F64) -> Bool {
  on_chord = above + (below - above) * fraction
  0.0 <= fraction <= 1.0
    and on_chord.z.abs() <= 1e-14 * (above.z - below.z) + 1e-30
    and on_chord.xy().normalize() is some(heading)
    and disc.is_along(point, disc.radius, heading)
}

// Returns where the visible part stops on this star's side, in the sky and on the chart. At least
// one of the two stars is up.
fn stop_toward(star: Direction, other: Direction) -> (Direction, Point) {
  require is_up(star) or is_up(other)

  claim stands_for(result.1, star, other)

  if is_up(star) { return (star, disc.project(star)) }

  fraction = fraction_above(other.z, star.z)
  heading =
    (other + (star - other) * fraction).xy().normalize() else panic("the stars aren't opposite")
  point = disc.along(disc.radius, heading)
  (Vec3.of(heading, 0.0), point)
}

// How much of a straight line from one height to another is above the horizon.
fn fraction_above(high: F64, low: F64) -> F64 {
  require 0.0 <= high <= 2.0, -2.0 <= low < 0.0

  claim 0.0 <= result <= 1.0
  claim (high + (low - high) * result).abs() <= 1e-14 * (high - low) + 1e-30

  high / (high - low)
}

// Returns evenly spaced points along the arc between two directions that are up, without its ends.
fn points_between(start: Direction, end: Direction) -> List<Point> {
  angle = space.angle_between(start, end)
  steps = (angle.to_degrees() / step_degrees).ceil().to_int() else panic("an angle is finite")
  var points = List<Point>()
  for step in 1..steps {
    // Neither weight is negative, so rounding can't take the sum below the horizon.
    passed = angle * F64(step) / F64(steps)
    points.push(disc.project(start * (angle - passed).sin() + end * passed.sin()))
  }

  points
}
