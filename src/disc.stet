// The chart's disc, and the projection of the sky onto it.
//
// The zenith is at (0, 0), and y grows downward, as in SVG. North is at the top and east on the
// left, as they are when the chart is held overhead. Coordinates are whole numbers, so the point
// that's proved to be inside the rim is exactly the one that's printed.
part proofs/disc

import vectors { Vec2 }
import extra/space
import ./sky { Direction }

pub const radius = 10_000

pub type Coordinate = Int where -radius <= it <= radius
pub type Distance = Int where 0 <= it <= radius

pub type Point { pub readonly x: Coordinate, pub readonly y: Coordinate }
  // No point is outside the horizon circle.
  claim @x * @x + @y * @y <= radius * radius

// Whether the point is less than one unit short of this distance from the center, and not past it.
pub spec fn is_at_distance(point: Point, distance: Int) -> Bool {
  squared = point.x * point.x + point.y * point.y
  squared <= distance * distance and (distance == 0 or (distance - 1) * (distance - 1) < squared)
}

pub spec fn is_on_rim(point: Point) -> Bool { is_at_distance(point, radius) }

// A unit vector in the horizon's plane: x is east and y is north.
pub type Heading = Vec2<F64>
  where it.x.abs() <= 1.001
    and it.y.abs() <= 1.001
    and (it.x * it.x + it.y * it.y - 1.0).abs() <= 1e-9

// Whether each coordinate is within two units of the place at this distance along the heading.
pub spec fn is_along(point: Point, distance: Distance, heading: Vec2<F64>) -> Bool {
  (F64(point.x) + F64(distance) * heading.x).abs() <= 2.0
    and (F64(point.y) + F64(distance) * heading.y).abs() <= 2.0
}

// Returns the point at this distance from the center, toward an azimuth in degrees.
pub fn polar(distance: Distance, azimuth: F64) -> Point {
  claim is_at_distance(result, distance)

  cos_sin = space.direction_from_degrees(azimuth)
  along(distance, vectors.vec2(cos_sin.y, cos_sin.x))
}

// Returns the point at this distance from the center, along a heading.
pub fn along(distance: Distance, heading: Heading) -> Point {
  claim is_at_distance(result, distance)
  claim is_along(result, distance, heading)

  // Rounding both coordinates could put a point of the rim outside it. So only the smaller is
  // rounded, and the larger is worked out from it exactly.
  x = -heading.x
  y = -heading.y
  if x.abs() <= y.abs() {
    (smaller, larger) = legs(distance, x)
    proof longer_leg_is_near(distance, x, y.abs(), smaller, larger)
    Point { x: smaller, y: if y < 0.0 { -larger } else { larger } }
  } else {
    (smaller, larger) = legs(distance, y)
    proof longer_leg_is_near(distance, y, x.abs(), smaller, larger)
    Point { x: if x < 0.0 { -larger } else { larger }, y: smaller }
  }
}

// Returns the legs of a right triangle, first the one that's opposite the angle with this sine.
fn legs(hypotenuse: Distance, sine: F64) -> (Coordinate, Distance) {
  claim if sine.abs() <= 1.001 { (F64(result.0) - F64(hypotenuse) * sine).abs() <= 0.501 }

  opposite = (F64(hypotenuse) * sine).round().to_int(-hypotenuse, hypotenuse)
    else panic("a sine is from -1 to 1")
  (opposite, (hypotenuse * hypotenuse - opposite * opposite).isqrt())
}

// How far from the center an altitude of 0 to 90 degrees is drawn. The projection is
// stereographic, which keeps the shapes of the constellations, even near the horizon.
pub fn distance_at(altitude: F64) -> Distance {
  fraction = ((90.0 - altitude) / 2.0).to_radians().tan()
  (F64(radius) * fraction).round().to_int(0, radius) else panic("the altitude is from 0 to 90")
}

pub fn project(direction: Direction) -> Point {
  require sky.is_up(direction)

  polar(distance_at(sky.altitude(direction)), sky.azimuth(direction))
}

// Which way the great circle from one unit vector to another sets out on the chart, in degrees
// clockwise from the top. That's seldom straight toward the other, which needn't even be up.
pub fn bearing(from: Direction, to: Direction) -> F64 {
  // A direction is drawn at xy / (1 + z), and this is how that changes along the tangent.
  tangent = to - from * to.dot(from)
  step = tangent.xy() * (1.0 + from.z) - from.xy() * tangent.z
  (-step.x).atan2(step.y).to_degrees().floor_mod(360.0)
}
