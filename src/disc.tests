import vectors { vec3 }

fn Point.pair(self) -> (Int, Int) { (@x, @y) }

test "the zenith is the center, north is at the top, and east is on the left" {
  expect project(vec3(0.0, 0.0, 1.0)).pair() == (0, 0)
  expect project(vec3(0.0, 1.0, 0.0)).pair() == (0, -10_000)
  expect project(vec3(1.0, 0.0, 0.0)).pair() == (-10_000, 0)
  expect project(vec3(0.0, -1.0, 0.0)).pair() == (0, 10_000)
  expect project(vec3(-1.0, 0.0, -0.0)).pair() == (10_000, 0)
}

type UpperAltitude = F64 where 0.0 <= it <= 90.0
type Azimuth = F64 where 0.0 <= it <= 360.0

test "a point is where the ray from the nadir meets the horizon's plane" (
  altitude: UpperAltitude,
  azimuth: Azimuth,
) {
  up = altitude.to_radians().sin()
  east = altitude.to_radians().cos() * azimuth.to_radians().sin()
  north = altitude.to_radians().cos() * azimuth.to_radians().cos()
  point = project(vec3(east, north, up))
  expect F64(point.x).is_near(-10_000.0 * east / (1.0 + up), 2.5)
  expect F64(point.y).is_near(-10_000.0 * north / (1.0 + up), 2.5)
}
