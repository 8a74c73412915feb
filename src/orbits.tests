import ./helpers { utc }

// Checks a position against a longitude and a latitude for the equinox of its own date.
fn expect_at(position: Position, centuries: F64, longitude: F64, latitude: F64, error: F64) {
  expected = sky.unit_vector(longitude - 1.397 * centuries, latitude)
  expect space.angle_between(position, expected).to_degrees() < error
}

test "the Earth matches Meeus's example 25.b" {
  centuries = sky.centuries_since_j2000(utc("1992-10-13T00:00:00Z"))
  earth = Orbit.earth.position(centuries)
  expect_at(earth, centuries, 19.907372, 0.0, 0.01)
  expect earth.length().is_near(0.997608, 1e-4)
}

test "Venus matches Meeus's example 32.a" {
  centuries = sky.centuries_since_j2000(utc("1992-12-20T00:00:00Z"))
  venus = Orbit.venus.position(centuries)
  expect_at(venus, centuries, 26.11428, -2.62070, 0.01)
  expect venus.length().is_near(0.724603, 1e-4)
}

test "the Moon matches Meeus's example 47.a" {
  centuries = sky.centuries_since_j2000(utc("1992-04-12T00:00:00Z"))
  moon = moon_position(centuries)
  expect_at(moon, centuries, 133.162655, -3.229126, 0.05)
  expect (moon.length() * kilometers_per_au).is_near(368_409.7, 1000.0)
}
