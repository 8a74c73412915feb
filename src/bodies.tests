import extra/space
import ./helpers { before_moonrise, conjunction, eclipse, london, march_evening }

fn degrees_between(a: Direction, b: Direction) -> F64 { space.angle_between(a, b).to_degrees() }

test "a body is within 0.3° of where it's seen" {
  (body, observer, altitude, azimuth) = each(
    (Body.moon, march_evening(), 41.3, 261.6),
    (Body.mars, march_evening(), 52.8, 148.4),
    (Body.jupiter, march_evening(), 53.2, 157.3),
    (Body.jupiter, conjunction(), 12.1, 253.3),
    (Body.saturn, conjunction(), 12.1, 253.3),
    (Body.moon, conjunction(), 47.4, 300.9),
    (Body.sun, eclipse(), 81.8, 195.6),
    (Body.moon, eclipse(), 81.8, 195.6),
  )
  expect degrees_between(body.direction(observer), sky.unit_vector(90.0 - azimuth, altitude)) < 0.3
}

test "the Moon is seen from the site, and not from the Earth's center" {
  expect sky.altitude(Body.moon.direction(before_moonrise())).is_near(-0.6, 0.1)
}

// The Sun's radius is 0.27°.
test "Mercury and Venus are in front of the Sun in the middle of their transits" {
  (body, time) = each(
    (Body.mercury, "1907-11-14T12:06:00Z"),
    (Body.mercury, "1973-11-10T10:32:00Z"),
    (Body.mercury, "2019-11-11T15:20:00Z"),
    (Body.mercury, "2049-05-07T14:24:00Z"),
    (Body.venus, "2004-06-08T08:20:00Z"),
    (Body.venus, "2012-06-06T01:29:00Z"),
  )
  expect degrees_between(body.direction(london(time)), Body.sun.direction(london(time))) < 0.27
}

test "the Moon is in front of the Sun, where an eclipse is total" {
  (latitude, longitude, time) = each(
    (4.4, -16.7, "1919-05-29T13:08:00Z"),
    (45.1, 24.3, "1999-08-11T11:03:00Z"),
    (25.9, -78.5, "2045-08-12T17:41:00Z"),
  )
  observer = Observer { latitude, longitude, time: helpers.utc(time) }
  expect degrees_between(Body.moon.direction(observer), Body.sun.direction(observer)) < 0.1
}

test "a planet's magnitude is within 0.3" {
  (body, time, expected) = each(
    (Body.mars, "2027-03-14T21:00:00Z", -0.8),
    (Body.jupiter, "2027-03-14T21:00:00Z", -2.5),
    (Body.mercury, "2020-02-10T14:00:00Z", -0.6),  // at its greatest elongation
    (Body.venus, "2020-04-28T00:00:00Z", -4.7),    // at its brightest
    (Body.venus, "2021-03-26T00:00:00Z", -3.9),    // beyond the Sun
    (Body.mars, "2003-08-28T18:00:00Z", -2.9),     // at its nearest
    (Body.mars, "2019-09-02T00:00:00Z", 1.7),      // beyond the Sun
    (Body.saturn, "2002-12-17T17:00:00Z", -0.5),   // at opposition, with its rings wide open
    (Body.saturn, "2025-09-21T06:00:00Z", 0.6),    // at opposition, with its rings edge on
    (Body.uranus, "2020-10-31T16:00:00Z", 5.7),
    (Body.neptune, "2020-09-11T20:00:00Z", 7.8),
  )
  magnitude = body.magnitude(helpers.utc(time)) else panic("a planet has a magnitude")
  expect (F64(magnitude.units) / 10.0).is_near(expected, 0.3)
}

test "only the planets have magnitudes" {
  expect Body.all.filter(body => body.magnitude(eclipse().time) is none) == [:sun, :moon]
}
