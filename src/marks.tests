import ./helpers { before_moonrise, eclipse, march_evening }

fn names(observer: Observer, faintest: Magnitude?) -> List<Text> {
  in_view(observer, faintest).map(mark => "{mark.body.english_name}")
}

test "the bodies that are up are marked, from the largest" {
  expect names(march_evening(), none) == ["Moon", "Jupiter", "Mars", "Uranus"]
  expect names(eclipse(), none)[..3] == ["Sun", "Moon", "Venus"]
  expect not names(before_moonrise(), none).has("Moon")
}

test "the faintest magnitude is included, and never leaves out the Sun or the Moon" {
  expect names(march_evening(), 4.0) == ["Moon", "Jupiter", "Mars"]
  expect names(march_evening(), -2.5) == ["Moon", "Jupiter"]
  expect names(march_evening(), -2.6) == ["Moon"]
  expect names(eclipse(), -30.0) == ["Sun", "Moon"]
}

test "a planet is marked just as a star of its magnitude would be" {
  jupiter = in_view(march_evening(), none)[1]
  expect jupiter.radius == magnitudes.dot_radius(-2.5)
  expect jupiter.center == disc.project(Body.jupiter.direction(march_evening()))
}

test "the discs are one size, and larger than the ring around the largest dot" {
  [sun, moon, venus, ..] = in_view(eclipse(), none) else panic("they're all up")
  expect sun.radius == moon.radius
  expect Mark { ..venus, radius: magnitudes.dot_radius(-30.0) }.reach() < sun.radius.to_int(:down)
}
