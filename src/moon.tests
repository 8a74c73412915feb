import ./helpers { PlanetSecond, before_moonrise, conjunction, eclipse, london, march_evening }
import ./segments

test "the part that's lit is right to within 1%" {
  (observer, lit, is_waxing) = each(
    (march_evening(), 0.41, true),
    (before_moonrise(), 0.75, false),
    (conjunction(), 0.45, true),
    (london("1992-04-12T00:00:00Z"), 0.6786, true),  // Meeus's example 48.a
  )
  expect phase(observer).lit.is_near(lit, 0.005) and phase(observer).is_waxing == is_waxing
}

expect phase(eclipse()).lit < 0.001

// The Moon was new at 18:21 on 2024-04-08, and full at 23:49 on 2024-04-23.
test "the Moon waxes from new to full" {
  times = ["04-08T18:06", "04-08T18:36", "04-23T23:34", "04-24T00:04"]
  expect times.map(time => phase(london("2024-{time}:00Z")).is_waxing) == [false, true, true, false]
}

test "the lit side faces the Sun after it has set" {
  expect phase(march_evening()).facing.is_near(60.0, 1.0)
  expect phase(conjunction()).facing.is_near(126.0, 1.0)
}

test "the lit side faces the way that a constellation's line to the Sun would start" (
  latitude: sky.Latitude,
  longitude: sky.Longitude,
  second: PlanetSecond,
) {
  observer = Observer { latitude, longitude, time: Moment.from_seconds(second) }
  path = segments.visible_path(Body.moon.direction(observer), Body.sun.direction(observer))

  // A path that's shorter than this is too coarse to have a direction.
  if not sky.is_up(Body.moon.direction(observer)) or path.size < 3 { return }
  along_path = F64(path[1].x - path[0].x).atan2(F64(path[0].y - path[1].y)).to_degrees()
  expect (phase(observer).facing - along_path).to_radians().cos() > 3.0.to_radians().cos()
}
