import ./helpers { before_moonrise, conjunction, eclipse, london, march_evening }

expect text(march_evening()) == "Night, Moon 41% waxing"
expect text(before_moonrise()) == "Night, Moon 75% waning"
expect text(conjunction()) == "Nautical twilight, Moon 45% waxing"
expect text(eclipse()).starts_with("Daylight, Moon 0% wa")
expect text(london("2024-04-23T22:00:00Z")) == "Night, Moon 100% waxing"

test "each kind of light starts exactly at its altitude" {
  (altitude, brighter, darker) = each(
    (0.0, "Daylight", "Civil twilight"),
    (-6.0, "Civil twilight", "Nautical twilight"),
    (-12.0, "Nautical twilight", "Astronomical twilight"),
    (-18.0, "Astronomical twilight", "Night"),
  )
  expect light(altitude) == brighter and light(altitude - 1e-9) == darker
}
