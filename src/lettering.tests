// These tests look at all of a chart's lettering together.
import ./catalog { Star }
import ./chart
import ./checks {
  expect_all_lettering_clear, expect_each_body_named, expect_lettering_clear_of_bodies,
  expect_no_overlaps, expect_whole_caption_inside_rim, is_inside_rim,
}
import ./coordinates { Declination, RightAscension }
import ./figures { Figure, Segment }
import ./helpers { PlanetSecond, january_evening, north_pole, observer_at }
import ./magnitudes { Magnitude }
import ./skies { sample_chart, sample_chart_with_planets }
import ./sky

test "no label crosses the rim or another label" {
  drawn =
    sample_chart(january_evening(each(-90.0, -33.9, 0.0, 51.48), each(-180.0, -60.0, 0.0, 90.0)))
  placed = for_chart(drawn)
  expect placed.all(label => is_inside_rim(label.area()))
  expect_no_overlaps(placed)
}

// In whole seconds, over about 500 years either side of 1970.
type Seconds = Int where -16_000_000_000 <= it <= 16_000_000_000

test "with the samples, the caption and the names are clear at any site and time" (
  latitude: sky.Latitude,
  longitude: sky.Longitude,
  seconds: Seconds,
  faintest: Magnitude?,
) {
  drawn = sample_chart(observer_at(latitude, longitude, seconds), faintest)
  expect_whole_caption_inside_rim(drawn)
  expect_all_lettering_clear(drawn)
}

// From the north pole at J2000, these are around the caption's usual place.
type NorthernHour = RightAscension where 200_000 <= it <= 280_000
type LowDeclination = Declination where 0 <= it <= 60_000

test "the caption and the names are clear of any stars and lines that are near its usual place" (
  rows: List<(NorthernHour, LowDeclination, Magnitude)>,
) {
  stars = rows.map(((right_ascension, declination, magnitude)) => Star {
    name: "Star",
    right_ascension,
    declination,
    magnitude,
  })

  var post = Figure { name: "Post" }
  for i in 1..stars.size by 3 {
    post.segments.push(Segment { start: stars[i - 1], end: stars[i] })
  }

  drawn = chart.new(north_pole(), stars, [post], none)
  expect_whole_caption_inside_rim(drawn)
  expect_all_lettering_clear(drawn)
}

test "with the planets and the samples, all lettering is clear at any site and time" (
  latitude: sky.Latitude,
  longitude: sky.Longitude,
  second: PlanetSecond,
  faintest: Magnitude?,
) {
  drawn = sample_chart_with_planets(observer_at(latitude, longitude, second), faintest)
  expect_whole_caption_inside_rim(drawn)
  expect_all_lettering_clear(drawn)
  expect_lettering_clear_of_bodies(drawn)
  expect_each_body_named(drawn)
}
