import ./arial
import ./catalog { Star }
import ./checks {
  body_names_of, bright_spots, distance_from, expect_all_lettering_clear, expect_each_body_named,
  expect_lettering_clear_of_bodies, expect_no_overlaps, expect_whole_caption_inside_rim,
  is_inside_rim, overlap, spot,
}
import ./coordinates { Declination, RightAscension }
import ./figures { Figure, Segment }
import ./helpers { PlanetSecond, january_evening, north_pole, observer_at }
import ./skies { chart_of, crowded, dot_at, sample_chart, sample_chart_with_planets }
import ./sky

test "the figures and the brightest stars that are up are named" {
  names = for_chart(sample_chart(january_evening(51.48, 0.0))).map(label => label.text)
  expect ["Orion", "Ursa Major", "Sirius", "Capella"].all(name => names.has(name))
  expect not ["Scorpius", "Antares", "Bellatrix"].any(name => names.has(name))
}

test "no label crosses the rim or another label" {
  drawn =
    sample_chart(january_evening(each(-90.0, -33.9, 0.0, 51.48), each(-180.0, -60.0, 0.0, 90.0)))
  placed = for_chart(drawn)
  expect placed.all(label => is_inside_rim(label.area()))
  expect_no_overlaps(placed)
}

test "no name covers a line, or a dot of magnitude 4.5 or brighter" {
  drawn = sample_chart(january_evening(each(-33.9, 51.48), each(-60.0, 90.0)))
  points = drawn.outlines.flat_map(outline => outline.paths.flat_map(path => path))
  inked = points.map(point => spot(point.x, point.y, 0)) + bright_spots(drawn)
  for label in for_chart(drawn).filter(label => label.style is :star_name | :figure_name) {
    area = label.area()
    expect not inked.any(ink => overlap(ink, area))
  }
}

test "a star of magnitude 1.5 is named beside its own dot, and a fainter one isn't named" {
  star_list = "Bright 03h00m00.0s +40d00m00s 1.5\nFaint 15h00m00.0s +40d00m00s 1.6"
  drawn = chart_of(january_evening(90.0, 0.0), star_list)
  names = for_chart(drawn).filter(label => label.style is :star_name)
  expect names.map(label => label.text) == ["Bright"]
  expect overlap(names[0].area(), spot(drawn.dots[0].center.x, drawn.dots[0].center.y, 150))
}

test "a name that's too long for the chart is left out, but its star isn't" {
  star_list = "{"x".repeat(500)} 00h00m00.0s +80d00m00s 0"
  drawn = chart_of(january_evening(90.0, 0.0), star_list)
  expect drawn.dots.size == 1 and not for_chart(drawn).any(label => label.style is :star_name)
}

test "a name in capitals doesn't run into its own dot" {
  star_list = "PROCYON 07h39m18.1s +45d13m30s 0.4"
  drawn = chart_of(january_evening(90.0, 0.0), star_list)
  dot = drawn.dots[0]
  name = for_chart(drawn).filter(label => label.style is :star_name)[0]

  // In Helvetica and in Arial, the name is 5.06 times as wide as the font's size.
  half_width = name.style.font_size * 506 / 100 / 2
  expect name.y == dot.center.y
  expect (name.x - dot.center.x).abs() > half_width + dot.radius.to_int(:up)
}

// The other tests show that a label's area is clear. This one shows that its text fits in there.
test "a label's area is as wide as its text is printed, whatever its letters are" {
  style = each(Style.all)
  room = each(Room.all)
  for (width, letters) in arial.widths {
    for letter in letters.chars {
      label = Label { text: "{letter}".repeat(100), style, x: 0, y: 0, room }
      expect 2 * label.area().half_width >= width * style.font_size
    }
  }
}

// In whole seconds, over about 500 years either side of 1970.
type Seconds = Int where -16_000_000_000 <= it <= 16_000_000_000

test "with the samples, the caption and the names are clear at any site and time" (
  latitude: sky.Latitude,
  longitude: sky.Longitude,
  seconds: Seconds,
  faintest: Magnitude?,
) {
  drawn = sample_chart(observer_at(latitude, longitude, seconds), faintest)
  expect_whole_caption_inside_rim(drawn)
  expect_all_lettering_clear(drawn)
}

// From the north pole at J2000, these are around the caption's usual place.
type NorthernHour = RightAscension where 200_000 <= it <= 280_000
type LowDeclination = Declination where 0 <= it <= 60_000

test "the caption and the names are clear of any stars and lines that are near its usual place" (
  rows: List<(NorthernHour, LowDeclination, Magnitude)>,
) {
  stars = rows.map(((right_ascension, declination, magnitude)) => Star {
    name: "Star",
    right_ascension,
    declination,
    magnitude,
  })

  var post = Figure { name: "Post" }
  for i in 1..stars.size by 3 {
    post.segments.push(Segment { start: stars[i - 1], end: stars[i] })
  }

  drawn = chart.new(north_pole(), stars, [post], none)
  expect_whole_caption_inside_rim(drawn)
  expect_all_lettering_clear(drawn)
}

test "with the planets and the samples, all lettering is clear at any site and time" (
  latitude: sky.Latitude,
  longitude: sky.Longitude,
  second: PlanetSecond,
  faintest: Magnitude?,
) {
  drawn = sample_chart_with_planets(observer_at(latitude, longitude, second), faintest)
  expect_whole_caption_inside_rim(drawn)
  expect_all_lettering_clear(drawn)
  expect_lettering_clear_of_bodies(drawn)
  expect_each_body_named(drawn)
}

test "bodies in one place are both named" {
  (observer, first, second) =
    each((helpers.conjunction(), "Jupiter", "Saturn"), (helpers.eclipse(), "Sun", "Moon"))
  drawn = each(sample_chart_with_planets(observer), chart_of(observer, has_planets: true))
  expect Set.of(body_names_of(drawn).map(name => name.text))
    .has_all(Set.of(["{first}", "{second}"]))
  expect_each_body_named(drawn)
  expect_all_lettering_clear(drawn)
}

test "a body is named before a star that wants the same place" {
  empty = chart_of(helpers.march_evening(), faintest: -2.6, has_planets: true)
  usual = body_names_of(empty)

  // The Moon's name is to its right. This star's would go over it, since a dot is on its other
  // side.
  dot = dot_at(disc.polar(5937, 263.6), 1.0)
  other = dot_at(disc.polar(6334, 264.0), 2.0)
  wanted = for_chart(Chart { ..empty, marks: [], dots: [dot, other] }).last() else panic("lettered")
  expect wanted.text == "Spot" and overlap(usual[0].area(), wanted.area())
  expect body_names_of(Chart { ..empty, dots: [dot, other] }) == usual
}

test "with no clear place anywhere, a body is still named, near it and clear of other lettering" (
  latitude: sky.Latitude,
  longitude: sky.Longitude,
  second: PlanetSecond,
) {
  set_time_limit(120s)
  observer = observer_at(latitude, longitude, second)
  drawn = crowded(chart_of(observer, has_planets: true))
  expect_each_body_named(drawn)
  expect_lettering_clear_of_bodies(drawn)
  placed = for_chart(drawn)
  expect_no_overlaps(placed)
  for i, name in placed.filter(label => label.style is :body_name) {
    expect distance_from(drawn.marks[i], name.x, name.y) < 2000.0
  }
}
