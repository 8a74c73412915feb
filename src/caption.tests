import ./checks {
  caption_of, expect_all_lettering_clear, expect_each_body_named, expect_lettering_clear_of_bodies,
  expect_no_overlaps, expect_whole_caption_inside_rim, is_struck, overlap,
}
import ./disc
import ./geometry { Area }
import ./helpers { PlanetSecond, january_evening, london, north_pole, observer_at, utc }
import ./layout { Layout }
import ./lettering { for_chart }
import ./magnitudes { Magnitude }
import ./page { mark_round }
import ./skies {
  chart_of, crowded, dot_at, sample_chart_with_planets, sample_figures, sample_stars, titled,
}
import ./sky

fn printed(latitude: sky.Latitude, longitude: sky.Longitude, faintest: Magnitude?) -> List<Text> {
  drawn = chart_of(january_evening(latitude, longitude), faintest: faintest)
  for_chart(drawn).map(label => "{label.x},{label.y} {label.text}")
}

fn caption_places(drawn: Chart) -> List<(Int, Int)> {
  caption_of(drawn).map(line => (line.x, line.y))
}

const usual_places: List<(Int, Int)> = [(0, -8760), (0, -8440)]

const capella = """
  Capella    05h16m41.4s +45d59m53s 0.1
  Menkalinan 05h59m31.7s +44d56m51s 1.9
  """

// The star is drawn at (0, -8540), on the caption's lower line.
fn star_on_caption(magnitude: Magnitude, faintest: Magnitude? = none) -> Chart {
  chart_of(north_pole(), "Spot 06h41m50.5s +09d00m00s {magnitude}", faintest: faintest)
}

// The declinations of a row of stars that are drawn 1,000 apart, from the rim to the zenith.
const rib_declinations = [
  "02d56m15s", "09d16m15s", "16d15m37s", "23d57m08s", "32d22m42s",
  "41d32m40s", "51d25m12s", "61d55m39s", "72d56m18s", "84d16m31s",
]

// Lines from the N to the S, which leave no gap as wide as the caption.
fn caged_sky() -> Chart {
  var star_list = "Top 06h41m50.5s +00d34m33s 3.0\nBottom 18h41m50.5s +00d34m33s 3.0\n"
  var figure_list = ""
  for hour in ["00", "12"] {
    for i, declination in rib_declinations {
      star_list.add("Rib {hour} {i} {hour}h41m50.5s +{declination} 3.0\n")
      figure_list.add("Cage: Top, Rib {hour} {i}, Bottom\n")
    }
  }

  chart_of(north_pole(), star_list, figure_list)
}

const long_title = "Royal Astronomical Society of Canada, Kitchener-Waterloo Centre: Perseid watch "
  + "at Conestogo Lake Conservation Area, Thursday 12 August 2027, 10:30 pm EDT"

// This has no room for even the narrowest letter more.
const widest = "n".repeat(142) + "i"

// What the caption says, and its usual place.

test "an empty sky has its cardinal points and a caption" {
  expect printed(51.48, -0.1, none) == [
    "0,-9400 N",
    "-9400,0 E",
    "0,9400 S",
    "9400,0 W",
    "0,-8760 2027-01-07 21:00:00 UTC",
    "0,-8440 51.48°N 0.1°W",
  ]
}

test "a southern chart has its caption in the south, with any faintest magnitude" {
  expect printed(-30.0, 150.0, 4.5)[4..]
    == ["0,8440 2027-01-07 21:00:00 UTC", "0,8760 30°S 150°E, to magnitude 4.5"]
}

test "with the planets, the caption has a third line, and grows toward the zenith" {
  north = chart_of(helpers.march_evening(), has_planets: true)
  expect caption_of(north).map(line => "{line.x},{line.y} {line.text}") == [
    "0,-8760 2027-03-14 21:00:00 UTC",
    "0,-8440 51.48°N 0.1°W",
    "0,-8120 Night, Moon 41% waxing",
  ]

  south = chart_of(helpers.conjunction(), has_planets: true)
  expect caption_of(south).map(line => "{line.x},{line.y} {line.text}") == [
    "0,8120 2020-12-21 10:00:00 UTC",
    "0,8440 33.87°S 151.21°E",
    "0,8760 Nautical twilight, Moon 45% waxing",
  ]
}

// When it has to move.

test "the caption is clear of Capella and its lines, on a July evening in London" {
  (star_list, figure_list) =
    each((sample_stars, sample_figures), (capella, "Auriga: Capella, Menkalinan"))
  drawn = chart_of(london("2027-07-15T21:00:00Z"), star_list, figure_list)
  lines = caption_of(drawn)
  expect lines.map(line => line.text) == ["2027-07-15 21:00:00 UTC", "51.48°N 0.1°W"]
  expect not lines.any(line => is_struck(line, drawn))
}

test "the caption stays under a faint dot, and makes the shortest move from a brighter one" {
  expect caption_places(star_on_caption(4.6)) == usual_places
  expect caption_places(star_on_caption(4.5)) == [(0, -8260), (0, -7940)]
}

test "a star that --faintest leaves out doesn't move the caption" {
  expect caption_places(star_on_caption(3.0, faintest: 2.9)) == usual_places
}

test "a name may use the place that the caption left" {
  drawn = star_on_caption(1.0)
  name = for_chart(drawn).filter(label => label.style is :star_name)[0]
  expect usual_lines(drawn).any(line => overlap(line.area(), name.area()))
}

test "the caption goes as far as it has to, from either usual place" {
  observer = january_evening(each(-90.0, 90.0), 0.0)
  gap_y = each(-9000, 9000)
  var page = Page {}
  wall = Area { x: 0, y: -gap_y.sign() * 1000, half_width: 10_000, half_height: 9500 }
  page.layout.ink(wall, :stars_and_lines)
  lines = nearest_clear(chart_of(observer), page, :nothing) else panic("there's a gap")
  expect lines.all(line => page.layout.is_clear(line.area()))
}

test "the caption moves off the midnight Sun, even if it has no clear place" {
  observer = Observer { latitude: 78.2, longitude: 15.6, time: utc("2027-06-21T23:00:00Z") }
  drawn = each(sample_chart_with_planets(observer), crowded(sample_chart_with_planets(observer)))
  expect usual_lines(drawn).any(line => overlap(line.area(), mark_round(drawn.marks[0]).square()))
  expect_whole_caption_inside_rim(drawn)
  expect_lettering_clear_of_bodies(drawn)
}

test "a caption with no clear place stays in its usual one" {
  drawn = caged_sky()
  expect_whole_caption_inside_rim(drawn)
  expect caption_places(drawn) == usual_places
}

test "the longest caption is inside the rim, even if it has no clear place" {
  observer = Observer {
    latitude: each(-89.9999, 89.9999),
    longitude: -179.9999,
    time: utc("9999-12-31T23:59:59.999999Z"),
  }

  faintest = Magnitude.units(Int.min_value())
  expect_whole_caption_inside_rim(Chart { ..caged_sky(), observer, faintest })
}

// With a title.

test "by the N, a title goes where the time was, and the other lines go one lower" {
  plain = chart_of(helpers.march_evening(), has_planets: each(false, true))
  lines = caption_of(titled(plain, "Open evening"))
  expect lines[0]
    == Label { ..caption_of(plain)[0], text: "Open evening", style: :title, room: :modest }
  expect lines[1..] == caption_of(plain).map(line => Label { ..line, y: line.y + 320 })
}

test "by the S, a title goes above the time, and the other lines stay where they were" {
  plain = chart_of(helpers.conjunction(), has_planets: each(false, true))
  lines = caption_of(titled(plain, "Open evening"))
  expect lines[0]
    == Label { ..lines[1], text: "Open evening", style: :title, room: :modest, y: lines[1].y - 320 }
  expect lines[1..] == caption_of(plain)
}

test "a title moves with the other lines, until they're all clear of Capella and its line" {
  plain = chart_of(london("2027-07-15T21:00:00Z"), capella, "Auriga: Capella, Menkalinan")
  drawn = titled(plain, "Summer camp")
  expect caption_of(drawn) != usual_lines(drawn)
  expect_whole_caption_inside_rim(drawn)
  expect_all_lettering_clear(drawn)
}

test "a name keeps clear of a title that reaches past the other lines" {
  dot = dot_at(disc.polar(9250, 18.7), 1.0)
  plain = Chart { ..chart_of(north_pole()), dots: [dot] }
  drawn = titled(plain, "Year 5 star night, on the school field")
  names = [plain, drawn].map(each_one => for_chart(each_one).last() else panic("it's lettered"))
  expect names.all(name => name.text == "Spot") and caption_of(drawn) == usual_lines(drawn)
  expect overlap(names[0].area(), caption_of(drawn)[0].area())
  expect_all_lettering_clear(drawn)
}

test "a title has room if it fits across the disc" {
  expect has_room_for(helpers.title(each(long_title, widest)))
  expect not has_room_for(helpers.title(each(widest + "i", "W".repeat(90), "星".repeat(85))))
  expect 2 * usual_lines(titled(chart_of(north_pole()), widest))[0].area().half_width > 19_350
}

test "a title that's too wide for the usual place moves the caption in, and no further" {
  expect caption_places(titled(chart_of(north_pole()), long_title[..60]))[0] == (0, -8760)
  drawn = titled(chart_of(north_pole()), long_title[..100])
  expect_whole_caption_inside_rim(drawn)
  title = caption_of(drawn)[0].area()
  expect title.x == 0 and not Layout.new().is_clear(Area { ..title, y: title.y - 100 })
}

test "with no clear place, a titled caption stays in its usual one if the title fits there" {
  drawn = titled(caged_sky(), "Year 5 star night")
  expect caption_places(drawn) == [(0, -8760), (0, -8440), (0, -8120)]
}

test "a long title is inside the rim and off the cardinal letters, even with no clear place" {
  observer = each(helpers.march_evening(), helpers.conjunction())
  plain = crowded(chart_of(observer, has_planets: each(false, true)))
  drawn = titled(plain, each(long_title[..100], long_title, widest))
  expect_whole_caption_inside_rim(drawn)
  expect_no_overlaps(for_chart(drawn))
}

test "a title that the bodies leave no place for is printed over them, and they're still named" {
  observer = Observer { latitude: 0.0, longitude: 0.0, time: utc("2027-04-02T12:00:00Z") }
  drawn = titled(sample_chart_with_planets(observer), widest)
  expect drawn.marks.any(mark => overlap(mark_round(mark).square(), caption_of(drawn)[0].area()))
  expect_whole_caption_inside_rim(drawn)
  expect_no_overlaps(for_chart(drawn))
  expect_each_body_named(drawn)
}

type TitleLength = Int where 1 <= it <= long_title.size

test "with the samples, a title of any length is whole and has no other lettering on it" (
  latitude: sky.Latitude,
  longitude: sky.Longitude,
  second: PlanetSecond,
  length: TitleLength,
  has_planets: Bool,
) {
  set_time_limit(120s)
  sampled = sample_chart_with_planets(observer_at(latitude, longitude, second))
  plain = if has_planets { sampled } else { Chart { ..sampled, has_planets, marks: [] } }
  drawn = titled(plain, long_title[..length])
  expect_whole_caption_inside_rim(drawn)
  expect_no_overlaps(for_chart(drawn))
  expect_each_body_named(drawn)
  if length <= 100 { expect_lettering_clear_of_bodies(drawn) }
  if length <= 30 { expect_all_lettering_clear(drawn) }
}
