import ./arial
import ./catalog { Star }
import ./checks {
  body_names_of, bright_spots, caption_of, distance_from, expect_all_lettering_clear,
  expect_each_body_named, expect_lettering_clear_of_bodies, expect_no_overlaps,
  expect_whole_caption_inside_rim, is_inside_rim, is_struck, overlap, spot,
}
import ./coordinates { Declination, RightAscension }
import ./figures { Figure, Segment }
import ./helpers { PlanetSecond, london, north_pole, observer_at, utc }
import ./layout { Layout }
import ./skies {
  chart_of, crowded, dot_at, sample_chart, sample_chart_with_planets, sample_figures, sample_stars,
  titled,
}

fn january_evening(latitude: sky.Latitude, longitude: sky.Longitude) -> Observer {
  Observer { latitude, longitude, time: utc("2027-01-07T21:00:00Z") }
}

fn lettering(latitude: sky.Latitude, longitude: sky.Longitude, faintest: Magnitude?) -> List<Text> {
  drawn = chart_of(january_evening(latitude, longitude), faintest: faintest)
  for_chart(drawn).map(label => "{label.x},{label.y} {label.text}")
}

test "an empty sky has its cardinal points and a caption" {
  expect lettering(51.48, -0.1, none) == [
    "0,-9400 N",
    "-9400,0 E",
    "0,9400 S",
    "9400,0 W",
    "0,-8760 2027-01-07 21:00:00 UTC",
    "0,-8440 51.48°N 0.1°W",
  ]
}

test "a southern chart has its caption in the south, with any faintest magnitude" {
  expect lettering(-30.0, 150.0, 4.5)[4..]
    == ["0,8440 2027-01-07 21:00:00 UTC", "0,8760 30°S 150°E, to magnitude 4.5"]
}

test "with the planets, the caption has a third line, and grows toward the zenith" {
  north = chart_of(helpers.march_evening(), has_planets: true)
  expect caption_of(north).map(line => "{line.x},{line.y} {line.text}") == [
    "0,-8760 2027-03-14 21:00:00 UTC",
    "0,-8440 51.48°N 0.1°W",
    "0,-8120 Night, Moon 41% waxing",
  ]

  south = chart_of(helpers.conjunction(), has_planets: true)
  expect caption_of(south).map(line => "{line.x},{line.y} {line.text}") == [
    "0,8120 2020-12-21 10:00:00 UTC",
    "0,8440 33.87°S 151.21°E",
    "0,8760 Nautical twilight, Moon 45% waxing",
  ]
}

test "the figures and the brightest stars that are up are named" {
  names = for_chart(sample_chart(january_evening(51.48, 0.0))).map(label => label.text)
  expect ["Orion", "Ursa Major", "Sirius", "Capella"].all(name => names.has(name))
  expect not ["Scorpius", "Antares", "Bellatrix"].any(name => names.has(name))
}

test "no label crosses the rim or another label" {
  drawn =
    sample_chart(january_evening(each(-90.0, -33.9, 0.0, 51.48), each(-180.0, -60.0, 0.0, 90.0)))
  placed = for_chart(drawn)
  expect placed.all(label => is_inside_rim(label.area()))
  expect_no_overlaps(placed)
}

test "no name covers a line, or a dot of magnitude 4.5 or brighter" {
  drawn = sample_chart(january_evening(each(-33.9, 51.48), each(-60.0, 90.0)))
  points = drawn.outlines.flat_map(outline => outline.paths.flat_map(path => path))
  inked = points.map(point => spot(point.x, point.y, 0)) + bright_spots(drawn)
  for label in for_chart(drawn).filter(label => label.style is :star_name | :figure_name) {
    area = label.area()
    expect not inked.any(ink => overlap(ink, area))
  }
}

test "a star of magnitude 1.5 is named beside its own dot, and a fainter one isn't named" {
  star_list = "Bright 03h00m00.0s +40d00m00s 1.5\nFaint 15h00m00.0s +40d00m00s 1.6"
  drawn = chart_of(january_evening(90.0, 0.0), star_list)
  names = for_chart(drawn).filter(label => label.style is :star_name)
  expect names.map(label => label.text) == ["Bright"]
  expect overlap(names[0].area(), spot(drawn.dots[0].center.x, drawn.dots[0].center.y, 150))
}

test "a name that's too long for the chart is left out, but its star isn't" {
  star_list = "{"x".repeat(500)} 00h00m00.0s +80d00m00s 0"
  drawn = chart_of(january_evening(90.0, 0.0), star_list)
  expect drawn.dots.size == 1 and not for_chart(drawn).any(label => label.style is :star_name)
}

test "a name in capitals doesn't run into its own dot" {
  star_list = "PROCYON 07h39m18.1s +45d13m30s 0.4"
  drawn = chart_of(january_evening(90.0, 0.0), star_list)
  dot = drawn.dots[0]
  name = for_chart(drawn).filter(label => label.style is :star_name)[0]

  // In Helvetica and in Arial, the name is 5.06 times as wide as the font's size.
  half_width = name.style.font_size * 506 / 100 / 2
  expect name.y == dot.center.y
  expect (name.x - dot.center.x).abs() > half_width + dot.radius.to_int(:up)
}

// The other tests show that a label's area is clear. This one shows that its text fits in there.
test "a label's area is as wide as its text is printed, whatever its letters are" {
  style = each(Style.all)
  room = each(Room.all)
  for (width, letters) in arial.widths {
    for letter in letters.chars {
      label = Label { text: "{letter}".repeat(100), style, x: 0, y: 0, room }
      expect 2 * label.area().half_width >= width * style.font_size
    }
  }
}

const capella = """
  Capella    05h16m41.4s +45d59m53s 0.1
  Menkalinan 05h59m31.7s +44d56m51s 1.9
  """

test "the caption is clear of Capella and its lines, on a July evening in London" {
  (star_list, figure_list) =
    each((sample_stars, sample_figures), (capella, "Auriga: Capella, Menkalinan"))
  drawn = chart_of(london("2027-07-15T21:00:00Z"), star_list, figure_list)
  lines = caption_of(drawn)
  expect lines.map(line => line.text) == ["2027-07-15 21:00:00 UTC", "51.48°N 0.1°W"]
  expect not lines.any(line => is_struck(line, drawn))
}

// In whole seconds, over about 500 years either side of 1970.
type Seconds = Int where -16_000_000_000 <= it <= 16_000_000_000

test "with the samples, the caption and the names are clear at any site and time" (
  latitude: sky.Latitude,
  longitude: sky.Longitude,
  seconds: Seconds,
  faintest: Magnitude?,
) {
  drawn = sample_chart(observer_at(latitude, longitude, seconds), faintest)
  expect_whole_caption_inside_rim(drawn)
  expect_all_lettering_clear(drawn)
}

// From the north pole at J2000, these are around the caption's usual place.
type NorthernHour = RightAscension where 200_000 <= it <= 280_000
type LowDeclination = Declination where 0 <= it <= 60_000

test "the caption and the names are clear of any stars and lines that are near its usual place" (
  rows: List<(NorthernHour, LowDeclination, Magnitude)>,
) {
  stars = rows.map(((right_ascension, declination, magnitude)) => Star {
    name: "Star",
    right_ascension,
    declination,
    magnitude,
  })

  var post = Figure { name: "Post" }
  for i in 1..stars.size by 3 {
    post.segments.push(Segment { start: stars[i - 1], end: stars[i] })
  }

  drawn = chart.new(north_pole(), stars, [post], none)
  expect_whole_caption_inside_rim(drawn)
  expect_all_lettering_clear(drawn)
}

fn caption_places(drawn: Chart) -> List<(Int, Int)> {
  caption_of(drawn).map(line => (line.x, line.y))
}

const usual_places: List<(Int, Int)> = [(0, -8760), (0, -8440)]

// The star is drawn at (0, -8540), on the caption's lower line.
fn star_on_caption(magnitude: Magnitude, faintest: Magnitude? = none) -> Chart {
  chart_of(north_pole(), "Spot 06h41m50.5s +09d00m00s {magnitude}", faintest: faintest)
}

test "the caption stays under a faint dot, and makes the shortest move from a brighter one" {
  expect caption_places(star_on_caption(4.6)) == usual_places
  expect caption_places(star_on_caption(4.5)) == [(0, -8260), (0, -7940)]
}

test "a star that --faintest leaves out doesn't move the caption" {
  expect caption_places(star_on_caption(3.0, faintest: 2.9)) == usual_places
}

test "a name may use the place that the caption left" {
  drawn = star_on_caption(1.0)
  name = for_chart(drawn).filter(label => label.style is :star_name)[0]
  expect usual_caption(drawn).any(line => overlap(line.area(), name.area()))
}

// The declinations of a row of stars that are drawn 1,000 apart, from the rim to the zenith.
const rib_declinations = [
  "02d56m15s", "09d16m15s", "16d15m37s", "23d57m08s", "32d22m42s",
  "41d32m40s", "51d25m12s", "61d55m39s", "72d56m18s", "84d16m31s",
]

// Lines from the N to the S, which leave no gap as wide as the caption.
fn caged_sky() -> Chart {
  var star_list = "Top 06h41m50.5s +00d34m33s 3.0\nBottom 18h41m50.5s +00d34m33s 3.0\n"
  var figure_list = ""
  for hour in ["00", "12"] {
    for i, declination in rib_declinations {
      star_list.add("Rib {hour} {i} {hour}h41m50.5s +{declination} 3.0\n")
      figure_list.add("Cage: Top, Rib {hour} {i}, Bottom\n")
    }
  }

  chart_of(north_pole(), star_list, figure_list)
}

test "a caption with no clear place stays in its usual one" {
  drawn = caged_sky()
  expect_whole_caption_inside_rim(drawn)
  expect caption_places(drawn) == usual_places
}

test "the longest caption is inside the rim, even if it has no clear place" {
  observer = Observer {
    latitude: each(-89.9999, 89.9999),
    longitude: -179.9999,
    time: utc("9999-12-31T23:59:59.999999Z"),
  }

  faintest = Magnitude.units(Int.min_value())
  expect_whole_caption_inside_rim(Chart { ..caged_sky(), observer, faintest })
}

test "the caption goes as far as it has to, from either usual place" {
  observer = january_evening(each(-90.0, 90.0), 0.0)
  gap_y = each(-9000, 9000)
  var page = Page {}
  wall = Area { x: 0, y: -gap_y.sign() * 1000, half_width: 10_000, half_height: 9500 }
  page.layout.ink(wall, :stars_and_lines)
  lines = clear_caption(chart_of(observer), page, :nothing) else panic("there's a gap")
  expect lines.all(line => page.layout.is_clear(line.area()))
}

fn expect_no_pointer_through_lettering(drawn: Chart) {
  placed = for_chart(drawn).filter(label => label.style is not :cardinal)
  for i, name in placed {
    Line { x1, y1, x2, y2 } = name.pointer else continue
    var struck = Set<Int>()
    for percent in 0..=100 {
      ink = spot(x1 + (x2 - x1) * percent / 100, y1 + (y2 - y1) * percent / 100, 0)
      for j, other in placed {
        if j != i and overlap(ink, other.area()) { struck.add(j) }
      }
    }

    expect struck.all(j => j < i)
    expect struck.is_empty() or is_hemmed_in(name, placed[..i], drawn)
  }
}

// Whether every way around the earlier lettering would take the name's pointer over more bodies.
fn is_hemmed_in(name: Label, earlier: [Label], drawn: Chart) -> Bool {
  mark = drawn.marks.first_where(own => own.body.title == name.text) else panic("it's drawn")
  others = drawn.marks.filter(other => other.body != mark.body)
  var page = Page {}
  for label in cardinal_points() + earlier { page.add(label) }
  for body in drawn.marks { page.layout.ink(mark_round(body).area(), :bodies) }
  for dot in drawn.dots { page.layout.ink(dot_round(dot).area(), :stars_and_lines) }
  for path in drawn.outlines.flat_map(outline => outline.paths) {
    page.layout.ink_path(path, :stars_and_lines)
  }

  centered = Area { ..name.area(), x: mark.center.x, y: mark.center.y }
  layout.moves_from(centered.x, centered.y).all(((across, down)) => {
    place = centered.moved(across, down)
    if not page.layout.is_clear(place) { return true }
    pointers_to(mark, place).all(pointer => {
      earlier.any(other => pointer.crosses(other.area()))
        or touched_by(pointer, others) > touched_by(name.pointer, others)
    })
  })
}

test "a pointer that's hemmed in crosses a name, and not a body" {
  observer = Observer { latitude: 39.74, longitude: 21.02, time: utc("1997-12-28T17:00:00Z") }
  drawn = sample_chart_with_planets(observer)
  names = body_names_of(drawn)
  uranus = names.first_where(name => name.text == "Uranus")?.pointer else panic("it has a pointer")
  expect touched_by(uranus, drawn.marks.filter(mark => mark.body is not :uranus)) == 0
  expect names.any(name => name.text == "Mars" and uranus.crosses(name.area()))
  expect_no_pointer_through_lettering(drawn)
}

test "a pointer goes around the names of the bodies beside its own" {
  (latitude, longitude, time) = each(
    (67.38, -31.59, "1914-04-18T09:35:04Z"),
    (77.29, 75.04, "1908-06-15T11:18:11Z"),
    (35.3, 149.47, "1981-10-03T07:38:37Z"),
  )
  drawn = sample_chart_with_planets(Observer { latitude, longitude, time: utc(time) })
  expect_each_body_named(drawn)
  expect_no_pointer_through_lettering(drawn)
}

test "a name isn't printed on a line, even if no clear place lets its pointer miss another body" {
  (latitude, longitude, time) =
    each((0.0, 72.0, "1970-01-01T00:00:00Z"), (54.3, -29.78, "1954-01-05T13:00:00Z"))
  drawn = sample_chart_with_planets(Observer { latitude, longitude, time: utc(time) })
  expect_each_body_named(drawn)
  expect_all_lettering_clear(drawn)
}

test "with the planets and the samples, all lettering is clear at any site and time" (
  latitude: sky.Latitude,
  longitude: sky.Longitude,
  second: PlanetSecond,
  faintest: Magnitude?,
) {
  drawn = sample_chart_with_planets(observer_at(latitude, longitude, second), faintest)
  expect_whole_caption_inside_rim(drawn)
  expect_all_lettering_clear(drawn)
  expect_lettering_clear_of_bodies(drawn)
  expect_each_body_named(drawn)
  expect_no_pointer_through_lettering(drawn)
}

test "the caption moves off the midnight Sun, even if it has no clear place" {
  observer = Observer { latitude: 78.2, longitude: 15.6, time: utc("2027-06-21T23:00:00Z") }
  drawn = each(sample_chart_with_planets(observer), crowded(sample_chart_with_planets(observer)))
  expect usual_caption(drawn).any(line => overlap(line.area(), mark_round(drawn.marks[0]).area()))
  expect_whole_caption_inside_rim(drawn)
  expect_lettering_clear_of_bodies(drawn)
}

test "bodies in one place are both named" {
  (observer, first, second) =
    each((helpers.conjunction(), "Jupiter", "Saturn"), (helpers.eclipse(), "Sun", "Moon"))
  drawn = each(sample_chart_with_planets(observer), chart_of(observer, has_planets: true))
  expect Set.of(body_names_of(drawn).map(name => name.text))
    .has_all(Set.of(["{first}", "{second}"]))
  expect_each_body_named(drawn)
  expect_all_lettering_clear(drawn)
}

test "a body is named before a star that wants the same place" {
  empty = chart_of(helpers.march_evening(), faintest: -2.6, has_planets: true)
  usual = body_names_of(empty)

  // The Moon's name is to its right. This star's would go over it, since a dot is on its other
  // side.
  dot = dot_at(disc.polar(5937, 263.6), 1.0)
  other = dot_at(disc.polar(6334, 264.0), 2.0)
  wanted = for_chart(Chart { ..empty, marks: [], dots: [dot, other] }).last() else panic("lettered")
  expect wanted.text == "Spot" and overlap(usual[0].area(), wanted.area())
  expect body_names_of(Chart { ..empty, dots: [dot, other] }) == usual
}

test "with no room beside its body, a name takes the nearest clear place, however far that is" {
  mark = sample_chart_with_planets(helpers.march_evening()).marks[0]
  var page = Page {}
  page.layout.ink(Area { x: 1000, y: 0, half_width: 9000, half_height: 10_000 }, :stars_and_lines)
  name = place_body_name(mark, [], edit page, :nothing) else panic("the far east is clear")

  // The Moon is at (4477, 659). Its name is 640 wide, and the ink ends at -8000.
  expect (name.x, name.y) == (-8400, 700)
  expect name.pointer == Line { x1: -8400 + name.area().half_width, y1: 659, x2: 4163, y2: 659 }

  // It still goes there if no pointer could get around the lettering.
  page.caption_and_names.push(Area { x: 0, y: 0, half_width: 100, half_height: 10_000 })
  expect place_body_name(mark, [], edit page, :nothing) == name
}

test "with no clear place anywhere, a body is still named, near it and clear of other lettering" (
  latitude: sky.Latitude,
  longitude: sky.Longitude,
  second: PlanetSecond,
) {
  set_time_limit(120s)
  observer = observer_at(latitude, longitude, second)
  drawn = crowded(chart_of(observer, has_planets: true))
  expect_each_body_named(drawn)
  expect_lettering_clear_of_bodies(drawn)
  placed = for_chart(drawn)
  expect_no_overlaps(placed)
  for i, name in placed.filter(label => label.style is :body_name) {
    expect distance_from(drawn.marks[i], name.x, name.y) < 2000.0
  }
}

test "by the N, a title goes where the time was, and the other lines go one lower" {
  plain = chart_of(helpers.march_evening(), has_planets: each(false, true))
  lines = caption_of(titled(plain, "Open evening"))
  expect lines[0]
    == Label { ..caption_of(plain)[0], text: "Open evening", style: :title, room: :modest }
  expect lines[1..] == caption_of(plain).map(line => Label { ..line, y: line.y + 320 })
}

test "by the S, a title goes above the time, and the other lines stay where they were" {
  plain = chart_of(helpers.conjunction(), has_planets: each(false, true))
  lines = caption_of(titled(plain, "Open evening"))
  expect lines[0]
    == Label { ..lines[1], text: "Open evening", style: :title, room: :modest, y: lines[1].y - 320 }
  expect lines[1..] == caption_of(plain)
}

test "a title moves with the other lines, until they're all clear of Capella and its line" {
  plain = chart_of(london("2027-07-15T21:00:00Z"), capella, "Auriga: Capella, Menkalinan")
  drawn = titled(plain, "Summer camp")
  expect caption_of(drawn) != usual_caption(drawn)
  expect_whole_caption_inside_rim(drawn)
  expect_all_lettering_clear(drawn)
}

test "a name keeps clear of a title that reaches past the other lines" {
  dot = dot_at(disc.polar(9250, 18.7), 1.0)
  plain = Chart { ..chart_of(north_pole()), dots: [dot] }
  drawn = titled(plain, "Year 5 star night, on the school field")
  names = [plain, drawn].map(each_one => for_chart(each_one).last() else panic("it's lettered"))
  expect names.all(name => name.text == "Spot") and caption_of(drawn) == usual_caption(drawn)
  expect overlap(names[0].area(), caption_of(drawn)[0].area())
  expect_all_lettering_clear(drawn)
}

const long_title = "Royal Astronomical Society of Canada, Kitchener-Waterloo Centre: Perseid watch "
  + "at Conestogo Lake Conservation Area, Thursday 12 August 2027, 10:30 pm EDT"

// This has no room for even the narrowest letter more.
const widest = "n".repeat(142) + "i"

test "a title has room if it fits across the disc" {
  expect has_room_for(helpers.title(each(long_title, widest)))
  expect not has_room_for(helpers.title(each(widest + "i", "W".repeat(90), "星".repeat(85))))
  expect 2 * usual_caption(titled(chart_of(north_pole()), widest))[0].area().half_width > 19_350
}

test "a title that's too wide for the usual place moves the caption in, and no further" {
  expect caption_places(titled(chart_of(north_pole()), long_title[..60]))[0] == (0, -8760)
  drawn = titled(chart_of(north_pole()), long_title[..100])
  expect_whole_caption_inside_rim(drawn)
  title = caption_of(drawn)[0].area()
  expect title.x == 0 and not Layout.new().is_clear(Area { ..title, y: title.y - 100 })
}

test "with no clear place, a titled caption stays in its usual one if the title fits there" {
  drawn = titled(caged_sky(), "Year 5 star night")
  expect caption_places(drawn) == [(0, -8760), (0, -8440), (0, -8120)]
}

test "a long title is inside the rim and off the cardinal letters, even with no clear place" {
  observer = each(helpers.march_evening(), helpers.conjunction())
  plain = crowded(chart_of(observer, has_planets: each(false, true)))
  drawn = titled(plain, each(long_title[..100], long_title, widest))
  expect_whole_caption_inside_rim(drawn)
  expect_no_overlaps(for_chart(drawn))
}

test "a title that the bodies leave no place for is printed over them, and they're still named" {
  observer = Observer { latitude: 0.0, longitude: 0.0, time: utc("2027-04-02T12:00:00Z") }
  drawn = titled(sample_chart_with_planets(observer), widest)
  expect drawn.marks.any(mark => overlap(mark_round(mark).area(), caption_of(drawn)[0].area()))
  expect_whole_caption_inside_rim(drawn)
  expect_no_overlaps(for_chart(drawn))
  expect_each_body_named(drawn)
}

type TitleLength = Int where 1 <= it <= long_title.size

test "with the samples, a title of any length is whole and has no other lettering on it" (
  latitude: sky.Latitude,
  longitude: sky.Longitude,
  second: PlanetSecond,
  length: TitleLength,
  has_planets: Bool,
) {
  set_time_limit(120s)
  sampled = sample_chart_with_planets(observer_at(latitude, longitude, second))
  plain = if has_planets { sampled } else { Chart { ..sampled, has_planets, marks: [] } }
  drawn = titled(plain, long_title[..length])
  expect_whole_caption_inside_rim(drawn)
  expect_no_overlaps(for_chart(drawn))
  expect_each_body_named(drawn)
  if length <= 100 { expect_lettering_clear_of_bodies(drawn) }
  if length <= 30 { expect_all_lettering_clear(drawn) }
}
