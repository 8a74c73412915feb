import ./chart { Chart, Dot, Outline }
import ./checks {
  body_names_of, bright_spots, distance_from, expect_all_lettering_clear, expect_each_body_named,
  expect_lettering_clear_of_bodies, expect_no_overlaps, overlap, spot,
}
import ./disc
import ./helpers { PlanetSecond, january_evening, london, observer_at, utc }
import ./labels { Label }
import ./lettering { for_chart }
import ./reader {
  Circle, bright_stars_on, gap_to_figure, has_names, letters_of, misread_dots, misread_figures,
}
import ./skies {
  Spot, Tenths, chart_of, crowded, dot_at, huddle, leo, leo_stars, sample_chart,
  sample_chart_with_planets, sample_figures, sample_stars,
}
import ./sky { Observer }

const taurus_stars = """
  Tianguan   05h37m38.7s +21d08m33s 3.0
  Aldebaran  04h35m55.2s +16d30m33s 0.9
  Gamma Tau  04h19m47.6s +15d37m40s 3.7
  Ain        04h28m37.0s +19d10m50s 3.5
  Elnath     05h26m17.5s +28d36m27s 1.7
  Lambda Tau 04h00m40.8s +12d29m25s 3.4
  """

const taurus = "Taurus: Tianguan, Aldebaran, Gamma Tau, Ain, Elnath\nTaurus: Gamma Tau, Lambda Tau"

const serpent_stars = """
  Rasalhague  17h34m56.1s +12d33m36s 2.1
  Kappa Oph   16h57m40.1s +09d22m30s 3.2
  Yed Prior   16h14m20.7s -03d41m40s 2.7
  Zeta Oph    16h37m09.5s -10d34m02s 2.6
  Sabik       17h10m22.7s -15d43m30s 2.4
  Cebalrai    17h43m28.4s +04d34m02s 2.8
  Beta Ser    15h46m11.3s +15d25m19s 3.7
  Gamma Ser   15h56m27.2s +15d39m42s 3.9
  Kappa Ser   15h48m44.4s +18d08m30s 4.1
  Delta Ser   15h34m48.1s +10d32m20s 3.8
  Unukalhai   15h44m16.1s +06d25m32s 2.6
  Epsilon Ser 15h50m49.0s +04d28m40s 3.7
  Mu Ser      15h49m37.2s -03d25m49s 3.5
  Xi Ser      17h37m35.2s -15d23m55s 3.5
  Eta Ser     18h21m18.6s -02d53m56s 3.3
  Alya        18h56m13.2s +04d12m13s 4.6
  """

const ophiuchus =
  "Ophiuchus: Rasalhague, Kappa Oph, Yed Prior, Zeta Oph, Sabik, Cebalrai, Rasalhague\n"

const serpens = """
  Serpens: Beta Ser, Gamma Ser, Kappa Ser, Beta Ser, Delta Ser, Unukalhai, Epsilon Ser, Mu Ser
  Serpens: Xi Ser, Eta Ser, Alya
  """

fn serpent_chart(figure_list: Str) -> Chart {
  los_angeles = Observer { latitude: 34.12, longitude: -118.3, time: utc("2027-07-15T05:00:00Z") }
  chart_of(los_angeles, serpent_stars, figure_list)
}

table FigureName | text: Str {
  leo            | "Leo"
  cygnus         | "Cygnus"
  corona         | "Corona Borealis"
  orion          | "Орион"
}

// A star in a patch of sky that's 36° across. There are few of them, so figures often share some.
type Step = Int where 0 <= it <= 6
data Node { across: Step, down: Step }

fn Node.name(self) -> Text { "Star {@across} {@down}" }

fn tangle(lines: [(FigureName, Node, Node)]) -> Chart {
  var star_list = ""
  for across in 0..=6 {
    for down in 0..=6 {
      minutes = 24 * across
      right_ascension = "0{minutes / 60}h{(minutes % 60).zero_pad(2)}m00.0s"
      declination = "+{(6 * down + 1).zero_pad(2)}d00m00s"
      star_list.add("{Node { across, down }.name()} {right_ascension} {declination} 5.0\n")
    }
  }

  strokes = lines.map(((figure, start, end)) => "{figure.text}: {start.name()}, {end.name()}")
  chart_of(london("2027-01-07T18:00:00Z"), star_list, strokes.join("\n"))
}

// Whether the name could go just above or below its star's dot, or just beside it, with a good
// margin from every other dot.
fn has_place_beside(own: Circle, others: [Circle]) -> Bool {
  name = Label { text: own.name, style: :star_name, x: own.center.x, y: own.center.y }
  centered = letters_of(name)
  across = (own.radius + 60.0 + (centered.right - centered.left) / 2.0).to_int_clamped(0, 10_000)
  down = (own.radius + 160.0).to_int_clamped(0, 10_000)
  var moves: List<(Int, Int)> = [(across, 0), (-across, 0)]
  for slide in -across / 2..=across / 2 by 20 { moves.append([(slide, down), (slide, -down)]) }
  moves.any(((right, below)) => {
    letters = letters_of(Label { ..name, x: name.x + right, y: name.y + below })
    others.all(other => other.gap_to(letters) > own.gap_to(letters) + 120.0)
  })
}

type FaintTenths = Int where 16 <= it <= 45

// Which things are named, and what their names keep clear of.

test "the figures and the brightest stars that are up are named" {
  names = for_chart(sample_chart(january_evening(51.48, 0.0))).map(label => label.text)
  expect ["Orion", "Ursa Major", "Sirius", "Capella"].all(name => names.has(name))
  expect not ["Scorpius", "Antares", "Bellatrix"].any(name => names.has(name))
}

test "no name covers a line, or a dot of magnitude 4.5 or brighter" {
  drawn = sample_chart(january_evening(each(-33.9, 51.48), each(-60.0, 90.0)))
  points = drawn.outlines.flat_map(outline => outline.paths.flat_map(path => path))
  inked = points.map(point => spot(point.x, point.y, 0)) + bright_spots(drawn)
  for label in for_chart(drawn).filter(label => label.style is :star_name | :figure_name) {
    area = label.area()
    expect not inked.any(ink => overlap(ink, area))
  }
}

test "a star of magnitude 1.5 is named beside its own dot, and a fainter one isn't named" {
  star_list = "Bright 03h00m00.0s +40d00m00s 1.5\nFaint 15h00m00.0s +40d00m00s 1.6"
  drawn = chart_of(january_evening(90.0, 0.0), star_list)
  names = for_chart(drawn).filter(label => label.style is :star_name)
  expect names.map(label => label.text) == ["Bright"]
  expect overlap(names[0].area(), spot(drawn.dots[0].center.x, drawn.dots[0].center.y, 150))
}

test "a name that's too long for the chart is left out, but its star isn't" {
  star_list = "{"x".repeat(500)} 00h00m00.0s +80d00m00s 0"
  drawn = chart_of(january_evening(90.0, 0.0), star_list)
  expect drawn.dots.size == 1 and not for_chart(drawn).any(label => label.style is :star_name)
}

test "a name in capitals doesn't run into its own dot" {
  star_list = "PROCYON 07h39m18.1s +45d13m30s 0.4"
  drawn = chart_of(january_evening(90.0, 0.0), star_list)
  dot = drawn.dots[0]
  name = for_chart(drawn).filter(label => label.style is :star_name)[0]

  // In Helvetica and in Arial, the name is 5.06 times as wide as the font's size.
  half_width = name.style.font_size * 506 / 100 / 2
  expect name.y == dot.center.y
  expect (name.x - dot.center.x).abs() > half_width + dot.radius.to_int(:up)
}

test "bodies in one place are both named" {
  (observer, first, second) =
    each((helpers.conjunction(), "Jupiter", "Saturn"), (helpers.eclipse(), "Sun", "Moon"))
  drawn = each(sample_chart_with_planets(observer), chart_of(observer, has_planets: true))
  expect Set.of(body_names_of(drawn).map(name => name.text))
    .has_all(Set.of(["{first}", "{second}"]))
  expect_each_body_named(drawn)
  expect_all_lettering_clear(drawn)
}

test "a body is named before a star that wants the same place" {
  empty = chart_of(helpers.march_evening(), faintest: -2.6, has_planets: true)
  usual = body_names_of(empty)

  // The Moon's name is to its right. This star's would go over it, since a dot is on its other
  // side.
  dot = dot_at(disc.polar(5937, 263.6), 1.0)
  other = dot_at(disc.polar(6334, 264.0), 2.0)
  wanted = for_chart(Chart { ..empty, marks: [], dots: [dot, other] }).last() else panic("lettered")
  expect wanted.text == "Spot" and overlap(usual[0].area(), wanted.area())
  expect body_names_of(Chart { ..empty, dots: [dot, other] }) == usual
}

test "with no clear place anywhere, a body is still named, near it and clear of other lettering" (
  latitude: sky.Latitude,
  longitude: sky.Longitude,
  second: PlanetSecond,
) {
  set_time_limit(120s)
  observer = observer_at(latitude, longitude, second)
  drawn = crowded(chart_of(observer, has_planets: true))
  expect_each_body_named(drawn)
  expect_lettering_clear_of_bodies(drawn)
  placed = for_chart(drawn)
  expect_no_overlaps(placed)
  for i, name in placed.filter(label => label.style is :body_name) {
    expect distance_from(drawn.marks[i], name.x, name.y) < 2000.0
  }
}

// Which star or body a name is nearest to.

test "Mars isn't named above Jupiter" {
  drawn = chart_of(london("2027-03-29T22:00:00Z"), leo_stars, leo, has_planets: true)
  expect misread_dots(drawn) == []
  expect has_names(drawn, ["Mars", "Jupiter", "Regulus", "Leo"])
}

test "the names of Venus and Uranus aren't swapped" {
  drawn = chart_of(london("2028-04-12T22:00:00Z"), taurus_stars, taurus, has_planets: true)
  expect misread_dots(drawn) == []
  expect has_names(drawn, ["Venus", "Uranus", "Taurus"])
}

test "Hadar and Rigil Kentaurus are each named by their own dot" {
  star_list = """
    Rigil Kentaurus 14h39m36.5s -60d50m02s -0.3
    Hadar           14h03m49.4s -60d22m23s  0.6
    Epsilon Cen     13h39m53.3s -53d27m59s  2.3
    Gamma Cen       12h41m31.0s -48d57m36s  2.2
    Zeta Cen        13h55m32.4s -47d17m18s  2.6
    Menkent         14h06m40.9s -36d22m12s  2.1
    Eta Cen         14h35m30.4s -42d09m28s  2.3
    Acrux           12h26m35.9s -63d05m57s  0.8
    Gacrux          12h31m10.0s -57d06m48s  1.6
    Mimosa          12h47m43.3s -59d41m20s  1.3
    Imai            12h15m08.7s -58d44m56s  2.8
    Atria           16h48m39.9s -69d01m40s  1.9
    Beta TrA        15h55m08.6s -63d25m51s  2.8
    Gamma TrA       15h18m54.6s -68d40m46s  2.9
    """
  figure_list = """
    Centaurus: Rigil Kentaurus, Hadar, Epsilon Cen, Gamma Cen, Zeta Cen, Menkent
    Centaurus: Epsilon Cen, Zeta Cen, Eta Cen
    Crux: Acrux, Gacrux
    Crux: Mimosa, Imai
    Triangulum Australe: Atria, Beta TrA, Gamma TrA, Atria
    """
  sydney = Observer { latitude: -33.87, longitude: 151.21, time: utc("2027-01-18T21:00:00Z") }
  drawn = chart_of(sydney, star_list, figure_list)
  expect misread_dots(drawn) == []
  expect has_names(drawn, ["Hadar", "Rigil Kentaurus", "Acrux", "Mimosa"])
}

test "with the samples, each star and body is the nearest to its name, at any site and time" (
  latitude: sky.Latitude,
  longitude: sky.Longitude,
  second: PlanetSecond,
) {
  drawn = sample_chart_with_planets(observer_at(latitude, longitude, second))
  expect misread_dots(drawn) == []
}

test "rounding doesn't leave the Moon's name a hair nearer to a star" {
  drawn = sample_chart_with_planets(observer_at(-84.22454727620946, 0.0, -2_208_988_726))
  expect misread_dots(drawn) == []
}

test "in any huddle of stars and bodies, each is the nearest to its name" (
  star_spots: List<(Spot, Tenths)>,
  body_spots: List<(Spot, Tenths)>,
) {
  expect misread_dots(huddle(star_spots, body_spots)) == []
}

test "a star's name is only left out if no place beside it will do" (
  spots: List<(Spot, FaintTenths)>,
) {
  // The first star is there to give the second the longest name, and is too faint to matter.
  middle = Spot { across: 0, down: 0 }
  around = spots.map(((spot, tenths)) => (spot, Tenths(tenths)))
  drawn = huddle([(middle, Tenths(50)), (middle, Tenths(0))] + around, [])
  stars = bright_stars_on(drawn)
  expect has_names(drawn, ["Rigil Kentaurus"]) or not has_place_beside(stars[0], stars[1..])
}

test "of two stars in one place, the brighter is named, and both are if they're equally bright" {
  middle = Spot { across: 0, down: 0 }
  expect has_names(huddle([(middle, 10), (middle, 10)], []), ["Ain", "Rigil Kentaurus"])
  unequal = huddle([(middle, 10), (middle, 9)], [])
  expect has_names(unequal, ["Rigil Kentaurus"]) and not has_names(unequal, ["Ain"])
}

test "a name gives way to a star of magnitude 4.5, and not to a fainter one" {
  alone = [(Spot { across: 0, down: 0 }, Tenths(10))]
  above_name = Spot { across: 16, down: -9 }
  expect for_chart(huddle(alone + [(above_name, 46)], [])) == for_chart(huddle(alone, []))
  expect for_chart(huddle(alone + [(above_name, 45)], [])) != for_chart(huddle(alone, []))
}

// Which figure a name is nearest to.

test "Serpens isn't named inside Ophiuchus" {
  drawn = serpent_chart(ophiuchus + serpens)
  expect misread_figures(drawn) == []
  expect has_names(drawn, ["Serpens", "Ophiuchus"])
}

test "Serpens is named by one of its parts, even with nothing between them" {
  drawn = serpent_chart(serpens)
  name = for_chart(drawn).last() else panic("it's lettered")
  expect name.text == "Serpens" and gap_to_figure(letters_of(name), drawn.outlines[0]) < 300.0
}

test "Taurus isn't named against Auriga's side" {
  auriga_stars = """
    Capella    05h16m41.4s +45d59m53s 0.1
    Menkalinan 05h59m31.7s +44d56m51s 1.9
    Mahasim    05h59m43.3s +37d12m45s 2.6
    Hassaleh   04h56m59.6s +33d09m58s 2.7
    """
  auriga = "Auriga: Capella, Menkalinan, Mahasim, Elnath, Hassaleh, Capella"
  drawn =
    chart_of(london("2027-06-10T21:00:00Z"), "{auriga_stars}\n{taurus_stars}", "{auriga}\n{taurus}")
  expect misread_figures(drawn) == []
  expect has_names(drawn, ["Auriga"])
}

test "with the samples, each figure is the nearest to its name, at any site and time" (
  latitude: sky.Latitude,
  longitude: sky.Longitude,
  second: PlanetSecond,
) {
  drawn = sample_chart_with_planets(observer_at(latitude, longitude, second))
  expect misread_figures(drawn) == []
}

test "in any tangle of figures, each is the nearest to its name" (
  lines: List<(FigureName, Node, Node)>,
) {
  expect misread_figures(tangle(lines)) == []
}

test "a figure is the nearest to its name, though the widths of its letters are only guessed" {
  rows: List<(FigureName, Step, Step, Step, Step)> = [
    (:orion, 4, 1, 4, 2),
    (:orion, 2, 0, 0, 3),
    (:orion, 6, 0, 6, 2),
    (:orion, 4, 5, 5, 2),
    (:orion, 6, 3, 2, 2),
    (:cygnus, 3, 4, 2, 0),
    (:orion, 0, 4, 4, 0),
  ]

  drawn = tangle(
    rows.map(
      row => (row.0, Node { across: row.1, down: row.2 }, Node { across: row.3, down: row.4 })
    )
  )
  expect misread_figures(drawn) == [] and has_names(drawn, ["Орион", "Cygnus"])
}

test "figures that share their lines are all named, whichever way they're drawn" {
  (start, bend, end) =
    (Node { across: 0, down: 0 }, Node { across: 3, down: 1 }, Node { across: 4, down: 4 })
  whole: List<(FigureName, Node, Node)> = [(:leo, start, bend), (:leo, bend, end)]
  drawn = tangle(whole + [(:cygnus, end, bend), (:orion, bend, start), (:orion, bend, end)])
  expect has_names(drawn, ["Leo", "Cygnus", "Орион"])
  expect misread_figures(drawn) == []
}

test "a figure in two parts is named by the smaller, if the larger has no place" {
  long = (Node { across: 0, down: 0 }, Node { across: 0, down: 2 })
  short = (Node { across: 6, down: 6 }, Node { across: 5, down: 6 })
  plain = tangle([(:leo, short.0, short.1), (:leo, long.0, long.1)])
  [short_path, long_path] = plain.outlines[0].paths else panic("both are up")

  // Bright dots cover all that's near the longer part.
  covered = Chart {
    ..plain,
    dots: long_path.map(center => Dot { ..dot_at(center, 2.0), radius: 1500 }),
  }

  (drawn, path) = each((plain, long_path), (covered, short_path))
  name = for_chart(drawn).last() else panic("it's lettered")
  expect name.text == "Leo"
  expect gap_to_figure(letters_of(name), Outline { name: "Leo", paths: [path] }) < 300.0
}

test "a figure that's wrapped around another is named beside its own lines" {
  hexagon = "Winter Hexagon: Sirius, Procyon, Pollux, Capella, Aldebaran, Rigel, Sirius"
  drawn = chart_of(london("2027-01-07T21:00:00Z"), sample_stars, sample_figures + hexagon)
  expect has_names(drawn, ["Winter Hexagon", "Orion"])
  expect misread_figures(drawn) == []
}
