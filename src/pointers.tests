import ./chart { Chart }
import ./checks { body_names_of, expect_all_lettering_clear, expect_each_body_named, overlap, spot }
import ./helpers { PlanetSecond, london, observer_at, utc }
import ./lettering { for_chart }
import ./magnitudes { Magnitude }
import ./names
import ./page { dot_round, mark_round }
import ./reader { Circle, bodies_on, has_names, least, misread_dots, rounding }
import ./skies {
  Spot, Tenths, chart_of, crowded, huddle, leo, leo_stars, sample_chart_with_planets,
}
import ./sky { Observer }

// Whether the line's ink, which is 10 wide, is on any part of it.
fn Circle.is_touched_by(self, line: Line) -> Bool {
  (x, y) = (F64(line.x1 - @center.x), F64(line.y1 - @center.y))
  (across, down) = (F64(line.x2 - line.x1), F64(line.y2 - line.y1))
  least(along => (x + across * along).hypot(y + down * along)) < @radius + 5.0 - rounding
}

// A line out from the body's dot, or from just inside its disc, to this distance from its center.
fn Circle.ray(self, degrees: Int, length: F64) -> Line {
  (x, y) = (F64(degrees).to_radians().cos(), F64(degrees).to_radians().sin())
  [x1, y1, x2, y2] = [x * length, y * length, x * (@radius - 60.0), y * (@radius - 60.0)].map(
    offset => offset.round().to_int() else panic("it's finite")
  ) else panic("there are four")
  Line { x1: @center.x + x1, y1: @center.y + y1, x2: @center.x + x2, y2: @center.y + y2 }
}

// Each body that has a pointer, with the other bodies that its pointer touches.
fn pointers_on(drawn: Chart) -> List<(Circle, List<Text>)> {
  rounds = bodies_on(drawn)
  for_chart(drawn).filter_map(name => {
    pointer = try name.pointer
    own = rounds.first_where(round => round.name == name.text) else panic("it's drawn")
    touched = rounds.filter(other => other.name != own.name and other.is_touched_by(pointer))
    (own, touched.map(other => other.name))
  })
}

// The fewest other bodies that are in any wedge of 6° around this one, if it has room for a name.
fn fewest_in_the_way(own: Circle, drawn: Chart) -> Int {
  // A way out has to be clear by more than the rounding of its end, and of a pointer's.
  widened = bodies_on(drawn).map(body => Circle { ..body, radius: body.radius + 3.0 * rounding })
  others = widened.filter(other => other.name != own.name)
  var fewest = others.size
  for degrees in 0..360 by 3 {
    room = own.ray(degrees, 4000.0)
    if F64(room.x1).hypot(F64(room.y1)) > 8500.0 { continue }
    wedge = [-3, -2, -1, 0, 1, 2, 3].map(turn => own.ray(degrees + turn, 20_000.0))
    fewest = min(fewest, others.count(other => wedge.any(ray => other.is_touched_by(ray))))
  }

  fewest
}

// Each pointer that touches more bodies than it has to.
fn misleading_pointers(drawn: Chart) -> List<Text> {
  pointers_on(drawn).filter_map(((own, touched)) => {
    if touched.is_empty() or touched.size <= fewest_in_the_way(own, drawn) { return none }
    "{own.name}'s touches {touched.join(" and ")}"
  })
}

fn expect_no_pointer_through_lettering(drawn: Chart) {
  placed = for_chart(drawn).filter(label => label.style is not :cardinal)
  for i, name in placed {
    Line { x1, y1, x2, y2 } = name.pointer else continue
    var struck = Set<Int>()
    for percent in 0..=100 {
      ink = spot(x1 + (x2 - x1) * percent / 100, y1 + (y2 - y1) * percent / 100, 0)
      for j, other in placed {
        if j != i and overlap(ink, other.area()) { struck.add(j) }
      }
    }

    expect struck.all(j => j < i)
    expect struck.is_empty() or is_hemmed_in(name, placed[..i], drawn)
  }
}

// Whether every way around the earlier lettering would take the name's pointer over more bodies.
fn is_hemmed_in(name: Label, earlier: [Label], drawn: Chart) -> Bool {
  mark = drawn.marks.first_where(own => own.body.english_name == name.text) else panic("it's drawn")
  others = drawn.marks.filter(other => other.body != mark.body)
  cardinals = for_chart(drawn).filter(label => label.style is :cardinal)
  var page = Page {}
  for label in cardinals + earlier { page.add(label) }
  for body in drawn.marks { page.layout.ink(mark_round(body).square(), :bodies) }
  for dot in drawn.dots { page.layout.ink(dot_round(dot).square(), :stars_and_lines) }
  for path in drawn.outlines.flat_map(outline => outline.paths) {
    page.layout.ink_path(path, :stars_and_lines)
  }

  centered = Area { ..name.area(), x: mark.center.x, y: mark.center.y }
  layout.moves_from(centered.x, centered.y).all(((across, down)) => {
    place = centered.moved(across, down)
    if not page.layout.is_clear(place) { return true }
    pointers_to(mark, place).all(pointer => {
      earlier.any(other => pointer.crosses(other.area()))
        or touched_by(pointer, others) > touched_by(name.pointer, others)
    })
  })
}

fn name_on(take page: Page, mark: Mark) -> Label { names.for_bodies([mark], edit page)[0] }

// Where the name goes.

test "with no room beside its body, a name takes the nearest clear place, however far that is" {
  mark = sample_chart_with_planets(helpers.march_evening()).marks[0]
  var page = Page {}
  page.layout.ink(Area { x: 1000, y: 0, half_width: 9000, half_height: 10_000 }, :stars_and_lines)
  name = name_on(page, mark)

  // The Moon is at (4477, 659). Its name is 640 wide, and the ink ends at -8000.
  expect (name.x, name.y) == (-8400, 700)
  expect name.pointer == Line { x1: -8400 + name.area().half_width, y1: 659, x2: 4163, y2: 659 }

  // It still goes there if no pointer could get around the lettering.
  page.caption_and_names.push(Area { x: 0, y: 0, half_width: 100, half_height: 10_000 })
  expect name_on(page, mark) == name
}

test "a name isn't printed on a line, even if no clear place lets its pointer miss another body" {
  (latitude, longitude, time) =
    each((0.0, 72.0, "1970-01-01T00:00:00Z"), (54.3, -29.78, "1954-01-05T13:00:00Z"))
  drawn = sample_chart_with_planets(Observer { latitude, longitude, time: utc(time) })
  expect_each_body_named(drawn)
  expect_all_lettering_clear(drawn)
}

// Which bodies its pointer touches.

test "the pointers of Mercury and Jupiter touch no other body" {
  drawn = chart_of(london("2027-08-20T19:00:00Z"), leo_stars, leo, has_planets: true)
  expect pointers_on(drawn).flat_map(((_, touched)) => touched) == []
  expect misread_dots(drawn) == []
  expect has_names(drawn, ["Sun", "Mercury", "Venus", "Mars", "Jupiter"])
}

test "a planet on the Sun's disc has a pointer that touches the Sun alone" {
  drawn = chart_of(london("2027-08-20T12:00:00Z"), has_planets: true)
  sun = drawn.marks[0]
  on_disc = Chart {
    ..drawn,
    marks: drawn.marks.map(mark => if mark.body is :mercury {
      Mark { ..mark, center: sun.center }
    } else {
      mark
    }),
  }

  expect pointers_on(on_disc).any(((own, touched)) => own.name == "Mercury" and touched == ["Sun"])
}

test "a name goes to a further gap in the stars, if a body is in the way to the nearest" {
  planets = [(Spot { across: 0, down: 0 }, Tenths(0)), (Spot { across: 18, down: 0 }, Tenths(-40))]
  var drawn = crowded(huddle([], planets))

  // There's a gap in the west, beyond the brighter planet, and a further one in the east.
  drawn.dots.retain(dot => dot.center.x.abs() < max(5100, 12 * dot.center.y.abs()))

  placed = body_names_of(drawn)
  expect placed[0].text == "Uranus" and placed[0].x > 5000
  expect placed[1].text == "Neptune" and placed[1].x < -5000
  expect pointers_on(drawn).flat_map(((_, touched)) => touched) == []
}

test "a pointer gets around the Sun, to a planet that's between it and the rim" {
  (latitude, longitude, time) =
    each((22.02, -152.36, "1997-03-12T17:00:00Z"), (48.63, -164.1, "1925-04-20T05:00:00Z"))
  pointers =
    pointers_on(sample_chart_with_planets(Observer { latitude, longitude, time: utc(time) }))
  expect not pointers.is_empty() and pointers.all(((_, touched)) => touched.is_empty())
}

test "with the samples, a pointer touches as few bodies as it can, at any site and time" (
  latitude: sky.Latitude,
  longitude: sky.Longitude,
  second: PlanetSecond,
) {
  drawn = sample_chart_with_planets(observer_at(latitude, longitude, second))
  expect misleading_pointers(drawn) == []
}

test "in any huddle of stars and bodies, a pointer touches as few bodies as it can" (
  star_spots: List<(Spot, Tenths)>,
  body_spots: List<(Spot, Tenths)>,
) {
  set_time_limit(120s)
  expect misleading_pointers(huddle(star_spots, body_spots)) == []
}

// Which lettering its pointer crosses.

test "a pointer goes around the names of the bodies beside its own" {
  (latitude, longitude, time) = each(
    (67.38, -31.59, "1914-04-18T09:35:04Z"),
    (77.29, 75.04, "1908-06-15T11:18:11Z"),
    (35.3, 149.47, "1981-10-03T07:38:37Z"),
  )
  drawn = sample_chart_with_planets(Observer { latitude, longitude, time: utc(time) })
  expect_each_body_named(drawn)
  expect_no_pointer_through_lettering(drawn)
}

test "a pointer that's hemmed in crosses a name, and not a body" {
  observer = Observer { latitude: 39.74, longitude: 21.02, time: utc("1997-12-28T17:00:00Z") }
  drawn = sample_chart_with_planets(observer)
  placed = body_names_of(drawn)
  uranus = placed.first_where(name => name.text == "Uranus")?.pointer else panic("it has a pointer")
  expect touched_by(uranus, drawn.marks.filter(mark => mark.body is not :uranus)) == 0
  expect placed.any(name => name.text == "Mars" and uranus.crosses(name.area()))
  expect_no_pointer_through_lettering(drawn)
}

test "with the samples, a pointer goes around other lettering if it can, at any site and time" (
  latitude: sky.Latitude,
  longitude: sky.Longitude,
  second: PlanetSecond,
  faintest: Magnitude?,
) {
  drawn = sample_chart_with_planets(observer_at(latitude, longitude, second), faintest)
  expect_each_body_named(drawn)
  expect_no_pointer_through_lettering(drawn)
}
