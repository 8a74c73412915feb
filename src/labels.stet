// The lettering on a chart. Like everything else, it's inside the horizon.
import ./caption { has_title_first, is_moved_whole }
import ./chart { Chart, Dot, Outline }
import ./disc { Point }
import ./font { Extent }
import ./layout { Area, Ink, Line }
import ./magnitudes { Magnitude }
import ./marks { Mark }
import ./nearness { Letters, Round }
import ./page { Page, dot_round, mark_round }
import ./parts
import ./pointers

pub table Style | font_size: Int {
  cardinal      | 520
  title         | 230
  caption       | 230
  figure_name   | 220
  body_name     | 210
  star_name     | 190
}

// The most room that a label has beyond what Arial needs, in case it's printed in a wider font. A
// title has less than other lettering, or a long one would drive the caption far from its place, or
// be refused though it fits.
pub table Room | max_spare: Int? {
  ample        | none
  modest       | 1000
  snug         | 0
}

// x and y are the middle of the text. A name that isn't beside its body has a pointer to it.
pub data Label {
  text: Text,
  style: Style,
  x: Int,
  y: Int,
  pointer: Line? = none,
  room: Room = :ample,
}

table Cardinal | letter: Str | azimuth: F64 {
  north        | "N"         | 0.0
  east         | "E"         | 90.0
  south        | "S"         | 180.0
  west         | "W"         | 270.0
}

const cardinal_distance = 9400

// The first-magnitude stars are named.
const faintest_named: Magnitude = 1.5

pub fn for_chart(chart: Chart) -> List<Label> {
  // Every chart has its whole caption, once.
  claim is_moved_whole(
    result.filter(label => label.style is :title | :caption),
    caption.usual_lines(chart),
  )

  // That begins with its title, word for word, if it has one.
  claim has_title_first(result.filter(label => label.style is :title | :caption), chart.title)

  // Each body that's drawn is named once, and no other is.
  claim are_names_of(result.filter(label => label.style is :body_name), chart.marks)

  var page = Page.new(chart)
  cardinals = cardinal_points()
  for letter in cardinals { page.add(letter) }

  // The caption chooses before the names, since it can't be left out.
  caption_lines = caption.place(chart, page)
  for line in caption_lines { page.add(line) }

  body_names = name_bodies(chart.marks, edit page)

  // Stars choose next, since a figure's name has more places to go.
  star_names = name_stars(chart.dots, edit page)
  names = star_names + name_figures(chart.outlines, edit page)

  proof styles_tell_apart(cardinals, caption_lines, body_names, names)
  cardinals + caption_lines + body_names + names
}

proof fn styles_tell_apart(
  cardinals: [Label],
  caption: [Label],
  body_names: [Label],
  names: [Label],
) {
  require every label in cardinals { label.style is :cardinal }
  require every label in caption { label.style is :title | :caption }
  require every label in body_names { label.style is :body_name }
  require every label in names { label.style is :star_name | :figure_name }

  claim (cardinals + caption + body_names + names).filter(label => label.style is :title | :caption)
    == caption
  claim (cardinals + caption + body_names + names).filter(label => label.style is :body_name)
    == body_names

  // No other label is in the caption's styles.
  filter_none(cardinals, label => label.style is :title | :caption)
  filter_all(caption, label => label.style is :title | :caption)
  filter_none(body_names, label => label.style is :title | :caption)
  filter_none(names, label => label.style is :title | :caption)

  // Nor is any other in the style of the bodies' names.
  filter_none(cardinals, label => label.style is :body_name)
  filter_none(caption, label => label.style is :body_name)
  filter_all(body_names, label => label.style is :body_name)
  filter_none(names, label => label.style is :body_name)
}

spec fn are_names_of(names: [Label], drawn: [Mark]) -> Bool {
  opaque
  names.size == drawn.size and every i, name in names {
    name.style is :body_name and name.text == drawn[i].body.title
  }
}

pub fn name_bodies(drawn: [Mark], edit page: Page) -> List<Label> {
  claim are_names_of(result, drawn)

  var names = List<Label>()
  for mark in drawn {
    others = drawn.filter(other => other.body != mark.body)
    name = place_body_name(mark, others, edit page, :nothing)
      else place_body_name(mark, others, edit page, :stars_and_lines)
      else panic("nine bodies and their lettering can't fill the disc")
    page.add(name)
    names.push(name)
  }

  names
}

// The brightest chooses first.
fn name_stars(dots: [Dot], edit page: Page) -> List<Label> {
  claim every name in result { name.style is :star_name }

  var names = List<Label>()
  named = dots.filter(dot => dot.star.magnitude <= faintest_named)
  for dot in named.sorted_by(dot => dot.star.magnitude) {
    name = Label { text: dot.star.name, style: :star_name, x: 0, y: 0 }
    placed = place_beside(name, dot_round(dot), edit page, :nothing) else continue
    page.add(placed)
    names.push(placed)
  }

  names
}

fn name_figures(outlines: [Outline], edit page: Page) -> List<Label> {
  claim every name in result { name.style is :figure_name }

  var names = List<Label>()
  for outline in outlines {
    placed = place_figure_name(outline, edit page) else continue
    page.add(placed)
    names.push(placed)
  }

  names
}

// Beside the body if a place there will do, and otherwise with a pointer.
fn place_body_name(mark: Mark, others: [Mark], edit page: Page, may_cover: Ink) -> Label? {
  claim if result is some(name) { name.style is :body_name and name.text == mark.body.title }

  name = Label { text: mark.body.title, style: :body_name, x: 0, y: 0 }
  if place_beside(name, mark_round(mark), edit page, may_cover) is some(placed) { return placed }
  pointers.place(name, mark, others, page, may_cover)
}

// If none of the usual places will do, the name makes do with less room, anywhere around its dot.
fn place_beside(name: Label, dot: Round, edit page: Page, may_cover: Ink) -> Label? {
  claim if result is some(placed) { placed.style == name.style and placed.text == name.text }

  usual = page.clear_among(places_beside(dot.area(), name.area(), usual_sides), may_cover)
  if first_place(name, usual, letters => page.rounds.has_nearer_round(dot, letters))
      is some(placed) {
    return placed
  }

  snug = Label { ..name, room: :snug }
  around = page.clear_among(places_beside(dot.area(), snug.area(), all_sides), may_cover)
  first_place(snug, around, letters => page.rounds.has_nearer_round(dot, letters))
}

// By the largest of the figure's parts that has a place for it.
fn place_figure_name(outline: Outline, edit page: Page) -> Label? {
  claim if result is some(placed) { placed.style is :figure_name }

  name = Label { text: outline.name, style: :figure_name, x: 0, y: 0 }
  area = name.area()
  places =
    parts.of(outline).flat_map(points => places_within(points, area) + places_along(points, area))
  clear = page.clear_among(places, :nothing)
  first_place(name, clear, letters => page.lines.has_nearer_line(outline.paths, letters))
}

// Moves a name to the first of these places where it won't be taken for another's.
fn first_place(name: Label, places: [Area], is_misread: fn(Letters) -> Bool) -> Label? {
  claim if result is some(placed) { placed.style == name.style and placed.text == name.text }

  if places.is_empty() { return none }
  letters = name.letters()
  place = try places.first_where(at => not is_misread(letters.moved(at.x - name.x, at.y - name.y)))
  Label { ..name, x: place.x, y: place.y }
}

// The part of the page that the label takes up.
pub fn Label.area(self) -> Area {
  size = @style.font_size
  var width = font.roomy_width(@text) * size / 100
  if @room.max_spare is some(spare) {
    width = min(width, font.max_arial_width(@text) * size / 100 + spare)
  }

  Area { x: @x, y: @y, half_width: width / 2 + 20, half_height: size * 6 / 10 }
}

// Nearness is measured from a name's letters, which don't fill its area.
fn Label.letters(self) -> Letters {
  Letters { least: @box(font.min_extent(@text)), most: @box(font.max_extent(@text)) }
}

fn Label.box(self, extent: Extent) -> Area {
  size = @style.font_size
  Area {
    x: @x,
    y: @y + (extent.bottom + extent.top) * size / 200,
    half_width: extent.width * size / 200,
    half_height: (extent.bottom - extent.top) * size / 200,
  }
}

// In eighths of the way out: to the right and the left of the dot, then below and above, and then
// at its corners.
const usual_sides: List<(Int, Int)> = [
  (8, 0),
  (-8, 0),
  (0, 8),
  (0, -8),
  (8, 8),
  (-8, 8),
  (8, -8),
  (-8, -8),
]

// All the way around the dot, from the middle of each side to the corners.
const all_sides: List<(Int, Int)> = usual_sides[..4] + slid_sides()

fn slid_sides() -> List<(Int, Int)> {
  var sides = List<(Int, Int)>()
  for slide in 1..8 {
    for (right, below) in usual_sides[4..] {
      sides.append([(right * slide / 8, below), (right, below * slide / 8)])
    }
  }

  sides + usual_sides[4..]
}

fn places_beside(dot: Area, name: Area, sides: [(Int, Int)]) -> List<Area> {
  across = dot.half_width + layout.cell_size + name.half_width
  down = dot.half_height + layout.cell_size + name.half_height
  sides.map(((right, below)) => Area {
    ..name,
    x: dot.x + right * across / 8,
    y: dot.y + below * down / 8,
  })
}

// No move at all, and then moves onto wider and wider rings.
const ring_moves: List<Point> = rings()

fn rings() -> List<Point> {
  var moves: List<Point> = [disc.polar(0, 0.0)]
  for distance in 100..=1200 by 100 {
    for azimuth in 0..360 by 30 { moves.push(disc.polar(distance, F64(azimuth))) }
  }

  moves
}

// In the middle of these points, and then further and further from there.
fn places_within(points: [Point], name: Area) -> List<Area> {
  x = points.sum(point => point.x) / points.size
  y = points.sum(point => point.y) / points.size
  ring_moves.map(move => Area { ..name, x: x + move.x, y: y + move.y })
}

// A figure's name is tried beside about this many of its points, however long its lines are.
const points_tried = 24

// For a figure that has another in its middle, as the Winter Hexagon has Orion.
fn places_along(points: [Point], name: Area) -> List<Area> {
  var places = List<Area>()
  for i in 0..points.size by points.size.ceil_div(points_tried) {
    spot = Round { center: points[i], radius: F64(layout.cell_size) }
    places.append(places_beside(spot.area(), name, usual_sides))
  }

  places
}

fn cardinal_points() -> List<Label> {
  Cardinal.all.map(cardinal => {
    at = disc.polar(cardinal_distance, cardinal.azimuth)
    Label { text: cardinal.letter, style: :cardinal, x: at.x, y: at.y }
  })
}
