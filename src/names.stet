// Names the bodies, stars and figures, each where a reader won't take it for another's. Each name
// is added to the page, so that later ones keep clear of it.
import ./chart { Dot, Outline }
import ./geometry { Area, Round }
import ./labels { Label }
import ./layout { Ink }
import ./magnitudes { Magnitude }
import ./marks { Mark }
import ./nearness { Letters, has_nearer_line, has_nearer_round }
import ./page { Page, dot_round, mark_round }
import ./places
import ./pointers

// The first-magnitude stars are named.
const faintest_named: Magnitude = 1.5

pub spec fn are_names_of(names: [Label], drawn: [Mark]) -> Bool {
  opaque
  names.size == drawn.size and every i, name in names {
    name.style is :body_name and name.text == drawn[i].body.english_name
  }
}

pub fn for_bodies(drawn: [Mark], edit page: Page) -> List<Label> {
  claim are_names_of(result, drawn)

  var names = List<Label>()
  for mark in drawn {
    others = drawn.filter(other => other.body != mark.body)
    name = place_body_name(mark, others, edit page, :nothing)
      else place_body_name(mark, others, edit page, :stars_and_lines)
      else panic("nine bodies and their lettering can't fill the disc")
    page.add(name)
    names.push(name)
  }

  names
}

// The brightest chooses first.
pub fn for_stars(dots: [Dot], edit page: Page) -> List<Label> {
  claim every name in result { name.style is :star_name }

  var names = List<Label>()
  named = dots.filter(dot => dot.star.magnitude <= faintest_named)
  for dot in named.sorted_by(dot => dot.star.magnitude) {
    name = Label { text: dot.star.name, style: :star_name, x: 0, y: 0 }
    placed = place_beside(name, dot_round(dot), edit page, :nothing) else continue
    page.add(placed)
    names.push(placed)
  }

  names
}

pub fn for_figures(outlines: [Outline], edit page: Page) -> List<Label> {
  claim every name in result { name.style is :figure_name }

  var names = List<Label>()
  for outline in outlines {
    placed = place_figure_name(outline, edit page) else continue
    page.add(placed)
    names.push(placed)
  }

  names
}

// Beside the body if a place there will do, and otherwise with a pointer.
fn place_body_name(mark: Mark, others: [Mark], edit page: Page, may_cover: Ink) -> Label? {
  claim if result is some(name) {
    name.style is :body_name and name.text == mark.body.english_name
  }

  name = Label { text: mark.body.english_name, style: :body_name, x: 0, y: 0 }
  if place_beside(name, mark_round(mark), edit page, may_cover) is some(placed) { return placed }
  pointers.place(name, mark, others, page, may_cover)
}

// If none of the usual places will do, the name makes do with less room, anywhere around its dot.
fn place_beside(name: Label, dot: Round, edit page: Page, may_cover: Ink) -> Label? {
  claim if result is some(placed) { placed.style == name.style and placed.text == name.text }

  usual = page.clear_among(places.beside(dot.square(), name.area(), places.usual_sides), may_cover)
  if first_place(name, usual, letters => has_nearer_round(edit page.rounds, dot, letters))
      is some(placed) {
    return placed
  }

  snug = Label { ..name, room: :snug }
  around = page.clear_among(places.beside(dot.square(), snug.area(), places.all_sides), may_cover)
  first_place(snug, around, letters => has_nearer_round(edit page.rounds, dot, letters))
}

fn place_figure_name(outline: Outline, edit page: Page) -> Label? {
  claim if result is some(placed) { placed.style is :figure_name }

  name = Label { text: outline.name, style: :figure_name, x: 0, y: 0 }
  clear = page.clear_among(places.by_figure(outline, name.area()), :nothing)
  first_place(name, clear, letters => has_nearer_line(edit page.steps, outline.paths, letters))
}

// Moves a name to the first of these clear places where it won't be taken for another's.
fn first_place(name: Label, clear: [Area], is_misread: fn(Letters) -> Bool) -> Label? {
  claim if result is some(placed) { placed.style == name.style and placed.text == name.text }

  if clear.is_empty() { return none }
  letters = name.letters()
  place = try clear.first_where(at => not is_misread(letters.moved(at.x - name.x, at.y - name.y)))
  Label { ..name, x: place.x, y: place.y }
}
