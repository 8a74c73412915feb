import ./helpers

const star_list = """
  A           01h00m00.0s  +10d00m00s  1
  B           02h00m00.0s  +20d00m00s  1
  Big C       03h00m00.0s  +30d00m00s  1
  Anti A      13h00m00.0s  -10d00m00s  1
  Near Anti A 13h00m00.1s  -10d00m00s  1
  North       00h00m00.0s  +90d00m00s  1
  South       05h00m00.0s  -90d00m00s  1
  """

fn outline(text: Str) -> List<Text> {
  parse(text, catalog.parse(star_list)).map(figure => {
    pairs = figure.segments.map(segment => "{segment.start.name}-{segment.end.name}")
    "{figure.name}: {pairs.join("; ")}"
  })
}

test "a stroke joins each star to the next, and strokes with one name make one figure" {
  expect outline("Big  Kite: A, B,Big   C  # top\nPost: B, North\n\nbig kite: B, South")
    == ["Big Kite: A-B; B-Big C; B-South", "Post: B-North"]
}

expect outline("# no figures\n").is_empty()

fn mistake_in(line: Str) -> Text {
  helpers.mistake_from(() => { _ = outline("Kite: A, B\n{line}") })
}

test "a line of the wrong shape is a mistake" {
  line = each("A, B", ": A, B", "Kite:", "Kite: A", "Kite: A B", "Kite: A,, B", "Kite: A, B,")
  expect mistake_in(line) == `2: expected a name and two or more stars, like "Crux: Acrux, Gacrux"`
}

test "a star that isn't in the list is a mistake" {
  line = each("Kite: Z, A", "Kite: A, Z, B", "Kite: A, B, Z")
  expect mistake_in(line) == `2: the star list has no star named "Z"`
}

test "exactly opposite stars can't be joined" {
  expect mistake_in("Axis: Anti A, A")
    == `2: no one line joins "Anti A" and "A", which are exactly opposite`
  expect mistake_in("Axis: North, South")
    == `2: no one line joins "North" and "South", which are exactly opposite`
  expect outline("Axis: A, Near Anti A") == ["Axis: A-Near Anti A"]
}

type Shape = kite | post | hook

table Member | star: Str {
  a          | "A"
  b          | "B"
  north      | "North"
  south      | "South"
  unlisted   | "Z"
}

type Stroke { shape: Shape, members: List<Member> } where members.size <= 5

fn is_mistake(stroke: Stroke) -> Bool {
  names = stroke.members.map(member => member.name).join(" ")
  stroke.members.size < 2
    or ["unlisted", "north south", "south north"].any(bad => names.contains(bad))
}

fn file_of(strokes: [Stroke]) -> Text {
  strokes
    .map(stroke => "{stroke.shape.name}: {stroke.members.map(each => each.star).join(", ")}")
    .join("\n")
}

test "the first stroke that's a mistake is the one reported" (strokes: List<Stroke>) {
  index = strokes.find_where(is_mistake) else return
  expect helpers.mistake_from(() => { _ = outline(file_of(strokes)) }).starts_with("{index + 1}: ")
}

test "a figure has every segment of its strokes, and no others" (generated: List<Stroke>) {
  strokes = generated.filter(stroke => not is_mistake(stroke))
  var shapes = List<Shape>()
  for stroke in strokes { shapes.push_unique(stroke.shape) }
  expected = shapes.map(shape => {
    var pairs = List<Text>()
    for stroke in strokes.filter(each => each.shape == shape) {
      for i in 1..stroke.members.size {
        pairs.push("{stroke.members[i - 1].star}-{stroke.members[i].star}")
      }
    }

    "{shape.name}: {pairs.join("; ")}"
  })

  expect outline(file_of(strokes)) == expected
}

// Ways to type a name. Those with the same `star` are one star's, and those with the same `letters`
// differ at most in capitals.
table Spelling       | text: Str      | star: Int | letters: Int {
  small              | "a Cen"        | 1         | 1
  spaced             | "a \t Cen"     | 1         | 1
  capital            | "A Cen"        | 2         | 1
  all_capitals       | "A CEN"        | 3         | 1
  composed           | "\u{e9} Cen"   | 4         | 2
  decomposed         | "e\u{301} Cen" | 4         | 2
  capital_composed   | "\u{c9} Cen"   | 5         | 2
  capital_decomposed | "E\u{301} Cen" | 5         | 2
  unaccented         | "e Cen"        | 6         | 3
  mu                 | "\u{3bc} Cen"  | 7         | 4
  micro_sign         | "\u{b5} Cen"   | 7         | 4
  capital_mu         | "\u{39c} Cen"  | 8         | 4
}

fn Spelling.tidy(self) -> Text { entries.tidy_name(@text) }

fn list_of(spellings: [Spelling]) -> Catalog {
  lines = spellings.map(spelling => "{spelling.text} 01h00m00.0s +10d00m00s 1\n")
  catalog.parse("Anchor 02h00m00.0s +20d00m00s 1\n{lines.join("")}")
}

test "two names are refused in one list only if they're the same star's" {
  first = each(Spelling.all)
  second = each(Spelling.all)
  expected = if first.star == second.star {
    "3: there's already a star named \"{second.tidy()}\""
  } else {
    "no mistake"
  }

  expect helpers.mistake_from(() => { _ = list_of([first, second]) }) == expected
}

test "a figure joins the star that it names, or else is told of the first in other capitals" (
  generated: List<Spelling>,
  named: Spelling,
  is_at_start: Bool,
) {
  var listed = List<Spelling>()
  for spelling in generated {
    if not listed.any(earlier => earlier.star == spelling.star) { listed.push(spelling) }
  }

  list = list_of(listed)
  text = if is_at_start { "Post: {named.text}, Anchor" } else { "Post: Anchor, {named.text}" }
  if listed.first_where(spelling => spelling.star == named.star) is some(same) {
    segment = parse(text, list)[0].segments[0]
    expect (if is_at_start { segment.start.name } else { segment.end.name }) == same.tidy()
  } else {
    alike = listed.first_where(spelling => spelling.letters == named.letters)
    hint = alike.map(spelling => ", but it has \"{spelling.tidy()}\"") else ""
    expect helpers.mistake_from(() => { _ = parse(text, list) })
      == "1: the star list has no star named \"{named.tidy()}\"{hint}"
  }
}
