// Reads constellation stick figures. Each line has a figure's name, and the stars that one stroke
// of the pen joins. A figure has as many lines as it has strokes:
//
//     Crux: Acrux, Gacrux
//     Crux: Mimosa, Imai
import unicode
import ./catalog { Catalog, Star }
import ./coordinates { arcseconds_to_pole, tenths_per_day }
import ./entries { Mistake }

pub data Segment { start: Star, end: Star } where not are_opposite(start, end)
pub data Figure { name: Text, segments: List<Segment> = [] }

// Returns the figures in the order that they're first named.
pub fn parse(contents: [u8], stars: Catalog) -> List<Figure> {
  // No mistake in a stroke is passed over.
  claim if succeeds { parse_stroke never failed }

  var by_name = Map<Text, Figure>()
  entries.each_entry(contents, (line, entry) => {
    (heading, rest) = entry.cut(':')
    name = entries.tidy_name(heading)
    stroke = rest else fail Mistake { line, message: expected_shape }
    if name.is_empty() { fail Mistake { line, message: expected_shape } }
    edit figure = by_name.get_or_insert(unicode.name_key(name), Figure { name })
    figure.segments.append(parse_stroke(line, stroke, stars))
  })

  by_name.values()
}

const expected_shape = "expected a name and two or more stars, like \"Crux: Acrux, Gacrux\""

fn parse_stroke(line: Int, stroke: Str, stars: Catalog) -> List<Segment> {
  names = stroke.split(',').map(entries.tidy_name)
  if names.size < 2 or names.any(name => name.is_empty()) {
    fail Mistake { line, message: expected_shape }
  }

  var segments = List<Segment>()
  for i in 1..names.size {
    start = stars.find(names[i - 1]) else fail unknown_star(line, names[i - 1], stars)
    end = stars.find(names[i]) else fail unknown_star(line, names[i], stars)
    if are_opposite(start, end) {
      message = "no one line joins \"{start.name}\" and \"{end.name}\", which are exactly opposite"
      fail Mistake { line, message }
    }

    segments.push(Segment { start, end })
  }

  segments
}

fn unknown_star(line: Int, name: Str, stars: Catalog) -> Mistake {
  var message = "the star list has no star named \"{name}\""
  if stars.find_in_any_capitals(name) is some(star) { message.add(", but it has \"{star.name}\"") }
  Mistake { line, message }
}

fn are_opposite(a: Star, b: Star) -> Bool {
  is_at_pole = a.declination.abs() == arcseconds_to_pole
  is_half_a_turn = (a.right_ascension - b.right_ascension).abs() == tenths_per_day / 2
  a.declination == -b.declination and (is_at_pole or is_half_a_turn)
}
