// Reads a star list. Each line has a name, a right ascension, a declination and a magnitude:
//
//     Rigil Kentaurus  14h39m36.5s  -60d50m02s  -0.3
import unicode
import ./bodies { Body }
import ./coordinates { Declination, RightAscension }
import ./entries { Mistake }
import ./magnitudes { Magnitude }

pub data Star {
  name: Text,
  right_ascension: RightAscension,
  declination: Declination,
  magnitude: Magnitude,
}

pub type Catalog { pub readonly stars: List<Star>, index_by_name: Map<Text, Size> }

// A chart that has the planets would show one twice, if it was also typed in as a star.
pub fn parse(contents: [u8], has_planets: Bool = false) -> Catalog {
  // No star that's read is dropped, and no mistake in one is passed over.
  claim if succeeds {
    parse_star never failed
      and result.stars.size == parse_star.calls.size
      and every parse_star(_, _) returned star { result.stars.has(star) }
  }

  claim if succeeds and has_planets {
    every star in result.stars {
      every body: Body { star.name != body.english_name }
    }
  }

  var stars = List<Star>(), index_by_name = Map<Text, Size>()
  entries.each_entry(contents, (line, entry) => {
    star = parse_star(line, entry)
    if has_planets and is_a_body(star.name) {
      fail Mistake { line, message: "\"{star.name}\" can't be in the star list with --planets" }
    }

    key = key_with_capitals(star.name)
    if index_by_name.has(key) {
      fail Mistake { line, message: "there's already a star named \"{star.name}\"" }
    }

    index_by_name[key] = stars.size
    stars.push(star)
  })

  Catalog { stars, index_by_name }
}

fn is_a_body(name: Str) -> Bool { Body.all.any(body => body.english_name == name) }

// Finds a star by its name, with the list's own capitals: a Cen and A Cen are different stars.
pub fn Catalog.find(self, name: Str) -> read Star? {
  @stars[try @index_by_name.get(key_with_capitals(name))]
}

// Finds the first star with this name, in capitals or not. It searches the whole list.
pub fn Catalog.find_in_any_capitals(self, name: Str) -> read Star? {
  key = unicode.name_key(name)
  @stars.first_where(star => unicode.name_key(star.name) == key)
}

// Like `unicode.name_key`, but it keeps capitals. Small letters are still folded, since some have
// two forms: a keyboard's micro sign is the μ of μ Cep.
fn key_with_capitals(name: Str) -> Text {
  if name.is_ascii() { return name }

  var key = ""
  for letter in unicode.nfd(name).chars {
    if unicode.is_lower(letter) {
      // Cherokee folds to its capitals, so folding alone isn't enough.
      key.add(unicode.lower_simple(unicode.fold_full("{letter}")))
    } else {
      key.push_char(letter)
    }
  }

  key
}

fn parse_star(line: Int, entry: Str) -> Star {
  words = unicode.words(entry)
  if words.size < 4 {
    fail Mistake {
      line,
      message: "expected a name, a right ascension, a declination and a magnitude",
    }
  }

  // A name may have several words, so the other fields are counted from the end.
  at = words.size - 3

  // If two lines were run together, the first star would be lost in the second one's name.
  if words[..at].any(coordinates.starts_like_coordinate) {
    fail Mistake { line, message: "expected one star, with only three fields after its name" }
  }

  Star {
    name: words[..at].join(" "),
    right_ascension: coordinates.parse_right_ascension(words[at])
      else fail bad_field(line, words[at], "a right ascension like 05h34m31.9s"),
    declination: coordinates.parse_declination(words[at + 1])
      else fail bad_field(line, words[at + 1], "a declination like +22d00m52s"),
    magnitude: parse_magnitude(words[at + 2])
      else fail bad_field(line, words[at + 2], "a magnitude in tenths like -1.5"),
  }
}

// `read` takes "1." for 1.0, but in a list that's a line that was cut short.
fn parse_magnitude(word: Str) -> Magnitude? {
  if word.ends_with(".") { none } else { Magnitude.read(word) }
}

fn bad_field(line: Int, found: Str, expected: Str) -> Mistake {
  Mistake { line, message: "expected {expected}, but found \"{found}\"" }
}
