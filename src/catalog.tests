import ./helpers

const sample = """
  # name            RA           Dec         magnitude
  Sirius            06h45m08.9s  -16d42m58s  -1.5
  Rigil \tKentaurus 14h39m36.5s  -60d50m02s  -0.3  # a double star
  Polaris           02h31m49.1s  +89d15m51s  2
  """

test "a star list is read in order" {
  expect parse(sample).stars == [
    Star { name: "Sirius", right_ascension: 243_089, declination: -60_178, magnitude: -1.5 },
    Star {
      name: "Rigil Kentaurus",
      right_ascension: 527_765,
      declination: -219_002,
      magnitude: -0.3,
    },
    Star { name: "Polaris", right_ascension: 91_091, declination: 321_351, magnitude: 2.0 },
  ]
}

test "a star is found by its name, with the list's own capitals" {
  list = parse(sample)
  expect list.find("Rigil Kentaurus")?.declination == -219_002
  expect list.find("rigil KENTAURUS") is none
  expect list.find("Rigil") is none
}

// Unicode's last letter with a capital is U+1E943.
test "in any script, a key tells a letter from its capital, and from other letters" {
  for code in 0x21..=0x1e943 {
    letter = Char.of(u32(code)) else continue
    small = unicode.lower_char(letter)
    if small == letter and not unicode.is_lower(letter) { continue }
    key = key_with_capitals("{letter}")
    expect small == letter or key != key_with_capitals("{small}")
    expect unicode.name_key(key) == unicode.name_key("{letter}")
  }
}

test "a star is found in lists that were joined, each with its byte-order mark" {
  list = parse("\u{feff}{sample}\n\u{feff}Vega 18h36m56.3s +38d47m01s 0.0\n")
  expect list.find("Vega") is not none
}

expect parse("").stars.is_empty()

fn mistake_in(line: Str) -> Text {
  helpers.mistake_from(() => { _ = parse("{sample}\n{line}") })
}

test "a mistake is reported with its line" {
  expect mistake_in("06h45m08.9s -16d42m58s -1.5")
    == "5: expected a name, a right ascension, a declination and a magnitude"
  expect mistake_in("A 24h00m00.0s -16d42m58s 1")
    == `5: expected a right ascension like 05h34m31.9s, but found "24h00m00.0s"`
  expect mistake_in("A 06h45m08.9s 16d42m58s 1")
    == `5: expected a declination like +22d00m52s, but found "16d42m58s"`
  expect mistake_in("A 06h45m08.9s -16d42m58s -1.46")
    == `5: expected a magnitude in tenths like -1.5, but found "-1.46"`
  expect mistake_in("Sirius 06h45m08.9s -16d42m58s 1") == `5: there's already a star named "Sirius"`
}

test "two stars on one line are a mistake" {
  expect mistake_in("A 06h45m08.9s -16d42m58s 1.5B 07h45m08.9s -16d42m58s 1.5")
    == "5: expected one star, with only three fields after its name"
}

test "a star whose line was cut short isn't lost in the name of the next" {
  expect mistake_in("Vega 18h36m5Deneb 20h41m25.9s +45d16m49s 1.3")
    == "5: expected one star, with only three fields after its name"
}

fn line_for(star: Star) -> Text {
  right_ascension = coordinates.right_ascension_text(star.right_ascension)
  "{star.name} {right_ascension} {coordinates.declination_text(star.declination)} {star.magnitude}"
}

test "every star is kept, however alike they are" (
  rows: List<(RightAscension, Declination, Magnitude)>,
) {
  var stars = List<Star>()
  for (right_ascension, declination, magnitude) in rows + rows {
    stars.push(Star { name: "HIP {stars.size}", right_ascension, declination, magnitude })
  }

  expect parse(stars.map(line_for).join("\n")).stars == stars
}

type Name = vega | deneb | alpha_cen

table Flaw      | fields: Str {
  missing_field | "06h45m08.9s 1.5"
  bad_hours     | "24h00m00.0s -16d42m58s 1.5"
  past_the_pole | "06h45m08.9s -90d00m01s 1.5"
  hundredths    | "06h45m08.9s -16d42m58s 1.46"
  extra_field   | "06h45m08.9s -16d42m58s 1.5 2.5"
}

type Line = star(Name, RightAscension, Declination, Magnitude) | blank | comment | flawed(Flaw)

test "a list gives all its stars, or else the line of its first mistake" (
  lines: List<Line>,
  has_cr_lf: Bool,
) {
  var texts = List<Text>(), expected = List<Star>(), first_mistake: Int? = none
  for index, line in lines {
    match line {
      :star(name, right_ascension, declination, magnitude) => {
        star = Star { name: name.name.replace("_", " "), right_ascension, declination, magnitude }
        if expected.any(earlier => earlier.name == star.name) {
          first_mistake = first_mistake else index + 1
        }

        expected.push(star)
        texts.push(line_for(star))
      }
      :blank => texts.push("")
      :comment => texts.push("# Mira 02h19m20.8s -02d58m39s 3.0")
      :flawed(flaw) => {
        first_mistake = first_mistake else index + 1
        texts.push("Sirius {flaw.fields}")
      }
    }
  }

  text = texts.join(if has_cr_lf { "\r\n" } else { "\n" })
  if first_mistake is some(number) {
    expect helpers.mistake_from(() => { _ = parse(text) }).starts_with("{number}: ")
  } else {
    list = parse(text)
    expect list.stars == expected
    for star in expected { expect list.find(star.name) == star }
  }
}

// Fewer than six bytes of a right ascension could be part of a name, as "52h2" is.
test "a line with two stars is a mistake, however the first is mistyped or cut short" (
  right_ascension: RightAscension,
  declination: Declination,
  flaws: List<Flaw>,
) {
  second = line_for(Star { name: "Deneb", right_ascension, declination, magnitude: 1.3 })
  whole = second.trim_prefix("Deneb ")
  var firsts = flaws.map(flaw => "{flaw.fields}")
  for at in 6..=whole.size { firsts.push(whole[..at]) }
  for at in 0..whole.size { firsts.push("{whole[..at]}{whole[at + 1..]}") }
  for first in firsts {
    for gap in ["", " "] {
      expect mistake_in("Vega {first}{gap}{second}").starts_with("5: ")
    }
  }
}

test "a catalog's designation isn't taken for a coordinate" {
  name = each("52h2 Sgr", "23h UMa", "h3945", "BD +28d4211", "1H 0707-495", "2MASS J0523-1403")
  expect parse("{name} 06h45m08.9s -16d42m58s 1.5").stars.map(star => star.name) == [name]
}

// Nothing can tell 1.6 that was cut to 1 from a magnitude that was written as 1.
test "a line that's cut short anywhere is a mistake, unless it ends in a whole magnitude" (
  right_ascension: RightAscension,
  declination: Declination,
  magnitude: Magnitude,
) {
  whole = line_for(Star { name: "Alpha Gem A", right_ascension, declination, magnitude })
  magnitude_starts = whole.size - magnitude.text().size
  for size in 1..whole.size {
    is_whole_number = size > magnitude_starts and whole[magnitude_starts..size].to_int() is not none
    expected = if is_whole_number { "no mistake" } else { "5: " }
    for ending in ["", "\r\n", " # a comment", "\nVega 18h36m56.3s +38d47m01s 0.0"] {
      expect mistake_in("{whole[..size]}{ending}").starts_with(expected)
    }
  }
}

fn mistake_with_planets(list: Str) -> Text {
  helpers.mistake_from(() => { _ = parse(list, has_planets: true) })
}

test "a star with a body's name is a mistake, but only with the planets" {
  name = each("Sun", "Moon", "Mercury", "Venus", "Mars", "Jupiter", "Saturn", "Uranus", "Neptune")
  line = " {name}\t09h40m00.0s +17d50m00s -0.8"
  expect mistake_in(line) == "no mistake"

  // It's the first mistake that's reported, though there's another on the next line.
  expect mistake_with_planets("{sample}\n{line}\nVega")
    == "5: \"{name}\" can't be in the star list with --planets"
}

test "a name that's only like a body's isn't a mistake" {
  name = each("mars", "MARS", "Mars 2027", "Marsic", "Earth", "Pluto")
  expect mistake_with_planets("{name} 09h40m00.0s +17d50m00s -0.8") == "no mistake"
}
