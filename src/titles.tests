fn tidied(typed: Str) -> Text? { Title.read(typed)?.text() }

expect tidied("  Café   night #2: Q&A, ages <12 ") == "Café night #2: Q&A, ages <12"

test "everything but ordinary spaces is kept as it was typed" {
  typed = each(
    "x",
    "Cafe\u{301} \"night\" \\ 'one'",
    "9\u{202f}pm, Year\u{a0}\u{a0}5",
    "星空\u{3000}観察会",
    "ליל כוכבים!\u{200f}",
    "👩\u{200d}🚀",
  )
  expect tidied(typed) == typed
}

test "a title with nothing to see is refused" {
  expect tidied(each("", " ", "   ", "\u{a0}", " \u{3000} ", "\u{200b}", "\u{feff} ")) is none
}

test "a control character or a line break is refused, even at an end" {
  code = each(each(0..0x20), each(0x7f..0xa0), 0x2028, 0x2029, 0xfffe, 0xffff)
  letter = Char.of(u32(code)) else panic("it's a character")
  expect tidied(each("{letter}Year 5", "Year{letter}5", "Year 5{letter}")) is none
}

test "an argument that isn't UTF-8 is refused" {
  expect tidied(system.decode_file_name(['C', 'a', 'f', 0xe9])) is none
}

test "the words are kept in order, with one space between them" (picks: List<Pick>) {
  var typed = "", expected = ""
  for pick in picks {
    if pick is not :space {
      if typed.ends_with(" ") and not expected.is_empty() { expected.add(" ") }
      expected.add(pick.letter)
    }

    typed.add(pick.letter)
  }

  expect if expected.is_empty() { tidied(typed) is none } else { tidied(typed) == expected }
}

table Pick | letter: Str {
  space    | " "
  plain    | "a"
  accented | "é"
  markup   | "<"
  hash     | "#"
}
