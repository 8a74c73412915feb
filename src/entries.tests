import ./helpers

test "comments, blank lines and a byte-order mark are skipped, and lines keep their numbers" {
  var found = List<Text>()
  each_entry(
    "\u{feff}# stars\r\n  a b # c\r\n\n \t\nd",
    (line, entry) => found.push("{line} {entry}"),
  )
  expect found == ["2 a b", "5 d"]
}

test "a line in another encoding is a mistake" {
  latin_1: [u8] = ['a', '\n', 'B', 'o', 0xf6, 't', 'e', 's']
  expect each_entry(latin_1, (_, _) => {}) fails Mistake { line: 2, .. }
}

test "lines that end in CR alone are a mistake, and aren't lost in a comment" {
  expect each_entry("# stars\ra\rb\r", (_, _) => {}) fails Mistake { line: 1, .. }
  expect each_entry("a\nb # bright\rc\n", (_, _) => {}) fails Mistake { line: 2, .. }
  expect each_entry("a\r\r\nb\r", (_, _) => {}) succeeds
}

test "a line separator is a mistake, and the star after it isn't lost in a comment" {
  expect each_entry("a\nb # bright\u{2028}c\n", (_, _) => {}) fails Mistake { line: 2, .. }
}

// The classes BK, CR, LF and NL of Unicode's line breaking algorithm, UAX #14.
const mandatory_breaks = [0xa, 0xb, 0xc, 0xd, 0x85, 0x2028, 0x2029]

// Unicode's last space or separator is U+3000.
test "a comment swallows only what's on its own line, whatever character is in it" {
  for code in 0..=0x3000 {
    character = Char.of(u32(code)) else panic("the surrogates come later")
    text = "# note{character}star"
    var found = List<Text>()
    outcome = helpers.mistake_from(() => each_entry(text, (_, entry) => found.push(entry)))
    if mandatory_breaks.has(code) {
      expect outcome.starts_with("1: ") or found == ["star"]
    } else {
      expect outcome == "no mistake" and found.is_empty()
    }
  }
}

table Line | text: Str {
  entry    | "a b\n"
  comment  | "# c\n"
  both     | "d # e\r\n"
  blank    | "\n"
}

type SavedFile { has_byte_order_mark: Bool, lines: List<Line> }

fn SavedFile.text(self) -> Text {
  mark = if @has_byte_order_mark { "\u{feff}" } else { "" }
  "{mark}{@lines.map(line => line.text).join("")}"
}

fn entries_in(text: Str) -> List<Text> {
  var found = List<Text>()
  each_entry(text, (_, entry) => found.push(entry))
  found
}

test "files that are joined have the entries that each has alone" (files: List<SavedFile>) {
  texts = files.map(file => file.text())
  expect entries_in(texts.join("")) == texts.flat_map(text => entries_in(text))
}

expect tidy_name(" Alpha \t UMa ") == "Alpha UMa"
