// What the star list and the figures file have in common: an entry on each line, and # comments.
import unicode

// Lines are counted from 1.
pub data Mistake { line: Int, message: Text }

// Calls `handle` with the number and the text of each line that has more than a comment.
pub fn each_entry(text: Str, handle: fn(Int, Str) fails Mistake) {
  for index, line in text.lines() {
    entry = unicode.trim(line.cut('#').0)
    if not entry.is_empty() { handle(index + 1, entry) }
  }
}

// Leaves one space between words, so that names match however they're laid out in columns.
pub fn tidy_name(name: Str) -> Text { unicode.words(name).join(" ") }

test "comments, blank lines and a byte-order mark are skipped, and lines keep their numbers" {
  var found = List<Text>()
  each_entry(
    "\u{feff}# stars\r\n  a b # c\r\n\n \t\nd",
    (line, entry) => found.push("{line} {entry}"),
  )
  expect found == ["2 a b", "5 d"]
}

expect tidy_name(" Alpha \t UMa ") == "Alpha UMa"
