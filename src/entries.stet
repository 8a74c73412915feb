// What the star list and the figures file have in common: an entry on each line, and # comments.
import unicode

// Lines are counted from 1.
pub data Mistake { line: Int, message: Text }

const byte_order_mark = "\u{feff}"

// Calls `handle` with the number and the text of each line that has more than a comment.
pub fn each_entry(contents: [u8], handle: fn(Int, Str) fails Mistake) {
  var line = 0
  for bytes in contents.split('\n') {
    line += 1
    decoded = bytes.utf8() else fail Mistake { line, message: "the line isn't UTF-8" }

    // Files that were joined have a mark where each one began.
    text = decoded.replace(byte_order_mark, "")

    // An editor shows what follows as another line, but a comment here would swallow it.
    if unicode.trim(text).chars.filter_map(line_break_name).first() is some(name) {
      fail Mistake { line, message: "the line ends in {name}, and not in LF or CR LF" }
    }

    entry = unicode.trim(text.cut('#').0)
    if not entry.is_empty() { handle(line, entry) }
  }
}

// The characters besides LF that start a new line, by Unicode's rules.
table line_break_name(character: Char) -> Str? {
  '\r'       => "CR"
  '\u{b}'    => "a vertical tab"
  '\u{c}'    => "a form feed"
  '\u{85}'   => "NEL (U+0085)"
  '\u{2028}' => "a line separator (U+2028)"
  '\u{2029}' => "a paragraph separator (U+2029)"
  else       => none
}

// Leaves one space between words, so that names match however they're laid out in columns.
pub fn tidy_name(name: Str) -> Text { unicode.words(name).join(" ") }
