// A chart's title, such as "Year 5 star night". It's one line of text that an SVG can hold.
import system
import unicode

pub type Title { words: Text }

pub Title is Shown {
  fn text(self) -> Text { @words }
}

pub Title is FromText {
  misfit = "must be one line of UTF-8 text that isn't blank, with no tab or other control character"

  // Only the ordinary space is tidied, since any other was chosen on purpose.
  fn read(text: Str) -> Title? {
    if not is_printable_line(text) or text.chars.all(is_invisible) { return none }
    Title { words: text.split(' ').filter(word => not word.is_empty()).join(" ") }
  }
}

fn is_printable_line(text: Str) -> Bool {
  is_utf8 = system.raw_name_bytes(text) == text.bytes

  // These are the line breaks that aren't controls, and the other characters that XML forbids.
  is_utf8
    and not text.has_controls()
    and not text.chars.any(letter => letter is '\u{2028}' | '\u{2029}' | '\u{fffe}' | '\u{ffff}')
}

fn is_invisible(letter: Char) -> Bool { letter.is_space() or unicode.is_default_ignorable(letter) }
