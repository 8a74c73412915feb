// How large a text is printed in Helvetica or Arial. All sizes are in hundredths of the font's
// size.
import unicode

// A letter's width in Arial is from `min` to `max`. `roomy` also allows for a wider font, and is
// about a third too much for ordinary words.
data Widths { min: Int, max: Int, roomy: Int }

// The `roomy` width of a letter that isn't listed, for each column that it takes in a terminal, and
// what a capital adds to that.
const column_width = 60
const capital_extra = 20

// The commonest letters, which were measured, and then the others that a guess is too narrow for.
const listed_letters: List<(Text, Widths)> = [
  ("'", Widths { min: 20, max: 24, roomy: 60 }),
  ("ijl’", Widths { min: 22, max: 24, roomy: 60 }),
  (" ft,.:/", Widths { min: 26, max: 28, roomy: 60 }),
  ("I", Widths { min: 26, max: 28, roomy: 80 }),
  ("r-()", Widths { min: 32, max: 34, roomy: 60 }),
  ("cksvxyz", Widths { min: 48, max: 50, roomy: 60 }),
  ("J", Widths { min: 48, max: 50, roomy: 80 }),
  ("abdeghnopqu0123456789", Widths { min: 54, max: 56, roomy: 60 }),
  ("L", Widths { min: 54, max: 56, roomy: 80 }),
  ("FTZ", Widths { min: 60, max: 62, roomy: 80 }),
  ("ABEKPSVXY", Widths { min: 66, max: 68, roomy: 80 }),
  ("wCDHNRU", Widths { min: 72, max: 74, roomy: 80 }),
  ("mM", Widths { min: 82, max: 84, roomy: 106 }),
  ("&ßøďŉŵ¿©®πσφψωώжмъыю", guessed(80)),
  ("%@WÆæŒœŴ¼½¾ΉΎΜΨЂЉЊЋЖМШЩЫЮфшщљњ—…", guessed(106)),
]

const listed: Map<Char, Widths> = Map.of_pairs(
  listed_letters.flat_map(((letters, widths)) => letters.chars.map(letter => (letter, widths)))
)

// No letter is under a third of its `roomy` width.
fn guessed(roomy: Int) -> Widths { Widths { min: roomy / 3, max: roomy, roomy } }

fn widths_of(letter: Char) -> Widths { listed.get(letter) else guessed(roomy_width("{letter}")) }

pub fn min_arial_width(text: Str) -> Int { text.char_list().sum(letter => widths_of(letter).min) }
pub fn max_arial_width(text: Str) -> Int { text.char_list().sum(letter => widths_of(letter).max) }

// The columns are counted for the whole text, since several characters may print as one emoji.
pub fn roomy_width(text: Str) -> Int {
  var width = unicode.display_width(text) * column_width
  for letter in text.chars {
    if listed.get(letter) is some(widths) {
      width += widths.roomy - column_width
    } else if unicode.is_upper(letter) {
      width += capital_extra
    }
  }

  width
}

// These are measured down from the middle of a line of text.
const accent_top = -60
const capital_top = -36
const small_letter_top = -16
pub const baseline = 36
const tail_bottom = 57

// A letter's width includes up to this much white on either side.
const side_bearing = 8

const tailed_letters = ascii_set("gjpqyQ,;()[]\{}|@_")

pub data Extent { width: Int, top: Int, bottom: Int }

// The box around the text's letters in Arial covers at least this much.
pub fn min_extent(text: Str) -> Extent {
  width = max(min_arial_width(text) - 2 * side_bearing, 0)
  Extent { width, top: small_letter_top, bottom: baseline }
}

// That box is inside this, which is a hundredth larger all around to allow for rounding.
pub fn max_extent(text: Str) -> Extent {
  is_ascii = text.bytes.is_ascii()
  has_tail = not is_ascii or text.bytes.find_in(tailed_letters) is not none
  top = if is_ascii { capital_top } else { accent_top }
  bottom = if has_tail { tail_bottom } else { baseline }
  Extent { width: max_arial_width(text) + 2, top: top - 1, bottom: bottom + 1 }
}
