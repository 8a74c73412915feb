// Right ascension and declination, and the text that a star list gives them in.
//
// Each has one spelling, with every digit written out, so that what's read prints back the same.
// The exception is -00d00m00s, which prints with a plus.

pub const tenths_per_day = 864_000
pub const arcseconds_to_pole = 324_000

// In tenths of a second of time.
pub type RightAscension = Int where 0 <= it < tenths_per_day

// In seconds of arc, north of the equator.
pub type Declination = Int where -arcseconds_to_pole <= it <= arcseconds_to_pole

fn digit_at(text: [u8], at: Size) -> Int? {
  byte = try text.get(at)
  if byte is '0'..='9' { Int(byte - '0') } else { none }
}

fn two_digits_at(text: [u8], at: Size) -> Int? {
  (try digit_at(text, at)) * 10 + (try digit_at(text, at + 1))
}

// The number that's written in text[from..to].
spec fn field(text: [u8], from: Int, to: Int) -> Int {
  require 0 <= from <= to <= text.size

  value_of_digits(text[from..to], 10)
}

// Reads text such as 05h34m31.9s.
pub fn parse_right_ascension(text: [u8]) -> RightAscension? {
  // The number is in tenths of a second, which the round trips below don't say.
  claim if result is some(total) {
    text.size == 11
      and total
        == 36_000 * field(text, 0, 2)
          + 600 * field(text, 3, 5)
          + 10 * field(text, 6, 8)
          + field(text, 9, 10)
  }

  if text.size != 11 { return none }
  if text[2] != 'h' or text[5] != 'm' or text[8] != '.' or text[10] != 's' { return none }
  hours = try two_digits_at(text, 0)
  minutes = try two_digits_at(text, 3)
  seconds = try two_digits_at(text, 6)
  tenths = try digit_at(text, 9)
  if hours >= 24 or minutes >= 60 or seconds >= 60 { return none }
  ((hours * 60 + minutes) * 60 + seconds) * 10 + tenths
}

pub fn right_ascension_text(tenths: RightAscension) -> Text {
  hours = two_digits(tenths / 36_000)
  minutes = two_digits(tenths / 600 % 60)
  seconds = two_digits(tenths / 10 % 60)
  "{hours}h{minutes}m{seconds}.{digit(tenths % 10)}s"
}

fn digit(value: Int) -> Text {
  require 0 <= value <= 9

  var text = ""
  text.push('0' + u8(value))
  text
}

fn two_digits(value: Int) -> Text {
  require 0 <= value <= 99

  digit(value / 10) + digit(value % 10)
}

// Any right ascension that's accepted prints as the text that it was read from.
pub proof fn right_ascension_prints_back(text: [u8]) {
  claim if parse_right_ascension(text) is some(tenths) {
    right_ascension_text(tenths).bytes == text
  }
}

// Every right ascension has a text that's accepted, and that reads as the same number.
pub proof fn right_ascension_reads_back(tenths: RightAscension) {
  claim parse_right_ascension(right_ascension_text(tenths)) == some(tenths)
}

// Reads text such as +22d00m52s. The sign is required, and covers the minutes and seconds too.
pub fn parse_declination(text: [u8]) -> Declination? {
  claim if result is some(total) {
    text.size == 10
      and total
        == (if text[0] == '-' { -1 } else { 1 })
          * (3600 * field(text, 1, 3) + 60 * field(text, 4, 6) + field(text, 7, 9))
  }

  if text.size != 10 or text[0] is not '+' | '-' { return none }
  if text[3] != 'd' or text[6] != 'm' or text[9] != 's' { return none }
  degrees = try two_digits_at(text, 1)
  minutes = try two_digits_at(text, 4)
  seconds = try two_digits_at(text, 7)
  if minutes >= 60 or seconds >= 60 { return none }
  arcseconds = (degrees * 60 + minutes) * 60 + seconds
  Declination.of(if text[0] == '-' { -arcseconds } else { arcseconds })
}

pub fn declination_text(declination: Declination) -> Text {
  sign = if declination < 0 { "-" } else { "+" }
  arcseconds = declination.abs()
  degrees = two_digits(arcseconds / 3600)
  "{sign}{degrees}d{two_digits(arcseconds / 60 % 60)}m{two_digits(arcseconds % 60)}s"
}

// Every declination has a text that's accepted, and that reads as the same number.
pub proof fn declination_reads_back(declination: Declination) {
  claim parse_declination(declination_text(declination)) == some(declination)
}

// Whether the word starts as 05h34m or +22d00m does, even if the rest is missing or wrong.
pub fn starts_like_coordinate(word: Str) -> Bool {
  unsigned = word.trim_prefix("+").trim_prefix("-")
  (whole, some(_)) = unsigned.cut('m') else return false
  ["h", "d"].any(unit => {
    (count, some(minutes)) = whole.cut_text(unit) else return false
    count.parse_digits(10) is not none and minutes.parse_digits(10) is not none
  })
}
