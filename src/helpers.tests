// Helpers that several modules' tests share.
import time
import ./entries { Mistake }

pub fn utc(text: Str) -> Moment { time.parse(text) else panic("a test's time is valid") }

// Returns the line and the message of the mistake that `parse` finds.
pub fn mistake_from(parse: fn() fails Mistake) -> Text {
  parse() catch mistake { return "{mistake.line}: {mistake.message}" }
  "no mistake"
}
