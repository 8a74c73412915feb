// Helpers that several modules' tests share.
import time

pub fn utc(text: Str) -> Moment { time.parse(text) else panic("a test's time is valid") }
