// Helpers that several modules' tests share.
import time
import ./entries { Mistake }
import ./sky { Latitude, Longitude, Observer }
import ./titles { Title }

pub fn utc(text: Str) -> Moment { time.parse(text) else panic("a test's time is valid") }

pub fn title(text: Str) -> Title { Title.read(text) else panic("a test's title is valid") }

// Returns the line and the message of the mistake that `parse` finds.
pub fn mistake_from(parse: fn() fails Mistake) -> Text {
  parse() catch mistake { return "{mistake.line}: {mistake.message}" }
  "no mistake"
}

pub fn london(time: Str) -> Observer {
  Observer { latitude: 51.48, longitude: -0.1, time: utc(time) }
}

pub fn january_evening(latitude: Latitude, longitude: Longitude) -> Observer {
  Observer { latitude, longitude, time: utc("2027-01-07T21:00:00Z") }
}

// From here at J2000, altitude is declination. Sidereal time is then 18h41m50.5s, so that right
// ascension is due south.
pub fn north_pole() -> Observer {
  Observer { latitude: 90.0, longitude: 0.0, time: utc("2000-01-01T12:00:00Z") }
}

// The Moon is 41% lit, and Mars is near Jupiter.
pub fn march_evening() -> Observer { london("2027-03-14T21:00:00Z") }

// The Moon would be up from the Earth's center, but isn't yet from the site.
pub fn before_moonrise() -> Observer { london("2027-01-26T22:27:00Z") }

// Jupiter and Saturn are a tenth of a degree apart, from Sydney.
pub fn conjunction() -> Observer {
  Observer { latitude: -33.87, longitude: 151.21, time: utc("2020-12-21T21:00:00+11:00") }
}

// The Sun is totally eclipsed, from Luxor.
pub fn eclipse() -> Observer {
  Observer { latitude: 25.69, longitude: 32.64, time: utc("2027-08-02T10:05:00Z") }
}

// In Unix time, from the start of 1900 to the end of 2050.
pub type PlanetSecond = Int where -2_208_988_800 <= it < 2_556_144_000

pub fn observer_at(latitude: Latitude, longitude: Longitude, second: Int) -> Observer {
  Observer { latitude, longitude, time: Moment.from_seconds(second) }
}
