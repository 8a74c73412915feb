// Rotates equatorial directions into the horizon frame of a site at a moment.
//
// The formulas are those of Meeus, Astronomical Algorithms, chapters 12 and 21.
import vectors { Vec3 }
import extra/space { Quat }
import ./coordinates { Declination, RightAscension, tenths_per_day }

// In degrees north of the equator.
pub type Latitude = F64 where -90.0 <= it <= 90.0, "must be from -90 to 90"

// In degrees east of Greenwich.
pub type Longitude = F64 where -180.0 <= it <= 180.0, "must be from -180 to 180"

pub data Observer { latitude: Latitude, longitude: Longitude, time: Moment }

// A vector in the horizon frame: x is east, y is north and z is up.
pub type Direction = Vec3<F64>

pub type Sky { from_j2000: Quat<F64> }

pub fn Sky.new(observer: Observer) -> Sky {
  Sky { from_j2000: horizon_rotation(observer).times(precession(observer.time)) }
}

// Returns the unit vector toward the star with these J2000 coordinates.
pub fn Sky.direction(self, right_ascension: RightAscension, declination: Declination) -> Direction {
  rotated = @from_j2000.rotate(
    unit_vector(F64(right_ascension) * 360.0 / F64(tenths_per_day), F64(declination) / 3600.0)
  )

  if rotated.z.abs() < rounding_error { Vec3.of(rotated.xy(), 0.0) } else { rotated }
}

// Turns a vector from the frame of the J2000 ecliptic into the horizon frame.
pub fn Sky.from_ecliptic(self, vector: Vec3<F64>) -> Vec3<F64> {
  @from_j2000.times(Quat.from_euler(:zxz, 0.0, obliquity.to_radians(), 0.0)).rotate(vector)
}

// The angle between the ecliptic and the equator at J2000, in degrees.
const obliquity = 23.43928

// The rotations can leave a star that's exactly on the horizon up to this far from it.
const rounding_error = 1e-14

// The horizon itself counts as up.
pub fn is_up(direction: Direction) -> Bool { direction.z >= 0.0 }

// In degrees above the horizon.
pub fn altitude(direction: Direction) -> F64 {
  direction.z.atan2(direction.xy().length()).to_degrees()
}

// In degrees from north through east.
pub fn azimuth(direction: Direction) -> F64 {
  direction.x.atan2(direction.y).to_degrees().floor_mod(360.0)
}

// Takes degrees around and north of the equator, or of the ecliptic. The x axis is toward the
// equinox, and z toward the north pole.
pub fn unit_vector(around: F64, north: F64) -> Vec3<F64> {
  tilt = space.direction_from_degrees(north)
  Vec3.of(space.direction_from_degrees(around) * tilt.x, tilt.y)
}

// The Unix time of 2000-01-01T12:00:00Z.
const j2000_seconds = 946_728_000
const days_per_century = 36_525.0

fn days_since_j2000(time: Moment) -> F64 {
  F64(time.micros() - j2000_seconds * 1_000_000) / 86_400e6
}

pub fn centuries_since_j2000(time: Moment) -> F64 { days_since_j2000(time) / days_per_century }

// The right ascension that's on Greenwich's meridian, in degrees.
fn greenwich_sidereal_time(time: Moment) -> F64 {
  days = days_since_j2000(time)
  t = days / days_per_century
  degrees = 280.46061837 + 360.98564736629 * days + t * t * (0.000387933 - t / 38_710_000.0)
  degrees.floor_mod(360.0)
}

// Turns J2000 directions into those of the equator and equinox at `time` (IAU 1976).
fn precession(time: Moment) -> Quat<F64> {
  t = centuries_since_j2000(time)
  zeta = from_arcseconds(t * (2306.2181 + t * (0.30188 + t * 0.017998)))
  theta = from_arcseconds(t * (2004.3109 - t * (0.42665 + t * 0.041833)))
  z = from_arcseconds(t * (2306.2181 + t * (1.09468 + t * 0.018203)))
  Quat.from_euler(:zyz, z, -theta, zeta)
}

fn from_arcseconds(arcseconds: F64) -> F64 { (arcseconds / 3600.0).to_radians() }

// Turns equatorial directions of the observer's date into the horizon frame.
fn horizon_rotation(observer: Observer) -> Quat<F64> {
  // The site's axes are the equator's, spun until x points east and then tipped until z points up.
  spin = greenwich_sidereal_time(observer.time) + observer.longitude + 90.0
  tip = 90.0 - observer.latitude
  Quat.from_euler(:zxz, spin.to_radians(), tip.to_radians(), 0.0).inverse()
}
