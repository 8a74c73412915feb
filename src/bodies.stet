// The Sun, the Moon and the planets, and where they're seen from a site.
//
// Light's travel time, and the minute or so between UTC and the orbits' own time, are left out.
// Each moves a body by about 0.01° at most.
import vectors
import extra/space
import ./magnitudes { Magnitude }
import ./orbits { Orbit, Position }
import ./sky { Direction, Observer, Sky }

pub table Body | english_name: Str | orbit: Orbit? {
  sun          | "Sun"             | none
  moon         | "Moon"            | none
  mercury      | "Mercury"         | Orbit.mercury
  venus        | "Venus"           | Orbit.venus
  mars         | "Mars"            | Orbit.mars
  jupiter      | "Jupiter"         | Orbit.jupiter
  saturn       | "Saturn"          | Orbit.saturn
  uranus       | "Uranus"          | Orbit.uranus
  neptune      | "Neptune"         | Orbit.neptune
}

const earth_radius = 6371.0 / orbits.kilometers_per_au

// Returns the unit vector toward the body from the site. That puts the Moon up to a degree lower
// than it is from the Earth's center.
pub fn Body.direction(self, observer: Observer) -> Direction {
  from_center = Sky.new(observer).from_ecliptic(@position(observer.time))
  from_site = from_center - vectors.vec3(0.0, 0.0, earth_radius)
  from_site.normalize() else panic("no body is at the site")
}

// From the Earth's center.
pub fn Body.position(self, time: Moment) -> Position {
  centuries = sky.centuries_since_j2000(time)
  if self is :moon { return orbits.moon_position(centuries) }
  sun = -Orbit.earth.position(centuries)
  if @orbit is some(orbit) { sun + orbit.position(centuries) } else { sun }
}

// A planet's magnitude, to the nearest tenth. The chart has no use for the Sun's or the Moon's.
pub fn Body.magnitude(self, time: Moment) -> Magnitude? {
  claim (result is none) == (self is :sun | :moon)

  from_sun = (try @orbit).position(sky.centuries_since_j2000(time))
  from_earth = @position(time)

  // These are the fits of Mallama and Hilton (2018), for a planet that's 1 au from both. `a` is the
  // phase angle, in degrees. Terms that never reach about a tenth of a magnitude are left out.
  a = space.angle_between(from_sun, from_earth).to_degrees()
  at_one_au = match self {
    :sun | :moon => return none
    :mercury =>
      polynomial([-0.613, 6.328e-2, -1.6336e-3, 3.3644e-5, -3.4265e-7, 1.6893e-9, -3.0334e-12], a)
    :venus if a < 163.7 => polynomial([-4.384, -1.044e-3, 3.687e-4, -2.814e-6, 8.938e-9], a)
    :venus => polynomial([236.05828, -2.81914, 8.39034e-3], a)
    :mars => polynomial([-1.601, 2.267e-2, -1.302e-4], a)
    :jupiter => polynomial([-9.395, -3.7e-4, 6.16e-4], a)
    :saturn => -8.914 + 0.026 * a - ring_opening(from_earth) * (1.825 + 0.378 * (-2.25 * a).exp())
    :uranus => -7.11
    :neptune => -7.0
  }

  magnitude = at_one_au + 5.0 * (from_sun.length() * from_earth.length()).log10()
  Magnitude.from_float(magnitude, :half_even) else panic("a planet's magnitude is finite")
}

// The first coefficient is the constant.
fn polynomial(coefficients: [F64], x: F64) -> F64 {
  var sum = 0.0
  for coefficient in reverse coefficients { sum = sum * x + coefficient }
  sum
}

// The sine of the angle between the plane of Saturn's rings and the line of sight.
fn ring_opening(saturn: Position) -> F64 {
  pole = sky.unit_vector(79.53, 61.95)
  space.angle_between(saturn, pole).cos().abs()
}
