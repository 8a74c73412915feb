// The Sun, the Moon and the planets, and where they're seen from a site.
//
// Light's travel time, and the minute or so between UTC and the orbits' own time, are left out.
// Each moves a body by about 0.01° at most.
import vectors
import ./orbits { Orbit, Position }
import ./sky { Direction, Observer, Sky }

pub table Body | title: Str | orbit: Orbit? {
  sun          | "Sun"      | none
  moon         | "Moon"     | none
  mercury      | "Mercury"  | Orbit.mercury
  venus        | "Venus"    | Orbit.venus
  mars         | "Mars"     | Orbit.mars
  jupiter      | "Jupiter"  | Orbit.jupiter
  saturn       | "Saturn"   | Orbit.saturn
  uranus       | "Uranus"   | Orbit.uranus
  neptune      | "Neptune"  | Orbit.neptune
}

const earth_radius = 6371.0 / orbits.kilometers_per_au

// Returns the unit vector toward the body from the site. That puts the Moon up to a degree lower
// than it is from the Earth's center.
pub fn Body.direction(self, observer: Observer) -> Direction {
  from_center = Sky.new(observer).from_ecliptic(@position(observer.time))
  from_site = from_center - vectors.vec3(0.0, 0.0, earth_radius)
  from_site.normalize() else panic("no body is at the site")
}

// From the Earth's center.
fn Body.position(self, time: Moment) -> Position {
  centuries = sky.centuries_since_j2000(time)
  if self is :moon { return orbits.moon_position(centuries) }
  sun = -Orbit.earth.position(centuries)
  if @orbit is some(orbit) { sun + orbit.position(centuries) } else { sun }
}
