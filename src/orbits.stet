// Where the planets are in their orbits around the Sun, and the Moon in its orbit around the Earth.
//
// Times are in Julian centuries since J2000, and angles are in degrees.
import vectors { Vec3 }
import extra/space { Quat }
import ./sky

// In astronomical units. The x axis is toward the equinox of J2000, and z toward the ecliptic's
// north pole.
pub type Position = Vec3<F64>

pub const kilometers_per_au = 149_597_870.7

// An element's value at J2000, and its change in a century.
type Drifting = (F64, F64)

fn value_at(element: Drifting, centuries: F64) -> F64 { element.0 + element.1 * centuries }

// These are from Standish, Keplerian Elements for Approximate Positions of the Major Planets, and
// are fitted to the years 1800 to 2050. They leave out the planets' pull on each other, which moves
// Jupiter and Saturn by up to about 0.2°. The last three are longitudes.
pub table Orbit | semi_major_axis: Drifting | eccentricity: Drifting | inclination: Drifting
    | mean_longitude: Drifting | perihelion: Drifting | node: Drifting {
  mercury | (0.38709927, 0.00000037)   | (0.20563593, 0.00001906)  | (7.00497902, -0.00594749)  | (252.25032350, 149472.67411175) | (77.45779628, 0.16047689)  | (48.33076593, -0.12534081)
  venus   | (0.72333566, 0.00000390)   | (0.00677672, -0.00004107) | (3.39467605, -0.00078890)  | (181.97909950, 58517.81538729)  | (131.60246718, 0.00268329) | (76.67984255, -0.27769418)
  earth   | (1.00000261, 0.00000562)   | (0.01671123, -0.00004392) | (-0.00001531, -0.01294668) | (100.46457166, 35999.37244981)  | (102.93768193, 0.32327364) | (0.00000000, 0.00000000)
  mars    | (1.52371034, 0.00001847)   | (0.09339410, 0.00007882)  | (1.84969142, -0.00813131)  | (-4.55343205, 19140.30268499)   | (-23.94362959, 0.44441088) | (49.55953891, -0.29257343)
  jupiter | (5.20288700, -0.00011607)  | (0.04838624, -0.00013253) | (1.30439695, -0.00183714)  | (34.39644051, 3034.74612775)    | (14.72847983, 0.21252668)  | (100.47390909, 0.20469106)
  saturn  | (9.53667594, -0.00125060)  | (0.05386179, -0.00050991) | (2.48599187, 0.00193609)   | (49.95424423, 1222.49362201)    | (92.59887831, -0.41897216) | (113.66242448, -0.28867794)
  uranus  | (19.18916464, -0.00196176) | (0.04725744, -0.00004397) | (0.77263783, -0.00242939)  | (313.23810451, 428.48202785)    | (170.95427630, 0.40805281) | (74.01692503, 0.04240589)
  neptune | (30.06992276, 0.00026291)  | (0.00859048, 0.00005105)  | (1.77004347, 0.00035372)   | (-55.12002969, 218.45945325)    | (44.96476227, -0.32241464) | (131.78422574, -0.00508664)
}

// Returns the planet's position from the Sun.
pub fn Orbit.position(self, centuries: F64) -> Position {
  eccentricity = value_at(@eccentricity, centuries)
  perihelion = value_at(@perihelion, centuries).to_radians()
  node = value_at(@node, centuries).to_radians()
  mean_anomaly = value_at(@mean_longitude, centuries).to_radians() - perihelion

  // This solves Kepler's equation. Each round multiplies the error by the eccentricity, or less.
  var anomaly = mean_anomaly
  for _ in 0..12 { anomaly = mean_anomaly + eccentricity * anomaly.sin() }

  flattening = (1.0 - eccentricity * eccentricity).sqrt()
  in_plane = vectors.vec3(anomaly.cos() - eccentricity, flattening * anomaly.sin(), 0.0)
  inclination = value_at(@inclination, centuries).to_radians()
  Quat.from_euler(:zxz, node, inclination, perihelion - node).rotate(in_plane)
    * value_at(@semi_major_axis, centuries)
}

// Returns the Moon's position from the Earth's center, to about 0.05°. These are the largest terms
// of Meeus, Astronomical Algorithms, chapter 47.
pub fn moon_position(centuries: F64) -> Position {
  d = value_at((297.8501921, 445_267.1114034), centuries).to_radians()  // from the mean Sun
  s = value_at((357.5291092, 35_999.0502909), centuries).to_radians()   // the Sun's mean anomaly
  m = value_at((134.9633964, 477_198.8675055), centuries).to_radians()  // the Moon's mean anomaly
  f = value_at((93.2720950, 483_202.0175233), centuries).to_radians()   // from the ascending node

  longitude_of_date = value_at((218.3164477, 481_267.88123421), centuries)
    + 6.288774 * m.sin()
    + 1.274027 * (2.0 * d - m).sin()
    + 0.658314 * (2.0 * d).sin()
    + 0.213618 * (2.0 * m).sin()
    - 0.185116 * s.sin()
    - 0.114332 * (2.0 * f).sin()
    + 0.058793 * (2.0 * d - 2.0 * m).sin()
    + 0.057066 * (2.0 * d - s - m).sin()
    + 0.053322 * (2.0 * d + m).sin()
    + 0.045758 * (2.0 * d - s).sin()
    - 0.040923 * (s - m).sin()
    - 0.034720 * d.sin()
    - 0.030383 * (s + m).sin()
    + 0.015327 * (2.0 * d - 2.0 * f).sin()
    - 0.012528 * (m + 2.0 * f).sin()
    + 0.010980 * (m - 2.0 * f).sin()
    + 0.010675 * (4.0 * d - m).sin()
    + 0.010034 * (3.0 * m).sin()

  latitude = 5.128122 * f.sin()
    + 0.280602 * (m + f).sin()
    + 0.277693 * (m - f).sin()
    + 0.173237 * (2.0 * d - f).sin()
    + 0.055413 * (2.0 * d - m + f).sin()
    + 0.046271 * (2.0 * d - m - f).sin()
    + 0.032573 * (2.0 * d + f).sin()
    + 0.017198 * (2.0 * m + f).sin()

  kilometers =
    385_001.0 - 20_905.0 * m.cos() - 3699.0 * (2.0 * d - m).cos() - 2956.0 * (2.0 * d).cos()

  longitude = longitude_of_date - precession_per_century * centuries
  sky.unit_vector(longitude, latitude) * (kilometers / kilometers_per_au)
}

// How far the equinox slides back along the ecliptic.
const precession_per_century = 1.39697
