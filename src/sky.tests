import ./helpers { utc }

test "sidereal time matches Meeus's examples 12.a and 12.b" {
  expect greenwich_sidereal_time(utc("1987-04-10T00:00:00Z")).is_near(197.693195, 1e-6)
  expect greenwich_sidereal_time(utc("1987-04-10T19:21:00Z")).is_near(128.7378734, 1e-6)
}

test "Venus from Washington matches Meeus's example 13.b" {
  observer = Observer {
    latitude: 38.921389,
    longitude: -77.065556,
    time: utc("1987-04-10T19:21:00Z"),
  }

  venus = horizon_rotation(observer).rotate(unit_vector(347.3193375, -6.719892))

  // The book allows for nutation, which is 0.001° here, and measures azimuth from the south.
  expect altitude(venus).is_near(15.1249, 0.002)
  expect azimuth(venus).is_near(68.0337 + 180.0, 0.002)
}

test "Theta Persei precesses as in Meeus's example 21.b" {
  moved = precession(utc("2028-11-13T04:33:36Z")).rotate(unit_vector(41.054063, 49.227750))
  expect (moved - unit_vector(41.547214, 49.348483)).length() < 1e-7
}

test "the north celestial pole is due north, as high as the latitude" {
  latitude = each(-89.0, -33.9, 0.0, 51.5, 89.0)
  observer = Observer { latitude, longitude: 151.2, time: utc("2000-01-01T12:00:00Z") }
  pole = Sky.new(observer).direction(0, 324_000)
  expect altitude(pole).is_near(latitude, 1e-9)
  expect pole.x.is_near(0.0, 1e-12) and pole.y > 0.0
}

type UnixSecond = Int where -62_167_219_200 <= it <= 253_402_300_799  // The years 0 to 9999.

// The textbook's spherical trigonometry, with no rotations.
fn textbook_direction(observer: Observer, ra: RightAscension, dec: Declination) -> Direction {
  days = F64(observer.time.seconds()) / 86_400.0 + 2_440_587.5 - 2_451_545.0
  t = days / 36_525.0
  zeta = ((2306.2181 * t + 0.30188 * t.powi(2) + 0.017998 * t.powi(3)) / 3600.0).to_radians()
  z = ((2306.2181 * t + 1.09468 * t.powi(2) + 0.018203 * t.powi(3)) / 3600.0).to_radians()
  theta = ((2004.3109 * t - 0.42665 * t.powi(2) - 0.041833 * t.powi(3)) / 3600.0).to_radians()
  ra0 = (F64(ra) / 2400.0).to_radians() + zeta
  dec0 = (F64(dec) / 3600.0).to_radians()
  a = dec0.cos() * ra0.sin()
  b = theta.cos() * dec0.cos() * ra0.cos() - theta.sin() * dec0.sin()
  sin_dec = theta.sin() * dec0.cos() * ra0.cos() + theta.cos() * dec0.sin()
  cos_dec = a.hypot(b)

  sidereal =
    280.46061837 + 360.98564736629 * days + 0.000387933 * t.powi(2) - t.powi(3) / 38_710_000.0
  hour_angle = (sidereal + observer.longitude).to_radians() - (a.atan2(b) + z)
  latitude = observer.latitude.to_radians()
  vectors.vec3(
    -cos_dec * hour_angle.sin(),
    sin_dec * latitude.cos() - cos_dec * hour_angle.cos() * latitude.sin(),
    sin_dec * latitude.sin() + cos_dec * hour_angle.cos() * latitude.cos(),
  )
}

test "the rotations agree with spherical trigonometry" (
  latitude: Latitude,
  longitude: Longitude,
  second: UnixSecond,
  ra: RightAscension,
  dec: Declination,
) {
  observer = Observer { latitude, longitude, time: Moment.from_seconds(second) }
  error = Sky.new(observer).direction(ra, dec) - textbook_direction(observer, ra, dec)
  expect error.length() < 1e-7
}

// At J2000 there's no precession, so these stars are on the horizon but for rounding.
test "a star exactly on the horizon is up" (right_ascension: RightAscension, longitude: Longitude) {
  (latitude, declination) = each((90.0, 0), (-90.0, 0), (0.0, 324_000), (0.0, -324_000))
  view = Sky.new(Observer { latitude, longitude, time: utc("2000-01-01T12:00:00Z") })
  expect is_up(view.direction(right_ascension, declination))
}

test "a star that's a second of arc below the horizon isn't up" {
  (latitude, declination) = each((90.0, -1), (-90.0, 1))
  view = Sky.new(Observer { latitude, longitude: 0.0, time: utc("2000-01-01T12:00:00Z") })
  expect not is_up(view.direction(0, declination))
}
