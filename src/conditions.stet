// Says how good a time is for looking at the stars, as in "Night, Moon 41% waxing".
import ./bodies { Body }
import ./moon
import ./sky { Observer }

pub fn text(observer: Observer) -> Text {
  phase = moon.phase(observer)
  trend = if phase.is_waxing { "waxing" } else { "waning" }
  sun_altitude = sky.altitude(Body.sun.direction(observer))
  "{light(sun_altitude)}, Moon {(100.0 * phase.lit).to_fixed(0)}% {trend}"
}

fn light(sun_altitude: F64) -> Str {
  if sun_altitude >= 0.0 { return "Daylight" }
  if sun_altitude >= -6.0 { return "Civil twilight" }
  if sun_altitude >= -12.0 { return "Nautical twilight" }
  if sun_altitude >= -18.0 { return "Astronomical twilight" }
  "Night"
}
