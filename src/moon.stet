// How much of the Moon is lit, and which way that side faces.
import extra/space
import ./bodies { Body }
import ./disc
import ./sky { Observer }

pub data Phase {
  lit: F64,  // from 0 when it's new to 1 when it's full
  is_waxing: Bool,
  facing: F64,  // in degrees clockwise from the chart's top
}

// How much is lit is as it's seen from the Earth's center, so it's the same as in an almanac.
pub fn phase(observer: Observer) -> Phase {
  moon = Body.moon.position(observer.time)
  sun = Body.sun.position(observer.time)
  Phase {
    lit: (1.0 + space.angle_between(sun - moon, -moon).cos()) / 2.0,
    // It's less than half a turn ahead of the Sun, along the ecliptic.
    is_waxing: sun.xy().cross(moon.xy()) >= 0.0,
    facing: disc.bearing(Body.moon.direction(observer), Body.sun.direction(observer)),
  }
}
