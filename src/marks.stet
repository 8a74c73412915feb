// Works out which of the Sun, the Moon and the planets are on a chart, and where.
import ./bodies { Body }
import ./disc { Point }
import ./magnitudes { DotRadius, Magnitude }
import ./sky { Direction, Observer }

// A planet's dot, or the Sun's or the Moon's disc, which has no magnitude.
pub data Mark {
  body: Body,
  direction: Direction,
  magnitude: Magnitude?,
  center: Point,
  radius: DotRadius,
}

// This is larger than any dot, even with a ring around it.
pub const disc_radius: DotRadius = 360

pub const edge_width = 14
const ring_gap = 45

// The largest come first, and the Sun before the Moon. That's the order to draw them in.
pub fn in_view(observer: Observer, faintest: Magnitude?) -> List<Mark> {
  Body.all.filter_map(body => mark_for(body, observer, faintest)).sorted_by(mark => -mark.radius)
}

fn mark_for(body: Body, observer: Observer, faintest: Magnitude?) -> Mark? {
  direction = body.direction(observer)
  magnitude = body.magnitude(observer.time)
  if magnitude is some(own) and faintest is some(limit) and own > limit { return none }
  if not sky.is_up(direction) { return none }
  radius = if magnitude is some(own) { magnitudes.dot_radius(own) } else { disc_radius }
  Mark { body, direction, magnitude, center: disc.project(direction), radius }
}

// How far the mark reaches from its center: to the outside of a planet's ring, or a disc's outline.
pub fn Mark.reach(self) -> Int {
  gap = if @magnitude is none { 0 } else { ring_gap }
  @radius.to_int(:up) + gap + edge_width
}
