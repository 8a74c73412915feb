// Works out which of the Sun, the Moon and the planets are on a chart, and where.
import ./bodies { Body }
import ./disc { Point }
import ./magnitudes { DotRadius, Magnitude }
import ./sky { Direction, Observer }

// A planet's dot, or the Sun's or the Moon's disc, which has no magnitude.
pub data Mark {
  body: Body,
  direction: Direction,
  magnitude: Magnitude?,
  center: Point,
  radius: DotRadius,
}

// This is larger than any dot, even with a ring around it.
pub const disc_radius: DotRadius = 360

pub const edge_width = 14
const ring_gap = 45

spec fn earns_mark(body: Body, observer: Observer, faintest: Magnitude?) -> Bool {
  opaque
  body.direction(observer).z >= 0.0
    and (body is :sun | :moon
      or not (body.magnitude(observer.time) is some(own)
        and faintest is some(limit)
        and own > limit))
}

// It's at its own body's place. The Sun and the Moon have one size, and a planet has a star's.
spec fn is_true_to(mark: Mark, observer: Observer) -> Bool {
  opaque
  identical(mark.direction, mark.body.direction(observer))
    and mark.direction.z >= 0.0
    and mark.center == disc.project(mark.direction)
    and mark.magnitude == mark.body.magnitude(observer.time)
    and if mark.body is :sun | :moon {
      mark.radius == disc_radius
    } else {
      mark.magnitude is some(own) and mark.radius == magnitudes.dot_radius(own)
    }
}

// There's one mark for each body that's up and bright enough, and none for any other.
pub spec fn are_in_view(marks: [Mark], observer: Observer, faintest: Magnitude?) -> Bool {
  (every mark in marks { is_true_to(mark, observer) }) and every body: Body {
    marks.count(mark => mark.body == body)
      == if earns_mark(body, observer, faintest) { 1 } else { 0 }
  }
}

// The largest come first, and the Sun before the Moon. That's the order to draw them in.
pub fn in_view(observer: Observer, faintest: Magnitude?) -> List<Mark> {
  claim are_in_view(result, observer, faintest)

  var found = List<Mark>()
  for at, body in Body.all {
    invariant every mark in found { is_true_to(mark, observer) }
    invariant every other: Body {
      found.count(mark => mark.body == other)
        == if Int(other) < at and earns_mark(other, observer, faintest) { 1 } else { 0 }
    }

    if mark_for(body, observer, faintest) is some(mark) { found.push(mark) }
  }

  found.sorted_by(mark => -mark.radius)
}

fn mark_for(body: Body, observer: Observer, faintest: Magnitude?) -> Mark? {
  claim (result is not none) == earns_mark(body, observer, faintest)
  claim if result is some(mark) { mark.body == body and is_true_to(mark, observer) }

  direction = body.direction(observer)
  magnitude = body.magnitude(observer.time)
  if magnitude is some(own) and faintest is some(limit) and own > limit { return none }
  if not sky.is_up(direction) { return none }
  radius = if magnitude is some(own) { magnitudes.dot_radius(own) } else { disc_radius }
  Mark { body, direction, magnitude, center: disc.project(direction), radius }
}

// How far the mark reaches from its center: to the outside of a planet's ring, or a disc's outline.
pub fn Mark.reach(self) -> Int {
  gap = if @magnitude is none { 0 } else { ring_gap }
  @radius.to_int(:up) + gap + edge_width
}

pub proof fn discs_are_larger_than_any_dot(magnitude: Magnitude) {
  claim magnitudes.dot_radius(magnitude) < disc_radius
}
