// The places that a name tries, by its dot or its figure, from the best.
import ./chart { Outline }
import ./disc { Point }
import ./geometry { Area, Round }
import ./layout
import ./parts

// In eighths of the way out: to the right and the left of the dot, then below and above, and then
// at its corners.
pub const usual_sides: List<(Int, Int)> = [
  (8, 0),
  (-8, 0),
  (0, 8),
  (0, -8),
  (8, 8),
  (-8, 8),
  (8, -8),
  (-8, -8),
]

// All the way around the dot, from the middle of each side to the corners.
pub const all_sides: List<(Int, Int)> = usual_sides[..4] + slid_sides()

fn slid_sides() -> List<(Int, Int)> {
  var sides = List<(Int, Int)>()
  for slide in 1..8 {
    for (right, below) in usual_sides[4..] {
      sides.append([(right * slide / 8, below), (right, below * slide / 8)])
    }
  }

  sides + usual_sides[4..]
}

pub fn beside(dot: Area, name: Area, sides: [(Int, Int)]) -> List<Area> {
  across = dot.half_width + layout.cell_size + name.half_width
  down = dot.half_height + layout.cell_size + name.half_height
  sides.map(((right, below)) => Area {
    ..name,
    x: dot.x + right * across / 8,
    y: dot.y + below * down / 8,
  })
}

// By each of the figure's parts, from the largest.
pub fn by_figure(outline: Outline, name: Area) -> List<Area> {
  parts.of(outline).flat_map(points => within(points, name) + along(points, name))
}

// No move at all, and then moves onto wider and wider rings.
const ring_moves: List<Point> = rings()

fn rings() -> List<Point> {
  var moves: List<Point> = [disc.polar(0, 0.0)]
  for distance in 100..=1200 by 100 {
    for azimuth in 0..360 by 30 { moves.push(disc.polar(distance, F64(azimuth))) }
  }

  moves
}

// In the middle of these points, and then further and further from there.
fn within(points: [Point], name: Area) -> List<Area> {
  x = points.sum(point => point.x) / points.size
  y = points.sum(point => point.y) / points.size
  ring_moves.map(move => Area { ..name, x: x + move.x, y: y + move.y })
}

// A figure's name is tried beside about this many of its points, however long its lines are.
const points_tried = 24

// For a figure that has another in its middle, as the Winter Hexagon has Orion.
fn along(points: [Point], name: Area) -> List<Area> {
  var places = List<Area>()
  for i in 0..points.size by points.size.ceil_div(points_tried) {
    spot = Round { center: points[i], radius: F64(layout.cell_size) }
    places.append(beside(spot.square(), name, usual_sides))
  }

  places
}
