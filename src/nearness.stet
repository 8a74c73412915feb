// Measures how near a name is to the things on a chart, since a reader takes it for the nearest's.
import ./disc { Point }
import ./layout { Area, Line }

// A dot, a ring or a disc.
pub data Round { center: Point, radius: F64 }

// The square around it.
pub fn Round.area(self) -> Area {
  Area { x: @center.x, y: @center.y, half_width: whole(@radius), half_height: whole(@radius) }
}

// A step is one of the short, straight pieces that a figure's lines are drawn in.
pub type Shape = round(Round) | step(Point, Point)

// From the area to the shape's edge. It's negative if the area reaches into a round one.
fn Shape.gap_to(self, area: Area) -> F64 {
  match self {
    :round(round) => area.distance_to(round.center.x, round.center.y) - round.radius
    :step(start, end) => Line { x1: start.x, y1: start.y, x2: end.x, y2: end.y }.gap_to(area)
  }
}

// Shapes are kept by the square of the disc that they're in, so a search only tries those nearby.
const square_size = 500
const squares_across = 2 * disc.radius / square_size + 1

// No shape reaches further than `reach`, across or down, from the point that it's kept by.
pub type Shapes { squares: List<List<Shape>>, reach: Int }

pub fn Shapes.new() -> Shapes {
  Shapes { squares: List.filled(squares_across * squares_across, List<Shape>()), reach: 0 }
}

pub fn Shapes.add(edit self, shape: Shape) {
  (point, reach) = match shape {
    :round(round) => (round.center, whole(round.radius))
    :step(start, end) => (start, max((end.x - start.x).abs(), (end.y - start.y).abs()))
  }

  @reach = max(@reach, reach)
  @squares[square_at(point.y) * squares_across + square_at(point.x)].push(shape)
}

// Whether any of these is nearer to the area than `own` is. A tie isn't, so `own` may be among
// them.
pub fn Shapes.has_nearer(self, area: Area, own: [Shape]) -> Bool {
  nearest = own.min_by(shape => shape.gap_to(area)) else panic("what's named is drawn")
  gap = nearest.gap_to(area)
  across = area.half_width + whole(gap) + @reach
  down = area.half_height + whole(gap) + @reach
  for row in square_at(area.y - down)..=square_at(area.y + down) {
    for column in square_at(area.x - across)..=square_at(area.x + across) {
      square = @squares[row * squares_across + column]
      if square.any(shape => shape.gap_to(area) < gap) { return true }
    }
  }

  false
}

fn whole(length: F64) -> Int { length.ceil().to_int() else panic("a length is finite") }

// A search may reach past the edge of the disc, where there's nothing to find.
fn square_at(coordinate: Int) -> Int {
  (coordinate.clamp(-disc.radius, disc.radius) + disc.radius) / square_size
}
