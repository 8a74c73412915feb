// Measures how near a name is to the things on a chart, since a reader takes it for the nearest's.
import ./disc { Point }
import ./layout { Area }

// A dot, a ring or a disc.
pub data Shape { center: Point, radius: F64 }

// The square around it.
pub fn Shape.area(self) -> Area {
  Area { x: @center.x, y: @center.y, half_width: whole(@radius), half_height: whole(@radius) }
}

// From the area to the shape's edge. It's negative if they overlap.
fn Shape.gap_to(self, area: Area) -> F64 { area.distance_to(@center.x, @center.y) - @radius }

// Shapes are kept by the square of the disc that they're in, so a search only tries those nearby.
const square_size = 500
const squares_across = 2 * disc.radius / square_size + 1

// No shape reaches further than `reach` from the point that it's kept by.
pub type Shapes { squares: List<List<Shape>>, reach: Int }

pub fn Shapes.new() -> Shapes {
  Shapes { squares: List.filled(squares_across * squares_across, List<Shape>()), reach: 0 }
}

pub fn Shapes.add(edit self, shape: Shape) {
  @reach = max(@reach, whole(shape.radius))
  @squares[square_at(shape.center.y) * squares_across + square_at(shape.center.x)].push(shape)
}

// Whether any of these is nearer to the area than `own` is. A tie isn't, so `own` may be among
// them.
pub fn Shapes.has_nearer(self, area: Area, own: Shape) -> Bool {
  gap = own.gap_to(area)
  across = area.half_width + whole(gap) + @reach
  down = area.half_height + whole(gap) + @reach
  for row in square_at(area.y - down)..=square_at(area.y + down) {
    for column in square_at(area.x - across)..=square_at(area.x + across) {
      square = @squares[row * squares_across + column]
      if square.any(shape => shape.gap_to(area) < gap) { return true }
    }
  }

  false
}

fn whole(length: F64) -> Int { length.ceil().to_int() else panic("a length is finite") }

// A search may reach past the edge of the disc, where there's nothing to find.
fn square_at(coordinate: Int) -> Int {
  (coordinate.clamp(-disc.radius, disc.radius) + disc.radius) / square_size
}
