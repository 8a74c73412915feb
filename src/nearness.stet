// Measures how near a name is to the things on a chart, since a reader takes it for the nearest's.
import ./disc { Point }
import ./layout { Area, Line }

// A dot, a ring or a disc.
pub data Round { center: Point, radius: F64 }

// The square around it.
pub fn Round.area(self) -> Area {
  Area { x: @center.x, y: @center.y, half_width: whole(@radius), half_height: whole(@radius) }
}

// From the area to its edge. It's negative if they overlap.
pub fn Round.gap_to(self, area: Area) -> F64 { area.distance_to(@center.x, @center.y) - @radius }

// A step is one of the short, straight pieces that a figure's lines are drawn in.
type Shape = round(Round) | step(Point, Point)

fn Shape.gap_to(self, area: Area) -> F64 {
  match self {
    :round(round) => round.gap_to(area)
    :step(start, end) => Line { x1: start.x, y1: start.y, x2: end.x, y2: end.y }.gap_to(area)
  }
}

pub fn gap_to_paths(area: Area, paths: [List<Point>]) -> F64 {
  var gap = F64.infinity()
  for path in paths {
    for i in 1..path.size {
      gap = min(gap, Shape.step(path[i - 1], path[i]).gap_to(area))
    }
  }

  gap
}

// Shapes are kept by the square of the disc that they're in, so a search only tries those nearby.
const square_size = 500
const squares_across = 2 * disc.radius / square_size + 1

pub type Shapes {
  squares: List<List<Shape>>,

  // No shape reaches further than this, across or down, from the point that it's kept by.
  reach: Int = 0,

  // What the latest searches found. Around a dense patch, the few shapes at its edge turn away
  // nearly every name, and trying those first saves going through the patch each time.
  recent: Deque<Shape> = Deque(),
}

const recent_count = 32

pub fn Shapes.new() -> Shapes {
  Shapes { squares: List.filled(squares_across * squares_across, List<Shape>()) }
}

pub fn Shapes.add_round(edit self, round: Round) {
  @add(:round(round), round.center, whole(round.radius))
}

pub fn Shapes.add_path(edit self, path: [Point]) {
  for i in 1..path.size {
    (start, end) = (path[i - 1], path[i])
    @add(:step(start, end), start, max((end.x - start.x).abs(), (end.y - start.y).abs()))
  }
}

fn Shapes.add(edit self, shape: Shape, point: Point, reach: Int) {
  @reach = max(@reach, reach)
  @squares[square_at(point.y) * squares_across + square_at(point.x)].push(shape)
}

// Whether any is nearer to the area than this. A tie isn't, so a name's own may be among them.
pub fn Shapes.has_nearer(edit self, area: Area, gap: F64) -> Bool {
  if @recent.any(shape => shape.gap_to(area) < gap) { return true }
  nearest = @nearest_within(area, gap) else return false
  @recent.push_front(nearest)
  if @recent.size > recent_count { _ = @recent.pop_back() }
  true
}

fn Shapes.nearest_within(self, area: Area, gap: F64) -> Shape? {
  var nearest: Shape? = none, least_gap = gap
  across = area.half_width + whole(gap) + @reach
  down = area.half_height + whole(gap) + @reach
  for row in square_at(area.y - down)..=square_at(area.y + down) {
    for column in square_at(area.x - across)..=square_at(area.x + across) {
      for shape in @squares[row * squares_across + column] {
        shape_gap = shape.gap_to(area)
        if shape_gap < least_gap {
          nearest = shape
          least_gap = shape_gap
        }
      }
    }
  }

  nearest
}

fn whole(length: F64) -> Int { length.ceil().to_int() else panic("a length is finite") }

// A search may reach past the edge of the disc, where there's nothing to find.
fn square_at(coordinate: Int) -> Int {
  (coordinate.clamp(-disc.radius, disc.radius) + disc.radius) / square_size
}
