// Measures how near a name is to the things on a chart, since a reader takes it for the nearest's.
import ./disc { Point }
import ./geometry { Area, Line, Round, Tiling, rounded_up }

// A step is one of the short, straight pieces that a figure's lines are drawn in.
type Shape = round(Round) | step(Point, Point)

fn Shape.gap_to(self, area: Area) -> F64 {
  match self {
    :round(round) => round.gap_to(area)
    :step(start, end) => Line.between(start, end).gap_to(area)
  }
}

// It's the same step whichever way the line is drawn.
fn step_between(a: Point, b: Point) -> Shape {
  if (a.x, a.y) <= (b.x, b.y) { :step(a, b) } else { :step(b, a) }
}

fn each_step(paths: [List<Point>], visit: fn(Shape)) {
  for path in paths {
    for i in 1..path.size { visit(step_between(path[i - 1], path[i])) }
  }
}

// Where a name's letters end depends on the letters and the font. The box around them covers
// `least`, and is inside `most`. Both have the same x.
pub data Letters { least: Area, most: Area }

pub fn Letters.moved(self, across: Int, down: Int) -> Letters {
  Letters { least: @least.moved(across, down), most: @most.moved(across, down) }
}

// Shapes are kept by the cell that they're in, so a search only tries those nearby.
const tiling = Tiling { cell_size: 500 }

pub type Shapes {
  cells: List<List<Shape>>,

  // No shape reaches further than this, across or down, from the point that it's kept by.
  reach: Int = 0,

  // What the latest searches found. Around a dense patch, the few shapes at its edge turn away
  // nearly every name, and trying those first saves going through the patch each time.
  recent: Deque<Shape> = Deque(),
}

const recent_count = 32

pub fn Shapes.new() -> Shapes {
  Shapes { cells: List.filled(tiling.cell_count(), List<Shape>()) }
}

pub fn Shapes.add_round(edit self, round: Round) { @add(:round(round)) }
pub fn Shapes.add_lines(edit self, paths: [List<Point>]) { each_step(paths, step => @add(step)) }

fn Shapes.add(edit self, shape: Shape) {
  (point, reach) = match shape {
    :round(round) => (round.center, rounded_up(round.radius))
    :step(start, end) => (start, max((end.x - start.x).abs(), (end.y - start.y).abs()))
  }

  @reach = max(@reach, reach)
  @cells[tiling.index(tiling.cell_at(point.y), tiling.cell_at(point.x))].push(shape)
}

// Whether any other line could be nearer to the letters than a figure's own. That takes the least
// of the letters for its own lines, and the most for others. A step that it shares is its own.
pub fn Shapes.has_nearer_line(edit self, own: [List<Point>], letters: Letters) -> Bool {
  var gap = F64.infinity(), near_steps = Set<(Point, Point)>()
  each_step(own, step => { gap = min(gap, step.gap_to(letters.least)) })
  each_step(own, step => {
    if step.gap_to(letters.most) < gap and step is :step(a, b) { near_steps.add((a, b)) }
  })

  @has_nearer(letters.most, gap, shape => shape is :step(a, b) and near_steps.has((a, b)))
}

// Whether any other could be nearer to the letters than their own dot. To be as strict as for lines
// would leave a double star unnamed. So both are measured from one box, as it's stretched toward
// each point that the letters may reach.
pub fn Shapes.has_nearer_round(edit self, own: Round, letters: Letters) -> Bool {
  Letters { least, most } = letters
  if @has_nearer(least, own.gap_to(least), _ => false) { return true }

  wider = most.half_width - least.half_width
  taller = most.half_height - least.half_height
  lower = most.y - least.y
  for across in stretches(-wider, wider) {
    for down in stretches(lower - taller, lower + taller) {
      box = Area {
        x: least.x + across / 2,
        y: least.y + down / 2,
        half_width: least.half_width + across.abs() / 2,
        half_height: least.half_height + down.abs() / 2,
      }

      if @has_nearer(box, own.gap_to(box), _ => false) { return true }
    }
  }

  false
}

// A dot's distance changes too smoothly for another to come a whole unit nearer within this.
const stretch_step = 10

fn stretches(low: Int, high: Int) -> List<Int> {
  var amounts: List<Int> = [0, high]
  for amount in low..high by stretch_step { amounts.push(amount) }
  amounts
}

// A tie isn't nearer.
fn Shapes.has_nearer(edit self, area: Area, gap: F64, is_own: fn(Shape) -> Bool) -> Bool {
  if @recent.any(shape => shape.gap_to(area) < gap and not is_own(shape)) { return true }
  nearest = @nearest_within(area, gap, is_own) else return false
  @recent.push_front(nearest)
  if @recent.size > recent_count { _ = @recent.pop_back() }
  true
}

fn Shapes.nearest_within(self, area: Area, gap: F64, is_own: fn(Shape) -> Bool) -> Shape? {
  var nearest: Shape? = none, least_gap = gap
  across = area.half_width + rounded_up(gap) + @reach
  down = area.half_height + rounded_up(gap) + @reach
  for row in tiling.cell_at(area.y - down)..=tiling.cell_at(area.y + down) {
    for column in tiling.cell_at(area.x - across)..=tiling.cell_at(area.x + across) {
      for shape in @cells[tiling.index(row, column)] {
        shape_gap = shape.gap_to(area)
        if shape_gap < least_gap and not is_own(shape) {
          nearest = shape
          least_gap = shape_gap
        }
      }
    }
  }

  nearest
}
