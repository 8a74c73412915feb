// Keeps shapes of one kind by the cell that they're in, so that a search only tries those nearby.
import ./geometry { Area, Shape, Tiling, rounded_up }

const tiling = Tiling { cell_size: 500 }

pub type Shapes<T: Shape + Plain> {
  cells: List<List<T>>,

  // No shape reaches further than this, across or down, from the point that it's kept by.
  reach: Int = 0,

  // What the latest searches found. Around a dense patch, the few shapes at its edge turn away
  // nearly every name, and trying those first saves going through the patch each time.
  recent: Deque<T> = Deque(),
}

const recent_count = 32

pub fn Shapes.new() -> Shapes<T> {
  Shapes { cells: List.filled(tiling.cell_count(), List<T>()) }
}

pub fn Shapes.add(edit self, shape: T) {
  square = shape.square()
  @reach = max(@reach, square.half_width)
  @cells[tiling.index(tiling.cell_at(square.y), tiling.cell_at(square.x))].push(shape)
}

// Whether any shape but a name's own is less than `gap` from the area.
pub fn Shapes.has_nearer(edit self, area: Area, gap: F64, is_own: fn(T) -> Bool) -> Bool {
  if @recent.any(shape => shape.gap_to(area) < gap and not is_own(shape)) { return true }
  nearest = @nearest_within(area, gap, is_own) else return false
  @recent.push_front(nearest)
  if @recent.size > recent_count { _ = @recent.pop_back() }
  true
}

fn Shapes.nearest_within(self, area: Area, gap: F64, is_own: fn(T) -> Bool) -> T? {
  var nearest: T? = none, least_gap = gap
  across = area.half_width + rounded_up(gap) + @reach
  down = area.half_height + rounded_up(gap) + @reach
  for row in tiling.cell_at(area.y - down)..=tiling.cell_at(area.y + down) {
    for column in tiling.cell_at(area.x - across)..=tiling.cell_at(area.x + across) {
      for shape in @cells[tiling.index(row, column)] {
        shape_gap = shape.gap_to(area)
        if shape_gap < least_gap and not is_own(shape) {
          nearest = shape
          least_gap = shape_gap
        }
      }
    }
  }

  nearest
}
