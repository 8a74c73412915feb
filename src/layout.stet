// Keeps track of which parts of the disc are inked, so that a label can find a clear place.
import ./disc { Point }
import ./geometry { Area, Line, Tiling }

// The disc is divided into square cells, so a search takes no longer on a crowded chart.
pub const cell_size = 40
const tiling = Tiling { cell_size }

// Labels keep inside the ticks on the rim.
const usable_radius = disc.radius - 250

// What's printed in a place, from the easiest to read lettering over to the hardest.
pub type Ink = nothing | stars_and_lines | bodies | lettering

// Each cell has the hardest of the inks that are in it.
pub type Layout { cells: List<Ink> }

pub fn Layout.new() -> Layout {
  Layout { cells: List.filled(tiling.cell_count(), Ink.nothing) }
}

pub fn Layout.ink(edit self, area: Area, ink: Ink) {
  left = tiling.cell_at(area.x - area.half_width)
  right = tiling.cell_at(area.x + area.half_width)
  for row in tiling.cell_at(area.y - area.half_height)..=tiling.cell_at(area.y + area.half_height) {
    for edit cell in @cells[tiling.index(row, left)..=tiling.index(row, right)] {
      cell = if Int(ink) > Int(cell) { ink } else { cell }
    }
  }
}

pub fn Layout.ink_path(edit self, path: [Point], ink: Ink) {
  for i in 1..path.size { @ink_line(Line.between(path[i - 1], path[i]), ink) }
}

pub fn Layout.ink_line(edit self, line: Line, ink: Ink) {
  across = line.x2 - line.x1
  down = line.y2 - line.y1
  steps = max(across.abs(), down.abs()) / cell_size + 1
  for step in 0..=steps {
    x = line.x1 + across * step / steps
    y = line.y1 + down * step / steps
    @ink(Area { x, y, half_width: 0, half_height: 0 }, ink)
  }
}

// Whether the area is inside the rim, and has no ink in it that's harder than `may_cover`.
pub fn Layout.is_clear(self, area: Area, may_cover: Ink = :nothing) -> Bool {
  far_x = F64(area.x.abs() + area.half_width)
  far_y = F64(area.y.abs() + area.half_height)
  if far_x * far_x + far_y * far_y > F64(usable_radius * usable_radius) { return false }
  left = tiling.cell_at(area.x - area.half_width)
  right = tiling.cell_at(area.x + area.half_width)
  for row in tiling.cell_at(area.y - area.half_height)..=tiling.cell_at(area.y + area.half_height) {
    cells = @cells[tiling.index(row, left)..=tiling.index(row, right)]

    // Counting is quicker than `any` here, since it goes through many cells at a time.
    if cells.count(ink => Int(ink) > Int(may_cover)) > 0 { return false }
  }

  true
}

// A caption or a body's name that has to move tries places this far apart, all over the disc.
const grid_step = 100

// The moves from a point to each of those places, from the shortest.
pub fn moves_from(x: Int, y: Int) -> List<(Int, Int)> {
  var moves = List<(Int, Int)>()
  for to_y in -disc.radius..=disc.radius by grid_step {
    for to_x in -disc.radius..=disc.radius by grid_step { moves.push((to_x - x, to_y - y)) }
  }

  moves.sort_by_int(((across, down)) => across * across + down * down)
  moves
}
