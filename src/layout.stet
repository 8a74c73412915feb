// Keeps track of which parts of the disc are inked, so that a label can find a clear place.
import ./disc { Point }

pub data Area { x: Int, y: Int, half_width: Size, half_height: Size }
pub data Line { x1: Int, y1: Int, x2: Int, y2: Int }

pub fn Area.moved(self, across: Int, down: Int) -> Area {
  Area { ..self, x: @x + across, y: @y + down }
}

// This is 0 for a point inside the area.
pub fn Area.distance_to(self, x: Int, y: Int) -> F64 {
  length(max((x - @x).abs() - @half_width, 0), max((y - @y).abs() - @half_height, 0))
}

pub fn Line.crosses(self, area: Area) -> Bool {
  across = @x2 - @x1
  down = @y2 - @y1

  // They're apart if there's a gap between them in x, in y, or at right angles to the line.
  sideways = (area.x - @x1) * down - (area.y - @y1) * across
  (@x1 + @x2 - 2 * area.x).abs() <= across.abs() + 2 * area.half_width
    and (@y1 + @y2 - 2 * area.y).abs() <= down.abs() + 2 * area.half_height
    and sideways.abs() <= area.half_width * down.abs() + area.half_height * across.abs()
}

// To the line's nearest point. It's exactly the same whichever way the line runs.
pub fn Line.distance_to(self, x: Int, y: Int) -> F64 {
  across = @x2 - @x1
  down = @y2 - @y1
  length_squared = across * across + down * down
  along = (x - @x1) * across + (y - @y1) * down
  if along <= 0 { return length(x - @x1, y - @y1) }
  if along >= length_squared { return length(x - @x2, y - @y2) }
  F64(((x - @x1) * down - (y - @y1) * across).abs()) / length(across, down)
}

// This is 0 if the line crosses the area. Otherwise they're nearest at an end or at a corner.
pub fn Line.gap_to(self, area: Area) -> F64 {
  if @crosses(area) { return 0.0 }
  var gap = min(area.distance_to(@x1, @y1), area.distance_to(@x2, @y2))
  for x in [area.x - area.half_width, area.x + area.half_width] {
    for y in [area.y - area.half_height, area.y + area.half_height] {
      gap = min(gap, @distance_to(x, y))
    }
  }

  gap
}

fn length(across: Int, down: Int) -> F64 { F64(across * across + down * down).sqrt() }

// The disc is divided into square cells, so a search takes no longer on a crowded chart.
pub const cell_size = 40
const cells_across = 2 * disc.radius / cell_size + 1

// Labels keep inside the ticks on the rim.
const usable_radius = disc.radius - 250

// What's printed in a place, from the easiest to read lettering over to the hardest.
pub type Ink = nothing | stars_and_lines | bodies | lettering

// Each cell has the hardest of the inks that are in it.
pub type Layout { cells: List<Ink> }

pub fn Layout.new() -> Layout {
  Layout { cells: List.filled(cells_across * cells_across, Ink.nothing) }
}

pub fn Layout.ink(edit self, area: Area, ink: Ink) {
  for row in cell_at(area.y - area.half_height)..=cell_at(area.y + area.half_height) {
    for column in cell_at(area.x - area.half_width)..=cell_at(area.x + area.half_width) {
      edit cell = @cells[row * cells_across + column]
      cell = if Int(ink) > Int(cell) { ink } else { cell }
    }
  }
}

pub fn Layout.ink_path(edit self, path: [Point], ink: Ink) {
  for i in 1..path.size {
    @ink_line(Line { x1: path[i - 1].x, y1: path[i - 1].y, x2: path[i].x, y2: path[i].y }, ink)
  }
}

pub fn Layout.ink_line(edit self, line: Line, ink: Ink) {
  across = line.x2 - line.x1
  down = line.y2 - line.y1
  steps = max(across.abs(), down.abs()) / cell_size + 1
  for step in 0..=steps {
    x = line.x1 + across * step / steps
    y = line.y1 + down * step / steps
    @ink(Area { x, y, half_width: 0, half_height: 0 }, ink)
  }
}

// Whether the area is inside the rim, and has no ink in it that's harder than `may_cover`.
pub fn Layout.is_clear(self, area: Area, may_cover: Ink = :nothing) -> Bool {
  far_x = area.x.abs() + area.half_width
  far_y = area.y.abs() + area.half_height
  if F64(far_x).hypot(F64(far_y)) > F64(usable_radius) { return false }
  for row in cell_at(area.y - area.half_height)..=cell_at(area.y + area.half_height) {
    for column in cell_at(area.x - area.half_width)..=cell_at(area.x + area.half_width) {
      if Int(@cells[row * cells_across + column]) > Int(may_cover) { return false }
    }
  }

  true
}

// A caption or a body's name that has to move tries places this far apart, all over the disc.
const grid_step = 100

// The moves from a point to each of those places, from the shortest.
pub fn moves_from(x: Int, y: Int) -> List<(Int, Int)> {
  var moves = List<(Int, Int)>()
  for to_y in -disc.radius..=disc.radius by grid_step {
    for to_x in -disc.radius..=disc.radius by grid_step { moves.push((to_x - x, to_y - y)) }
  }

  moves.sort_by_int(((across, down)) => across * across + down * down)
  moves
}

// A dot on the rim may reach past the edge of the grid, and is clipped there, as it is on the page.
fn cell_at(coordinate: Int) -> Int {
  (coordinate.clamp(-disc.radius, disc.radius) + disc.radius) / cell_size
}
