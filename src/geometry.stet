// The plain shapes on a chart, and the distances between them.
import ./disc { Point }

// An upright box, with x and y at its middle.
pub data Area { x: Int, y: Int, half_width: Size, half_height: Size }

// A straight piece, such as a pointer or one step of a figure's line.
pub data Line { x1: Int, y1: Int, x2: Int, y2: Int }

// A dot, a ring or a disc.
pub data Round { center: Point, radius: F64 }

pub fn Area.moved(self, across: Int, down: Int) -> Area {
  Area { ..self, x: @x + across, y: @y + down }
}

// This is 0 for a point inside the area.
pub fn Area.distance_to(self, x: Int, y: Int) -> F64 {
  length(max((x - @x).abs() - @half_width, 0), max((y - @y).abs() - @half_height, 0))
}

pub fn Line.between(start: Point, end: Point) -> Line {
  Line { x1: start.x, y1: start.y, x2: end.x, y2: end.y }
}

pub fn Line.crosses(self, area: Area) -> Bool {
  across = @x2 - @x1
  down = @y2 - @y1

  // They're apart if there's a gap between them in x, in y, or at right angles to the line.
  sideways = (area.x - @x1) * down - (area.y - @y1) * across
  (@x1 + @x2 - 2 * area.x).abs() <= across.abs() + 2 * area.half_width
    and (@y1 + @y2 - 2 * area.y).abs() <= down.abs() + 2 * area.half_height
    and sideways.abs() <= area.half_width * down.abs() + area.half_height * across.abs()
}

// To the line's nearest point. It's exactly the same whichever way the line runs.
pub fn Line.distance_to(self, x: Int, y: Int) -> F64 {
  across = @x2 - @x1
  down = @y2 - @y1
  length_squared = across * across + down * down
  along = (x - @x1) * across + (y - @y1) * down
  if along <= 0 { return length(x - @x1, y - @y1) }
  if along >= length_squared { return length(x - @x2, y - @y2) }
  F64(((x - @x1) * down - (y - @y1) * across).abs()) / length(across, down)
}

pub trait Shape {
  // A square that the shape is inside.
  square(self) -> Area

  // From the area to the shape's nearest point.
  gap_to(self, area: Area) -> F64
}

pub Line is Shape {
  fn square(self) -> Area {
    reach = max((@x2 - @x1).abs(), (@y2 - @y1).abs())
    Area { x: @x1, y: @y1, half_width: reach, half_height: reach }
  }

  // This is 0 if the line crosses the area. Otherwise they're nearest at an end or at a corner.
  fn gap_to(self, area: Area) -> F64 {
    if @crosses(area) { return 0.0 }
    var gap = min(area.distance_to(@x1, @y1), area.distance_to(@x2, @y2))
    for x in [area.x - area.half_width, area.x + area.half_width] {
      for y in [area.y - area.half_height, area.y + area.half_height] {
        gap = min(gap, @distance_to(x, y))
      }
    }

    gap
  }
}

pub Round is Shape {
  fn square(self) -> Area {
    reach = rounded_up(@radius)
    Area { x: @center.x, y: @center.y, half_width: reach, half_height: reach }
  }

  // This is to its edge, and is negative if they overlap.
  fn gap_to(self, area: Area) -> F64 { area.distance_to(@center.x, @center.y) - @radius }
}

fn length(across: Int, down: Int) -> F64 { F64(across * across + down * down).sqrt() }

pub fn rounded_up(distance: F64) -> Int {
  distance.ceil().to_int() else panic("a distance is finite")
}

// Divides the square around the disc into cells, which are numbered row by row.
pub data Tiling { cell_size: Int }

fn Tiling.cells_across(self) -> Int { 2 * disc.radius / @cell_size + 1 }
pub fn Tiling.cell_count(self) -> Int { @cells_across() * @cells_across() }
pub fn Tiling.index(self, row: Int, column: Int) -> Int { row * @cells_across() + column }

// The row of a y, or the column of an x. What reaches past the edge, as a dot on the rim or a
// search may, is clipped there.
pub fn Tiling.cell_at(self, coordinate: Int) -> Int {
  (coordinate.clamp(-disc.radius, disc.radius) + disc.radius) / @cell_size
}
