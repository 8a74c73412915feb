// Finds the separate parts of a figure, such as the head and the tail of Serpens. They're what a
// reader sees as separate, so strokes that only cross, as those of Crux do, are one part.
import ./chart { Outline }
import ./disc { Point }

// Points in squares that touch are in one part. No step of a line is as long as this.
const square_size = 300

// Returns the points of each part, from the one with the most.
pub fn of(outline: Outline) -> List<List<Point>> {
  var squares = Map<(Int, Int), List<Point>>()
  for path in outline.paths {
    for point in path {
      square = (point.x.floor_div(square_size), point.y.floor_div(square_size))
      squares.get_or_insert(square, []).push(point)
    }
  }

  var found = List<List<Point>>()
  for square in squares.keys() {
    if squares.has(square) { found.push(take_part(edit squares, square)) }
  }

  found.sorted_by(points => -points.size)
}

// Removes this square, and all that it's joined to.
fn take_part(edit squares: Map<(Int, Int), List<Point>>, first: (Int, Int)) -> List<Point> {
  var points = List<Point>(), waiting: List<(Int, Int)> = [first]
  while waiting.pop() is some((column, row)) {
    points.append(squares.swap_remove((column, row)) else continue)
    for down in -1..=1 {
      for across in -1..=1 { waiting.push((column + across, row + down)) }
    }
  }

  points
}
