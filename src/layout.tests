fn square(x: Int, y: Int) -> Area { Area { x, y, half_width: 100, half_height: 100 } }

test "an area is clear only if all its corners are inside the rim" {
  expect Layout.new().is_clear(square(6700, -6700))
  expect not Layout.new().is_clear(square(6850, -6850))
}

test "ink blocks the areas that it overlaps, and no others" {
  var layout = Layout.new()
  layout.ink(square(0, 0), :stars_and_lines)
  layout.ink(square(10_000, 0), :stars_and_lines)
  expect not layout.is_clear(square(190, -190))
  expect layout.is_clear(square(250, 0))
}

test "a line is inked between its points" {
  var layout = Layout.new()
  layout.ink_path([disc.polar(5000, 0.0), disc.polar(5000, 90.0)], :stars_and_lines)
  expect not layout.is_clear(square(-2500, -2500))
  expect layout.is_clear(square(-2500, -2000))
}

test "an area may cover an ink and the easier ones, whichever was printed first" {
  var layout = Layout.new()
  for ink in each([Ink.bodies, Ink.stars_and_lines], [Ink.stars_and_lines, Ink.bodies]) {
    layout.ink(square(0, 0), ink)
  }

  expect Ink.all.filter(ink => layout.is_clear(square(0, 0), ink)) == [:bodies, :lettering]
}

test "the moves from a point go to each place on the grid, from the nearest" {
  moves = moves_from(130, -9990)
  expect moves[..3] == [(-30, -10), (70, -10), (-30, 90)]
  expect moves.size == 201 * 201 and moves.last() == (-10_130, 19_990)
}
