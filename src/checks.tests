// Checks of the areas that a chart's lettering takes up, which several modules' tests share.
import ./chart { Chart }
import ./conditions
import ./disc
import ./geometry { Area, Line }
import ./labels { Label }
import ./lettering { for_chart }
import ./marks { Mark }
import ./wording { site_text, time_text }

pub fn caption_of(drawn: Chart) -> List<Label> {
  for_chart(drawn).filter(label => label.style is :title | :caption)
}

pub fn body_names_of(drawn: Chart) -> List<Label> {
  for_chart(drawn).filter(label => label.style is :body_name)
}

pub fn spot(x: Int, y: Int, radius: Size) -> Area {
  Area { x, y, half_width: radius, half_height: radius }
}

pub fn bright_spots(drawn: Chart) -> List<Area> {
  bright = drawn.dots.filter(dot => dot.star.magnitude <= 4.5)
  bright.map(dot => spot(dot.center.x, dot.center.y, dot.radius.to_int(:down)))
}

pub fn overlap(a: Area, b: Area) -> Bool {
  (a.x - b.x).abs() < a.half_width + b.half_width
    and (a.y - b.y).abs() < a.half_height + b.half_height
}

pub fn is_inside_rim(area: Area) -> Bool {
  F64(area.x.abs() + area.half_width).hypot(F64(area.y.abs() + area.half_height)) < 10_000.0
}

pub fn distance_from(mark: Mark, x: Int, y: Int) -> F64 {
  F64(x - mark.center.x).hypot(F64(y - mark.center.y))
}

// Whether the straight line between two points passes through the area.
fn crosses(start: disc.Point, end: disc.Point, area: Area) -> Bool {
  across = end.x - start.x
  down = end.y - start.y
  sideways = (area.x - start.x) * down - (area.y - start.y) * across
  sideways.abs() <= area.half_width * down.abs() + area.half_height * across.abs()
    and (start.x + end.x - 2 * area.x).abs() <= across.abs() + 2 * area.half_width
    and (start.y + end.y - 2 * area.y).abs() <= down.abs() + 2 * area.half_height
}

// Whether a line or a bright dot is printed on the label. This doesn't ask a Layout, whose cells
// may miss a line that cuts the corner of an area, so it leaves out the margin around the letters.
pub fn is_struck(label: Label, drawn: Chart) -> Bool {
  area = label.area()
  letters = Area { ..area, half_width: area.half_width - 20, half_height: area.half_height - 20 }
  bright_spots(drawn).any(dot => overlap(dot, letters))
    or drawn.outlines.any(outline => outline.paths.any(path => {
      for i in 1..path.size {
        if crosses(path[i - 1], path[i], letters) { return true }
      }

      false
    }))
}

pub fn expect_no_overlaps(placed: [Label]) {
  areas = placed.map(label => label.area())
  for i, area in areas { expect not areas[..i].any(earlier => overlap(earlier, area)) }
}

pub fn expect_all_lettering_clear(drawn: Chart) {
  placed = for_chart(drawn)
  for label in placed {
    expect label.style is :cardinal or not is_struck(label, drawn)
  }

  expect_no_overlaps(placed)
}

pub fn expect_lettering_clear_of_bodies(drawn: Chart) {
  spots = drawn.marks.map(mark => spot(mark.center.x, mark.center.y, mark.reach()))
  for label in for_chart(drawn).filter(label => label.style is not :cardinal) {
    expect not spots.any(body => overlap(body, label.area()))
  }
}

pub fn expect_whole_caption_inside_rim(drawn: Chart) {
  lines = caption_of(drawn)
  limit = drawn.faintest.map(magnitude => ", to magnitude {magnitude}") else ""
  var expected: List<Text> = [time_text(drawn.observer.time), site_text(drawn.observer) + limit]
  if drawn.title is some(title) { expected.insert(0, title.text()) }
  if drawn.has_planets { expected.push(conditions.text(drawn.observer)) }
  expect lines.map(line => line.text) == expected
  for i, line in lines {
    expect line.x == lines[0].x and line.y == lines[0].y + 320 * i
  }

  expect lines.all(line => is_inside_rim(line.area()))
}

// A name is inside the rim, and is either beside its body or joined to it by a pointer.
pub fn expect_each_body_named(drawn: Chart) {
  names = body_names_of(drawn)
  expect names.map(name => name.text) == drawn.marks.map(mark => "{mark.body.english_name}")
  for i, mark in drawn.marks {
    area = names[i].area()
    expect is_inside_rim(area)
    if names[i].pointer is some(Line { x1, y1, x2, y2 }) {
      expect overlap(area, spot(x1, y1, 1)) and distance_from(mark, x2, y2) < F64(mark.reach())
      expect F64(x2 - x1).hypot(F64(y2 - y1)) > 50.0
    } else {
      expect overlap(area, spot(mark.center.x, mark.center.y, mark.reach() + 50))
    }
  }
}
