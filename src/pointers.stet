// A body's name that has no place beside it is printed further off, and joined to it by a pointer.
import ./disc { Point }
import ./geometry { Area, Line }
import ./labels { Label }
import ./layout { Ink }
import ./marks { Mark }
import ./page { Page }

// A pointer goes this far into its body's mark, which is through a planet's ring to its dot.
const depth = 60
pub const width = 10

// Moves the name to a clear place, if there is one, whose pointer touches the fewest other bodies.
// Of those it takes the nearest, and one whose pointer would strike through other lettering is a
// last resort.
pub fn place(name: Label, mark: Mark, others: [Mark], page: Page, may_cover: Ink) -> Label? {
  claim if result is some(placed) { placed.style == name.style and placed.text == name.text }

  area = Area { ..name.area(), x: mark.center.x, y: mark.center.y }
  places = layout.moves_from(area.x, area.y).map(((across, down)) => area.moved(across, down))
  clear = page.clear_among(places, may_cover)
  choices = clear.flat_map(at => pointers_to(mark, at).map(line => (at, line)))
  (best, pointer) = try choices.min_by(((_, line)) => {
    (touched_by(line, others), page.caption_and_names.any(other => line.crosses(other)))
  })

  Label { ..name, x: best.x, y: best.y, pointer }
}

// How many of these bodies a pointer crosses or ends on.
fn touched_by(pointer: Line?, drawn: [Mark]) -> Int {
  line = pointer else return 0
  drawn.count(mark => {
    line.distance_to(mark.center.x, mark.center.y) <= F64(mark.reach() + width / 2)
  })
}

// From the nearest point of a name's area, which is clear of the mark. A name that's above or below
// the mark may also point from near either end, which can get around a body by the rim.
fn pointers_to(mark: Mark, name: Area) -> List<Line> {
  x = mark.center.x.clamp(name.x - name.half_width, name.x + name.half_width)
  y = mark.center.y.clamp(name.y - name.half_height, name.y + name.half_height)
  if y == mark.center.y { return [pointer_from(x, y, mark)] }
  to_end = name.half_width * 2 / 3
  [x, name.x - to_end, name.x + to_end].map(start => pointer_from(start, y, mark))
}

// Toward the mark's center.
fn pointer_from(x1: Int, y1: Int, mark: Mark) -> Line {
  Point { x, y } = mark.center
  distance = ((x1 - x).pow(2) + (y1 - y).pow(2)).isqrt()
  short_by = mark.reach() - depth
  Line { x1, y1, x2: x + (x1 - x) * short_by / distance, y2: y + (y1 - y) * short_by / distance }
}
