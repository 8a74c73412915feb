// Measures how near a name is to the things on a chart, since a reader takes it for the nearest's.
import ./disc { Point }
import ./geometry { Area, Line, Round }
import ./shapes { Shapes }

// Where a name's letters end depends on the letters and the font. The box around them covers
// `least`, and is inside `most`. Both have the same x.
pub data Letters { least: Area, most: Area }

pub fn Letters.moved(self, across: Int, down: Int) -> Letters {
  Letters { least: @least.moved(across, down), most: @most.moved(across, down) }
}

// A figure's lines are drawn in short, straight steps. Each is the same Line whichever way it's
// drawn.
pub fn each_step(paths: [List<Point>], visit: fn(Line)) {
  for path in paths {
    for i in 1..path.size {
      (a, b) = (path[i - 1], path[i])
      visit(if (a.x, a.y) <= (b.x, b.y) { Line.between(a, b) } else { Line.between(b, a) })
    }
  }
}

// Whether any other line could be nearer to the letters than a figure's own. That takes the least
// of the letters for its own lines, and the most for others. A step that it shares is its own.
pub fn has_nearer_line(edit steps: Shapes<Line>, own: [List<Point>], letters: Letters) -> Bool {
  var gap = F64.infinity(), near_steps = Set<Line>()
  each_step(own, step => { gap = min(gap, step.gap_to(letters.least)) })
  each_step(own, step => {
    if step.gap_to(letters.most) < gap { near_steps.add(step) }
  })

  steps.has_nearer(letters.most, gap, step => near_steps.has(step))
}

// Whether any other could be nearer to the letters than their own dot. To be as strict as for lines
// would leave a double star unnamed. So both are measured from one box, as it's stretched toward
// each point that the letters may reach.
pub fn has_nearer_round(edit rounds: Shapes<Round>, own: Round, letters: Letters) -> Bool {
  Letters { least, most } = letters
  if is_rivaled(own, least, edit rounds) { return true }

  wider = most.half_width - least.half_width
  taller = most.half_height - least.half_height
  lower = most.y - least.y
  for across in stretches(-wider, wider) {
    for down in stretches(lower - taller, lower + taller) {
      box = Area {
        x: least.x + across / 2,
        y: least.y + down / 2,
        half_width: least.half_width + across.abs() / 2,
        half_height: least.half_height + down.abs() / 2,
      }

      if is_rivaled(own, box, edit rounds) { return true }
    }
  }

  false
}

fn is_rivaled(own: Round, box: Area, edit rounds: Shapes<Round>) -> Bool {
  rounds.has_nearer(box, own.gap_to(box), round => round == own)
}

// A dot's distance changes too smoothly for another to come a whole unit nearer within this.
const stretch_step = 10

fn stretches(low: Int, high: Int) -> List<Int> {
  var amounts: List<Int> = [0, high]
  for amount in low..high by stretch_step { amounts.push(amount) }
  amounts
}
