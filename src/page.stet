// What has been printed on a chart so far, which the next piece of lettering has to fit around.
import ./chart { Chart, Dot }
import ./geometry { Area, Line, Round }
import ./labels { Label }
import ./layout { Ink, Layout }
import ./magnitudes { Magnitude }
import ./marks { Mark }
import ./nearness
import ./shapes { Shapes }

// Lettering may be printed under fainter dots than this, or a deep chart would have no room for it.
const faintest_avoided: Magnitude = 4.5

pub data Page {
  layout: Layout = Layout.new(),

  // A star's or a body's name could be taken for that of any of these.
  rounds: Shapes<Round> = Shapes.new(),

  // A figure's name could be taken for that of any of these.
  steps: Shapes<Line> = Shapes.new(),

  // A pointer goes around these if it can. It may cross a cardinal letter.
  caption_and_names: List<Area> = [],
}

// With the chart's bodies, stars and lines, and no lettering yet.
pub fn Page.new(chart: Chart) -> Page {
  var page = Page {}
  for mark in chart.marks { page.add_round(mark_round(mark), :bodies) }
  for dot in chart.dots {
    if dot.star.magnitude <= faintest_avoided { page.add_round(dot_round(dot), :stars_and_lines) }
  }

  for outline in chart.outlines {
    for path in outline.paths { page.layout.ink_path(path, :stars_and_lines) }
    nearness.each_step(outline.paths, step => page.steps.add(step))
  }

  page
}

fn Page.add_round(edit self, round: Round, ink: Ink) {
  @layout.ink(round.square(), ink)
  @rounds.add(round)
}

pub fn Page.add(edit self, label: Label) {
  area = label.area()
  @layout.ink(area, :lettering)
  if label.pointer is some(pointer) { @layout.ink_line(pointer, :lettering) }
  if label.style is not :cardinal { @caption_and_names.push(area) }
}

pub fn Page.clear_among(self, places: [Area], may_cover: Ink) -> List<Area> {
  places.filter(place => @layout.is_clear(place, may_cover))
}

pub fn dot_round(dot: Dot) -> Round { Round { center: dot.center, radius: F64(dot.radius) } }
pub fn mark_round(mark: Mark) -> Round { Round { center: mark.center, radius: F64(mark.reach()) } }
