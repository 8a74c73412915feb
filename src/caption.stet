// The lines that say where and when a chart is for, under any title, and where they're printed.
import ./chart { Chart }
import ./conditions
import ./labels { Label }
import ./layout { Ink }
import ./page { Page }
import ./sky { Observer }
import ./titles { Title }
import ./wording

const usual_distance = 8600
const line_spacing = 320

// This much fits inside the rim's ticks, just above or below the E and the W.
const widest_title = 19_400

// The first line is the title, if there is one, and no other line is a title.
pub spec fn has_title_first(lines: [Label], title: Title?) -> Bool {
  lines.size > 0 and every i, line in lines {
    if i == 0 and title is some(own) {
      line.style is :title and line.text == own.text()
    } else {
      line.style is :caption
    }
  }
}

// The lines keep their words and size, and move by the same amount, if at all.
pub spec fn is_moved_whole(lines: [Label], usual: [Label]) -> Bool {
  opaque
  lines.size == usual.size and every i, line in lines {
    line.text == usual[i].text
      and line.style == usual[i].style
      and line.x - usual[i].x == lines[0].x - usual[0].x
      and line.y - usual[i].y == lines[0].y - usual[0].y
  }
}

// Whether every chart has a place for this title inside the rim.
pub fn has_room_for(title: Title) -> Bool {
  2 * title_line(title).area().half_width <= widest_title
}

// With no clear place, it still has to get off a body, or to where the rim won't cut its title.
pub fn place(chart: Chart, page: Page) -> List<Label> {
  claim is_moved_whole(result, usual_lines(chart))
  claim has_title_first(result, chart.title)

  if nearest_clear(chart, page, :nothing) is some(lines) { return lines }
  if chart.has_planets and nearest_clear(chart, page, :stars_and_lines) is some(lines) {
    return lines
  }

  if chart.title is none { return usual_lines(chart) }
  nearest_clear(chart, page, :bodies) else panic("a title that doesn't fit has been refused")
}

// Moves the caption's lines together to the nearest clear place, if there is one.
fn nearest_clear(chart: Chart, page: Page, may_cover: Ink) -> List<Label>? {
  claim if result is some(lines) { is_moved_whole(lines, usual_lines(chart)) }

  usual = usual_lines(chart)
  areas = usual.map(line => line.area())
  if areas.all(area => page.layout.is_clear(area, may_cover)) { return usual }

  (right, below) = try layout.moves_from(0, usual_y(chart.observer))
    .first_where(((across, down)) => {
      areas.all(area => page.layout.is_clear(area.moved(across, down), may_cover))
    })

  usual.map(line => Label { ..line, x: line.x + right, y: line.y + below })
}

// These let printed charts be told apart.
pub fn usual_lines(chart: Chart) -> List<Label> {
  claim result.size
    == (if chart.has_planets { 3 } else { 2 }) + (if chart.title is none { 0 } else { 1 })
  claim has_title_first(result, chart.title)

  var site = wording.site_text(chart.observer)
  if chart.faintest is some(limit) { site.add(", to magnitude {limit}") }

  var lines: List<Label> = [plain_line(wording.time_text(chart.observer.time)), plain_line(site)]
  if chart.title is some(title) { lines.insert(0, title_line(title)) }
  if chart.has_planets { lines.push(plain_line(conditions.text(chart.observer))) }

  y = usual_y(chart.observer)
  var top = y - line_spacing / 2

  // The caption grows toward the zenith, and not into the S.
  if y > 0 { top -= (lines.size - 2) * line_spacing }

  List.filled_by(lines.size, i => Label { ..lines[i], y: top + i * line_spacing })
}

// The caption goes below the visible pole, since the stars there climb higher later, and those that
// skim the opposite horizon never do.
fn usual_y(observer: Observer) -> Int {
  if observer.latitude >= 0.0 { -usual_distance } else { usual_distance }
}

fn title_line(title: Title) -> Label {
  Label { text: title.text(), style: :title, x: 0, y: 0, room: :modest }
}

fn plain_line(text: Str) -> Label { Label { text, style: :caption, x: 0, y: 0 } }
