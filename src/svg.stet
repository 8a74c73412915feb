// Writes a chart as SVG, in dark ink on white, for printing.
//
// Centers and line ends are Points, which are inside the horizon. But ink has width, so everything
// is also clipped to the horizon circle: a star that's just rising shows as part of a dot.
//
// SVG's <title> element holds the text of the browser's tab, or inside a shape its tooltip.
import markup
import math { tau }
import unicode
import ./bodies { Body }
import ./chart { Chart, Dot, Outline }
import ./coordinates
import ./diameter { Diameter }
import ./disc { Point, radius }
import ./font
import ./geometry { Line }
import ./labels { Label, Style }
import ./lettering
import ./marks { Mark }
import ./moon { Phase }
import ./pointers
import ./sky { Direction }
import ./wording

const rim_width = 30

pub fn render(chart: Chart, size: Diameter) -> Text { page(chart, size).xml() }

fn page(chart: Chart, size: Diameter) -> Html {
  claim result.text().bytes.contains(layers(chart).text().bytes)

  """
    <svg xmlns="http://www.w3.org/2000/svg" width="{size.text()}" height="{size.text()}" viewBox="{-radius} {-radius} {2 * radius} {2 * radius}">
    <title>{tab_text(chart)}</title>
    <clipPath id="horizon"><circle r="{radius}"/></clipPath>
    <g clip-path="url(#horizon)">
    <circle r="{radius}" fill="white"/>
    {layers(chart)}
    {rim()}
    </g>
    </svg>

    """
}

// A browser shows this on its tab. It begins with the chart's title, if there is one.
fn tab_text(chart: Chart) -> Text {
  own = chart.title.map(title => "{title}: ") else ""
  "{own}The sky from {wording.site_text(chart.observer)} at {wording.time_text(chart.observer.time)}"
}

fn layers(chart: Chart) -> Html {
  // The bodies are at the bottom, and the stars and lines on top.
  claim result.text().bytes.starts_with(bodies_markup(chart).text().bytes)
  claim result.text().bytes.ends_with(sky_markup(chart).text().bytes)
  claim result.text().bytes.contains(labels_markup(lettering.for_chart(chart)).text().bytes)

  """
    {bodies_markup(chart)}{guides()}
    <g id="labels" font-family="Helvetica, Arial, sans-serif" text-anchor="middle">
    {labels_markup(lettering.for_chart(chart))}</g>
    {sky_markup(chart)}
    """
}

fn sky_markup(chart: Chart) -> Html {
  // Each of the chart's outlines and dots has its element.
  claim result.text().bytes.contains(outlines_markup(chart.outlines).text().bytes)
  claim result.text().bytes.contains(dots_markup(chart.dots).text().bytes)

  """
    <g id="figures" fill="none" stroke="#5b7fb5" stroke-width="22" stroke-linecap="round" stroke-linejoin="round">
    {outlines_markup(chart.outlines)}</g>
    <g id="stars" fill="black">
    {dots_markup(chart.dots)}</g>
    """
}

// A cross at the zenith, and rings at altitudes of 30 and 60 degrees.
fn guides() -> Html {
  """
    <g id="guides" fill="none" stroke="#c4c4c4" stroke-width="12">
    <path d="M-150,0H150M0,-150V150"/>
    <circle r="{disc.distance_at(60.0)}" stroke-dasharray="60 90"/>
    <circle r="{disc.distance_at(30.0)}" stroke-dasharray="60 90"/>
    </g>
    """
}

// The horizon, with a tick at every 10 degrees of azimuth.
fn rim() -> Html {
  var ticks = ""
  for azimuth in 0..360 by 10 {
    length = if azimuth % 90 == 0 { 220 } else { 120 }
    ticks.add(stroke_data([
      disc.polar(radius, F64(azimuth)),
      disc.polar(radius - length, F64(azimuth)),
    ]))
  }

  """
    <g id="rim" fill="none" stroke="black">
    <circle r="{radius - rim_width / 2}" stroke-width="{rim_width}"/>
    <path d="{ticks}" stroke-width="16"/>
    </g>
    """
}

table ink(style: Style) -> Str {
  :cardinal          => "black"
  :title or :caption => "#444444"
  :figure_name       => "#3c62a0"
  :body_name         => "#8a4500"
  :star_name         => "#444444"
}

fn labels_markup(placed: [Label]) -> Html {
  claim result.text().bytes == placed.flat_map(label => label_markup(label).text().bytes)

  var elements: Html = ""
  for label in placed { elements.add(label_markup(label)) }
  elements
}

fn label_markup(label: Label) -> Html {
  // The element has the label's own words, and nothing else.
  claim result.text().bytes.contains(">".bytes + label.text.bytes.html_escaped() + "</text>".bytes)

  // Not every printer knows dominant-baseline, so this centers the capitals by their usual height.
  size = label.style.font_size
  baseline = label.y + size * font.baseline / 100

  // A viewer doesn't go by the letters, and would order a Hebrew line's words from the left.
  // With none, the attribute is left out.
  direction: Str? = if runs_from_the_right(label.text) { "rtl" } else { none }
  element: Html = "<text x=\"{label.x}\" y=\"{baseline}\" font-size=\"{size}\" fill=\"{ink(label.style)}\" direction=\"{direction}\">{label.text}</text>"
  "{element}\n{pointer_markup(label)}"
}

// These are the blocks that Unicode keeps for Hebrew, Arabic and the other right-to-left scripts.
fn runs_from_the_right(text: Str) -> Bool {
  first = text.chars.first_where(unicode.is_letter) else return false
  Int(first) is 0x590..=0x8ff | 0xfb1d..=0xfdff | 0xfe70..=0xfeff | 0x10800..=0x10fff
    | 0x1e800..=0x1efff
}

fn pointer_markup(label: Label) -> Html {
  Line { x1, y1, x2, y2 } = label.pointer else return ""
  "<line x1=\"{x1}\" y1=\"{y1}\" x2=\"{x2}\" y2=\"{y2}\" stroke=\"#444444\" stroke-width=\"{pointers.width}\"/>\n"
}

// The pen is lifted to the path's first point, and draws a line to each of the others in turn.
spec fn stroke(path: [Point]) -> [u8] {
  last = path.last() else return []
  command = if path.size == 1 { "M" } else { "L" }
  stroke(path[..path.size - 1]) + "{command}{last.x},{last.y}".bytes
}

spec fn outline_element(outline: Outline) -> [u8] {
  strokes = outline.paths.flat_map(path => stroke(path))
  tooltip = outline.name.bytes.html_escaped()
  `<path d="`.bytes + strokes + `"><title>`.bytes + tooltip + "</title></path>\n".bytes
}

fn outlines_markup(outlines: [Outline]) -> Html {
  claim result.text().bytes == outlines.flat_map(outline => outline_element(outline))

  var elements: Html = ""
  for outline in outlines { elements.add(outline_markup(outline)) }
  elements
}

fn outline_markup(outline: Outline) -> Html {
  claim result.text().bytes == outline_element(outline)

  "<path d=\"{path_data(outline.paths)}\"><title>{outline.name}</title></path>\n"
}

fn path_data(paths: [List<Point>]) -> Text {
  claim result.bytes == paths.flat_map(path => stroke(path))
  claim needs_no_escapes(result)

  var data = ""
  for path in paths { data.add(stroke_data(path)) }
  data
}

fn stroke_data(path: [Point]) -> Text {
  claim result.bytes == stroke(path)
  claim needs_no_escapes(result)

  var data = ""
  for at, point in path {
    data.add(if at == 0 { "M" } else { "L" })
    data.add("{point.x},{point.y}")
  }

  data
}

spec fn needs_no_escapes(data: [u8]) -> Bool {
  every byte in data { byte is '0'..='9' | '-' | ',' | 'M' | 'L' }
}

fn dots_markup(dots: [Dot]) -> Html {
  claim result.text().bytes == dots.flat_map(dot => dot_markup(dot).text().bytes)

  var elements: Html = ""
  for dot in dots { elements.add(dot_markup(dot)) }
  elements
}

fn dot_markup(dot: Dot) -> Html {
  claim result.text()
    .starts_with("<circle cx=\"{dot.center.x}\" cy=\"{dot.center.y}\" r=\"{dot.radius}\"><title>")

  "<circle cx=\"{dot.center.x}\" cy=\"{dot.center.y}\" r=\"{dot.radius}\"><title>{dot_tooltip(dot)}</title></circle>\n"
}

// A browser shows this when the mouse rests on the dot.
fn dot_tooltip(dot: Dot) -> Text {
  right_ascension = coordinates.right_ascension_text(dot.star.right_ascension)
  declination = coordinates.declination_text(dot.star.declination)
  "{dot.star.name}: {right_ascension} {declination}, magnitude {dot.star.magnitude}, "
    + direction_text(dot.direction)
}

fn direction_text(direction: Direction) -> Text {
  altitude = sky.altitude(direction).round_to(1).to_fixed(1)
  azimuth = sky.azimuth(direction).round_to(1).floor_mod(360.0).to_fixed(1)
  "altitude {altitude}°, azimuth {azimuth}°"
}

// The bodies go under everything else, and their inks are lighter than a star's or a line's, even
// in black and white. A black planet would swallow a star that it passed.
fn bodies_markup(chart: Chart) -> Html {
  claim if chart.has_planets {
    result.text().bytes.contains(marks_markup(chart.marks, moon.phase(chart.observer)).text().bytes)
  }

  if not chart.has_planets { return "" }
  "<g id=\"bodies\">\n{marks_markup(chart.marks, moon.phase(chart.observer))}</g>\n"
}

fn marks_markup(drawn: [Mark], phase: Phase) -> Html {
  claim result.text().bytes == drawn.flat_map(mark => mark_markup(mark, phase).text().bytes)

  var elements: Html = ""
  for mark in drawn { elements.add(mark_markup(mark, phase)) }
  elements
}

fn mark_markup(mark: Mark, phase: Phase) -> Html {
  claim result.text().bytes.contains(filled_circle(mark).text().bytes)

  face: Html = match mark.body {
    :sun => sun_rays(mark)
    :moon => lit_part(mark, phase)
    else => ""
  }

  "<g><title>{mark_tooltip(mark)}</title>\n{filled_circle(mark)}{face}\n{edge(mark)}\n</g>\n"
}

fn mark_tooltip(mark: Mark) -> Text {
  magnitude = mark.magnitude.map(own => "magnitude {own}, ") else ""
  "{mark.body.english_name}: {magnitude}{direction_text(mark.direction)}"
}

table fill(body: Body) -> Str {
  :sun  => "#ffe680"
  :moon => "#b8b8b8"
  else  => "#f08c2e"
}

fn filled_circle(mark: Mark) -> Html {
  claim result.text()
    .starts_with("<circle cx=\"{mark.center.x}\" cy=\"{mark.center.y}\" r=\"{mark.radius}\" fill=")

  "<circle cx=\"{mark.center.x}\" cy=\"{mark.center.y}\" r=\"{mark.radius}\" fill=\"{fill(mark.body)}\"/>"
}

// A planet's ring, or a disc's outline. The tooltip shows if the mouse is anywhere inside it.
fn edge(mark: Mark) -> Html {
  middle = mark.reach() - marks.edge_width / 2
  "<circle cx=\"{mark.center.x}\" cy=\"{mark.center.y}\" r=\"{middle}\" fill=\"none\" stroke=\"#555555\" stroke-width=\"{marks.edge_width}\" pointer-events=\"all\"/>"
}

const ray_count = 12

// The rays tell the Sun from a full Moon without color. They're the dashes of a broad circle, which
// reaches from the disc's edge nearly halfway in.
fn sun_rays(sun: Mark) -> Html {
  r = sun.radius.to_int(:down)
  length = r * 17 / 36
  middle = r - length / 2
  spacing = geometry.rounded_up(tau * F64(middle) / F64(ray_count))
  width = spacing * 3 / 8
  "<circle cx=\"{sun.center.x}\" cy=\"{sun.center.y}\" r=\"{middle}\" fill=\"none\" stroke=\"#f2bd1f\" stroke-width=\"{length}\" stroke-dasharray=\"{width} {spacing - width}\"/>"
}

// The top half of the disc's edge, and back along the terminator, which is half of an ellipse. That
// bulges downward when more than half is lit. Then the top is turned toward the Sun.
fn lit_part(mark: Mark, phase: Phase) -> Html {
  r = mark.radius.to_int(:down)
  bulge = F64(r) * (2.0 * phase.lit - 1.0)
  sweep = if bulge > 0.0 { 1 } else { 0 }
  shape = "M{-r},0A{r},{r} 0 0 1 {r},0A{r},{bulge.abs().to_fixed(0)} 0 0 {sweep} {-r},0Z"
  place = "translate({mark.center.x},{mark.center.y}) rotate({phase.facing.to_fixed(1)})"
  "<path d=\"{shape}\" transform=\"{place}\" fill=\"white\"/>"
}
