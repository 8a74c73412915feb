// Works out which dots and lines are on a chart, and where.
import ./catalog { Star }
import ./disc { Point }
import ./figures { Figure, Segment }
import ./magnitudes { DotRadius, Magnitude }
import ./marks { Mark }
import ./segments
import ./sky { Direction, Observer, Sky }
import ./titles { Title }

pub data Dot { star: Star, direction: Direction, center: Point, radius: DotRadius }

// The part of a figure that's above the horizon, with a path for each segment that shows.
pub data Outline { name: Text, paths: List<List<Point>> }

pub data Chart {
  observer: Observer,
  faintest: Magnitude?,
  dots: List<Dot>,
  outlines: List<Outline>,
  has_planets: Bool,
  marks: List<Mark>,
  title: Title?,
}

// Whether the chart shows this sky, and nothing else.
pub spec fn shows(
  chart: Chart,
  observer: Observer,
  stars: [Star],
  figures: [Figure],
  faintest: Magnitude?,
) -> Bool {
  view = Sky.new(observer)
  identical(chart.observer, observer)
    and chart.faintest == faintest
    and are_dots_of(chart.dots, view, stars, faintest)
    and are_outlines_of(chart.outlines, view, figures)
}

// Whether the chart has the bodies that are in view, if they were asked for, and no others.
pub spec fn shows_bodies(chart: Chart, has_planets: Bool) -> Bool {
  chart.has_planets == has_planets
    and if has_planets {
      marks.are_in_view(chart.marks, chart.observer, chart.faintest)
    } else {
      chart.marks.is_empty()
    }
}

spec fn place_of(star: Star, view: Sky) -> Direction {
  view.direction(star.right_ascension, star.declination)
}

spec fn earns_dot(star: Star, view: Sky, faintest: Magnitude?) -> Bool {
  place_of(star, view).z >= 0.0 and not (faintest is some(limit) and star.magnitude > limit)
}

// There's one dot for each star that's up and bright enough, at that star's place and of its size.
spec fn are_dots_of(dots: [Dot], view: Sky, stars: [Star], faintest: Magnitude?) -> Bool {
  dots.map(dot => dot.star) == stars.filter(star => earns_dot(star, view, faintest))
    and every dot in dots {
      identical(dot.direction, place_of(dot.star, view))
        and dot.direction.z >= 0.0
        and dot.center == disc.project(dot.direction)
        and dot.radius == magnitudes.dot_radius(dot.star.magnitude)
    }
}

spec fn is_showing(segment: Segment, view: Sky) -> Bool {
  place_of(segment.start, view).z >= 0.0 or place_of(segment.end, view).z >= 0.0
}

// `visible_path` has its own claims, about where a path starts and ends.
spec fn is_path_of(path: [Point], view: Sky, segment: Segment) -> Bool {
  opaque
  path == segments.visible_path(place_of(segment.start, view), place_of(segment.end, view))
}

// There's one path for each segment that has a star up.
spec fn are_paths_of(paths: [List<Point>], view: Sky, strokes: [Segment]) -> Bool {
  showing = strokes.filter(segment => is_showing(segment, view))
  paths.size == showing.size and every i, segment in showing { is_path_of(paths[i], view, segment) }
}

spec fn has_segment_showing(figure: Figure, view: Sky) -> Bool {
  figure.segments.any(segment => is_showing(segment, view))
}

spec fn is_outline_of(outline: Outline, view: Sky, figure: Figure) -> Bool {
  opaque
  outline.name == figure.name and are_paths_of(outline.paths, view, figure.segments)
}

// There's one outline for each figure that has a segment showing.
spec fn are_outlines_of(outlines: [Outline], view: Sky, figures: [Figure]) -> Bool {
  showing = figures.filter(figure => has_segment_showing(figure, view))
  outlines.size == showing.size
    and every i, figure in showing { is_outline_of(outlines[i], view, figure) }
}

// `faintest` only limits the dots, the planets' among them. A figure keeps its shape, even if some
// of its stars are left out.
pub fn new(
  observer: Observer,
  stars: [Star],
  figures: [Figure],
  faintest: Magnitude?,
  has_planets: Bool = false,
  title: Title? = none,
) -> Chart {
  // The stars' dots and the lines are the same, with the planets or without.
  claim shows(result, observer, stars, figures, faintest)
  claim shows_bodies(result, has_planets)
  claim result.title == title

  view = Sky.new(observer)
  Chart {
    observer,
    faintest,
    dots: dots(view, stars, faintest),
    outlines: outlines(view, figures),
    has_planets,
    marks: if has_planets { marks.in_view(observer, faintest) } else { [] },
    title,
  }
}

// On any chart, a fainter star never has a larger dot.
pub proof fn fainter_dot_is_never_larger(
  chart: Chart,
  stars: [Star],
  figures: [Figure],
  i: Size,
  j: Size,
) {
  require shows(chart, chart.observer, stars, figures, chart.faintest)
  require i < chart.dots.size, j < chart.dots.size
  require chart.dots[i].star.magnitude <= chart.dots[j].star.magnitude

  claim chart.dots[j].radius <= chart.dots[i].radius

  magnitudes.fainter_is_never_larger(chart.dots[i].star.magnitude, chart.dots[j].star.magnitude)
}

fn direction_to(view: Sky, star: Star) -> Direction {
  view.direction(star.right_ascension, star.declination)
}

fn dots(view: Sky, stars: [Star], faintest: Magnitude?) -> List<Dot> {
  claim are_dots_of(result, view, stars, faintest)

  stars.filter_map(star => dot_for(star, direction_to(view, star), faintest))
}

fn dot_for(star: Star, direction: Direction, faintest: Magnitude?) -> Dot? {
  claim (result is not none)
    == (direction.z >= 0.0 and not (faintest is some(limit) and star.magnitude > limit))

  if faintest is some(limit) and star.magnitude > limit { return none }
  if not sky.is_up(direction) { return none }
  Dot {
    star,
    direction,
    center: disc.project(direction),
    radius: magnitudes.dot_radius(star.magnitude),
  }
}

fn outlines(view: Sky, figures: [Figure]) -> List<Outline> {
  claim are_outlines_of(result, view, figures)

  var showing = List<Outline>()
  for figure in figures {
    outline = outline_of(view, figure)
    if not outline.paths.is_empty() { showing.push(outline) }
  }

  showing
}

fn outline_of(view: Sky, figure: Figure) -> Outline {
  claim is_outline_of(result, view, figure)
  claim result.paths.is_empty() == not has_segment_showing(figure, view)

  var paths = List<List<Point>>()
  for at, segment in figure.segments {
    invariant are_paths_of(paths, view, figure.segments[..at])

    path = segments.visible_path(direction_to(view, segment.start), direction_to(view, segment.end))
    if not path.is_empty() { paths.push(path) }
  }

  Outline { name: figure.name, paths }
}
