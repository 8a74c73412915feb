// Works out which dots and lines are on a chart, and where.
import ./catalog { Star }
import ./disc { Point }
import ./figures { Figure }
import ./magnitudes { DotRadius, Magnitude }
import ./segments
import ./sky { Direction, Observer, Sky }

pub data Dot { star: Star, direction: Direction, center: Point, radius: DotRadius }

// The part of a figure that's above the horizon, with a path for each segment that shows.
pub data Outline { name: Text, paths: List<List<Point>> }

pub data Chart {
  observer: Observer,
  faintest: Magnitude?,
  dots: List<Dot>,
  outlines: List<Outline>,
}

// `faintest` only limits the dots. A figure keeps its shape, even if some of its stars are left
// out.
pub fn new(observer: Observer, stars: [Star], figures: [Figure], faintest: Magnitude?) -> Chart {
  view = Sky.new(observer)
  Chart { observer, faintest, dots: dots(view, stars, faintest), outlines: outlines(view, figures) }
}

fn direction_to(view: Sky, star: Star) -> Direction {
  view.direction(star.right_ascension, star.declination)
}

fn dots(view: Sky, stars: [Star], faintest: Magnitude?) -> List<Dot> {
  // With `magnitudes.fainter_is_never_larger`, this orders all the dots on a chart.
  claim every dot in result { dot.radius == magnitudes.dot_radius(dot.star.magnitude) }

  stars.filter_map(star => dot_for(star, direction_to(view, star), faintest))
}

fn dot_for(star: Star, direction: Direction, faintest: Magnitude?) -> Dot? {
  claim (result is not none)
    == (direction.z >= 0.0 and not (faintest is some(limit) and star.magnitude > limit))

  if faintest is some(limit) and star.magnitude > limit { return none }
  if not sky.is_up(direction) { return none }
  Dot {
    star,
    direction,
    center: disc.project(direction),
    radius: magnitudes.dot_radius(star.magnitude),
  }
}

fn outlines(view: Sky, figures: [Figure]) -> List<Outline> {
  figures.map(figure => outline_of(view, figure)).filter(outline => not outline.paths.is_empty())
}

fn outline_of(view: Sky, figure: Figure) -> Outline {
  paths = figure.segments.map(segment => {
    segments.visible_path(direction_to(view, segment.start), direction_to(view, segment.end))
  })

  Outline { name: figure.name, paths: paths.filter(path => not path.is_empty()) }
}
