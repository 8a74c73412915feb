// Builds the charts that several modules' tests share.
import vectors
import ./catalog { Star }
import ./chart { Chart, Dot }
import ./disc { Point }
import ./figures
import ./helpers
import ./magnitudes { Magnitude }
import ./sky { Observer }

pub fn chart_of(
  observer: Observer,
  star_list: Str = "",
  figure_list: Str = "",
  faintest: Magnitude? = none,
  has_planets: Bool = false,
) -> Chart {
  list = catalog.parse(star_list)
  chart.new(observer, list.stars, figures.parse(figure_list, list), faintest, has_planets)
}

pub const sample_stars: Str = embed "../samples/stars.txt"
pub const sample_figures: Str = embed "../samples/figures.txt"

pub fn sample_chart(observer: Observer, faintest: Magnitude? = none) -> Chart {
  chart_of(observer, sample_stars, sample_figures, faintest)
}

pub fn sample_chart_with_planets(observer: Observer, faintest: Magnitude? = none) -> Chart {
  chart_of(observer, sample_stars, sample_figures, faintest, has_planets: true)
}

pub fn titled(drawn: Chart, text: Str) -> Chart { Chart { ..drawn, title: helpers.title(text) } }

// Lettering doesn't go by a star's coordinates or direction, so those don't match its center.
pub fn dot_at(center: Point, magnitude: Magnitude, name: Str = "Spot") -> Dot {
  Dot {
    star: Star { name, right_ascension: 0, declination: 0, magnitude },
    direction: vectors.vec3(0.0, 0.0, 1.0),
    center,
    radius: magnitudes.dot_radius(magnitude),
  }
}

// Bright dots all over the disc leave no clear place for any lettering.
pub fn crowded(drawn: Chart) -> Chart {
  var dots = List<Dot>()
  for distance in 0..=10_000 by 250 {
    for azimuth in 0..360 by 2 {
      dots.push(Dot { ..dot_at(disc.polar(distance, F64(azimuth)), 2.0), radius: 150 })
    }
  }

  Chart { ..drawn, dots }
}
