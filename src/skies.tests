// Builds the charts that several modules' tests share.
import vectors
import ./bodies { Body }
import ./catalog { Star }
import ./chart { Chart, Dot }
import ./disc { Point }
import ./figures
import ./helpers
import ./magnitudes { Magnitude }
import ./marks { Mark }
import ./sky { Observer }

pub fn chart_of(
  observer: Observer,
  star_list: Str = "",
  figure_list: Str = "",
  faintest: Magnitude? = none,
  has_planets: Bool = false,
) -> Chart {
  list = catalog.parse(star_list)
  chart.new(observer, list.stars, figures.parse(figure_list, list), faintest, has_planets)
}

pub const sample_stars: Str = embed "../samples/stars.txt"
pub const sample_figures: Str = embed "../samples/figures.txt"

pub fn sample_chart(observer: Observer, faintest: Magnitude? = none) -> Chart {
  chart_of(observer, sample_stars, sample_figures, faintest)
}

pub fn sample_chart_with_planets(observer: Observer, faintest: Magnitude? = none) -> Chart {
  chart_of(observer, sample_stars, sample_figures, faintest, has_planets: true)
}

pub fn titled(drawn: Chart, text: Str) -> Chart { Chart { ..drawn, title: helpers.title(text) } }

// Lettering doesn't go by a star's coordinates or direction, so those don't match its center.
pub fn dot_at(center: Point, magnitude: Magnitude, name: Str = "Spot") -> Dot {
  Dot {
    star: Star { name, right_ascension: 0, declination: 0, magnitude },
    direction: vectors.vec3(0.0, 0.0, 1.0),
    center,
    radius: magnitudes.dot_radius(magnitude),
  }
}

// Bright dots all over the disc leave no clear place for any lettering.
pub fn crowded(drawn: Chart) -> Chart {
  var dots = List<Dot>()
  for distance in 0..=10_000 by 250 {
    for azimuth in 0..360 by 2 {
      dots.push(Dot { ..dot_at(disc.polar(distance, F64(azimuth)), 2.0), radius: 150 })
    }
  }

  Chart { ..drawn, dots }
}

pub const leo_stars = """
  Epsilon Leo 09h45m51.1s +23d46m27s 3.0
  Rasalas     09h52m45.8s +26d00m25s 3.9
  Adhafera    10h16m41.4s +23d25m02s 3.4
  Algieba     10h19m58.4s +19d50m29s 2.0
  Eta Leo     10h07m20.0s +16d45m46s 3.5
  Regulus     10h08m22.3s +11d58m02s 1.4
  Chertan     11h14m14.4s +15d25m46s 3.3
  Denebola    11h49m03.6s +14d34m19s 2.1
  Zosma       11h14m06.5s +20d31m25s 2.6
  """

pub const leo =
  "Leo: Epsilon Leo, Rasalas, Adhafera, Algieba, Eta Leo, Regulus, Chertan, Denebola, "
    + "Zosma, Algieba"

// One of the places in a patch that's 1,600 across, which is the width of two or three names.
pub type Offset = Int where -40 <= it <= 40
pub data Spot { across: Offset, down: Offset }

fn Spot.point(self) -> Point {
  x = F64(3000 + 20 * @across)
  y = F64(20 * @down)
  disc.polar(x.hypot(y).to_int() else panic("it's finite"), (-x).atan2(-y).to_degrees())
}

pub type Tenths = Int where -50 <= it <= 50

const star_names = ["Ain", "Rigil Kentaurus", "Vega", "WEZEN", "Вега", "illi", "Gomeisa", "Algol"]

// A chart with nothing but these stars and bodies, as many of them as there are names for.
pub fn huddle(star_spots: [(Spot, Tenths)], body_spots: [(Spot, Tenths)]) -> Chart {
  var drawn = chart_of(helpers.march_evening(), has_planets: true)
  direction = drawn.marks[0].direction
  for i, (spot, tenths) in star_spots.first_items(star_names.size) {
    drawn.dots.push(dot_at(spot.point(), Magnitude.units(tenths), star_names[i]))
  }

  drawn.marks.clear()
  for i, (spot, tenths) in body_spots.first_items(Body.all.size) {
    body = Body.all[Body.all.size - 1 - i]
    magnitude: Magnitude? = if body is :sun | :moon { none } else { Magnitude.units(tenths) }
    radius = magnitude.map(magnitudes.dot_radius) else marks.disc_radius
    drawn.marks.push(Mark { body, direction, magnitude, center: spot.point(), radius })
  }

  drawn.marks.sort_by(mark => -mark.radius)
  drawn
}
