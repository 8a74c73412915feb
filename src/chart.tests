import ./coordinates { Declination, RightAscension }
import ./helpers { utc }
import ./sky { Latitude, Longitude }
import ./skies { chart_of, sample_chart, sample_stars }

const star_list = """
  Sirius  06h45m08.9s  -16d42m58s  -1.5
  Canopus 06h23m57.1s  -52d41m44s  -0.7
  Acrux   12h26m35.9s  -63d05m57s   0.8
  Polaris 02h31m49.1s  +89d15m51s   2.0
  Kochab  14h50m42.3s  +74d09m20s   2.1
  """

const figure_list = """
  South: Canopus, Acrux
  Hook: Sirius, Canopus, Acrux
  North: Polaris, Kochab
  """

fn midnight_in_london(faintest: Magnitude?) -> Chart {
  observer = Observer { latitude: 51.5, longitude: 0.0, time: utc("2027-01-01T00:00:00Z") }
  chart_of(observer, star_list, figure_list, faintest)
}

fn Chart.star_names(self) -> List<Text> { @dots.map(dot => dot.star.name) }

test "Sirius is due south at midnight on New Year's Eve, and the far south is hidden" {
  chart = midnight_in_london(none)
  expect chart.star_names() == ["Sirius", "Polaris", "Kochab"]
  expect sky.altitude(chart.dots[0].direction).is_near(90.0 - 51.5 - 16.7, 0.1)
  expect sky.azimuth(chart.dots[0].direction).is_near(180.0, 1.5)
}

test "only the segments that are up have paths" {
  chart = midnight_in_london(none)
  expect chart.outlines.map(outline => "{outline.name} {outline.paths.size}")
    == ["Hook 1", "North 1"]
  expect chart.outlines[0].paths[0][0] == chart.dots[0].center
}

test "the faintest magnitude is included, and doesn't remove lines" {
  expect midnight_in_london(2.0).star_names() == ["Sirius", "Polaris"]
  expect midnight_in_london(-2.0).dots.is_empty()
  expect midnight_in_london(-2.0).outlines == midnight_in_london(none).outlines
}

type Nudge = Int where -2 <= it <= 2

// Rounding matters most where the two stars nearly cancel.
test "a segment between nearly opposite stars can be drawn" (
  latitude: Latitude,
  longitude: Longitude,
  right_ascension: RightAscension,
  declination: Declination,
  nudge: Nudge,
) {
  start = Star { name: "A", right_ascension, declination, magnitude: 1.0 }
  across = (right_ascension + 432_000 + nudge) % 864_000
  end = Star { ..start, right_ascension: across, declination: -declination }
  if nudge == 0 or declination.abs() == 324_000 { return }

  view = Sky.new(Observer { latitude, longitude, time: utc("2000-01-01T12:00:00Z") })
  figure = Figure { name: "Axis", segments: [figures.Segment { start, end }] }
  for path in outline_of(view, figure).paths {
    // No step jumps across the chart: 1.5° is 262 units at the rim, where the scale is largest.
    for i in 1..path.size {
      expect F64(path[i].x - path[i - 1].x).hypot(F64(path[i].y - path[i - 1].y)) < 266.0
    }
  }
}

// Beside the poles, a tenth of a second is the smallest gap that a star list can leave.
test "the pair of stars that's nearest to opposite is cut on the rim" {
  start = Star { name: "A", right_ascension: 0, declination: 323_999, magnitude: 1.0 }
  end = Star { ..start, right_ascension: 432_001, declination: -323_999 }
  time = utc(each("2000-01-01T12:00:00Z", "2027-01-07T21:00:00Z"))
  view = Sky.new(Observer { latitude: each(1.0, 51.5, 90.0), longitude: 0.0, time })
  paths = outline_of(view, Figure { name: "Axis", segments: [Segment { start, end }] }).paths
  expect paths.size == 1
  cut = paths[0][paths[0].size - 1]
  expect F64(cut.x).hypot(F64(cut.y)) > 9999.0
}

test "the two poles share the sample sky between them" {
  time = utc("2027-01-07T21:00:00Z")
  north = sample_chart(Observer { latitude: 90.0, longitude: 0.0, time })
  south = sample_chart(Observer { latitude: -90.0, longitude: 0.0, time })
  expect (north.star_names() + south.star_names()).sorted()
    == catalog.parse(sample_stars).stars.map(star => star.name).sorted()
  in_both = north.outlines.filter(a => south.outlines.any(b => a.name == b.name))
  expect in_both.map(outline => outline.name) == ["Aquila", "Ophiuchus", "Orion", "Virgo"]
}
