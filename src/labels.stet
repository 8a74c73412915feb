// The lettering on a chart. Like everything else, it's inside the horizon.
import ./chart { Chart }
import ./disc
import ./sky { Observer }

pub table Style | font_size: Int {
  cardinal      | 520
  caption       | 230
}

// x and y are the middle of the text.
pub data Label { text: Text, style: Style, x: Int, y: Int }

table Cardinal | letter: Str | azimuth: F64 {
  north        | "N"         | 0.0
  east         | "E"         | 90.0
  south        | "S"         | 180.0
  west         | "W"         | 270.0
}

const cardinal_distance = 9400
const caption_distance = 8600
const caption_spacing = 320

pub fn for_chart(chart: Chart) -> List<Label> { cardinal_points() + caption(chart) }

fn cardinal_points() -> List<Label> {
  Cardinal.all.map(cardinal => {
    at = disc.polar(cardinal_distance, cardinal.azimuth)
    Label { text: cardinal.letter, style: :cardinal, x: at.x, y: at.y }
  })
}

// Says where and when the chart is for, so that printed charts can be told apart.
fn caption(chart: Chart) -> List<Label> {
  var place = site_text(chart.observer)
  if chart.faintest is some(limit) { place.add(", to magnitude {limit}") }

  // It goes below the visible pole, since the stars there climb higher later, and those that skim
  // the opposite horizon never do.
  y = if chart.observer.latitude >= 0.0 { -caption_distance } else { caption_distance }
  [
    Label {
      text: time_text(chart.observer.time),
      style: :caption,
      x: 0,
      y: y - caption_spacing / 2,
    },
    Label { text: place, style: :caption, x: 0, y: y + caption_spacing / 2 },
  ]
}

pub fn site_text(observer: Observer) -> Text {
  "{angle_text(observer.latitude, "N", "S")} {angle_text(observer.longitude, "E", "W")}"
}

fn angle_text(degrees: F64, positive: Str, negative: Str) -> Text {
  side = if degrees < 0.0 { negative } else { positive }
  "{degrees.abs().to_fixed(4).without_trailing_zeros()}°{side}"
}

pub fn time_text(time: Moment) -> Text {
  "{time}".trim_suffix("Z").trim_suffix(".000").replace("T", " ") + " UTC"
}
