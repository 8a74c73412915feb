// Puts a chart's site and time into words, for its caption and for the browser's tab.
import ./sky { Observer }

pub fn site_text(observer: Observer) -> Text {
  "{angle_text(observer.latitude, "N", "S")} {angle_text(observer.longitude, "E", "W")}"
}

fn angle_text(degrees: F64, positive: Str, negative: Str) -> Text {
  side = if degrees < 0.0 { negative } else { positive }
  "{degrees.abs().to_fixed(4).without_trailing_zeros()}°{side}"
}

pub fn time_text(time: Moment) -> Text {
  "{time}".trim_suffix("Z").trim_suffix(".000").replace("T", " ") + " UTC"
}
