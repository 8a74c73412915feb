import ./helpers { utc }
import ./magnitudes { Magnitude }

fn lettering(latitude: sky.Latitude, longitude: sky.Longitude, faintest: Magnitude?) -> List<Text> {
  observer = Observer { latitude, longitude, time: utc("2027-01-07T21:00:00Z") }
  for_chart(chart.new(observer, [], [], faintest)).map(label => "{label.x},{label.y} {label.text}")
}

test "an empty sky has its cardinal points and a caption" {
  expect lettering(51.48, -0.1, none) == [
    "0,-9400 N",
    "-9400,0 E",
    "0,9400 S",
    "9400,0 W",
    "0,-8760 2027-01-07 21:00:00 UTC",
    "0,-8440 51.48°N 0.1°W",
  ]
}

test "a southern chart has its caption in the south, with any faintest magnitude" {
  expect lettering(-30.0, 150.0, 4.5)[4..]
    == ["0,8440 2027-01-07 21:00:00 UTC", "0,8760 30°S 150°E, to magnitude 4.5"]
}
