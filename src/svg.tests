import unicode
import ./helpers
import ./skies { chart_of, titled }

fn polar_svg(star_list: Str, figure_list: Str = "") -> Text {
  render(chart_of(helpers.north_pole(), star_list, figure_list), diameter.standard)
}

test "a star is a dot, with its coordinates as they were written" {
  expect polar_svg("South 18h41m50.5s +30d00m00s 2.0").contains(
    `<circle cx="0" cy="5774" r="67.4"><title>South: 18h41m50.5s +30d00m00s, magnitude 2.0, `
      + "altitude 30.0°, azimuth 180.0°</title></circle>"
  )
}

test "an azimuth just short of north is shown as 0" {
  expect polar_svg("North 06h41m51.0s +30d00m00s 2.0").contains("azimuth 0.0°")
}

test "a line to a star that has set ends on the rim" {
  page = polar_svg("Up 12h41m50.5s +01d00m00s 1\nDown 12h41m50.5s -20d00m00s 1", "Post: Up, Down")
  expect page.contains(`<path d="M9827,0L10000,0"><title>Post</title></path>`)
  expect not page.contains("Down")
}

test "each segment that shows is a stroke of its own, with the points between its ends" {
  star_list = """
    East High 00h41m50.5s +04d00m00s 1
    East Low  00h41m50.5s -20d00m00s 1
    West Low  12h41m50.5s -20d00m00s 1
    West High 12h41m50.5s +01d00m00s 1
    West Top  12h41m50.5s +03d00m00s 1
    """
  page = polar_svg(star_list, "Dip: East High, East Low, West Low, West High, West Top")

  // An altitude is drawn at 10,000 tan(45° - altitude / 2) from the center.
  strokes = ["M-9325,0L-9545,0L-9770,0L-10000,0", "M10000,0L9827,0", "M9827,0L9657,0L9490,0"]
  expect page.contains("<path d=\"{strokes.join("")}\"><title>Dip</title></path>")
}

test "a name can't break the markup" {
  page = polar_svg("<b>&\u{1} 00h00m00.0s +45d00m00s 1")
  expect page.contains("<title>&lt;b&gt;&amp;\u{fffd}: ")
}

test "the tab gives the site and time, and the page is lettered" {
  page = polar_svg("")
  expect page.contains("<title>The sky from 90°N 0°E at 2000-01-01 12:00:00 UTC</title>")
  expect page.contains(`<text x="-9400" y="187" font-size="520" fill="black">E</text>`)
}

// The proofs are about the dots' and lines' own elements. What's around those decides whether they
// can be seen, and where.
test "the whole disc is in view, and nothing moves, hides or unclips what's drawn on it" {
  lines = polar_svg("").lines().filter(line => not line.starts_with("<text "))
  expect lines.filter(line => not line.starts_with(first_tick)).join("\n") == """
    <svg xmlns="http://www.w3.org/2000/svg" width="180mm" height="180mm" viewBox="-10000 -10000 20000 20000">
    <title>The sky from 90°N 0°E at 2000-01-01 12:00:00 UTC</title>
    <clipPath id="horizon"><circle r="10000"/></clipPath>
    <g clip-path="url(#horizon)">
    <circle r="10000" fill="white"/>
    <g id="guides" fill="none" stroke="#c4c4c4" stroke-width="12">
    <path d="M-150,0H150M0,-150V150"/>
    <circle r="2679" stroke-dasharray="60 90"/>
    <circle r="5774" stroke-dasharray="60 90"/>
    </g>
    <g id="labels" font-family="Helvetica, Arial, sans-serif" text-anchor="middle">
    </g>
    <g id="figures" fill="none" stroke="#5b7fb5" stroke-width="22" stroke-linecap="round" stroke-linejoin="round">
    </g>
    <g id="stars" fill="black">
    </g>
    <g id="rim" fill="none" stroke="black">
    <circle r="9985" stroke-width="30"/>
    </g>
    </g>
    </svg>
    """
}

const first_tick = `<path d="M0,-10000L0,-9780`

test "the rim has a tick at every 10 degrees" {
  ticks = polar_svg("").lines().filter(line => line.starts_with(first_tick)).join("")
  expect ticks.count("M") == 36
  expect ticks.contains("M-5000,-8660L-4940,-8556M") and ticks.contains("M-10000,0L-9780,0M")
}

fn svg_with_planets(observer: sky.Observer) -> Text {
  twins = "Pollux 07h45m18.9s +28d01m34s 1.1\nCastor 07h34m36.0s +31d53m18s 1.6"
  render(chart_of(observer, twins, "Gemini: Castor, Pollux", has_planets: true), diameter.standard)
}

test "a planet is a dot in a thin ring, with its magnitude and its place" {
  expect svg_with_planets(helpers.march_evening()).contains("""
    <g><title>Mars: magnitude -0.8, altitude 52.8°, azimuth 148.4°</title>
    <circle cx="-1768" cy="2868" r="129.4" fill="#f08c2e"/>
    <circle cx="-1768" cy="2868" r="182" fill="none" stroke="#555555" stroke-width="14" pointer-events="all"/>
    </g>
    """)
}

// The terminator is 360 × |2 × lit - 1| from the center.
test "the Moon is a gray disc, with a white crescent or a white gibbous part" {
  expect svg_with_planets(helpers.march_evening()).contains("""
    <g><title>Moon: altitude 41.3°, azimuth 261.6°</title>
    <circle cx="4477" cy="659" r="360.0" fill="#b8b8b8"/><path d="M-360,0A360,360 0 0 1 360,0A360,65 0 0 0 -360,0Z" transform="translate(4477,659) rotate(60.3)" fill="white"/>
    """)
  expect svg_with_planets(helpers.london("2027-01-26T23:00:00Z"))
    .contains(`d="M-360,0A360,360 0 0 1 360,0A360,180 0 0 1 -360,0Z"`)
}

test "the Sun has twelve rays, which end at the edge of its disc" {
  expect svg_with_planets(helpers.eclipse())
    .contains(`r="275" fill="none" stroke="#f2bd1f" stroke-width="170" stroke-dasharray="54 90"/>`)
}

test "the Moon is drawn over the Sun, and everything else over both" {
  page = svg_with_planets(helpers.eclipse())
  parts = [">Sun: ", ">Moon: ", ">Venus: ", `"guides"`, ">N<", ">Gemini</title>", ">Pollux: "]
  expect parts.map(part => page.find_bytes(part) else panic("{part} is drawn")).is_sorted()
}

test "a body's name is printed, with a pointer if it isn't beside the body" {
  lines = svg_with_planets(helpers.conjunction()).lines()
  jupiter = lines.find_where(line => line.ends_with(">Jupiter</text>")) else panic("it's named")
  saturn = lines.find_where(line => line.ends_with(">Saturn</text>")) else panic("it's named")
  expect lines[jupiter + 1].starts_with("<text ")
  expect lines[saturn + 1]
    == `<line x1="7744" y1="2574" x2="7744" y2="2400" stroke="#444444" stroke-width="10"/>`
}

test "a title is in the caption and begins the tab's text, and can't break the markup" {
  page = render(titled(chart_of(helpers.march_evening()), "</text> Q&A #2"), diameter.standard)
  escaped = "&lt;/text&gt; Q&amp;A #2"
  expect page.lines().filter(line => line.contains("#2")).join("\n") == """
    <title>{escaped}: The sky from 51.48°N 0.1°W at 2027-03-14 21:00:00 UTC</title>
    <text x="0" y="-8678" font-size="230" fill="#444444">{escaped}</text>
    """
}

// The scripts that Unicode 17 writes from the right.
const scripts_from_the_right = Set.of(
  (
    "Adlm Arab Armi Avst Chrs Cprt Elym Gara Hatr Hebr Hung Khar Lydi Mand Mani Mend Merc Mero Narb "
      + "Nbat Nkoo Orkh Ougr Palm Phli Phlp Phnx Prti Rohg Samr Sarb Sidt Sogd Sogo Syrc Thaa Yezi"
  ).words().map(code => "{code}")
)

// This stretches a word in Arabic and several other scripts, so it belongs to no one of them.
const tatweel = '\u{640}'

fn is_set_from_the_right(text: Str, style: Style) -> Bool {
  element = label_markup(Label { text, style, x: 0, y: 0 }).text()
  expect element.ends_with(">{text}</text>\n")
  element.contains(` direction="rtl"`)
}

test "lettering runs from the right if its first letter is of such a script, whichever that is" {
  set_time_limit(120s)
  for code in 0..0x20000 {
    letter = Char.of(u32(code)) else continue
    if not unicode.is_letter(letter) { continue }
    expected = letter == tatweel or scripts_from_the_right.has(unicode.script(letter).label)
    expect is_set_from_the_right("{letter} NASA אב", :title) == expected
  }
}

test "what comes before a name's or a title's first letter makes no difference to its direction" {
  style = each(Style.title, Style.star_name, Style.figure_name)
  start = each("", "2027: ", "(", "★ ", "٢٠٢٧ ", "؟", "\u{200e}", "\u{200f}")
  expect is_set_from_the_right("{start}ليلة STEM!", style)
  expect not is_set_from_the_right("{start}STEM ليلة!", style)
  expect not is_set_from_the_right(start, style)
}
