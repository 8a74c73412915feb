// These tests run the real main on a simulated machine.
import server/scenarios { CommandResult, check_all_or_nothing, read_file, run_command, write_file }

const star_list = """
  # name  RA           Dec         magnitude
  Sirius  06h45m08.9s  -16d42m58s  -1.5
  Canopus 06h23m57.1s  -52d41m44s  -0.7
  Polaris 02h31m49.1s  +89d15m51s   2.0
  """

const figure_list = "Post: Sirius, Canopus\n"
const london = "stars figures --lat 51.5 --lon -0.1 --time 2027-01-01T00:00:00Z"

fn with_tool(scene: fn()) {
  scenarios.run(
    main,
    autostart: false,
    files: [("stars", star_list), ("figures", figure_list)],
    scene,
  )
}

fn refusal(exit_code: u8, message: Str) -> CommandResult {
  CommandResult { exit_code, stderr: "skydome: {message}\n" }
}

test "the chart is printed, or the same chart is saved" with scenarios {
  with_tool(() => {
    printed = run_command(london)
    expect printed.exit_code == 0 and printed.stderr == ""
    expect printed.stdout.contains(`width="180mm" height="180mm"`)
    expect printed.stdout.contains("<title>Sirius:") and printed.stdout.contains("<title>Polaris:")
    expect printed.stdout.contains("<title>Post<") and not printed.stdout.contains("Canopus")
    expect run_command("{london} -o chart.svg") == CommandResult {}
    expect read_file("chart.svg") == printed.stdout
  })
}

test "--faintest leaves out fainter stars" with scenarios {
  with_tool(() => {
    page = run_command("{london} --faintest -1.5").stdout
    expect page.contains("Sirius") and not page.contains("Polaris")
  })
}

test "--size changes nothing but the size" with scenarios {
  with_tool(() => {
    expect run_command("{london} --size 7.5in").stdout
      == run_command(london).stdout.replace("180mm", "7.5in")
  })
}

test "a time with an offset is the same moment in UTC" with scenarios {
  with_tool(() => {
    expect run_command(london.replace("T00:00:00Z", "T02:00:00+02:00")) == run_command(london)
  })
}

test "a mistake names its file and line, and leaves the old chart alone" with scenarios {
  with_tool(() => {
    write_file("chart.svg", "old")
    write_file("figures", "\nPost: Sirius, Vega")
    expect run_command("{london} -o chart.svg")
      == refusal(1, `figures:2: the star list has no star named "Vega"`)
    write_file("stars", "Vega 18h36m56.3s +38d47m01s bright")
    expect run_command("{london} -o chart.svg")
      == refusal(1, `stars:1: expected a magnitude in tenths like -1.5, but found "bright"`)
    expect read_file("chart.svg") == "old"
  })
}

const sydney = "stars figures --lat -33.87 --lon 151.21 --time 2027-04-15T14:00:00Z"
const capital_a_cen = "A Cen 11h34m45.7s -54d15m51s 4.6\n"
const small_a_cen = "a Cen 14h23m02.2s -39d30m44s 4.4\n"
const menkent = "Menkent 14h06m40.9s -36d22m12s 2.1\n"

test "a figure that names a Cen isn't joined to A Cen" with scenarios {
  with_tool(() => {
    write_file("stars", capital_a_cen + menkent)
    write_file("figures", "Centaurus: a Cen, Menkent\n")
    expect run_command(sydney)
      == refusal(1, `figures:1: the star list has no star named "a Cen", but it has "A Cen"`)
  })
}

test "a list may have both a Cen and A Cen" with scenarios {
  with_tool(() => {
    write_file("stars", capital_a_cen + small_a_cen + menkent)
    write_file("figures", "Centaurus: a Cen, Menkent\n")
    page = run_command(sydney).stdout
    expect page.contains(`<circle cx="1590" cy="2121" r="29.9"><title>A Cen: `)
    expect page.contains(`<circle cx="-772" cy="550" r="32.1"><title>a Cen: `)
    expect page.contains(`"M-772,550L-708,475L-644,399L-580,324L-517,249"><title>Centaurus<`)

    write_file("figures", "# The Centaur\nCentaurus: a Cen, MENKENT\n")
    expect run_command(sydney)
      == refusal(1, `figures:2: the star list has no star named "MENKENT", but it has "Menkent"`)

    write_file("stars", capital_a_cen + small_a_cen + menkent.replace("Menkent", "a   Cen"))
    expect run_command(sydney) == refusal(1, `stars:3: there's already a star named "a Cen"`)
  })
}

test "two exactly opposite stars can't be joined" with scenarios {
  with_tool(() => {
    write_file("stars", "East 01h00m00.0s +10d00m00s 2.0\nWest 13h00m00.0s -10d00m00s 2.0\n")
    write_file("figures", "# No shorter arc joins these\nAxis: East, West\n")
    expect run_command(london)
      == refusal(1, `figures:2: no one line joins "East" and "West", which are exactly opposite`)
  })
}

test "a list that ends in a magnitude's point is refused" with scenarios {
  with_tool(() => {
    write_file("stars", "Pollux 07h45m18.9s +28d01m34s 1.1\nCastor 07h34m36.0s +31d53m18s 1.")
    write_file("figures", "")
    expect run_command(london)
      == refusal(1, `stars:2: expected a magnitude in tenths like -1.5, but found "1."`)
  })
}

test "in both files, a comment takes the rest of its line, and the last line needs no break"
    with scenarios {
  with_tool(() => {
    august = "stars figures --lat 51.48 --lon -0.1 --time 2027-08-15T22:00:00Z"
    vega = "Vega 18h36m56.3s +38d47m01s 0.0"
    altair = "Altair 19h50m47.0s +08d52m06s 0.8\n"
    write_file("stars", "{vega} # in LyraDeneb 20h41m25.9s +45d16m49s 1.3\n{altair}")
    write_file("figures", "Triangle: Vega, Altair")
    damaged = run_command(august)
    expect damaged.exit_code == 0 and damaged.stderr == "" and not damaged.stdout.contains("Deneb")
    expect damaged.stdout.contains("""
      <text x="1414" y="1087" font-size="190" fill="#444444">Vega</text>
      <text x="111" y="3953" font-size="190" fill="#444444">Altair</text>
      <text x="-190" y="2212" font-size="220" fill="#3c62a0">Triangle</text>
      """)

    write_file("stars", "{vega}\n{altair}")
    write_file("figures", "Triangle: Vega, Altair # one sideLyra: Vega, Sheliak\n")
    expect run_command(august) == damaged
  })
}

test "a whole magnitude is accepted, and a figure's own name may change its capitals"
    with scenarios {
  with_tool(() => {
    crux = """
      Acrux  12h26m35.9s -63d05m57s 1
      Gacrux 12h31m10.0s -57d06m48s 1.6
      Mimosa 12h47m43.3s -59d41m20s 1.3
      Imai   12h15m08.7s -58d44m56s 2.8
      """
    write_file("stars", crux)
    write_file("figures", "Crux: Acrux, Gacrux\nCRUX: Mimosa, Imai\n")
    page = run_command(sydney).stdout
    expect page.contains(`r="87.0"><title>Acrux: 12h26m35.9s -63d05m57s, magnitude 1.0,`)
    expect page.contains(`L811,2156M570,2351L702,2351L834,2351L965,2349"><title>Crux<`)
    expect not page.contains("CRUX")
  })
}

test "an input is never overwritten" with scenarios {
  with_tool(() => {
    expect run_command("{london} -o {each("stars", "./stars", "./figures")}")
      == refusal(2, "--out would overwrite one of the inputs")
    expect read_file("stars") == star_list and read_file("figures") == figure_list
  })
}

test "a file that can't be read or written is reported" with scenarios {
  with_tool(() => {
    expect run_command(london.replace("stars", "none"))
      == refusal(2, `"none": no such file or folder`)
    expect run_command("{london} -o none/chart.svg")
      == refusal(3, `couldn't write the chart: "none/chart.svg": no such file or folder`)
  })
}

test "any bad path exits with 2 for an input, and with 3 for the chart" with scenarios {
  bad = each("none/file", "stars/file", "locked/file", "x".repeat(300), ".")
  with_tool(() => {
    write_file("locked/file", "")
    scenarios.main_host().edit_disk(disk => { disk.denied = ["locked", "locked/file"] })
    expect run_command(london.replace(each("stars", "figures"), bad)).exit_code == 2
    unwritten = run_command("{london} -o {bad}")
    expect unwritten.exit_code == 3
    expect unwritten.stderr.starts_with("skydome: couldn't write the chart: ")
  })
}

test "an option that's out of range or malformed is refused by name" with scenarios {
  (option, message) = each(
    ("--lat 90.1", "--lat: must be from -90 to 90"),
    ("--lat NaN", "--lat has to be a number, such as 0.5 or 1e-8"),
    ("--lon -180.5", "--lon: must be from -180 to 180"),
    ("--time 2027-02-30T21:00:00Z", "--time has to be a time, such as 2027-06-04T08:00:00Z"),
    ("--time 2027-01-07T21:00:00", "--time has to be a time, such as 2027-06-04T08:00:00Z"),
    ("--faintest 5.25", "--faintest has to be a number with at most 1 decimal places"),
    ("--size 0", "--size must be a length over 0, like 180mm, 18cm, 7.5in or 800px"),
  )
  with_tool(() => {
    expect run_command("{london} {option}") == refusal(2, "{message} (see --help)")
  })
}

test "whatever fails, the saved chart is the old one or the new one" with scenarios {
  with_tool(() => {
    write_file("chart.svg", "old")
    check_all_or_nothing("{london} -o chart.svg")
  })
}

test "--planets adds the bodies that are up and bright enough, and keeps the stars and lines"
    with scenarios {
  with_tool(() => {
    plain = "stars figures --lat 51.48 --lon -0.1 --time 2027-03-14T21:00:00Z --faintest 4"
    page = run_command("{plain} --planets").stdout
    tooltips = page.lines().filter_map(line => line.strip_prefix("<g><title>"))
    expect tooltips.map(tooltip => tooltip.cut(':').0) == ["Moon", "Jupiter", "Mars"]
    stars_and_lines = page.cut_text(`<g id="figures"`).1 else panic("there's a chart")
    expect run_command(plain).stdout.ends_with(stars_and_lines)
    expect not run_command(plain).stdout.contains("Moon")
  })
}

const at_time = "stars figures --lat 51.48 --lon -0.1 --time"

test "a time outside the UTC years 1900 to 2050 is refused, but only with --planets"
    with scenarios {
  moment = each(
    "1899-12-31T23:59:59Z",
    "1899-12-31T23:59:59.999999Z",
    "1900-01-01T00:30:00+01:00",
    "2050-12-31T23:30:00-01:00",
    "2051-01-01T00:00:00Z",
  )
  with_tool(() => {
    expect run_command("{at_time} {moment} --planets")
      == refusal(2, "--planets needs a time in the UTC years 1900 to 2050 (see --help)")
    expect run_command("{at_time} {moment}").exit_code == 0
  })
}

test "--planets takes the first and last moments of those years" with scenarios {
  moment = each("1900-01-01T00:00:00Z", "2050-12-31T23:59:59.999999Z", "2051-01-01T00:30:00+01:00")
  with_tool(() => {
    expect run_command("{at_time} {moment} --planets").exit_code == 0
  })
}

test "a planet that's typed in by hand is refused with --planets, even if it has set"
    with scenarios {
  with_tool(() => {
    by_hand = "# Typed in by hand\nMars 09h40m00.0s +17d50m00s -0.8\n"
    write_file("stars", "Pollux 07h45m18.9s +28d01m34s 1.1\n{by_hand}")
    write_file("figures", "")
    expect run_command("{at_time} 2027-03-14T09:00:00Z --planets")
      == refusal(1, `stars:3: "Mars" can't be in the star list with --planets`)
    expect run_command("{at_time} 2051-03-14T21:00:00Z").stdout
      .contains(`<circle cx="-1669" cy="2886" r="129.4"><title>Mars: 09h40m00.0s +17d50m00s, `)
  })
}

const twins = """
  Pollux 07h45m18.9s +28d01m34s 1.1
  Castor 07h34m36.0s +31d53m18s 1.6
  Regulus 10h08m22.3s +11d58m02s 1.4
  """

const los_angeles = "stars figures --lat 34.12 --lon -118.3 --time 2027-03-14T21:00:00-07:00"

// Each line of the caption, after the place of its baseline.
fn caption_in(page: Str) -> List<Text> {
  page.lines().filter_map(line => {
    (start, rest) = line.cut_text(`" font-size="230" fill="#444444">`)
    place = start.trim_prefix(`<text x="`).replace(`" y="`, ",")
    "{place} {(try rest).trim_suffix("</text>")}"
  })
}

fn all_but_caption_and_tab(page: Str) -> List<Str> {
  page.lines().filter(line => not line.starts_with("<title>") and not line.contains(`size="230"`))
}

test "--title begins the caption and the tab's text, and changes nothing else" with scenarios {
  with_tool(() => {
    write_file("stars", twins)
    write_file("figures", "Gemini: Castor, Pollux\n")
    page = run_command("{los_angeles} --title 'Year 5 star night'").stdout
    expect page.lines()[1]
      == "<title>Year 5 star night: The sky from 34.12°N 118.3°W at 2027-03-15 04:00:00 UTC</title>"
    expect caption_in(page)
      == ["0,-8678 Year 5 star night", "0,-8358 2027-03-15 04:00:00 UTC", "0,-8038 34.12°N 118.3°W"]
    expect all_but_caption_and_tab(page) == all_but_caption_and_tab(run_command(los_angeles).stdout)
  })
}

test "a title has its spaces tidied, and otherwise prints as typed" with scenarios {
  with_tool(() => {
    write_file("stars", "Acrux 12h26m35.9s -63d05m57s 0.8\nGacrux 12h31m10.0s -57d06m48s 1.6\n")
    write_file("figures", "Crux: Acrux, Gacrux\n")
    page = run_command("{sydney} --title '  Café   night #2: Q&A, ages <12 '").stdout
    escaped = "Café night #2: Q&amp;A, ages &lt;12"
    expect page.contains("<title>{escaped}: The sky from 33.87°S 151.21°E at ")
    expect caption_in(page)
      == ["0,8202 {escaped}", "0,8522 2027-04-15 14:00:00 UTC", "0,8842 33.87°S 151.21°E"]
  })
}

test "with --title and --planets, the caption has four lines" with scenarios {
  with_tool(() => {
    write_file("stars", twins)
    write_file("figures", "Gemini: Castor, Pollux\n")
    plain = "{at_time} 2027-03-14T21:00:00Z --planets --faintest 4"
    page = run_command("{plain} --title 'Open evening'").stdout
    expect caption_in(page) == [
      "0,-8678 Open evening",
      "0,-8358 2027-03-14 21:00:00 UTC",
      "0,-8038 51.48°N 0.1°W, to magnitude 4.0",
      "0,-7718 Night, Moon 41% waxing",
    ]
    expect all_but_caption_and_tab(page) == all_but_caption_and_tab(run_command(plain).stdout)
  })
}

test "a saved chart has its title, in a caption that has moved off Capella" with scenarios {
  with_tool(() => {
    write_file("stars", "Capella 05h16m41.4s +45d59m53s 0.1\nMenkalinan 05h59m31.7s +44d56m51s 1.9")
    write_file("figures", "Auriga: Capella, Menkalinan\n")
    expect run_command("{at_time} 2027-07-15T21:00:00Z --title 'Summer camp' -o chart.svg")
      == CommandResult {}

    // Capella is at (1194, -8611). One step down puts it beside the title, and above the time.
    expect caption_in(read_file("chart.svg") else panic("it's saved"))
      == ["0,-8578 Summer camp", "0,-8258 2027-07-15 21:00:00 UTC", "0,-7938 51.48°N 0.1°W"]
  })
}

const too_long = "is too long to fit across the chart, which has room for about 170 letters"

test "a title that can't be printed whole on one line is refused, and no chart is written"
    with scenarios {
  misfit = "must be one line of UTF-8 text that isn't blank, with no tab or other control character"
  (title, message) = each(
    ("", misfit),
    ("   ", misfit),
    ("Year 5\nstar night", misfit),
    ("Year 5\t", misfit),
    ("Year 5 star night ".repeat(11), too_long),
  )
  with_tool(() => {
    expect run_command("{los_angeles} --title '{title}' {each("", "-o chart.svg")}")
      == refusal(2, "--title {message} (see --help)")
    expect read_file("chart.svg") is none
  })
}

const lyra_stars = """
  Vega      18h36m56.3s +38d47m01s 0.0
  Zeta Lyr  18h44m46.4s +37d36m18s 4.4
  Sheliak   18h50m04.8s +33d21m46s 3.5
  Sulafat   18h58m56.6s +32d41m22s 3.3
  Delta Lyr 18h54m30.3s +36d53m55s 4.3
  """

const lyra = "Lyra: Vega, Zeta Lyr, Sheliak, Sulafat, Delta Lyr, Zeta Lyr\n"

test "a Hebrew title with a Latin word runs from the right, centered and as typed" with scenarios {
  with_tool(() => {
    write_file("stars", lyra_stars)
    write_file("figures", lyra)
    title = "ערב כוכבים של NASA בתל אביב!"
    tel_aviv = "stars figures --lat 32.08 --lon 34.78 --time 2027-07-15T19:00:00Z"
    expect run_command("{tel_aviv} --title '{title}' -o chart.svg") == CommandResult {}
    page = read_file("chart.svg") else panic("it's saved")
    expect page.lines().filter(line => line.contains("direction")).join("\n")
      == `<text x="0" y="-8678" font-size="230" fill="#444444" direction="rtl">` + "{title}</text>"
  })
}

// The elements of the caption, the names and the pointers, which follow the four cardinal letters.
fn lettering_in(page: Str) -> Text {
  page.lines()
    .filter(line => line.starts_with("<text ") or line.starts_with("<line "))[4..]
    .join("\n")
}

test "a long title takes the caption inward, and Hebrew names run from the right" with scenarios {
  with_tool(() => {
    write_file("stars", lyra_stars.replace("Vega", "וגה"))
    write_file("figures", lyra.replace("Vega", "וגה").replace("Lyra", "נבל"))
    title = "Royal Astronomical Society of Canada, Kitchener-Waterloo Centre: Perseid watch at "
      + "Conestogo Lake"
    ontario = "stars figures --lat 43.68 --lon -80.72 --time 2027-08-12T22:30:00-04:00"
    expect lettering_in(run_command("{ontario} --title '{title}'").stdout) == """
      <text x="0" y="-7578" font-size="230" fill="#444444">{title}</text>
      <text x="0" y="-7258" font-size="230" fill="#444444">2027-08-13 02:30:00 UTC</text>
      <text x="0" y="-6938" font-size="230" fill="#444444">43.68°N 80.72°W</text>
      <text x="247" y="492" font-size="190" fill="#444444" direction="rtl">וגה</text>
      <text x="-535" y="419" font-size="220" fill="#3c62a0" direction="rtl">נבל</text>
      """
  })
}

test "a Russian title of 155 letters is refused" with scenarios {
  with_tool(() => {
    title = "Вечер наблюдения звёзд для учеников пятого класса и их родителей на школьном "
      + "стадионе, с телескопами астрономического кружка и горячим чаем для всех гостей"
    moscow = "stars figures --lat 55.75 --lon 37.62 --time 2027-08-12T20:00:00Z"
    expect run_command("{moscow} --title '{title}'")
      == refusal(2, "--title {too_long} (see --help)")
  })
}

fn as_saved_on_windows(text: Str) -> Text { "\u{feff}{text}\n".replace("\n", "\r\n") }

test "Orion is cut at the horizon, from files with CR LF and a byte-order mark" with scenarios {
  with_tool(() => {
    stars = """
      Betelgeuse 05h55m10.3s +07d24m25s 0.5
      Meissa     05h35m08.3s +09d56m03s 3.4
      Bellatrix  05h25m07.9s +06d20m59s 1.6
      Mintaka    05h32m00.4s -00d17m57s 2.2
      Rigel      05h14m32.3s -08d12m06s 0.1
      Saiph      05h47m45.4s -09d40m11s 2.1
      Alnitak    05h40m45.5s -01d56m33s 1.8
      Alnilam    05h36m12.8s -01d12m07s 1.7
      """
    orion = """
      Orion: Betelgeuse, Meissa, Bellatrix, Mintaka, Rigel, Saiph, Alnitak, Betelgeuse
      Orion: Alnitak, Alnilam, Mintaka
      """
    write_file("stars", as_saved_on_windows(stars))
    write_file("figures", as_saved_on_windows(orion))
    page = run_command("{at_time} 2027-01-07T17:00:00Z --faintest 1.7 --size 7.5in").stdout
    expect page.contains(`width="7.5in" height="7.5in"`)
    dots = page.lines().filter(line => line.ends_with("</title></circle>"))
    expect dots.map(dot => dot.cut(':').0) == [
      `<circle cx="-8758" cy="-378" r="97.8"><title>Betelgeuse`,
      `<circle cx="-8166" cy="583" r="74.9"><title>Bellatrix`,
      `<circle cx="-9390" cy="2555" r="107.0"><title>Rigel`,
      `<circle cx="-9302" cy="1084" r="73.0"><title>Alnilam`,
    ]

    // Saiph hasn't risen, so the lines to it from Rigel and Alnitak end on the rim.
    expect page.contains("M-9390,2555L-9549,2474L-9709,2391M-9916,1290L-9717,1161L-9521,1037M")
    expect lettering_in(page) == """
      <text x="0" y="-8678" font-size="230" fill="#444444">2027-01-07 17:00:00 UTC</text>
      <text x="0" y="-8358" font-size="230" fill="#444444">51.48°N 0.1°W, to magnitude 1.7</text>
      <text x="-8919" y="2623" font-size="190" fill="#444444">Rigel</text>
      <text x="-8758" y="-562" font-size="190" fill="#444444">Betelgeuse</text>
      <text x="-8546" y="1241" font-size="220" fill="#3c62a0">Orion</text>
      """
  })
}

test "Uranus is on the Moon's disc, and has a pointer" with scenarios {
  with_tool(() => {
    stars = """
      Zavijava     11h50m41.7s +01d45m53s 3.6
      Porrima      12h41m39.6s -01d26m58s 2.7
      Spica        13h25m11.6s -11d09m41s 1.0
      Heze         13h34m41.6s -00d35m45s 3.4
      Minelauva    12h55m36.2s +03d23m51s 3.4
      Vindemiatrix 13h02m10.6s +10d57m33s 2.8
      """
    virgo = """
      Virgo: Zavijava, Porrima, Spica, Heze, Minelauva, Porrima
      Virgo: Minelauva, Vindemiatrix
      """
    write_file("stars", stars)
    write_file("figures", virgo)
    page =
      run_command("stars figures --lat 0 --lon 72 --time 1970-01-01T00:00:00Z --planets").stdout
    expect page.contains(`<circle cx="-1487" cy="573" r="360.0" fill="#b8b8b8"/>`)
    expect page.contains(`<circle cx="-1411" cy="249" r="21.4" fill="#f08c2e"/>`)
    expect lettering_in(page) == """
      <text x="0" y="-8678" font-size="230" fill="#444444">1970-01-01 00:00:00 UTC</text>
      <text x="0" y="-8358" font-size="230" fill="#444444">0°N 72°E</text>
      <text x="0" y="-8038" font-size="230" fill="#444444">Astronomical twilight, Moon 50% waning</text>
      <text x="-753" y="648" font-size="210" fill="#8a4500">Moon</text>
      <text x="-4179" y="1167" font-size="210" fill="#8a4500">Jupiter</text>
      <text x="-1300" y="-225" font-size="210" fill="#8a4500">Uranus</text>
      <line x1="-1411" y1="-174" x2="-1411" y2="228" stroke="#444444" stroke-width="10"/>
      <text x="-5641" y="2363" font-size="210" fill="#8a4500">Neptune</text>
      <text x="-2529" y="1335" font-size="190" fill="#444444">Spica</text>
      <text x="-2298" y="363" font-size="220" fill="#3c62a0">Virgo</text>
      """
  })
}

test "a figure that's wrapped around others is named toward its own lines" with scenarios {
  with_tool(() => {
    stars = """
      Procyon    07h39m18.1s +05d13m30s 0.4
      Gomeisa    07h27m09.0s +08d17m22s 2.9
      Tejat      06h22m57.6s +22d30m49s 2.9
      Mebsuta    06h43m55.9s +25d07m52s 3.0
      Castor     07h34m35.9s +31d53m18s 1.6
      Pollux     07h45m18.9s +28d01m34s 1.1
      Wasat      07h20m07.4s +21d58m56s 3.5
      Alhena     06h37m42.7s +16d23m57s 1.9
      Betelgeuse 05h55m10.3s +07d24m25s 0.5
      Meissa     05h35m08.3s +09d56m03s 3.4
      Bellatrix  05h25m07.9s +06d20m59s 1.6
      Mintaka    05h32m00.4s -00d17m57s 2.2
      Rigel      05h14m32.3s -08d12m06s 0.1
      Saiph      05h47m45.4s -09d40m11s 2.1
      Alnitak    05h40m45.5s -01d56m33s 1.8
      Alnilam    05h36m12.8s -01d12m07s 1.7
      Sirius     06h45m08.9s -16d42m58s -1.5
      Capella    05h16m41.4s +45d59m53s 0.1
      Aldebaran  04h35m55.2s +16d30m33s 0.9
      """
    stick_figures = """
      Canis Minor: Procyon, Gomeisa
      Gemini: Tejat, Mebsuta, Castor, Pollux, Wasat, Alhena
      Orion: Betelgeuse, Meissa, Bellatrix, Mintaka, Rigel, Saiph, Alnitak, Betelgeuse
      Orion: Alnitak, Alnilam, Mintaka
      Winter Hexagon: Sirius, Procyon, Pollux, Capella, Aldebaran, Rigel, Sirius
      """
    write_file("stars", stars)
    write_file("figures", stick_figures)
    expect lettering_in(run_command("{at_time} 2027-01-07T21:00:00Z").stdout) == """
      <text x="0" y="-8678" font-size="230" fill="#444444">2027-01-07 21:00:00 UTC</text>
      <text x="0" y="-8358" font-size="230" fill="#444444">51.48°N 0.1°W</text>
      <text x="-5502" y="6203" font-size="190" fill="#444444">Sirius</text>
      <text x="-1471" y="5678" font-size="190" fill="#444444">Rigel</text>
      <text x="-475" y="421" font-size="190" fill="#444444">Capella</text>
      <text x="-6097" y="2923" font-size="190" fill="#444444">Procyon</text>
      <text x="-3480" y="3766" font-size="190" fill="#444444">Betelgeuse</text>
      <text x="14" y="3188" font-size="190" fill="#444444">Aldebaran</text>
      <text x="-4781" y="708" font-size="190" fill="#444444">Pollux</text>
      <text x="-4455" y="3096" font-size="220" fill="#3c62a0">Canis Minor</text>
      <text x="-2748" y="1401" font-size="220" fill="#3c62a0">Gemini</text>
      <text x="-3104" y="4744" font-size="220" fill="#3c62a0">Orion</text>
      <text x="-1852" y="3015" font-size="220" fill="#3c62a0">Winter Hexagon</text>
      """
  })
}

test "--help describes --title" with scenarios {
  with_tool(() => {
    expect run_command("--help").stdout.contains("--title TEXT          put this line at the top")
  })
}
