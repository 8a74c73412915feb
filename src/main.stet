// The skydome command: reads the two files, and prints or saves the chart.
import cli
import io
import system
import time
import ./caption
import ./catalog
import ./chart
import ./diameter { Diameter }
import ./entries { Mistake }
import ./figures
import ./magnitudes { Magnitude }
import ./sky { Latitude, Longitude, Observer }
import ./svg
import ./titles { Title }

// Draws the sky above a place, at a time, as an SVG star chart.
data Options {
  stars: cli.File,  // the star list, with lines like "Sirius 06h45m08.9s -16d42m58s -1.5"
  figures: cli.File,  // the stick figures, with lines like "Crux: Acrux, Gacrux"
  latitude: Latitude,  // north is positive
  longitude: Longitude,  // east is positive
  time: Moment,  // in UTC, like 2027-01-07T21:00:00Z
  faintest: Magnitude?,  // leave out the stars that are fainter than this
  planets: Bool,  // add the Sun, the Moon and the planets, and say how dark it is
  title: Title?,  // put this line at the top of the caption, like "Year 5 star night"
  size: Diameter = diameter.standard,  // the chart's width, in mm, cm, in or px
  out: cli.File?,  // save the chart here instead of printing it
}
  where not planets or has_known_planets(time),
    "--planets needs a time in the UTC years 1900 to 2050",
    not (title is some(own) and not caption.has_room_for(own)),
    "--title is too long to fit across the chart, which has room for about 170 letters"

fn has_known_planets(moment: Moment) -> Bool { 1900 <= time.date(moment).year <= 2050 }

Options is cli.Cli {
  stars as "STARS"
  figures as "FIGURES"
  latitude as "--lat DEGREES"
  longitude as "--lon DEGREES"
  time as "--time TIME"
  faintest as "--faintest MAGNITUDE"
  title as "--title TEXT"
  size as "--size LENGTH"
  out as "-o --out FILE"
}

data Failure { exit_code: u8, message: Text }

fn mistake_in(file: cli.File, mistake: Mistake) -> Failure {
  Failure { exit_code: 1, message: "{file.text()}:{mistake.line}: {mistake.message}" }
}

fn cannot_start(message: Str) -> Failure { Failure { exit_code: 2, message } }

fn cannot_write(error: io.Error) -> Failure {
  Failure { exit_code: 3, message: "couldn't write the chart: {error}" }
}

fn read_input(path: Path, out: Path?) -> List<u8> {
  contents = io.read(path) catch e { fail cannot_start("{e}") }
  if out is some(saved) {
    // The input has just been read, so it's the output that can't be looked up.
    is_same = io.is_same_file(path, saved) catch e { fail cannot_write(e) }
    if is_same { fail cannot_start("--out would overwrite one of the inputs") }
  }

  contents
}

fn write_chart(page: Str, out: Path?) {
  io.save_or_print(out, add => add(page)) catch e { fail cannot_write(e) }
}

spec fn requested_observer(options: Options) -> Observer {
  Observer { latitude: options.latitude, longitude: options.longitude, time: options.time }
}

fn run(options: Options) {
  // Each file is parsed whole, and the figures are joined to the stars that were read.
  claim before catalog.parse(contents, has_planets) {
    has_planets == options.planets
      and any io.read(path, _) returned bytes { path == options.stars.path() and bytes == contents }
  }

  claim before figures.parse(contents, stars) {
    any io.read(path, _) returned bytes { path == options.figures.path() and bytes == contents }
      and any catalog.parse(_, _) returned list { identical(list, stars) }
  }

  // A chart is only drawn if neither file has a mistake, and it's the one that was asked for.
  claim before svg.render(drawn, size) {
    size == options.size
      and drawn.title == options.title
      and chart.shows_bodies(drawn, options.planets)
      and any catalog.parse(_, _) returned list {
        any figures.parse(_, _) returned stick_figures {
          chart.shows(
            drawn,
            requested_observer(options),
            list.stars,
            stick_figures,
            options.faintest,
          )
        }
      }
  }

  // That chart is what's written, and no file is changed in any other way.
  claim before write_chart(text, _) {
    any svg.render(_, _) returned page { page == text }
  }

  claim if succeeds { write_chart returned _ }
  claim never uses files except [files.read, write_chart]

  out = options.out?.path()
  star_file = read_input(options.stars.path(), out)
  figure_file = read_input(options.figures.path(), out)
  list = catalog.parse(star_file, options.planets) catch e { fail mistake_in(options.stars, e) }
  stick_figures = figures.parse(figure_file, list) catch e { fail mistake_in(options.figures, e) }

  observer = Observer {
    latitude: options.latitude,
    longitude: options.longitude,
    time: options.time,
  }

  sky_chart =
    chart.new(observer, list.stars, stick_figures, options.faintest, options.planets, options.title)
  write_chart(svg.render(sky_chart, options.size), out)
}

fn main() -> u8 {
  options = cli.read<Options>("skydome") catch e { return cli.report(e) }
  run(options) catch failure {
    return io.report(failure.exit_code, "skydome: {system.unquoted_line(failure.message)}")
  }

  0
}
