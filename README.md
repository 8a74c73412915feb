# Sky Dome Chart

Sky Dome Chart draws a star chart of the sky above your own site, at a time that you choose. It's for
amateur astronomers, club leaders and teachers who want a chart of tonight's sky to print and take
outside.

The chart is a round SVG picture of the stars and the constellations' lines, with larger dots for
brighter stars. The point overhead is at its center, and the horizon is its rim. North is at the top and
east is on the left, as they are when you hold the chart overhead.

## Drawing tonight's chart

Run these two commands in this folder. The first builds the program, and the second draws the sky over
London at 21:00 UTC today, from the sample stars and figures.

    stet build -o tmp/skydome
    tmp/skydome samples/stars.txt samples/figures.txt --planets \
      --lat 51.48 --lon -0.1 --time "$(date -u +%F)T21:00:00Z" -o tmp/tonight.svg

Open tmp/tonight.svg in a browser, and print it from there. For your own sky, change the site and the
time. Only `--lat`, `--lon` and `--time` are required.

| Option | What it does |
|-|-|
| `--lat`, `--lon` | They give the site, in degrees. North and east are positive. |
| `--time` | It gives the moment, in UTC as `2027-01-07T21:00:00Z`, or with an offset such as `+02:00` in place of the `Z`. |
| `--faintest` | It leaves out stars and planets that are fainter than this magnitude. By default, all are drawn. |
| `--planets` | It adds the Sun, the Moon and the planets. The time has to be in the UTC years 1900 to 2050. |
| `--title` | It puts a line of your own at the top of the caption. |
| `--size` | It sets the chart's width, in `mm`, `cm`, `in` or `px`. The default is 180mm. |
| `-o`, `--out` | It saves the chart to a file. By default, the chart is printed to standard output. |

Every chart has the same scale, and a caption that says where and when it's for, so you can compare a
set of them. This draws Sydney's sky in each season:

    for month in 01 04 07 10; do
      tmp/skydome samples/stars.txt samples/figures.txt --faintest 4 --size 9cm \
        --lat -33.87 --lon 151.21 --time 2027-$month-15T11:00:00Z -o tmp/sydney-$month.svg
    done

The exit code is 1 for a mistake in a file, 2 for a wrong option or a file that can't be read, and 3
if the chart couldn't be written.

## A title

`--title "Year 5 star night"` adds a first line to the caption, above the time, and begins the text
that a browser shows on the chart's tab. Spaces at either end are dropped, and a run of spaces becomes
one. Everything else prints as typed. If it starts with a dash, write `--title="-= Star night =-"`.

A title of up to about 65 letters fits in the caption's usual place, by the N or the S. A longer one
takes the caption inward, where the chart is wider. If there's no clear place for it there, stars and
lines are printed across it.

A title is refused, with exit code 2, if it's blank, has a line break, a tab or another control
character, or is too long to fit across the chart. That's about 170 Latin letters, or fewer in
capitals, whatever `--size` is.

## The Sun, Moon and planets

With `--planets`, each of the Sun, the Moon and the planets from Mercury to Neptune is drawn and named
if it's up. This page calls them the bodies.

A planet is an orange dot in a thin ring, as large as a star of its magnitude. The Sun is a yellow disc
with rays, and the Moon a gray one whose lit part is white and faces the Sun. Stars and lines are drawn
on top of them all. In a browser, resting the mouse on a body shows a tooltip with its name, altitude
and azimuth, and a planet's magnitude.

The caption gains a line such as `Night, Moon 41% waxing`, which warns of `Daylight`, or of `Civil`,
`Nautical` or `Astronomical twilight`.

If you've typed a planet into your star list, take it out: with `--planets`, a star with exactly a
body's name, such as `Mars`, is a mistake.

## Names

Figures, and stars of magnitude 1.5 or brighter, are named where there's room. A name belongs to what's
nearest to its letters:

- No other body, and no other star of magnitude 4.5 or brighter, is nearer to a star's or a body's name
  than its own. If no place beside it will do, a star's name is left out, and a body's gets a pointer,
  which is a thin line from the name to the body.
- A pointer touches no other body, unless every clear place for the name would make it, as for a planet
  on the Sun's disc. Then it touches as few as it can.
- No other figure's lines are nearer to a figure's name than its own, or else the name is left out. A
  figure in separate parts, such as Serpens, is named once, by one of them.

A name or a title whose first letter is Hebrew, Arabic or of another right-to-left script runs from the
right.

## The files

Both are UTF-8 text. `#` starts a comment, which runs to the end of its line, whatever it holds. The
last line needs no line break.

The star list has a line for each star: its name, its J2000 right ascension and declination with every
digit written out, and its magnitude.

    Acrux   12h26m35.9s  -63d05m57s  0.8
    Gacrux  12h31m10.0s  -57d06m48s  1.6
    Mimosa  12h47m43.3s  -59d41m20s  1.3
    Imai    12h15m08.7s  -58d44m56s  2.8

A magnitude is written to a tenth, as `1.5`, or as a whole number, as `1`. One in hundredths, such as
`-1.46`, is refused and not rounded, and so is one that ends in its point, such as `1.`.

The figures file has a line for each stroke of the pen: the figure's name, and the stars that the
stroke joins, in order. Write each star with the list's own capitals, since `a Cen` and `A Cen` are
different stars.

    Crux: Acrux, Gacrux
    Crux: Mimosa, Imai

samples/ has about 200 bright stars and their figures, for trying the program. They were written
from memory, and haven't been checked against a published catalog.

## Limits

- Refraction is left out, so a star up to about half a degree below the horizon may be seen in the
  sky, but isn't drawn.
- Stars are precessed from J2000 to the chart's date, but proper motion, nutation and aberration are
  left out. A chart for a year that's thousands of years away is only a rough one, and comes with no
  warning.
- `--planets` only takes the UTC years 1900 to 2050, and exits with 2 for any other time. In those
  years a body is within 0.3° of its place. Jupiter and Saturn may be about 0.2° out, and the others
  about 0.05°.
- The Sun's and the Moon's discs are about 8 to 16 times their real width, so they often overlap when
  there's no eclipse. One that's near the horizon is cut off at the rim, which may take the Moon's lit
  side. The Moon isn't darkened in its own eclipses.
- A planet on the Sun's oversized disc doesn't mean a transit. It's usually just near the Sun in the sky.
- Stars fainter than magnitude 4.5 may be printed on the caption and on names, since a deep chart would
  otherwise have no room for lettering. `--faintest 4.5` leaves those stars out.
- A Greek or Russian title is refused from about 140 letters, and not from the 170 that the message
  gives, because those letters' widths are overestimated.
- A title's width is reckoned for Latin, Greek and Cyrillic letters in Helvetica or Arial. In a much
  wider font or script, the rim may cut the ends of a long one.
- Names are measured in those fonts too. In a wider one, a name in a tight place may touch its
  neighbors, or come nearer to one than to its own dot.
- Damage that leaves a good file isn't caught, and gives no warning:
  - In either file, a line that has run into the comment before it is lost, as Deneb is in
    `... 0.0 # in LyraDeneb 20h41m25.9s ...`.
  - Either file loses the rest if it's cut off at the end of a line or in a comment. So does a figures
    file that's cut off after a star's name, as in `Triangle: Vega, Altair`.
  - A star's line that's cut to a whole magnitude, such as `1.6` to `1`, is read with that magnitude.
  - A star's line that runs into the next before its first coordinate is recognizable, as in
    `Vega 18h3Deneb 20h41m25.9s ...`, becomes part of the next star's name.

## What's proved, and what's only tested

What's proved holds for every input, on any run that doesn't crash. What's only tested has been checked
on examples and on generated inputs.

### Where the stars and lines are

These are proved, with `--planets` or without:
- No star's center and no point of a constellation line is outside the horizon circle.
- The chart has one dot for each star that's up and bright enough, and no others. Each is centered on
  its own star's place.
- A fainter star never has a larger dot. From magnitude -5 to 8, it has a smaller one.
- Where a figure joins two stars, the chart has one line if either is up, and none if both have set.
  It belongs to that figure, and there are no other constellation lines.
- Each end of a line is on its star, if that's up. Otherwise it's on the rim, where the line meets the
  horizon, to within 0.03% of the chart's radius.

The proofs take a star's direction in the sky, and so whether it's up, as given. They do the same with
the projection of a direction onto the chart. Those are only tested, against Meeus's worked examples and
against other formulas on 120,000 stars. That a line follows its great circle between its ends is only
tested too, in the SVG of 2,000 figures.

### The Sun, Moon and planets

These are proved:
- With `--planets`, the chart has each body that's up and bright enough, once, and no other. Its center
  is at its own place, and isn't outside the horizon circle. Without `--planets`, the chart has none.
- `--faintest` never leaves out the Sun or the Moon.
- A planet's dot is as large as a star's of that magnitude. The Sun's and the Moon's discs are one
  size, and larger than any dot.

A body's direction, a planet's magnitude, the Moon's phase, the way that its lit side faces, and the
caption's line about them are only tested. They're compared with Meeus's examples, with known transits
and eclipses, and with another theory in the SVG of 600 charts from 1900 to 2050. The formulas and those
examples were written from memory, and the only outside check is the owner's four charts.

### The caption and the names

These are proved:
- Every chart has its whole caption, once. That's two lines, and one more for each of `--title` and
  `--planets`. If they move, they move together, and keep their words and size.
- A title is in the caption word for word, once its spaces have been tidied.
- Each body on the chart is named once.

The proofs don't say where any of it is printed. These are only tested:
- The caption gives the right time and site, is inside the rim, and takes the nearest clear place of
  those that are tried. With no title or a short one, the samples leave it a clear place at generated
  sites and times.
- A title is printed above the time and inside the rim, has its spaces tidied, and begins the text on
  the browser's tab. The right titles are refused.
- Names take clear places, and have room for Arial's Latin, Greek and Cyrillic letters. The caption and
  the names keep clear of the bodies, unless a very long title has no other place.
- A name is nearest to its own star, body or figure, and a star's is only left out if it has no place.
  A pointer touches as few bodies as any clear place allows. Those are measured by other formulas, on
  generated huddles of stars, bodies and figures, and on the samples at generated sites and times.
- A body's name is inside the rim, and beside the body or joined to it by a pointer, however crowded
  the chart is.
- The right titles and names are marked to run from the right. The order that a viewer then prints
  their words in was only checked by hand, in Chromium.

### Reading your files and options

These are proved:
- Any chart that the command writes is for the site, time, faintest magnitude, title and `--planets`
  that it was given, and from the stars and figures that it read. If it finds a mistake in either
  file, it writes no chart.
- Each star that's read from a line is kept. With `--planets`, no list is accepted that has a star
  with a body's name.
- A right ascension is read as tenths of a second. Any that's accepted prints back as the same text,
  and each tenth of a second in the day has a text that reads back as that number.
- A declination is read as seconds of arc, and each has a text that reads back as that number.

Accepting good files, and finding a bad one's mistake and its line, are only tested. So are splitting a
line into fields, reading a magnitude, and joining stars into figures by their names, capitals included.
Both readers are compared with simple models, on generated files. Reading the options, the limit on the
years, and the exit codes are only tested too.

### The SVG that you get

These are proved:
- The SVG has every dot, line and body of the chart, each at its place, and the dots and bodies at
  their sizes. The bodies are under the lettering, the lines and the stars.
- It has the words of the caption and of every name, with `&`, `<` and the like escaped.

These are only tested:
- It has no other dots or lines, the whole disc is in view, and the width of dots, lines and letters is
  clipped to the horizon.
- The lettering has the right place, size and ink. The bodies have the right inks, rings and tooltips,
  and the Moon is drawn over the Sun.
- Once it's put together, the characters that XML forbids are replaced, and it's printed, or else saved
  whole or not at all.

### What's checked on every run

The program checks that the numbers behind each place and each planet's magnitude are in range, that a
line's stars aren't opposite, and that a place was found for a title and for each body's name. If one
of those checks fails, it crashes and writes no chart.
