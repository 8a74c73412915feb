# Sky Dome Chart

Draws a round SVG star chart for a place and a time. The zenith is at the center and the horizon is
the rim. North is at the top and east on the left, as they are when you hold the chart overhead.

## Running it

    stet build -o tmp/skydome
    tmp/skydome samples/stars.txt samples/figures.txt \
      --lat 51.48 --lon -0.1 --time 2027-01-07T21:00:00Z -o tmp/tonight.svg

| Option | Meaning |
|-|-|
| `--lat`, `--lon` | The site, in degrees. North and east are positive. |
| `--time` | The moment, in UTC or with an offset such as `+02:00`. |
| `--faintest` | Leaves out stars that are fainter than this magnitude. By default, all are drawn. |
| `--size` | The chart's width in `mm`, `cm`, `in` or `px`. By default, 180mm. |
| `-o`, `--out` | Saves the chart to a file. By default, it's printed to standard output. |

Every chart has the same scale and says where and when it's for, so a set can be compared:

    for month in 01 04 07 10; do
      tmp/skydome samples/stars.txt samples/figures.txt --faintest 4 --size 9cm \
        --lat -33.87 --lon 151.21 --time 2027-$month-15T11:00:00Z -o tmp/sydney-$month.svg
    done

The exit code is 1 for a mistake in a file, 2 for a wrong option or a file that can't be read, and 3
if the chart couldn't be written.

## The files

Both are UTF-8 text, and `#` starts a comment. The star list has a line for each star: its name, its
J2000 right ascension and declination with every digit written out, and its magnitude in tenths.

    Acrux   12h26m35.9s  -63d05m57s  0.8
    Gacrux  12h31m10.0s  -57d06m48s  1.6
    Mimosa  12h47m43.3s  -59d41m20s  1.3
    Imai    12h15m08.7s  -58d44m56s  2.8

The figures file has a line for each stroke of the pen: the figure's name, and the stars that the
stroke joins, in order.

    Crux: Acrux, Gacrux
    Crux: Mimosa, Imai

samples/ has about 200 bright stars and their figures, for trying the program. They were written
from memory, and haven't been checked against a published catalog.

## What's proved, and what's tested

Proved:
- No star's center and no point of a constellation line is outside the horizon circle.
- A segment has a path exactly when one of its stars is up. Each end of the path is on its star if
  that's up, and otherwise on the rim, to within a ten-thousandth of the radius.
- Any right ascension that's accepted prints back as the same text, and each tenth of a second in
  the day has a text that reads back as that number.
- A fainter star never has a larger dot. From magnitude -5 to 8, it has a smaller one.

Only tested:
- Where a star is in the sky and on the chart, and so which stars are up and get dots. That's
  compared with Meeus's worked examples, and with other formulas on 120,000 stars.
- Where on the rim a segment is cut, and that it follows its great circle.
- That the SVG has those points in it, and clips the width of dots, lines and letters to the horizon.
- The rest of reading the files, the placing of names, the options, and saving a chart all or nothing.

Checked at run time: that a sine or a tangent is in range when it's turned into a coordinate.
