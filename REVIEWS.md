# Reviews

## 2027-01-07, at d471d0a

One bug, in where names are printed. No panic, lost data or misplaced star was found.

### Bug: a name can be printed at the wrong planet or star

Each input is `skydome samples/stars.txt samples/figures.txt` with the options below. All exit with 0.
Places are in the SVG's units, and each chart was also looked at in Chromium.

1. `--lat 51.48 --lon -0.1 --time 2027-03-29T22:00:00Z --planets`. Mars is at (1137, 2967) and Jupiter
   at (1547, 3002). `Mars` is printed at (1676, 2697), right above Jupiter, with no pointer. So
   Jupiter seems to have two names, and Mars none.
2. `--lat 51.48 --lon -0.1 --time 2028-04-12T22:00:00Z --planets`. Venus is at (7289, -4021) and
   Uranus at (7934, -3791). `Uranus` is right under Venus, at (7396, -3471), and `Venus` right above
   Uranus, at (7998, -3946). Neither has a pointer, so they can be read as swapped.
3. `--lat -33.87 --lon 151.21 --time 2027-01-18T21:00:00Z`. `Hadar` is at (119, 2233), right above
   Rigil Kentaurus at (172, 2412). Hadar is at (579, 2415).
4. `--lat 51.48 --lon -0.1 --time 2027-05-26T21:00:00Z`. `Altair` is at (-8997, -1797), right under
   Tarazed at (-9166, -2068). Altair is at (-9510, -2111).

The right answer is a name that a reader takes for its own object's. README.md and NOTES.md say that
a body's name is beside it, or else joined to it by a pointer, and that a star's with no room is left
out. On paper, the name is the only way to tell which dot is which, so these charts send a visitor to
the wrong one.

It isn't rare. Of 2,920 London charts, hourly from 19:00 to 22:00 UTC through 2027 and 2028, 118 have
a body's name with no pointer that's nearer to another body than to its own. Some of those are still
easy to read, as when the other is the Moon.

### For the owner to decide

README.md or NOTES.md names each of these gaps, so they aren't counted as bugs.

- **A title often takes the caption in among the stars, which then print on the time and site too.**
  The table counts the London charts, at 21:00 UTC on each day of 2027 with `--planets`, that have a
  star of magnitude 4.5 or brighter on the caption. The deep list is the samples and 9,100 random
  stars down to magnitude 6.5. On one of its charts, a star was printed on the longitude. The ticket
  asks for titles as long as these, so this bears on the open question in NOTES.md.

  | Letters in the title | none | 17 | 53 | 92 | 121 |
  |-|-|-|-|-|-|
  | The samples | 0 | 0 | 0 | 1 | 131 |
  | The deep list | 47 | 151 | 331 | 365 | 365 |

- **A Greek or Russian title is refused from about 140 letters,** when it would take about 80% of the
  chart's width. The message and README.md say that there's room for about 170.
- **A title of 150 letters or more can lie over a body.** That happened on 2 of 20,000 random charts.
- **A damaged star list can give a wrong chart with no warning,** in the two ways that README.md gives.
  There's a third: if a line that ends in a comment runs into the next, that star is lost.

### What was tried

- 20,000 random sites, times and titles with the samples. Each star's place matched another formula
  to 3 units. By Liberation Sans's widths, all lettering was inside the rim, and none overlapped.
  Each title that was accepted came out word for word.
- Long titles in Vietnamese, Japanese, Arabic and Tamil, and with emoji, measured in Chromium with
  this machine's few fonts. None reached the rim.
- 1,000 charts without `--title` were byte for byte those of the program before that option.
- Two solar eclipses, two transits, a conjunction and an occultation, from memory. All matched.
- Options at their edges: the poles, leap seconds, offsets, the years 0, 1900, 2050 and 9999, extreme
  magnitudes and sizes, and titles with markup, dashes, controls and bad UTF-8.
- Files that were doubled, run together, in UTF-16 or with NULs, and a chart given as an input. Stars
  that coincide or are nearly opposite.
- Pipes, links, `--out` naming an input in four ways, a full disk, and a save that fails partway.
- 2.5 million stars, 300,000 stars bright enough to be named, and 100,000 figures: 3 s at most.
