# Reviews

## 2027-01-07, at d471d0a

One bug, in where names are printed. No panic, lost data or misplaced star was found.

### Bug: a name can be printed at the wrong planet or star

Each input is `skydome samples/stars.txt samples/figures.txt` with the options below. All exit with 0.
Places are in the SVG's units, and each chart was also looked at in Chromium.

1. `--lat 51.48 --lon -0.1 --time 2027-03-29T22:00:00Z --planets`. Mars is at (1137, 2967) and Jupiter
   at (1547, 3002). `Mars` is printed at (1676, 2697), right above Jupiter, with no pointer. So
   Jupiter seems to have two names, and Mars none.
2. `--lat 51.48 --lon -0.1 --time 2028-04-12T22:00:00Z --planets`. Venus is at (7289, -4021) and
   Uranus at (7934, -3791). `Uranus` is right under Venus, at (7396, -3471), and `Venus` right above
   Uranus, at (7998, -3946). Neither has a pointer, so they can be read as swapped.
3. `--lat -33.87 --lon 151.21 --time 2027-01-18T21:00:00Z`. `Hadar` is at (119, 2233), right above
   Rigil Kentaurus at (172, 2412). Hadar is at (579, 2415).
4. `--lat 51.48 --lon -0.1 --time 2027-05-26T21:00:00Z`. `Altair` is at (-8997, -1797), right under
   Tarazed at (-9166, -2068). Altair is at (-9510, -2111).

The right answer is a name that a reader takes for its own object's. README.md and NOTES.md say that
a body's name is beside it, or else joined to it by a pointer, and that a star's with no room is left
out. On paper, the name is the only way to tell which dot is which, so these charts send a visitor to
the wrong one.

It isn't rare. Of 2,920 London charts, hourly from 19:00 to 22:00 UTC through 2027 and 2028, 118 have
a body's name with no pointer that's nearer to another body than to its own. Some of those are still
easy to read, as when the other is the Moon.

### For the owner to decide

README.md or NOTES.md names each of these gaps, so they aren't counted as bugs.

- **A title often takes the caption in among the stars, which then print on the time and site too.**
  The table counts the London charts, at 21:00 UTC on each day of 2027 with `--planets`, that have a
  star of magnitude 4.5 or brighter on the caption. The deep list is the samples and 9,100 random
  stars down to magnitude 6.5. On one of its charts, a star was printed on the longitude. The ticket
  asks for titles as long as these, so this bears on the open question in NOTES.md.

  | Letters in the title | none | 17 | 53 | 92 | 121 |
  |-|-|-|-|-|-|
  | The samples | 0 | 0 | 0 | 1 | 131 |
  | The deep list | 47 | 151 | 331 | 365 | 365 |

- **A Greek or Russian title is refused from about 140 letters,** when it would take about 80% of the
  chart's width. The message and README.md say that there's room for about 170.
- **A title of 150 letters or more can lie over a body.** That happened on 2 of 20,000 random charts.
- **A damaged star list can give a wrong chart with no warning,** in the two ways that README.md gives.
  There's a third: if a line that ends in a comment runs into the next, that star is lost.

### What was tried

- 20,000 random sites, times and titles with the samples. Each star's place matched another formula
  to 3 units. By Liberation Sans's widths, all lettering was inside the rim, and none overlapped.
  Each title that was accepted came out word for word.
- Long titles in Vietnamese, Japanese, Arabic and Tamil, and with emoji, measured in Chromium with
  this machine's few fonts. None reached the rim.
- 1,000 charts without `--title` were byte for byte those of the program before that option.
- Two solar eclipses, two transits, a conjunction and an occultation, from memory. All matched.
- Options at their edges: the poles, leap seconds, offsets, the years 0, 1900, 2050 and 9999, extreme
  magnitudes and sizes, and titles with markup, dashes, controls and bad UTF-8.
- Files that were doubled, run together, in UTF-16 or with NULs, and a chart given as an input. Stars
  that coincide or are nearly opposite.
- Pipes, links, `--out` naming an input in four ways, a full disk, and a save that fails partway.
- 2.5 million stars, 300,000 stars bright enough to be named, and 100,000 figures: 3 s at most.

## 2027-01-07, a second review, at 20ac28e

Two more bugs, both in the lettering. No panic, lost data, or misplaced line or Moon was found.
The code is the same as in the review above, so that review's bug is still there.

### Bug: a constellation's name can be printed on another constellation

The review above covers the names of stars and bodies. This is about the figures' names. All of these
exit with 0, and were looked at in Chromium.

1. Add Serpens, the one constellation that's in two parts, to the samples. To the star list:

       Beta Ser     15h46m11.3s  +15d25m19s  3.7
       Gamma Ser    15h56m27.2s  +15d39m42s  3.9
       Kappa Ser    15h48m44.4s  +18d08m30s  4.1
       Delta Ser    15h34m48.1s  +10d32m20s  3.8
       Epsilon Ser  15h50m49.0s  +04d28m40s  3.7
       Mu Ser       15h49m37.2s  -03d25m49s  3.5
       Xi Ser       17h37m35.2s  -15d23m55s  3.5
       Eta Ser      18h21m18.6s  -02d53m56s  3.3
       Alya         18h56m13.2s  +04d12m13s  4.6

   And to the figures:

       Serpens: Beta Ser, Gamma Ser, Kappa Ser, Beta Ser, Delta Ser, Unukalhai, Epsilon Ser, Mu Ser
       Serpens: Xi Ser, Eta Ser, Alya

   With `--lat 34.12 --lon -118.3 --time 2027-07-15T05:00:00Z`, `Serpens` is printed at (-746, 2649).
   That's inside Ophiuchus's outline, right above `Ophiuchus` at (-643, 3165). So Ophiuchus has two
   names, and neither part of Serpens has one, though there's clear room beside both. At that site and
   hour, the name is inside Ophiuchus on 153 of the 244 nights of 2027 on which it's printed.
2. The samples alone, with `--lat 51.48 --lon -0.1 --time 2027-06-10T21:00:00Z`. `Taurus` is at
   (6481, -6649), against the side of Auriga, and reads as that line's name. All that's up of Taurus is
   a stub at (6471, -7493), which is hidden under Elnath's dot.
3. The samples alone, with `--lat 51.48 --lon -0.1 --time 2027-02-14T21:00:00Z`. `Corona Borealis` is
   at (-5380, -7102), on top of Boötes, and about four times as far from its own lines.

The right answer is a name that a reader takes for its own figure's, or none: NOTES.md says that a
figure is named where there's room, and that otherwise its name is left out. A visitor who learns the
sky from the first chart learns the wrong constellation.

With the samples alone, 196 of 1,095 evening charts (each night of 2027 in London, Sydney and Los
Angeles) have a figure's name that's nearer to another figure's lines than to its own. Many of those
are close calls that can still be read.

### Bug: a Hebrew or Arabic title with a Latin word in it is printed out of order

With the samples and `--lat 32.08 --lon 34.78 --time 2027-07-15T19:00:00Z`, give either title:

    ערב כוכבים של NASA בתל אביב!
    ليلة النجوم مع نادي STEM في دبي

They mean "NASA's star night in Tel Aviv!" and "Star night with the STEM club in Dubai". Each should
read from the right in the order that it was typed, since README.md says that a title "prints as
typed", and rule 12 says "word for word".

The program exits with 0, and the SVG has the right characters. But in Chromium, the words before the
Latin one and those after it have changed sides. From the right, the first title's six words come in
the order 5, 6, 4, 1, 2, 3, and the `!` is at the start. The second's seven come as 6, 7, 5, 1, 2, 3, 4.
A title of Hebrew words alone is in order. Typing a right-to-left mark (U+200F) at each end doesn't help.

### For the owner to decide

README.md or NOTES.md names the first three gaps, so they aren't counted as bugs.

- **A pointer may cross another planet, and then seems to point at it.** With the samples and
  `--lat 51.48 --lon -0.1 --time 2027-08-20T19:00:00Z --planets`, Mercury's pointer runs through Venus
  and ends on Jupiter's dot, while `Jupiter` is right under Mercury. The two read as swapped. Of the
  2,920 London charts of the review above, 20 have a pointer that enters another planet's ring.
- **Faint stars are printed on the caption, even with no title.** Only dots of magnitude 4.5 or brighter
  are avoided. With 9,000 more random stars, down to 6.5, there's a dot on the time or the site on 363
  of 365 London nights, where it can pass for a decimal point.
- **The Sun's large disc shows eclipses and transits that aren't happening.** At noon in London in 2027,
  a planet's center is on the Sun's disc on 76 days, and the Moon's disc overlaps it on 7.
- **A damaged figures file can lose lines with no warning,** despite rule 6. That happens if it's cut
  off right after a star's name, or if a line that ends in a comment runs into the next. What's left
  is a valid file, and README.md only gives such gaps for the star list.

### What was tried

- 4,000 random sites and times from 1900 to 2050, against separate formulas. Every line was there, with
  its ends within 2 units, including 30,388 that were cut at the horizon. The Moon's lit side was
  within 0.2° of the Sun's bearing, where the two weren't nearly together or opposite. The word for the
  twilight was right, and `--planets` changed no dot or line.
- About 60 spellings of times, angles, magnitudes and sizes. Each was read rightly or refused. Options
  that were repeated, out of order or missing a value, and titles that look like options or files.
- Stars and figures named with markup, controls, colons, commas, superscripts and catalog numbers.
  Every SVG was well formed. CSV, odd line ends, repeated strokes, and a star joined to itself.
- 40 runs saving to one file at once, which left one whole chart. Long and non-UTF-8 file names, a
  folder as `--out`, and keeping a file's permissions. The default size printed on one page.
- One figure of 600,000 lines (2 s), and names of 5 million letters (8 s).
