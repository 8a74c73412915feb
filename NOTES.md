# Notes

## Open questions
- Rule 16 is read as being about the clear places for a name. Should a name be printed across stars or
  lines, if that's the only way for its pointer to miss another body? For now it isn't, since it would
  be hard to read. With the samples, that came up on 1 of 30,000 random charts.

## Rules that must always hold
1. Every star is drawn where it is in my sky at that time, and a star that has set isn't drawn.
2. Nothing is drawn outside the horizon circle, not even lettering.
3. A constellation line is drawn wherever it's above the horizon. One that crosses the horizon is
   cut at altitude zero, and its visible part ends on the rim.
4. A right ascension such as 05h34m31.9s is read as a whole number of tenths of seconds, and
   printing that number gives back the same text.
5. A fainter star never has a larger dot.
6. A mistake in my files is reported with its line, and never gives me a chart with parts missing.
   Damage that leaves a good file, such as a line that has run into a comment, isn't a mistake.
7. Every chart has its whole caption, once, inside the rim, and no star or line is moved or hidden
   to make room for it.
8. A figure joins only the stars that it names, capitals included.
9. With `--planets`, every body that's up and bright enough is drawn and named once, inside the rim,
   and one that has set isn't drawn.
10. The Moon's lit side faces the Sun.
11. Adding `--planets` never moves, hides or removes a star or a line.
12. A chart that's given a title shows it once, word for word.
13. A chart without `--title` is exactly what it would be if there were no such option.
14. Without a pointer, a star's or a body's name is never nearer to another body, or to another star
    of magnitude 4.5 or brighter, than to its own.
15. A figure's name is never nearer to another figure's lines than to its own.
16. A pointer touches no other body, if that can be avoided, and otherwise as few as it can.

## Other rules
- The projection is stereographic. Dashed rings mark altitudes of 30° and 60°, a cross the zenith,
  and ticks every 10° of azimuth.
- A star exactly on the horizon is up. A dot that would reach past the rim is clipped there.
- A segment is the shorter arc of a great circle. Joining two exactly opposite stars is a mistake.
- `--faintest` keeps stars of exactly that magnitude, and never removes a line.
- Dots stop growing at magnitude -5, and stop shrinking at 8.
- `--size` scales the whole picture, with its dots and letters. A bare number is in pixels.
- Names may have spaces. Spacing makes no difference, nor does whether an accented letter is typed as
  one character or two, or which form of a small letter is used, as with the micro sign and μ.
- Two stars can't share a name, and a star with a comma in its name can't be in a figure.
- If a figure names a star that the list has only in other capitals, the message gives the first
  such name. Figures' own names match in capitals or not.
- No word of a star's name may start like a coordinate, as 05h34m or +22d00m does, since that's
  taken for two lines run together.
- Lines end in LF or CR LF. Any other break between two lines, such as a CR alone or U+2028, is a
  mistake.
- A byte-order mark is ignored wherever it is, so files can be joined.
- Only the first mistake in the files is reported. Either file may be empty.
- Figures, and stars of magnitude 1.5 or brighter, are named where there's room. A name keeps clear
  of the rim, other lettering, lines, and dots of magnitude 4.5 or brighter, or else is left out.
  Its room is that of Latin, Greek or Cyrillic letters in Helvetica or Arial, and a guess for others.
- Nearness is measured from the box around a name's letters to a line, or to the edge of a dot, ring
  or disc, that's drawn. Dots may tie, and a line that figures share counts as each one's own. Where
  a letter's size is only a guess, the rule holds for any likely size.
- A star's or a body's name first tries its dot's four sides and corners, with room for a wider font.
  Then it tries 64 places around the dot, with only the room that Arial needs. The brighter star
  chooses first. A star whose dot is wholly inside another dot, ring or disc isn't named.
- A figure is named once, by the largest part of it that has a place: near that part's middle, or else
  beside its lines. Lines that cross, or come within a few hundredths of the radius, are one part. The
  horizon may cut a figure into parts.
- A title or a name runs from the right if its first letter is of a right-to-left script, and otherwise
  from the left. Digits, signs and marks of direction before that letter don't count. The browser
  chooses the direction on its tab, and in what pointing at a dot shows.
- The caption's usual place is by the N on a chart for the equator or north of it, and otherwise by
  the S. If that isn't clear, as a name's has to be, its lines move together to the nearest clear
  place, on a grid of hundredths of the radius. If there's none, it stays in its usual place,
  unless that's on a body or too narrow for its title. It's placed before the names, which keep clear of it.
- In a browser, pointing at a dot shows its star's coordinates, magnitude, altitude and azimuth.
- `--out` may not name an input.

## Other rules, with `--planets`
- A body is drawn if its center is up, within 0.3° of where it's seen from the site, without
  refraction. What would reach past the rim is clipped there, even if it's the Moon's lit side.
  A low Moon is never moved up to show it whole.
- A planet's dot follows the stars' scale, and has a thin ring. Its magnitude is rounded to a tenth
  before `--faintest` is applied. `--faintest` never leaves out the Sun or the Moon.
- The Sun and the Moon are discs of one size, larger than any dot. The Moon's lit part is the paler,
  and faces along the great circle to the Sun, even if that has set.
- Bodies are drawn under everything else, and in lighter inks, so that a star, a line or a letter
  shows on top of one. The Sun is lowest, then the Moon, and then the planets from the brightest.
- Pointing at a body shows its name, altitude and azimuth, and a planet's magnitude.
- The caption's last line begins `Daylight` if the Sun's center is at 0° or higher, `Civil twilight`
  from -6°, `Nautical twilight` from -12°, `Astronomical twilight` from -18°, and otherwise `Night`.
- That line gives the Moon's whole percentage lit, even if it's down. It's `waxing` from new to full,
  and otherwise `waning`. Both are as seen from the Earth's center, as in an almanac.
- The caption and all names keep clear of the bodies, however faint. A caption with no clear place
  takes the nearest one that's clear of the bodies and the cardinal letters. Only one with a very long
  title can lack even that.
- Bodies are named after the caption is placed, in the order that they're drawn, and before stars and
  figures. If no place beside its body will do, a name takes the nearest clear place on the caption's
  grid, with a thin pointer, of those that keep rule 16. The pointer crosses the caption or a name only
  if every such place would make it, and later names keep clear of it. It may cross a star, a line or a
  cardinal letter. It touches a body if it's anywhere on its disc, or on or inside its ring.
- A body's name with no clear place anywhere is printed near the body, among the stars and lines, but
  clear of the rim, the bodies and other lettering.
- A time outside the UTC years 1900 to 2050 exits with 2, before the files are read.
- A star with exactly a body's name, such as `Mars`, is a mistake on its line, even if it has set.
  `MARS` and `Mars 2027` aren't, and nor is a figure with such a name.

## Other rules, with `--title`
- The title is the caption's first line, with the others' size, ink and spacing. By the N it takes the
  time's usual place, and the others go one lower. By the S they stay, and it goes above them.
- A title is never broken into lines, or set smaller.
- Only the ordinary space is dropped at the ends or run together. A no-break space prints as typed.
- A title is refused if it has nothing but spaces of any kind and invisible characters. So is one with
  a control character, U+2028 or U+2029, or with what an SVG can't hold: U+FFFE, U+FFFF, or bytes that
  aren't UTF-8. Joiners and marks of direction are kept.
- A title's room is reckoned as a name's is, but with less to spare if it's long. It's refused if that
  is over 97% of the chart's width, whatever the sky and `--size` are, before the files are read.
- A titled caption with no clear place takes the nearest one that's inside the rim's ticks and clear of
  the cardinal letters and the bodies. If the bodies leave it none, it's printed over them.
