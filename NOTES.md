# Notes

## Open questions
There are none.

## Rules that must always hold
1. Every star is drawn where it is in my sky at that time, and a star that has set isn't drawn.
2. Nothing is drawn outside the horizon circle, not even lettering.
3. A constellation line is drawn wherever it's above the horizon. One that crosses the horizon is
   cut at altitude zero, and its visible part ends on the rim.
4. A right ascension such as 05h34m31.9s is read as a whole number of tenths of seconds, and
   printing that number gives back the same text.
5. A fainter star never has a larger dot.
6. A mistake in my files is reported with its line, and never gives me a chart with parts missing.
   Damage that leaves a good file, such as a line that has run into a comment, isn't a mistake.
7. Every chart has its whole caption, once, inside the rim, and no star or line is moved or hidden
   to make room for it.
8. A figure joins only the stars that it names, capitals included.
9. With `--planets`, every body that's up and bright enough is drawn and named once, inside the rim,
   and one that has set isn't drawn.
10. The Moon's lit side faces the Sun.
11. Adding `--planets` never moves, hides or removes a star or a line.
12. A chart that's given a title shows it once, word for word.
13. Without a pointer, a star's or a body's name is never nearer to another body, or to another star
    of magnitude 4.5 or brighter, than to its own.
14. A figure's name is never nearer to another figure's lines than to its own.
15. A pointer touches no other body if any clear place for its name allows that, and otherwise as few
    as any clear place allows. A name isn't printed across stars or lines just so that its pointer can
    miss a body.

## Other rules

### The chart
- The projection is stereographic. Dashed rings mark altitudes of 30° and 60°, a cross the zenith,
  and ticks every 10° of azimuth.
- A star or a body is up if its center is on the horizon or above it. What would reach past the rim
  is clipped there, and is never moved to show it whole.
- A segment is the shorter arc of a great circle. Joining two exactly opposite stars is a mistake.
- `--faintest` keeps a star or a planet of exactly that magnitude, and never removes a line. A planet's
  magnitude is rounded to a tenth first.
- Dots stop growing at magnitude -5, and stop shrinking at 8.
- `--size` scales the whole picture, with its dots and letters. A bare number is in pixels.
- In a browser, a star's tooltip has its coordinates, magnitude, altitude and azimuth.

### The files and options
- Names may have spaces. Spacing makes no difference, nor does whether an accented letter is typed as
  one character or two, or which form of a small letter is used, as with the micro sign and μ.
- Two stars can't share a name, and a star with a comma in its name can't be in a figure.
- If a figure names a star that the list has only in other capitals, the message gives the first
  such name. Figures' own names match in capitals or not.
- No word of a star's name may start like a coordinate, as 05h34m or +22d00m does, since that's
  taken for two lines run together.
- With `--planets`, a star with a body's name is a mistake even if it has set. `MARS` and `Mars 2027`
  aren't, and nor is a figure with such a name.
- Lines end in LF or CR LF. Any other break between two lines, such as a CR alone or U+2028, is a
  mistake.
- A byte-order mark is ignored wherever it is, so files can be joined.
- Only the first mistake in the files is reported. Either file may be empty.
- A title, or a year with `--planets`, is refused before the files are read.
- `--out` may not name an input.

### The Sun, Moon and planets
- A body is drawn where it's seen from the site. The Moon's lit part faces along the great circle to
  the Sun, even if that has set.
- Bodies are in lighter inks, so that a star, a line or a letter shows on top of one. The Sun is
  lowest, then the Moon, and then the planets from the brightest.
- The caption's last line begins `Daylight` if the Sun's center is at 0° or higher, `Civil twilight`
  from -6°, `Nautical twilight` from -12°, `Astronomical twilight` from -18°, and otherwise `Night`.
- That line gives the Moon's whole percentage lit, even if it's down. It's `waxing` from new to full,
  and otherwise `waning`. Both are as seen from the Earth's center, as in an almanac.

### All lettering
- A clear place is inside the rim's ticks, and off other lettering, pointers, lines, bodies however
  faint, and dots of magnitude 4.5 or brighter.
- Lettering has the room of Latin, Greek or Cyrillic letters in Helvetica or Arial, and a guess for
  others. It has some to spare for a wider font, though less in a long title or a tight place.
- The caption chooses its place first. Then come the names of the bodies, in the order that they're
  drawn, those of the stars, from the brightest, and those of the figures.
- Digits, signs and marks of direction before the first letter don't change which way lettering runs.
  The browser chooses the direction on its tab and in a tooltip.

### The caption and its title
- The caption's usual place is by the N on a chart for the equator or north of it, and otherwise by
  the S. If that isn't clear, its lines move together to the nearest clear place, on a grid of
  hundredths of the radius. If there's none, it takes the nearest place where it covers only stars and
  lines, which may be its usual one. Only a very long title can lack even that, and then it takes the
  nearest where it covers bodies too.
- A title has the other lines' size, ink and spacing, and is never broken into lines or set smaller.
  By the N it takes the time's usual place, and the others go one lower. By the S it goes above them.
- Only the ordinary space is tidied in a title. A no-break space, a joiner or a mark of direction is
  kept as typed.
- A title is blank if it has nothing but spaces of any kind and invisible characters. U+2028 and U+2029
  are line breaks. It's also refused if it has what an SVG can't hold: U+FFFE, U+FFFF, or bytes that
  aren't UTF-8.
- A title is too long if its room is over 97% of the chart's width, whatever the sky is.

### Names
- A star's or a figure's name takes a clear place, or else is left out.
- Nearness is measured from the box around a name's letters to a line, or to the edge of a dot, ring
  or disc, that's drawn. Dots may tie, and a line that figures share counts as each one's own. Where
  a letter's size is only a guess, rules 13 and 14 hold for any likely size.
- A star's or a body's name first tries its dot's four sides and corners, with room for a wider font.
  Then it tries 64 places around the dot, with only the room that Arial needs. A star whose dot is
  wholly inside another dot, ring or disc isn't named.
- A figure is named by the largest part of it that has a place: near that part's middle, or else
  beside its lines. Lines that cross, or come within a few hundredths of the radius, are one part. The
  horizon may cut a figure into parts.
- A name with a pointer takes the nearest clear place on the caption's grid, of those that keep
  rule 15. The pointer crosses the caption or a name only if every such place would make it. It may
  cross a star, a line or a cardinal letter. It touches a body if it's anywhere on its disc, or on or
  inside its ring.
- A body's name with no clear place anywhere is printed near the body, where it covers only stars and
  lines.
