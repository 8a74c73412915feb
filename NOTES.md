# Notes

## Open questions
- **Does "nothing is drawn outside the horizon circle" cover lettering?** We take it that it does.
  So the cardinal points and the caption are inside the rim, and the corners of the page are empty.
- **Which epoch are the star list's coordinates for?** SPEC.md doesn't say. We take J2000, as in its
  example and in today's catalogs, and precess them to the chart's date (about 0.4° in 2027).

## Rules that must always hold
1. Every star is drawn where it is in my sky at that time, and a star that has set isn't drawn.
2. Nothing is drawn outside the horizon circle.
3. A constellation line is drawn wherever it's above the horizon. One that crosses the horizon is
   cut at altitude zero, and its visible part ends on the rim.
4. A right ascension such as 05h34m31.9s is read as a whole number of tenths of seconds, and
   printing that number gives back the same text.
5. A fainter star never has a larger dot.
6. A mistake in my files is reported with its line, and never gives me a chart with parts missing.
