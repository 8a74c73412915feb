// How bright a star is, and how large a dot that earns it.

// In tenths. A greater magnitude is fainter.
pub type Magnitude = Decimal(1)

// In the chart's units, of which the horizon's radius is 10,000.
pub type DotRadius = Decimal(1)

// Dots stop changing outside these magnitudes, so that a faint star can still be printed, and a
// very bright one doesn't blot out its neighbors. Venus at its best is -4.9.
const largest_dot_tenths = -50
const smallest_dot_tenths = 80

// The scale doesn't depend on which stars are up, so that two charts can be compared.
pub fn dot_radius(magnitude: Magnitude) -> DotRadius {
  // Every star can be seen, and none takes over the chart.
  claim 10 <= result <= 300

  tenths = magnitude.units.clamp(largest_dot_tenths, smallest_dot_tenths)
  brightness = smallest_dot_tenths - tenths
  DotRadius.units(100 + brightness + brightness * brightness / 7)
}

pub proof fn fainter_is_never_larger(brighter: Magnitude, fainter: Magnitude) {
  require brighter <= fainter

  claim dot_radius(fainter) <= dot_radius(brighter)
}

pub proof fn brighter_is_larger(brighter: Magnitude, fainter: Magnitude) {
  require -5.0 <= brighter < fainter <= 8.0

  claim dot_radius(fainter) < dot_radius(brighter)
}

expect dot_radius(-1.5) == 148.4
expect dot_radius(2.0) == 67.4
expect dot_radius(6.0) == 17.7
expect dot_radius(-26.7) == dot_radius(-5.0)
expect dot_radius(30.0) == dot_radius(8.0)
