// Shows that working out one coordinate from the other leaves it within two units of its place.
part of disc

type Length = F64 where 0.0 <= it <= 10_020.0

// Rounding the shorter leg changes its square by no more than about the longer leg. The longer
// leg's square makes up for that, which moves that leg by half a unit. Taking its root loses up to
// one more.
proof fn longer_leg_is_near(
  hypotenuse: Distance,
  sine: F64,
  cosine: F64,
  shorter: Coordinate,
  longer: Distance,
) {
  require sine.abs() <= cosine <= 1.001, (sine * sine + cosine * cosine - 1.0).abs() <= 2e-9
  require (F64(shorter) - F64(hypotenuse) * sine).abs() <= 0.501
  require longer * longer + shorter * shorter <= hypotenuse * hypotenuse
  require hypotenuse * hypotenuse <= longer * longer + shorter * shorter + 2 * longer

  claim (F64(longer) - F64(hypotenuse) * cosine).abs() <= 1.99

  whole = F64(hypotenuse)
  exact_shorter = whole * sine
  exact_longer = whole * cosine
  prove (exact_shorter * exact_shorter + exact_longer * exact_longer - whole * whole).abs() <= 0.3
  square_moves_little(F64(shorter), exact_shorter, exact_longer)
  squares_add_up(hypotenuse, shorter, longer)
  root_is_not_above(F64(longer), exact_longer)
  root_is_not_below(F64(longer), exact_longer)
}

proof fn square_moves_little(rounded: F64, exact: F64, limit: Length) {
  require exact.abs() <= limit + 0.001, rounded.abs() <= 10_020.0, (rounded - exact).abs() <= 0.501

  claim (rounded * rounded - exact * exact).abs() <= 1.01 * limit + 0.3

  error = rounded - exact
  prove (exact * error).abs() <= 0.502 * limit + 0.002
  prove error * error <= 0.26
  prove (rounded * rounded - exact * exact - 2.0 * (exact * error) - error * error).abs() <= 0.001
}

// Carries what's known of the whole numbers over to floats.
proof fn squares_add_up(hypotenuse: Distance, shorter: Coordinate, longer: Distance) {
  require longer * longer + shorter * shorter <= hypotenuse * hypotenuse
  require hypotenuse * hypotenuse <= longer * longer + shorter * shorter + 2 * longer

  spec sum = F64(longer) * F64(longer) + F64(shorter) * F64(shorter)
  claim -0.01 <= F64(hypotenuse) * F64(hypotenuse) - sum <= 2.0 * F64(longer) + 0.01

  sum_converts(hypotenuse * hypotenuse, shorter * shorter, longer * longer, longer)
}

type Square = Int where 0 <= it <= radius * radius

proof fn sum_converts(whole: Square, first: Square, second: Square, slack: Distance) {
  require 0 <= whole - first - second <= 2 * slack

  claim -0.001 <= F64(whole) - F64(first) - F64(second) <= 2.0 * F64(slack) + 0.001
}

proof fn root_is_not_above(root: Length, exact: Length) {
  require root * root <= exact * exact + 1.01 * exact + 0.7

  claim root <= exact + 1.98
}

proof fn root_is_not_below(root: Length, exact: Length) {
  require exact * exact <= root * root + 2.0 * root + 1.01 * exact + 0.7

  claim exact <= root + 1.98
}
