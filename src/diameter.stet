// The size of a printed chart, such as 180mm.

type Amount = Decimal(2)
type Length = Amount where it > 0

// These are SVG's own units, so the size is passed on as it is.
table Unit    | suffix: Str {
  pixels      | "px"
  millimeters | "mm"
  centimeters | "cm"
  inches      | "in"
}

pub type Diameter { length: Length, unit: Unit }

// This fits both A4 and US Letter paper, with margins.
pub const standard = Diameter { length: 180, unit: :millimeters }

pub Diameter is Shown {
  fn text(self) -> Text { "{@length.text().without_trailing_zeros()}{@unit.suffix}" }
}

pub Diameter is FromText {
  misfit = "must be a length over 0, like 180mm, 18cm, 7.5in or 800px"

  // A number with no unit is in pixels.
  fn read(text: Str) -> Diameter? {
    unit = Unit.all.first_where(each => text.ends_with(each.suffix)) else Unit.pixels
    amount = try Amount.read(text.trim_suffix(unit.suffix))
    Diameter { length: try Length.of(amount), unit }
  }
}

test "a diameter is printed with its unit" {
  text = each("180mm", "18cm", "7.5in", "800px")
  expect Diameter.read(text)?.text() == text
}

expect Diameter.read("800")?.text() == "800px"

test "a diameter has to be a length over 0" {
  expect Diameter.read(each("", "mm", "0", "0mm", "-5cm", "5 mm", "5km", "5pxmm", "NaN")) is none
}
