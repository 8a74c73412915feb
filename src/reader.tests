// What a reader takes each name for. These helpers measure the printed letters by Arial's own
// sizes, and share no measuring with the code that places them.
import ./arial
import ./chart { Chart, Outline }
import ./disc { Point }
import ./labels { Label }
import ./lettering

pub data LetterBox { left: F64, right: F64, top: F64, bottom: F64 }

fn arial_width(letter: Char) -> Int {
  arial.widths.first_where(((_, letters)) => letters.chars.has(letter))?.0
    else panic("{letter} was measured")
}

// A capital is 72 hundredths of the font's size tall, and a tail goes 21 below the baseline.
pub fn letters_of(name: Label) -> LetterBox {
  hundredth = F64(name.style.font_size) / 100.0
  half_width = F64(name.text.char_list().sum(arial_width)) * hundredth / 2.0
  baseline = F64(name.y + name.style.font_size * 36 / 100)
  has_tail = name.text.chars.any(letter => letter is 'g' | 'j' | 'p' | 'q' | 'y')
  LetterBox {
    left: F64(name.x) - half_width,
    right: F64(name.x) + half_width,
    top: baseline - 72.0 * hundredth,
    bottom: baseline + if has_tail { 21.0 * hundredth } else { 0.0 },
  }
}

fn LetterBox.distance_to(self, x: F64, y: F64) -> F64 {
  (x - x.clamp(@left, @right)).hypot(y - y.clamp(@top, @bottom))
}

// Places in the SVG are whole numbers, so distances that differ by less than this are the same.
pub const rounding = 1.0

// A star's dot, a planet's ring, or the Sun's or the Moon's disc.
pub data Circle { name: Text, center: Point, radius: F64 }

pub fn bodies_on(drawn: Chart) -> List<Circle> {
  drawn.marks.map(mark => Circle {
    name: mark.body.english_name,
    center: mark.center,
    radius: F64(mark.reach()),
  })
}

pub fn bright_stars_on(drawn: Chart) -> List<Circle> {
  drawn.dots.filter(dot => dot.star.magnitude <= 4.5).map(dot => Circle {
    name: dot.star.name,
    center: dot.center,
    radius: F64(dot.radius.units) / 10.0,
  })
}

pub fn Circle.gap_to(self, letters: LetterBox) -> F64 {
  letters.distance_to(F64(@center.x), F64(@center.y)) - @radius
}

// The least value of a function that falls and then rises, between 0 and 1.
pub fn least(value_at: fn(F64) -> F64) -> F64 {
  var low = 0.0, high = 1.0
  for _ in 0..30 {
    third = (high - low) / 3.0
    if value_at(low + third) < value_at(high - third) { high -= third } else { low += third }
  }

  value_at(low)
}

pub fn gap_to_figure(letters: LetterBox, figure: Outline) -> F64 {
  var gap = F64.infinity()
  for path in figure.paths {
    for i in 1..path.size {
      (x, y) = (F64(path[i].x), F64(path[i].y))
      (across, down) = (F64(path[i - 1].x) - x, F64(path[i - 1].y) - y)
      if letters.distance_to(x, y) - across.hypot(down) > gap { continue }
      gap = min(gap, least(along => letters.distance_to(x + across * along, y + down * along)))
    }
  }

  gap
}

// Each name with no pointer that's nearer to another body or bright star than to its own.
pub fn misread_dots(drawn: Chart) -> List<Text> {
  rounds = bodies_on(drawn) + bright_stars_on(drawn)
  lettering.for_chart(drawn).filter_map(name => {
    if name.style is not :star_name | :body_name or name.pointer is not none { return none }
    letters = letters_of(name)
    own = rounds.first_where(round => round.name == name.text) else panic("it's drawn")
    other = try rounds.first_where(round => round.gap_to(letters) < own.gap_to(letters) - rounding)
    "{name.text} is by {other.name}"
  })
}

// Each figure's name that's nearer to another figure's lines than to its own.
pub fn misread_figures(drawn: Chart) -> List<Text> {
  lettering.for_chart(drawn).filter_map(name => {
    if name.style is not :figure_name { return none }
    letters = letters_of(name)
    own = drawn.outlines.first_where(figure => figure.name == name.text) else panic("it's drawn")
    gap = gap_to_figure(letters, own)
    other =
      try drawn.outlines.first_where(figure => gap_to_figure(letters, figure) < gap - rounding)
    "{name.text} is by {other.name}"
  })
}

pub fn has_names(drawn: Chart, names: [Str]) -> Bool {
  printed = lettering.for_chart(drawn)
  names.all(name => printed.count(label => label.text == name) == 1)
}
