// One piece of lettering, such as a name or a line of the caption, and the room that it takes.
import ./font { Extent }
import ./geometry { Area, Line }
import ./nearness { Letters }

pub table Style | font_size: Int {
  cardinal      | 520
  title         | 230
  caption       | 230
  figure_name   | 220
  body_name     | 210
  star_name     | 190
}

// The most room that a label has beyond what Arial needs, in case it's printed in a wider font. A
// title has less than other lettering, or a long one would drive the caption far from its place, or
// be refused though it fits.
pub table Room | max_spare: Int? {
  ample        | none
  modest       | 1000
  snug         | 0
}

// x and y are the middle of the text. A name that isn't beside its body has a pointer to it.
pub data Label {
  text: Text,
  style: Style,
  x: Int,
  y: Int,
  pointer: Line? = none,
  room: Room = :ample,
}

// The part of the page that the label takes up.
pub fn Label.area(self) -> Area {
  size = @style.font_size
  var width = font.roomy_width(@text) * size / 100
  if @room.max_spare is some(spare) {
    width = min(width, font.max_arial_width(@text) * size / 100 + spare)
  }

  Area { x: @x, y: @y, half_width: width / 2 + 20, half_height: size * 6 / 10 }
}

// Nearness is measured from a name's letters, which don't fill its area.
pub fn Label.letters(self) -> Letters {
  Letters { least: @box(font.min_extent(@text)), most: @box(font.max_extent(@text)) }
}

fn Label.box(self, extent: Extent) -> Area {
  size = @style.font_size
  Area {
    x: @x,
    y: @y + (extent.bottom + extent.top) * size / 200,
    half_width: extent.width * size / 200,
    half_height: (extent.bottom - extent.top) * size / 200,
  }
}
