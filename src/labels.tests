import ./arial

// The other tests show that a label's area is clear. This one shows that its text fits in there.
test "a label's area is as wide as its text is printed, whatever its letters are" {
  style = each(Style.all)
  room = each(Room.all)
  for (width, letters) in arial.widths {
    for letter in letters.chars {
      label = Label { text: "{letter}".repeat(100), style, x: 0, y: 0, room }
      expect 2 * label.area().half_width >= width * style.font_size
    }
  }
}
