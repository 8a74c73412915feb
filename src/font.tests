import ./arial

test "a letter's max width is never less than it's printed" {
  for (width, letters) in arial.widths {
    expect letters.chars.all(letter => max_arial_width("{letter}") >= width)
  }
}

test "a letter's min width is never more than it's printed" {
  for (width, letters) in arial.widths {
    expect letters.chars.all(letter => min_arial_width("{letter}") <= width)
  }
}

test "an emoji that's made of several characters has the room of one" {
  expect roomy_width("👩\u{200d}🚀") == roomy_width("🚀")
}
