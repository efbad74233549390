fn sketch(paper: Picture, y: Int, from: Int, to: Int) -> Text {
  var text = ""
  for x in from..to {
    text.push(
      if (paper.dots[y * paper.roll.row_size() + x / 8] >> (7 - x % 8)) & 1 == 1 {
        '#'
      } else {
        '.'
      }
    )
  }

  text
}

test "a line is centered and scaled" {
  var paper = Picture {}
  add_line(edit paper, "LT", 2)
  expect paper.height() == 18
  expect sketch(paper, 1, 178, 206) == "..##..........##########...."
  expect sketch(paper, 13, 178, 206) == "..##########......##........"
  expect sketch(paper, 14, 178, 206) == "............................"
}

test "every letter has seven rows of five dots" {
  for letter in "ABCDEFGHIJKLMNOPQRSTUVWXYZ0123456789 .-".bytes {
    expect glyph(letter).split(' ').map(row => row.size) == [5, 5, 5, 5, 5, 5, 5]
  }
}
