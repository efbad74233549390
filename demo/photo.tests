test "a photograph is neither mostly black nor mostly white" {
  var paper = Picture {}
  add(edit paper, 1)
  expect paper.height() == 200

  black = paper.dots.sum(byte => byte.count_ones())
  expect 2 * paper.dots.size < black < 6 * paper.dots.size
}
