test "dots go into bytes from the highest bit, below what's already there" {
  var picture = Picture {}
  picture.feed(1)
  picture.draw(1, (x, y) => y == 0 and (x == 0 or x == 382))
  blank = List.filled(48, u8(0))
  expect picture.dots == concat([blank, [0x80], blank[2..], [0x02]])
  expect picture.to_pbm() == concat(["P4\n384 2\n", picture.dots])
}
