import random
import rowpack
import ./picture { Roll }

test "a receipt prints exactly, from under half the bytes" {
  roll = each(Roll.all)
  row_size = roll.row_size()
  dots = heading(roll).dots + sale(roll, each(0..4)).dots
  stream = rowpack.pack(dots, row_size)
  expect rowpack.unpack(stream, row_size) == dots
  expect stream.size < dots.size / 2
}

test "a receipt can be made to any height" {
  var rng = random.new(1)
  (height, has_coupon) = each((400, false), (600, true), (1000, false))
  expect of_height(:narrow, height, has_coupon, edit rng).height() == height
}
