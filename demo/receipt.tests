import rowpack
import ./picture { row_size }

test "a receipt prints exactly, from under half the bytes" {
  dots = heading().dots + sale(each(0..4)).dots
  stream = rowpack.pack(dots, row_size)
  expect rowpack.unpack(stream, row_size) == dots
  expect stream.size < dots.size / 2
}
