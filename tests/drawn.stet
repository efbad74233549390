// Draws streams and rows at random, for the tests here and the scripts in test/.

import random

// Adds a row of packets that each cover at most `longest` bytes.
fn add_row(
  edit stream: List<u8>,
  row_size: Size,
  longest: Int,
  may_copy: Bool,
  edit rng: random.Rng,
) {
  var room = row_size
  while room > 0 {
    kind = if may_copy { rng.below(3) } else { rng.between(1, 2) }
    most = min(min(room, longest), if kind == 0 { 128 } else { 64 })
    count = if rng.below(2) == 0 { most } else { rng.between(1, most) }
    stream.push(u8([0, 0x80, 0xc0][kind] + count - 1))
    stream.extend(rng.bytes([0, count, 1][kind]))
    room -= count
  }
}

// Whole rows, in packets that no packer would choose.
pub fn any_stream(row_size: Size, has_above: Bool, edit rng: random.Rng) -> List<u8> {
  size = rng.below([200, 600, 6000][rng.below(3)])
  shortest = [1, 2, 4, 16][rng.below(4)]
  var stream = List<u8>()
  while stream.size < size {
    add_row(
      edit stream,
      row_size,
      shortest << rng.below(6),
      has_above or not stream.is_empty(),
      edit rng,
    )
    if row_size <= 128 and rng.below(4) == 0 {
      stream.grow_by([1, 2, 70][rng.below(3)], u8(row_size - 1))
    }
  }

  stream
}

pub fn any_row_size(edit rng: random.Rng) -> Int {
  if rng.below(3) == 0 {
    [1, 48, 63, 64, 65, 72, 127, 128][rng.below(8)]
  } else {
    rng.between(1, 140)
  }
}

// Returns flags in stretches, each of which is all false, all true, or mixed.
pub fn stretches(size: Size, edit rng: random.Rng) -> List<Bool> {
  var flags = List<Bool>()
  while flags.size < size {
    eighths = [0, 0, 1, 4, 4, 7, 8, 8][rng.below(8)]
    length = if rng.below(3) == 0 { rng.between(56, 70) } else { rng.between(1, 6) }
    for _ in 0..length { flags.push(rng.below(8) < eighths) }
  }

  flags.truncate(size)
  flags
}

// Returns a row to go under `above`. Its runs and its matches both come in stretches.
pub fn row_under(above: [u8], edit rng: random.Rng) -> List<u8> {
  (is_as_last, is_as_above) = (stretches(above.size, edit rng), stretches(above.size, edit rng))
  var row = List<u8>()
  for at, over in above {
    row.push(
      if is_as_above[at] {
        over
      } else if is_as_last[at] and at > 0 {
        row[at - 1]
      } else {
        u8(rng.below(3))
      }
    )
  }

  row
}
