// No row has a shorter encoding. Nothing here calls the packer's helpers or reads its constants.

import random
import rowpack

// Returns how many bytes the packer spends on `row`, having checked that they print it. An empty
// `above` makes it a first row.
fn packed_size(row: [u8], above: [u8]) -> Int {
  var packer = rowpack.Packer.new(row.size), stream = List<u8>()
  packer.pack(above, edit stream)
  start = stream.size
  packer.pack(row, edit stream)
  expect rowpack.unpack(stream, row.size) == above + row
  stream.size - start
}

// The plain version, which tries every packet that could start at each position.
fn plain_size(row: [u8], above: [u8]) -> Int {
  var fewest = List.filled(row.size + 1, Int.max_value())
  fewest[0] = 0
  for start in 0..row.size {
    var is_run = true, is_copy = not above.is_empty()
    for end in start + 1..=min(start + 128, row.size) {
      count = end - start
      is_run = is_run and row[end - 1] == row[start]
      is_copy = is_copy and row[end - 1] == above[end - 1]
      if count <= 64 { fewest[end] = min(fewest[end], fewest[start] + 1 + count) }
      if count <= 64 and is_run { fewest[end] = min(fewest[end], fewest[start] + 2) }
      if is_copy { fewest[end] = min(fewest[end], fewest[start] + 1) }
    }
  }

  fewest[row.size]
}

// Returns the size of every series of packets that makes `row[start..]`, one by one.
fn every_size(row: [u8], above: [u8], start: Int) -> List<Int> {
  if start == row.size { return [0] }

  var sizes = List<Int>()
  for end in start + 1..=row.size {
    stretch = row[start..end]
    for rest in every_size(row, above, end) {
      sizes.push(1 + stretch.size + rest)
      if stretch.all(byte => byte == stretch[0]) { sizes.push(2 + rest) }
      if not above.is_empty() and stretch == above[start..end] { sizes.push(1 + rest) }
    }
  }

  sizes
}

// Returns every list of `size` items from the alphabet.
fn every_list(alphabet: [u8], size: Size) -> List<List<u8>> {
  var lists: List<List<u8>> = [[]]
  for _ in 0..size {
    lists = lists.flat_map(list => alphabet.map(item => list + [item]))
  }

  lists
}

// Two values are enough for every pattern of runs and of matches with the row above.
test "no series of packets is shorter, on every tiny row" {
  set_time_limit(120s)
  size = each(1..=7)
  rows = every_list([0, 1], size)
  for row in rows {
    for above in rows + [[]] {
      fewest = every_size(row, above, 0).min()
      expect packed_size(row, above) == fewest
      expect plain_size(row, above) == fewest
    }
  }
}

// This one has no model of the format. It asks the real printer about each stream, shortest first.
test "the printer takes no shorter stream for the same row" {
  set_time_limit(120s)

  // These are all the headers that fit in a row of four bytes. The first two are the dots as well.
  alphabet: List<u8> = [0, 1, 2, 3, 0x80, 0x81, 0x82, 0x83, 0xc0, 0xc1, 0xc2, 0xc3]
  rows = every_list([0, 1], 4)
  above = each(rows + [[]])
  first = rowpack.pack(above, 4)

  var fewest = Map<List<u8>, Int>()
  for size in 1..=4 {
    for stream in every_list(alphabet, size) {
      paper = rowpack.unpack(first + stream, 4) catch _ { continue }
      _ = fewest.get_or_insert(paper[above.size..], size)
    }
  }

  // A row that no four bytes can make takes five, as one literal.
  for row in rows { expect packed_size(row, above) == (fewest.get(row) else 5) }
}

// Tiny rows never fill a packet, so wider ones are made of stretches that end near each limit.
type Texture = noise | run | as_above | speckled
const stretch_sizes = [1, 1, 2, 2, 3, 4, 30, 61, 62, 63, 64, 65, 66, 127, 128, 129]

fn add_stretch(
  edit row: List<u8>,
  edit above: List<u8>,
  texture: Texture,
  size: Size,
  edit rng: random.Rng,
) {
  fill = u8(rng.below(2))
  for _ in 0..size {
    byte = match texture {
      :noise | :as_above => u8(rng.below(256))
      :run => fill
      :speckled => u8(rng.below(2))
    }

    row.push(byte)
    above.push(match texture {
      :noise => ~byte
      :as_above => byte
      :run | :speckled => u8(rng.below(2))
    })
  }
}

test "wide rows match the plain version" (seed: u64) {
  var rng = random.new(seed)
  for _ in 0..20 {
    var row = List<u8>(), above = List<u8>()
    for _ in 0..rng.between(1, 7) {
      texture = Texture.all[rng.below(Texture.all.size)]
      size = stretch_sizes[rng.below(stretch_sizes.size)]
      add_stretch(edit row, edit above, texture, size, edit rng)
    }

    expect packed_size(row, above) == plain_size(row, above)
    expect packed_size(row, []) == plain_size(row, [])
  }
}

test "a plain row takes one header for each full packet" {
  for size in 1..=300 {
    blank = List.filled(size, u8(0))
    ramp = List.filled_by(size, i => u8.wrap(i))
    expect packed_size(ramp, ramp) == size.ceil_div(128)
    expect packed_size(blank, []) == 2 * size.ceil_div(64)
    expect packed_size(ramp, []) == size + size.ceil_div(64)
  }
}
