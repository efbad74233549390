// A plain packer and a plain printer, which the real ones have to match byte for byte. They share
// no code or constants with the package.

// Tries every packet at each position. Of those that cost the same, the last one tried wins: the
// longest copy, or else the longest repeat, or else the shortest literal.
fn pack_row(row: [u8], above: [u8], edit stream: List<u8>) {
  var costs = List.filled(row.size + 1, 0), headers = List.filled(row.size, 0)
  for at in reverse 0..row.size {
    room = row.size - at
    var best = Int.max_value()
    for count in reverse 1..=min(64, room) {
      if 1 + count + costs[at + count] <= best {
        (best, headers[at]) = (1 + count + costs[at + count], 0x80 + count - 1)
      }
    }

    for count in 1..=min(64, room) {
      if row[at + count - 1] != row[at] { break }
      if 2 + costs[at + count] <= best {
        (best, headers[at]) = (2 + costs[at + count], 0xc0 + count - 1)
      }
    }

    for count in 1..=min(128, room) {
      if above.get(at + count - 1) != row[at + count - 1] { break }
      if 1 + costs[at + count] <= best { (best, headers[at]) = (1 + costs[at + count], count - 1) }
    }

    costs[at] = best
  }

  var at = 0
  while at < row.size {
    header = headers[at]
    count = if header < 0x80 { header + 1 } else { header % 64 + 1 }
    stream.push(u8(header))
    if header >= 0x80 {
      stream.extend(row[at..at + if header < 0xc0 { count } else { 1 }])
    }

    at += count
  }
}

pub fn pack(dots: [u8], row_size: Size) -> List<u8> {
  require row_size >= 1, dots.size % row_size == 0

  var stream = List<u8>()
  for start in 0..dots.size by row_size {
    pack_row(dots[start..start + row_size], dots[max(0, start - row_size)..start], edit stream)
  }

  stream
}

// What a printer has done with a stream. `refusal` is the reason's name and the packet's offset.
pub data Printed { dots: List<u8>, refusal: (Text, Int)? = none }

// Decodes a packet at a time, under the row `first_above`. A new printer has none.
pub fn print(stream: [u8], row_size: Size, first_above: [u8] = []) -> Printed {
  var dots = List<u8>(), row = List<u8>(), at = 0
  while at < stream.size {
    header = Int(stream[at])
    count = if header < 0x80 { header + 1 } else { header % 64 + 1 }
    next = at + if header < 0x80 { 1 } else if header < 0xc0 { 1 + count } else { 2 }
    if row.size + count > row_size { return Printed { dots, refusal: ("past_row_end", at) } }
    if next > stream.size { return Printed { dots, refusal: ("cut_short", at) } }

    above = if dots.is_empty() { first_above } else { dots.last_items(row_size) }
    if header < 0x80 and above.is_empty() { return Printed { dots, refusal: ("no_row_above", at) } }

    for i in 0..count {
      row.push(match header {
        0..=0x7f => above[row.size]
        0x80..=0xbf => stream[at + 1 + i]
        else => stream[at + 1]
      })
    }

    if row.size == row_size { dots.append(row.take()) }
    at = next
  }

  if row.is_empty() { Printed { dots } } else { Printed { dots, refusal: ("row_unfinished", at) } }
}
