part of writing

// Whether the byte at `at` is the last of its packet.
spec fn is_end(layout: Layout, size: Int, at: Int) -> Bool {
  at < size and (at + 1 == size or layout.starts.get(at + 1) == true)
}

spec fn first_header(layout: Layout, at: Int) -> Int {
  128 * Int(layout.literal.get(at) == true) + 192 * Int(layout.repeat.get(at) == true)
}

// Whether the bytes are the layout's packets for `row[..from]`.
spec fn is_written(bytes: [u8], layout: Layout, row: [u8], pattern: Pattern, from: Int) -> Bool {
  opaque

  0 <= from <= row.size
    and (from == row.size or layout.starts.get(from) == true)
    and spells(bytes, row, pattern, 0, from)
    and bytes.size == layout.spent(from)
    and bytes.size + pattern.fewest(from) >= pattern.fewest(0)
}

proof fn one_kind(layout: Layout, row: Pattern, from: Int, last: Int) {
  require layout.is_best(row), 0 <= from <= last < row.size(), layout.starts[from]
  require every at in from + 1..last + 1 { not layout.starts[at] }
  decreases last - from
  claim layout.literal[last] == layout.literal[from] and layout.repeat[last] == layout.repeat[from]

  spec spent = layout.spent(last + 1) - layout.spent(from)
  claim if layout.literal[from] {
    spent == last - from + 2 and not layout.repeat[from]
  } else if layout.repeat[from] {
    spent == 2 and row.can_repeat(from, last + 1)
  } else {
    spent == 1 and row.can_copy(from, last + 1)
  }

  if from < last { one_kind(layout, row, from, last - 1) }
}

proof fn header_fits(layout: Layout, row: Pattern, from: Int, last: Int, header: u8) {
  require layout.is_best(row), 0 <= from <= last < row.size(), layout.starts[from]
  require every at in from..last { not is_end(layout, row.size(), at) }
  require header == (first_header(layout, last) + last - from) % 256
  claim row.fits(from, header) and covered(header) == last + 1 - from
  claim layout.spent(last + 1) == layout.spent(from) + meaning.length(header)

  one_kind(layout, row, from, last)
}

proof fn add_planned_packet(
  bytes: [u8],
  layout: Layout,
  row: [u8],
  pattern: Pattern,
  from: Int,
  last: Int,
  header: u8,
) {
  require layout.is_best(pattern), pattern.size() == row.size
  require is_written(bytes, layout, row, pattern, from), 0 <= from <= last
  require is_end(layout, row.size, last),
    every at in from..last { not is_end(layout, row.size, at) }
  require header == (first_header(layout, last) + last - from) % 256

  spec length = meaning.length(header)
  claim bytes.size + length <= pattern.fewest(0)
  claim from + length - 1 <= row.size
    and is_written(
      bytes + ([header] + row[from..from + length - 1]),
      layout,
      row,
      pattern,
      last + 1,
    )

  header_fits(layout, pattern, from, last, header)
  no_header_beats(pattern, from, header)
  packet = [header] + row[from..from + meaning.length(header) - 1]
  add_packet(bytes, packet, row, pattern, 0, from)
}
