fn opened(row_size: CheckedRowSize) -> Sender {
  var till = Sender(row_size)
  expect till.frame() == frame.encode(0, [])
  till.hear([1, 0xfe])
  till
}

fn Sender.miss(edit self, times: Int) {
  for _ in 0..times { @hear([]) }
}

test "the line is opened even with no rows, and then there's no frame" {
  var till = opened(1)
  till.add([])
  expect till.frame() is none
}

test "a frame is filled when it's first asked for, and copies from the one before" {
  var till = opened(2)
  till.add([1, 2])
  till.add([3, 4])
  expect till.frame() == frame.encode(1, [0x81, 1, 2, 0x81, 3, 4])
  till.add([3, 4])
  till.hear([2, 0xfd])
  till.add([3, 4])
  expect till.frame() == frame.encode(2, [0x01, 0x01])
  expect till.confirmed_rows == 2 and till.unconfirmed_rows() == 2
}

test "answers are ignored while no frame is out" {
  var till = Sender(1)
  till.add([5])
  till.hear([1, 0xfe])
  till.miss(20)
  expect till.frame() == frame.encode(0, [])

  till.hear([1, 0xfe])
  till.hear([2, 0xfd])
  till.miss(20)
  expect till.frame() == frame.encode(1, [0xc0, 5])
  till.miss(7)
  expect till.confirmed_rows == 0 and till.unconfirmed_rows() == 1
}

test "each frame has eight tries of its own, and eight more after each failure" {
  var till = opened(1)
  till.add([5])
  _ = till.frame()
  till.miss(7)
  till.hear([2, 0xfd])

  till.add([6])
  for _ in 0..3 {
    expect till.frame() == frame.encode(2, [0xc0, 6])
    till.miss(7)
    expect till.frame() == frame.encode(2, [0xc0, 6])
    expect till.hear([]) fails NotConfirmed { confirmed_rows: 1 }
  }

  expect "{NotConfirmed { confirmed_rows: 1 }}" == "a frame missed 8 times, with 1 row confirmed"
}

test "the opening frame can run out of tries too" {
  var till = Sender(1)
  till.add([5])
  _ = till.frame()
  till.miss(7)
  expect till.hear([]) fails NotConfirmed { confirmed_rows: 0 }
  expect till.frame() == frame.encode(0, [])
}

test "a frame is full once the next row doesn't fit, even if a later one would" {
  var till = opened(100)
  (rising, falling) = (List.filled_by(100, at => u8(at)), List.filled_by(100, at => u8(200 - at)))
  till.add(rising + falling + rising + rising)
  expect till.frame()?.size == 4 + 102 + 102
  till.add(falling)
  till.hear([2, 0xfd])
  expect till.frame()?.size == 4 + 102 + 1 + 102
}
