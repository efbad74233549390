fn opened(row_size: CheckedRowSize) -> Sender {
  var till = Sender(row_size)
  expect till.frame() == frame.encode_opening(u8(row_size))
  till.hear([1, 0xfe])
  till
}

fn Sender.miss(edit self, times: Int) {
  for _ in 0..times { @hear([]) }
}

test "the line is opened even with no rows, and then there's no frame" {
  var till = opened(1)
  till.add([])
  expect till.frame() is none
}

test "a frame is filled when it's first asked for, and copies from the one before" {
  var till = opened(2)
  till.add([1, 2])
  till.add([3, 4])
  expect till.frame() == frame.encode_rows(1, [0x81, 1, 2, 0x81, 3, 4])
  till.add([3, 4])
  till.hear([2, 0xfd])
  till.add([3, 4])
  expect till.frame() == frame.encode_rows(2, [0x01, 0x01])
  expect till.confirmed_rows == 2 and till.unconfirmed_rows() == 2
}

test "answers are ignored while no frame is out" {
  var till = Sender(1)
  till.add([5])
  till.hear([1, 0xfe])
  till.miss(20)
  expect till.frame() == frame.encode_opening(1)

  till.hear([1, 0xfe])
  till.hear([2, 0xfd])
  till.miss(20)
  expect till.frame() == frame.encode_rows(1, [0xc0, 5])
  till.miss(7)
  expect till.confirmed_rows == 0 and till.unconfirmed_rows() == 1
}

test "each frame has eight tries of its own, and eight more after each failure" {
  var till = opened(1)
  till.add([5])
  _ = till.frame()
  till.miss(7)
  till.hear([2, 0xfd])

  till.add([6])
  for _ in 0..3 {
    expect till.frame() == frame.encode_rows(2, [0xc0, 6])
    till.miss(7)
    expect till.frame() == frame.encode_rows(2, [0xc0, 6])
    expect till.hear([]) fails NotConfirmed { confirmed_rows: 1 }
  }

  expect "{NotConfirmed { confirmed_rows: 1 }}" == "a frame missed 8 times, with 1 row confirmed"
}

test "the opening frame can run out of tries too" {
  var till = Sender(1)
  till.add([5])
  _ = till.frame()
  till.miss(7)
  expect till.hear([]) fails NotConfirmed { confirmed_rows: 0 }
  expect till.frame() == frame.encode_opening(1)
}

test "the opening frame can be out of step too" {
  var till = Sender(1)
  _ = till.frame()
  expect till.hear([0x3f, 0x3f, 0x3f]) fails OutOfStep { confirmed_rows: 0 }
  expect till.frame() == frame.encode_opening(1)
}

expect "{OutOfStep { confirmed_rows: 254 }}"
  == "the printer is out of step, with 254 rows confirmed, so a new sender is needed"

test "a frame is full once the next row doesn't fit, even if a later one would" {
  var till = opened(100)
  (rising, falling) = (List.filled_by(100, at => u8(at)), List.filled_by(100, at => u8(200 - at)))
  till.add(rising + falling + rising + rising)
  expect till.frame()?.size == 4 + 102 + 102
  till.add(falling)
  till.hear([2, 0xfd])
  expect till.frame()?.size == 4 + 102 + 1 + 102
}

test "after cancelling, a row copies from the last one that stayed, confirmed or not" {
  var till = opened(2)
  till.add([3, 4, 1, 2])
  _ = till.frame()
  if each(false, true) { till.hear([2, 0xfd]) }
  till.add([3, 4])
  expect till.cancel() == 1
  till.add([1, 2])
  till.hear([2, 0xfd])
  expect till.frame() == frame.encode_rows(2, [0x01])
}

test "after every row is taken back, the next has nothing to copy from" {
  var till = opened(2)
  till.add([1, 2])
  expect till.cancel() == 1
  till.add([1, 2])
  expect till.frame() == frame.encode_rows(1, [0x81, 1, 2])
}

test "cancelling while the opening frame is out takes back every row, and its answer still counts" {
  var till = Sender(1)
  till.add([5, 6])
  _ = till.frame()
  expect till.cancel() == 2
  till.hear([1, 0xfe])
  expect till.frame() is none
}

test "cancelling leaves a frame's tries alone, and keeps it even after its eighth miss" {
  var till = opened(1)
  till.add([5])
  _ = till.frame()
  till.miss(7)
  expect till.cancel() == 0
  expect till.hear([]) fails NotConfirmed { confirmed_rows: 0 }
  expect till.cancel() == 0
  expect till.frame() == frame.encode_rows(1, [0xc0, 5])
}
