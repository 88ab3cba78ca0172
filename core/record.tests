fn expect_layout(record: Record, bytes: [u8]) {
  var out = List.filled(record.size(), u8(0))
  record.encode(edit out)
  expect out == bytes
  expect decode(bytes) == record
}

test "each record has the documented layout" {
  expect_layout(:create(0x0102), [1, 4, 0, 0, 0, 2, 1, 0, 0])
  expect_layout(:set(7, 0x0304, "hi"), [2, 8, 0, 0, 0, 7, 0, 0, 0, 4, 3, 'h', 'i'])
  expect_layout(:set(7, 1, ""), [2, 6, 0, 0, 0, 7, 0, 0, 0, 1, 0])
  expect_layout(:link(7, 1, 9), [3, 10, 0, 0, 0, 7, 0, 0, 0, 1, 0, 9, 0, 0, 0])
  expect_layout(:remove(7), [4, 4, 0, 0, 0, 7, 0, 0, 0])
  expect_layout(:resource(9, "a"), [5, 5, 0, 0, 0, 9, 0, 0, 0, 'a'])
  expect_layout(:end_frame(0x01_0000_0002), [6, 8, 0, 0, 0, 2, 0, 0, 0, 1, 0, 0, 0])
}

test "a record with a wrong tag, size or time is refused" {
  expect decode([]) is none
  expect decode([each(u8(0), 7), 4, 0, 0, 0, 7, 0, 0, 0]) is none
  expect decode([each(u8(2), 3, 6), 4, 0, 0, 0, 7, 0, 0, 0]) is none
  expect decode([each(u8(1), 4), 5, 0, 0, 0, 7, 0, 0, 0, 0]) is none
  expect decode([5, 5, 0, 0, 0, 9, 0, 0, 0]) is none
  expect decode([6, 8, 0, 0, 0, 0, 0, 0, 0, 0, 0, 0, 0x40]) is none
}
