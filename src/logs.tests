import ./sample_logs

test "a log, worked by hand" {
  header: List<u8> = ['F', 'C', 'L', '1', 0x12, 0x04, 0, 0, 0x80, 0x96, 0x98, 0]
  bytes = header + [0x00, 0xc1, 0x40, 0x4e, 0x34, 0x12, 0x01, 0x7e, 0x40, 0x4e, 0, 0, 9]
  log = decode(bytes)
  expect log.serial == 1042 and log.nominal_hz == 10_000_000 and log.size() == 2

  first = try log.kept(0)
  expect first.deviation.to_f32() == -2.5 and first.temperature.to_f32() == 25.0
  expect first.flags == 0x1234
  expect log.kept(1) is none and log.offset(1) == 18
  expect log.tail() == Tail { offset: 24, size: 1 }
}

test "the flags have no say in what's rejected" (flags: u16) {
  bytes = sample_logs.of_words([(0x3c00, 0x8000, flags), (0x3c00, 1, flags), (0xfc00, 0, flags)])
  expect decode(bytes).rejected == [false, true, true]
}

test "a log that's cut anywhere keeps its whole records" {
  bytes = sample_logs.of_words(List.filled(5, (u16(0x3c00), u16(0x3c00), u16(0))))
  for size in 0..12 { expect decode(bytes[..size]) fails :short_header }
  for size in 12..=bytes.size {
    log = decode(bytes[..size])
    expect log.size() == size / 6 - 2
    expect log.tail()
      == if size % 6 == 0 { none } else { Tail { offset: size - size % 6, size: size % 6 } }
  }
}

test "another kind of file is refused" {
  expect decode("FCL2 and more bytes") fails :wrong_magic
  expect decode("hi") fails :wrong_magic
}
