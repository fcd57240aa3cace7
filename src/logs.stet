// A counter's log. All numbers are little-endian.
//
//   4 bytes       "FCL1"
//   4 bytes       the crystal's serial number
//   4 bytes       its nominal frequency in hertz
//   6 bytes each  records: the deviation in ppm, the temperature in °C and a word of flags
import ./floats
import ./ranges { Range }
import ./records { Record, record_size }

pub const magic = "FCL1"
const magic_word = magic.bytes.load_le32(0)
const header_size = 12

pub type NotALog = wrong_magic | short_header

NotALog is Shown {
  fn text(self) -> LogLine {
    match self {
      :wrong_magic => "not a counter log: it doesn't start with FCL1"
      :short_header => "the log ends before the end of its 12-byte header"
    }
  }
}

// The bytes after the last whole record.
pub data Tail { offset: Size, size: Size }

// Another log's header, among this one's records.
pub data SecondHeader { offset: Size, serial: u32 }

pub type CounterLog {
  pub readonly serial: u32,
  pub readonly nominal_hz: u32,
  pub readonly bytes: [u8],
  pub readonly rejected: List<Bool>,  // One for each whole record.
  pub readonly range: Range?,         // If it's none, every kept sample is in range.
  pub readonly second_header: SecondHeader?,
}
  claim @bytes.size >= 12 and @rejected.size == (@bytes.size - 12) / 6
  claim every i in 0..@rejected.size { @rejected[i] == records.must_reject(@bytes, 12 + 6 * i) }

// Fails if no log starts with these bytes, which may be only a file's first few.
pub fn check_start(bytes: [u8]) {
  if not magic.bytes.starts_with(bytes.first_items(magic.size)) { fail NotALog.wrong_magic }
}

pub fn decode(bytes: [u8], range: Range? = none) -> CounterLog {
  claim never panics
  claim succeeds == (bytes.size >= 12 and bytes[..4] == "FCL1".bytes)
  claim if succeeds { result.bytes == bytes and identical(result.range, range) }
  claim if succeeds {
    result.serial == bytes.load_le32(4) and result.nominal_hz == bytes.load_le32(8)
  }

  claim if succeeds { is_first_header(result.second_header, bytes) }

  check_start(bytes)
  if bytes.size < header_size { fail NotALog.short_header }

  CounterLog {
    serial: bytes.load_le32(4),
    nominal_hz: bytes.load_le32(8),
    bytes,
    rejected: records.classify(bytes[header_size..]),
    range,
    second_header: find_second_header(bytes),
  }
}

fn find_second_header(bytes: [u8]) -> SecondHeader? {
  require bytes.size >= header_size
  claim is_first_header(result, bytes)

  for index in 0..(bytes.size - header_size) / record_size - 1 {
    offset = header_size + record_size * index
    if bytes.load_le32(offset) == magic_word and bytes.load_le32(offset + 8) == bytes.load_le32(8) {
      return SecondHeader { offset, serial: bytes.load_le32(offset + 4) }
    }
  }

  none
}

// Whether what's found is the first header among the records, or is none because there's none.
spec fn is_first_header(found: SecondHeader?, bytes: [u8]) -> Bool {
  header = found else return every i in 0..bytes.size { not is_header_at(bytes, i) }
  index = (header.offset - 12) / 6
  header.offset == 12 + 6 * index
    and is_header_at(bytes, index)
    and header.serial == bytes.load_le32(header.offset + 4)
    and every i in 0..index { not is_header_at(bytes, i) }
}

// Whether records i and i + 1 are whole, start with FCL1, and end with the log's nominal frequency.
pub spec fn is_header_at(bytes: [u8], i: Int) -> Bool {
  at = 12 + 6 * i
  12 <= at <= bytes.size - 12
    and bytes[at..at + 4] == "FCL1".bytes
    and bytes.load_le32(at + 8) == bytes.load_le32(8)
}

// The number of whole records.
pub fn CounterLog.size(self) -> Size { @rejected.size }

pub fn CounterLog.offset(self, index: Size) -> Size {
  require index <= @size()
  claim result == 12 + 6 * index

  header_size + record_size * index
}

pub fn CounterLog.record(self, index: Size) -> Record {
  require index < @size()
  claim never panics
  claim records.is_at(result, @bytes, 12 + 6 * index)

  records.read(@bytes, @offset(index))
}

// Returns none if the record is rejected.
pub fn CounterLog.kept(self, index: Size) -> Record? {
  require index < @size()
  claim never panics
  claim (result is none) == records.must_reject(@bytes, 12 + 6 * index)
  claim if result is some(record) { records.is_at(record, @bytes, 12 + 6 * index) }
  claim if result is some(record) { records.is_finite(record) }

  if @rejected[index] { none } else { @record(index) }
}

// Returns none if the record is rejected, or its temperature is outside the range.
pub fn CounterLog.in_range(self, index: Size) -> Record? {
  require index < @size()
  claim identical(result, if @is_outside(index) { none } else { @kept(index) })

  sample = try @kept(index)
  if @range is some(range) and not range.has(sample.temperature) { none } else { sample }
}

// Whether a record is kept, and the number that its temperature names is outside the range.
pub spec fn CounterLog.is_outside(self, index: Size) -> Bool {
  require index < @size()

  sample = @kept(index) else return false
  range = @range else return false
  degrees = floats.named_number(sample.temperature.bits())
  not (range.low <= degrees <= range.high)
}

// How many kept samples are outside the range.
pub fn CounterLog.outside_count(self) -> Size {
  claim result == range_list(0, @size()).count(i => 0 <= i < @size() and @is_outside(i))

  var count: Size = 0
  for index in 0..@size() {
    if not @rejected[index] and @in_range(index) is none { count += 1 }
  }

  count
}

pub fn CounterLog.tail(self) -> Tail? {
  claim never panics
  claim (result is none) == ((@bytes.size - 12) % 6 == 0)

  // The tail starts where the records end, and has all the other bytes.
  claim if result is some(tail) {
    tail.offset == 12 + 6 * @size() and tail.offset + tail.size == @bytes.size and 0 < tail.size < 6
  }

  offset = @offset(@size())
  if offset == @bytes.size { none } else { Tail { offset, size: @bytes.size - offset } }
}
