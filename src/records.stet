// The six-byte records that follow a log's header, and which of them are rejected.
import half { F16 }
import ./floats

pub const record_size = 6

pub data Record { deviation: F16, temperature: F16, flags: u16 }

// Reads the record that starts at byte `at`.
pub fn read(bytes: [u8], at: Size) -> Record {
  require at + record_size <= bytes.size
  claim is_at(result, bytes, at)

  Record {
    deviation: F16.from_bits(bytes.load_le16(at)),
    temperature: F16.from_bits(bytes.load_le16(at + 2)),
    flags: bytes.load_le16(at + 4),
  }
}

// Whether the record is the three little-endian words that start at byte `at`.
pub spec fn is_at(record: Record, bytes: [u8], at: Int) -> Bool {
  0 <= at <= bytes.size - 6
    and record.deviation.bits() == Int(bytes[at]) + 256 * Int(bytes[at + 1])
    and record.temperature.bits() == Int(bytes[at + 2]) + 256 * Int(bytes[at + 3])
    and record.flags == Int(bytes[at + 4]) + 256 * Int(bytes[at + 5])
}

// Whether either float of the record at byte `at` has an all-ones exponent or is subnormal.
pub spec fn must_reject(bytes: [u8], at: Int) -> Bool {
  0 <= at <= bytes.size - 6
    and (floats.is_all_ones_or_subnormal(bytes.load_le16(at))
      or floats.is_all_ones_or_subnormal(bytes.load_le16(at + 2)))
}

pub spec fn is_finite(record: Record) -> Bool {
  floats.is_finite(record.deviation.bits()) and floats.is_finite(record.temperature.bits())
}

fn is_rejected(record: Record) -> Bool {
  floats.flaw(record.deviation) is not none or floats.flaw(record.temperature) is not none
}

// The plain version of `classify`, which takes one record at a time.
fn plain_classify(body: [u8]) -> List<Bool> {
  claim result.size == body.size / 6
  claim every i in 0..result.size { result[i] == must_reject(body, 6 * i) }

  var rejected = List<Bool>()
  for i in 0..body.size / record_size { rejected.push(is_rejected(read(body, record_size * i))) }
  rejected
}

// Says for each whole record whether it's rejected. Four records fill three 64-bit words.
pub fn classify(body: [u8]) -> List<Bool> {
  claim same as plain_classify

  count = body.size / record_size
  var rejected = List<Bool>()
  rejected.reserve(count)
  for group in 0..count / 4 {
    invariant rejected == plain_classify.after(4 * group).rejected

    rejected.extend(classify_four(body, 4 * record_size * group))
  }

  for i in count / 4 * 4..count {
    invariant rejected == plain_classify.after(i).rejected

    rejected.push(is_rejected(read(body, record_size * i)))
  }

  rejected
}

inline fn classify_four(body: [u8], at: Size) -> [Bool; 4] {
  require at + 4 * record_size <= body.size
  claim every k in 0..4 { result[k] == must_reject(body, at + 6 * k) }

  // From the lowest lane up, with d for a deviation, t for a temperature and f for flags:
  a = flawed_lanes(body.load_le64(at))       // d0 t0 f0 d1
  b = flawed_lanes(body.load_le64(at + 8))   // t1 f1 d2 t2
  c = flawed_lanes(body.load_le64(at + 16))  // f2 d3 t3 f3

  [
    a & 0x0000_0000_8000_8000 != 0,
    (a & 0x8000_0000_0000_0000) | (b & 0x0000_0000_0000_8000) != 0,
    b & 0x8000_8000_0000_0000 != 0,
    c & 0x0000_8000_8000_0000 != 0,
  ]
}

// Sets the top bit of each 16-bit lane that isn't a usable float. The other bits mean nothing.
inline fn flawed_lanes(word: u64) -> u64 {
  // With its sign cleared, a lane carries into its top bit when it's at least 0x8000 less what's
  // added, and never into the next lane.
  magnitudes = word & 0x7fff_7fff_7fff_7fff
  has_all_ones = magnitudes + 0x0400_0400_0400_0400
  is_nonzero = magnitudes + 0x7fff_7fff_7fff_7fff
  has_exponent = magnitudes + 0x7c00_7c00_7c00_7c00
  has_all_ones | (is_nonzero & ~has_exponent)
}
