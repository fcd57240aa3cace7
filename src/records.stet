// The six-byte records that follow a log's header, and which of them are rejected.
import half { F16 }
import ./floats

pub const record_size = 6

pub data Record { deviation: F16, temperature: F16, flags: u16 }

// Reads the record that starts at byte `at`.
pub fn read(bytes: [u8], at: Size) -> Record {
  require at + record_size <= bytes.size
  claim is_at(result, bytes, at)

  Record {
    deviation: F16.from_bits(bytes.load_le16(at)),
    temperature: F16.from_bits(bytes.load_le16(at + 2)),
    flags: bytes.load_le16(at + 4),
  }
}

// Whether the record is the three little-endian words that start at byte `at`.
pub spec fn is_at(record: Record, bytes: [u8], at: Int) -> Bool {
  0 <= at <= bytes.size - 6
    and record.deviation.bits() == Int(bytes[at]) + 256 * Int(bytes[at + 1])
    and record.temperature.bits() == Int(bytes[at + 2]) + 256 * Int(bytes[at + 3])
    and record.flags == Int(bytes[at + 4]) + 256 * Int(bytes[at + 5])
}

// Whether either float of the record at byte `at` has an all-ones exponent or is subnormal.
pub spec fn must_reject(bytes: [u8], at: Int) -> Bool {
  0 <= at <= bytes.size - 6
    and (floats.is_all_ones_or_subnormal(bytes.load_le16(at))
      or floats.is_all_ones_or_subnormal(bytes.load_le16(at + 2)))
}

fn is_rejected(record: Record) -> Bool {
  floats.flaw(record.deviation) is not none or floats.flaw(record.temperature) is not none
}

// Says for each whole record whether it's rejected.
pub fn classify(body: [u8]) -> List<Bool> {
  claim result.size == body.size / 6
  claim every i in 0..result.size { result[i] == must_reject(body, 6 * i) }

  var rejected = List<Bool>()
  for i in 0..body.size / record_size { rejected.push(is_rejected(read(body, record_size * i))) }
  rejected
}
