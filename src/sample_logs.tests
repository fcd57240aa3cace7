// Builds logs for the tests.
import half { F16 }

// Crystal 1042, of 10 MHz.
pub fn header() -> List<u8> { ['F', 'C', 'L', '1', 0x12, 0x04, 0, 0, 0x80, 0x96, 0x98, 0] }

// A log with a record for each deviation, temperature and flags word.
pub fn of_words(rows: [(u16, u16, u16)]) -> List<u8> {
  var bytes = header()
  for (deviation, temperature, flags) in rows {
    for word in [deviation, temperature, flags] { bytes.put_le16(word) }
  }

  bytes
}

// A log with a record for each temperature and deviation, rounded to 16 bits.
pub fn of_numbers(rows: [(F64, F64)]) -> List<u8> {
  of_words(rows.map(((t, ppm)) => (F16.from_f64(ppm).bits(), F16.from_f64(t).bits(), u16(0))))
}
