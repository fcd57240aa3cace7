// Builds logs for the tests.
import half { F16 }

pub fn header(serial: u32 = 1042, nominal_hz: u32 = 10_000_000) -> List<u8> {
  concat(["FCL1", serial.le_bytes(), nominal_hz.le_bytes()])
}

// The temperature and the deviation are rounded to 16 bits.
pub fn record(t: F64, ppm: F64, flags: u16 = 0) -> List<u8> {
  words(F16.from_f64(ppm).bits(), F16.from_f64(t).bits(), flags)
}

// A log with a record for each deviation, temperature and flags word.
pub fn of_words(rows: [(u16, u16, u16)]) -> List<u8> {
  header()
    + rows.flat_map(((deviation, temperature, flags)) => words(deviation, temperature, flags))
}

// A log with a record for each temperature and deviation.
pub fn of_numbers(rows: [(F64, F64)]) -> List<u8> { header() + records(rows) }

// The same, for a crystal of 4,194,304 Hz.
pub fn crystal(serial: u32, rows: [(F64, F64)]) -> List<u8> {
  header(serial, 4_194_304) + records(rows)
}

pub fn records(rows: [(F64, F64)]) -> List<u8> { rows.flat_map(((t, ppm)) => record(t, ppm)) }

fn words(deviation: u16, temperature: u16, flags: u16) -> List<u8> {
  concat([deviation.le_bytes(), temperature.le_bytes(), flags.le_bytes()])
}
