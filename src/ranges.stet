// The range of temperatures that the curve and the dips go by.
import half { F16 }
import ./floats

// In °C, with both ends included.
pub data Range { low: F64, high: F64 } where low <= high

Range is Shown {
  fn text(self) -> Text { "{@low}:{@high}" }
}

pub Range is FromText {
  misfit = "has to be LOW:HIGH, two numbers with LOW not above HIGH"

  fn read(text: Str) -> Range? {
    (before, after) = text.cut(':')
    low = try before.to_float()
    high = try (try after).to_float()
    if low <= high { Range { low, high } } else { none }
  }
}

pub fn Range.has(self, temperature: F16) -> Bool { @low <= floats.value(temperature) <= @high }
