// Lines text up in columns, without building a Text for each cell.

// Adds nothing if the count is negative, so that a wide cell pushes the rest of its line along.
pub fn add_spaces(edit out: Text, count: Int) {
  for _ in 0..count { out.push(' ') }
}

pub fn digit_count(n: Size) -> Size {
  var count: Size = 1, rest = n
  while rest >= 10 {
    count += 1
    rest /= 10
  }

  count
}

test digit_count {
  0      => 1
  9      => 1
  10     => 2
  65_504 => 5
}
