// Numbers as they're written in India.

// The last three digits are a group, and the rest go in pairs, as in 12,34,567.
pub fn grouped(number: Int) -> Text {
  require number >= 0

  digits = "{number}"
  var written = ""
  for at in 0..digits.size {
    left = digits.size - at
    if at > 0 and left >= 3 and left % 2 == 1 { written.add(",") }
    written.add(digits[at..at + 1])
  }

  written
}

pub fn rupees(amount: Int) -> Text { "₹{grouped(amount)}" }

expect [0, 999, 1000, 99_999, 100_000, 1_234_567].map(n => grouped(n))
  == ["0", "999", "1,000", "99,999", "1,00,000", "12,34,567"]
