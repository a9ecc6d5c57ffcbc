// Numbers as they're written in India.
import ./rules/seats { Rank }

// The last three digits are a group, and the rest go in pairs, as in 12,34,567.
pub fn grouped(number: Int) -> Text {
  require number >= 0

  digits = "{number}"
  var written = ""
  for at in 0..digits.size {
    left = digits.size - at
    if at > 0 and left >= 3 and left % 2 == 1 { written.add(",") }
    written.add(digits[at..at + 1])
  }

  written
}

pub fn rupees(amount: Int) -> Text { "₹{grouped(amount)}" }

// Commas and spaces are ignored. A decimal point isn't, since 98.7 is a percentile and not a rank.
pub fn read_rank(typed: Str) -> Rank? {
  Rank.of(try without_spaces(typed).replace(",", "").parse_digits(10))
}

// A pasted rank may come with tabs, or with non-breaking spaces, of which there are three widths.
fn without_spaces(typed: Str) -> Text {
  var left: Text = typed
  for space in [" ", "\t", "\u{a0}", "\u{2007}", "\u{202f}"] { left = left.replace(space, "") }
  left
}

// What's in a rank's field.
pub type Entry = blank | rank(Rank) | unreadable(Text)

pub fn read_entry(typed: Str) -> Entry {
  if read_rank(typed) is some(rank) { return :rank(rank) }
  if without_spaces(typed).is_blank() { :blank } else { :unreadable(typed) }
}

pub fn Entry.written(self) -> Text {
  match self {
    :blank => ""
    :rank(rank) => grouped(rank)
    :unreadable(typed) => typed
  }
}

// The position that a choice's number stands for. One that's too large to hold is still past the
// end of any list.
pub fn read_position(typed: Str) -> Size? { Size.of((try typed.trim().parse_size_clamped()) - 1) }

expect read_position("1") == 0 and read_position(" 07 ") == 6
expect read_position("9".repeat(30)) == Size.largest() - 1

expect ["", "0", "-1", "+1", "2.5", "2,5", "1 2", "1e1", "x"].all(
  typed => read_position(typed) is none
)

expect [0, 999, 1000, 99_999, 100_000, 1_234_567].map(n => grouped(n))
  == ["0", "999", "1,000", "99,999", "1,00,000", "12,34,567"]

expect read_rank(" 124,500 ") == 124_500
expect ["", "0", "-4", "98.7", "12k", "10000000"].all(typed => read_rank(typed) is none)

test "a rank reads back as it's written" (rank: Rank) { expect read_rank(grouped(rank)) == rank }

expect read_entry("\t3\u{a0}0\u{2007}0\u{202f}0 ") == :rank(3000)
  and read_entry(" \u{a0}") == :blank

expect [",", " 3,000. ", "0"].all(typed => read_entry(typed) == :unreadable(typed))

test "an entry reads back as it's written" (typed: Text) {
  expect read_entry(read_entry(typed).written()) == read_entry(typed)
}
