// Reads what's typed into a rank's field.
import ./numbers
import ./rules/seats { Rank }

// Commas and spaces are ignored. A decimal point isn't, since 98.7 is a percentile and not a rank.
pub fn read_rank(typed: Str) -> Rank? {
  Rank.of(try without_spaces(typed).replace(",", "").parse_digits(10))
}

// A pasted rank may come with tabs, or with non-breaking spaces, of which there are three widths.
fn without_spaces(typed: Str) -> Text {
  var left: Text = typed
  for space in [" ", "\t", "\u{a0}", "\u{2007}", "\u{202f}"] { left = left.replace(space, "") }
  left
}

// What's in a rank's field.
pub type Entry = blank | rank(Rank) | unreadable(Text)

pub fn read_entry(typed: Str) -> Entry {
  if read_rank(typed) is some(rank) { return :rank(rank) }
  if without_spaces(typed).is_blank() { :blank } else { :unreadable(typed) }
}

pub fn Entry.written(self) -> Text {
  match self {
    :blank => ""
    :rank(rank) => numbers.grouped(rank)
    :unreadable(typed) => typed
  }
}

expect read_rank(" 124,500 ") == 124_500
expect ["", "0", "-4", "98.7", "12k", "10000000"].all(typed => read_rank(typed) is none)

test "a rank reads back as it's written" (rank: Rank) {
  expect read_rank(numbers.grouped(rank)) == rank
}

expect read_entry("\t3\u{a0}0\u{2007}0\u{202f}0 ") == :rank(3000)
  and read_entry(" \u{a0}") == :blank

expect [",", " 3,000. ", "0"].all(typed => read_entry(typed) == :unreadable(typed))

test "an entry reads back as it's written" (typed: Text) {
  expect read_entry(read_entry(typed).written()) == read_entry(typed)
}
