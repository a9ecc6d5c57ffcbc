const always: Record = [:cleared, :cleared, :cleared, :cleared, :cleared]
const early: Record = [:cleared, :cleared, :cleared, :missed, :near]
const late: Record = [:missed, :missing, :cleared, :cleared, :cleared]
const with_gap: Record = [:missing, :cleared, :cleared, :cleared, :cleared]

test "a choice is flagged with the first one above it that was always cleared" {
  expect flag([]) is none
  expect flag([early]) is none
  expect flag([early, with_gap, always, always]) == :behind(2)
}

test "higher choices can cover the years between them" {
  expect flag([early, late]) == :behind_several
}

test "a year without data isn't taken for an offer" {
  expect flag([late, with_gap]) == :perhaps_behind(1)
  expect flag([[:missing, :missing, :missing, :missing, :missing]]) is none
}
