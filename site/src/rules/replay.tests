test "the highest choice that was cleared is the one that's offered" {
  expect verdict([:missed, :no_seat, :near, :cleared, :missing, :cleared]) == :offered(3)
}

test "a gap in a higher choice's data leaves the offer open" {
  expect verdict([:missing, :cleared]) == :at_least(1)
  expect verdict([:missed, :near_but_missing]) == :unknown
  expect verdict([:missed, :near]) == :no_offer
  expect verdict([]) == :no_offer
}

test "a student moves up the list as the rounds go by, and never down" {
  expect steps([none, 5, 2, 3, 1]) == [
    Step { round: 1, position: 4 },
    Step { round: 2, position: 2 },
    Step { round: 5, position: 1 },
  ]
  expect steps([none, none]).is_empty()
}

type Round = Int where 1 <= it <= cutoffs.round_count

test "the rounds end at the highest choice that was cleared" (first_rounds: List<Round?>) {
  rounds = first_rounds.map(first => first.map(round => Int(round)))
  expect steps(rounds).last()?.position == rounds.find_where(first => first is not none)
}
