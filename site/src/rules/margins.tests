import ./samples { common, history, obc, obc_student }

test "the best seat is the one with the most room, and not the largest closing rank" {
  histories = [history(common, [9000, 30_000]), history(obc, [4000, 4000])]
  student = obc_student(10_000, obc_rank: 2000)
  found = best(student, histories, 2022) else panic("2022 has data")
  expect found == Comparison { year: 2022, seat: Seat { list: obc }, rank: 2000, closing: 4000 }
  expect found.room() == 1.0
  expect best(student, histories, 2023)?.seat.list == common
  expect best(student, histories, 2024) is none
}

test "the best seat was cleared just when the year was" (ranks: (u8, u8), closings: (u8, u8)) {
  student = obc_student(Int(ranks.0) + 1, obc_rank: Int(ranks.1) + 1)
  histories = [history(common, [Int(closings.0)]), history(obc, [Int(closings.1)])]
  was_cleared = best(student, histories, 2022) is some(found) and found.rank <= found.closing
  expect was_cleared == (cutoffs.outcome(student, histories, 2022) == :cleared)
}

test "seats go by the room in their latest year, and one with no data is kept for last" {
  no_data = history(common, [])
  fading = history(common, [90_000, 5000])
  steady = history(obc, [3000, 3000, 0])
  not_theirs = history(seats.RankList { exam: :main, category: :sc }, [9000])
  expect usable(obc_student(10_000, obc_rank: 2000), [no_data, not_theirs, fading, steady])
    == [steady, fading, no_data]
}
