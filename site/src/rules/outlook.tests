import ./samples { common, history, obc, obc_student }

fn outlook_at(rank: seats.Rank, closing_by_year: [Int]) -> Outlook {
  judge(outcomes(obc_student(rank), [history(common, closing_by_year)]))
}

test "the closing rank itself is admitted, and a near miss ends 5% past it" {
  record = outcomes(obc_student(1050), [history(common, [1050, 1049, 1000, 999, 0])])
  expect record == [:cleared, :near, :near, :missed, :missing]
  expect (cleared_years(record), known_years(record)) == (1, 4)
}

test "any round counts, even if a later one closed earlier" {
  var seat = history(common, [])
  seat.closings[2024] = [800, 900, 1000, 950, 940]
  expect cutoffs.outcome(obc_student(1000), [seat], 2024) == :cleared
}

test "a program is likely, borderline or distant by the years that aren't missing" {
  closings = [1000, 0, 1200, 0, 1100]
  expect outlook_at(1000, closings) == :likely
  expect outlook_at(1001, closings) == :borderline
  expect outlook_at(1260, closings) == :borderline
  expect outlook_at(1261, closings) == :distant
}

test "a program with no data has no outlook, even for the top rank" {
  expect outlook_at(1, []) == :unknown
  expect judge(outcomes(obc_student(1), [])) == :no_seat
}

test "a category rank is never compared with an open seat's cutoff" {
  student = obc_student(9000, obc_rank: 2000)
  expect judge(outcomes(student, [history(common, [5000])])) == :distant
  expect judge(outcomes(student, [history(obc, [5000])])) == :likely
  expect judge(outcomes(obc_student(1), [history(obc, [5000])])) == :no_seat
}

test "a year isn't a failure while one of the student's seats has no data" {
  histories = [history(common, [100, 1000, 980]), history(obc, [])]
  record = outcomes(obc_student(1000, obc_rank: 300), histories)
  expect record == [:missing, :cleared, :near_but_missing, :missing, :missing]
  expect known_years(record) == 1
}

test "entering a category rank doesn't lose a near miss to a gap in that seat's data" {
  histories = [history(common, [980, 100]), history(obc, [0, 100])]
  expect judge(outcomes(obc_student(1000), histories)) == :borderline
  expect judge(outcomes(obc_student(1000, obc_rank: 300), histories)) == :borderline
}

test "the first round is the earliest of any seat's" {
  var open_seat = history(common, []), obc_seat = history(obc, [])
  open_seat.closings[2024] = [700, 800, 900, 1000, 1100]
  obc_seat.closings[2024] = [200, 300, 300, 300, 300]
  expect cutoffs.first_round(obc_student(1000), [open_seat, obc_seat], 2024) == 4
  expect cutoffs.first_round(obc_student(1000, obc_rank: 300), [open_seat, obc_seat], 2024) == 2
  expect cutoffs.first_round(obc_student(1101), [open_seat, obc_seat], 2024) is none
}
