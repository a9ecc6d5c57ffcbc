import ./samples { common, history, obc, obc_student }

fn is_safe_at_10_000(closing_by_year: [Int]) -> Bool {
  is_safe(obc_student(10_000), [history(common, closing_by_year)])
}

test "room to spare begins at exactly 20%, and is needed in every year that was cleared" {
  expect is_safe_at_10_000([12_000; 5])
  var closings = [90_000; 5]
  closings[each(0..5)] = each(11_999, 10_000, 9999, 10)
  expect not is_safe_at_10_000(closings)
}

test "three years are enough, whichever are missing, and two aren't" {
  expect is_safe_at_10_000([12_000, 0, 12_000, 0, 12_000])
  expect is_safe_at_10_000([0, 0, 12_000, 12_000, 12_000])
  expect not is_safe_at_10_000([0, 0, 0, 90_000, 90_000])
  expect not is_safe_at_10_000([]) and not is_safe(obc_student(1), [])
}

test "each year goes by the seat that left the most room, against the rank on its own list" {
  histories = [history(common, [12_000, 500, 11_000]), history(obc, [10, 2400, 2400])]
  expect is_safe(obc_student(10_000, obc_rank: 2000), histories)
  expect not is_safe(obc_student(10_000, obc_rank: 2001), histories)
}

test "a year's last round counts, however narrow the first" {
  var late = history(common, [12_000, 12_000])
  late.closings[2024] = [9000, 10_000, 11_000, 11_500, 12_000]
  expect is_safe(obc_student(10_000), [late])
}

// In 2025 only the common seat has figures.
fn partly_missing() -> List<History> {
  [history(common, [1, 1, 1, 9000]), history(obc, [5000, 5000, 5000])]
}

test "a program isn't safe at a rank that missed a year, and only likely at one that cleared it" {
  safe = [10_000, 9000, 7501, 7500].map(
    rank => is_safe(obc_student(rank, obc_rank: 2000), partly_missing())
  )

  expect safe == [false, false, false, true]
}

test "nor is it safe until a rank is entered that just clears that year" {
  var student = obc_student(9000, obc_rank: 2000)
  _ = student.ranks.swap_remove(common)
  expect outlook.judge(outlook.outcomes(student, partly_missing())) == :likely
  expect not is_safe(student, partly_missing())
}

test "the figures of a seat that's kept for others make no difference" {
  not_theirs = history(seats.RankList { exam: :main, category: :sc }, [10; 5])
  expect is_safe(obc_student(10_000), [history(common, [12_000; 3]), not_theirs])
}
