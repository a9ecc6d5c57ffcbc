test "a program's seats are all different, and are filled from its college's exam" {
  for program in programs.all() {
    found = histories(program)
    expect Set.of(found.map(history => history.seat)).size == found.size
    expect found.all(history => history.seat.list.exam == program.college.kind.exam)
  }
}

test "no round closes earlier than the one before it" {
  for program in programs.all() {
    for history in histories(program) {
      for year, closings in history.closings {
        expect cutoffs.years.has(year) and closings.sorted() == closings
      }
    }
  }
}

test "most programs have all five years, but some have gaps and a few have nothing" {
  sizes = programs.all().map(program => histories(program)[0].closings.size)
  expect sizes.count(size => size == 5) > sizes.size / 2
  expect sizes.count(size => 0 < size < 5) > 30
  expect 0 < sizes.count(size => size == 0) < 15
}
