import ./rules/samples { common, history, obc_student }

fn places(closings: [Int]) -> List<(F64, F64)> {
  program = Program { college: :marwa, subject: :civil }
  listings = closings.map(
    closing => Listing(program, [history(common, [closing])], obc_student(1000), :kota)
  )
  lay_out(listings).map(dot => (dot.x, dot.y))
}

test "a program that closes later than the rank is on the left, and one with no data is left out" {
  expect (x_of(1.0), x_of(0.0), x_of(-1.0)) == (300.0, 500.0, 700.0)
  expect places([2000, 0, 500]) == [(296.5, 90.5), (703.5, 90.5)]
}

test "programs that close together are stacked, and stay inside the chart" {
  expect places([2000, 2001]) == [(296.5, 90.5), (296.5, 79.5)]
  expect places([9_999_999; 300]).all(((x, y)) => x > 0.0 and y > 5.0)
}
