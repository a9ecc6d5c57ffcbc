import ./rules/samples { common, history, obc_student }

fn review_of(histories: [List<History>]) -> Review {
  choices = programs.all()[..histories.size]
  var archive = Archive()
  for at, program in choices { archive[program] = histories[at] }
  Review(choices, Map(), archive, obc_student(1000), :kota)
}

test "a seat is held until a higher choice opens" {
  var late = history(common, [])
  late.closings[2022] = [700, 800, 900, 1000, 1100]
  safe = history(common, [5000])
  review = review_of([[history(common, [10])], [late], [safe], [safe]])
  expect review.choices.map(choice => choice.fates[0])
    == [:not_cleared(:missed), :seat(:exactly(4)), :held(:exactly(1)), :passed_over]
  expect review.years[0].verdict == :offered(1)
  expect review.years_with(:unknown) == [2023, 2024, 2025, 2026]
}

test "a seat isn't said to have been held for certain, below one that has no data" {
  var late = history(common, [])
  late.closings[2022] = [700, 800, 900, 1000, 1100]
  safe = [history(common, [5000])]
  expect review_of([[late], [history(common, [])], safe]).choices.map(choice => choice.fates[0])
    == [:seat(:exactly(4)), :not_cleared(:missing), :perhaps_held(:exactly(1))]

  // The first choice was cleared in round 4, but its other seat might have opened in round 1.
  expect review_of([[late, history(common, [])], safe]).choices.map(choice => choice.fates[0])
    == [:seat(:at_latest(4)), :perhaps_held(:exactly(1))]

  // Nothing opens before round 1, and a gap further down takes nothing away.
  own_gap = [history(common, [5000]), history(common, [])]
  expect review_of([[late], own_gap, [history(common, [])]]).choices[1].fates[0]
    == :held(:exactly(1))
}

test "a hard choice under a sure one is out of order, and a backup isn't" {
  sure = history(common, [5000; 5])
  hard = history(common, [5000, 10, 10, 10, 10])
  review = review_of([[hard], [sure], [hard], [sure]])
  expect review.choices.map(choice => choice.flag) == [none, none, :behind(1), :behind(1)]
  expect review.choices.map(choice => choice.is_out_of_order()) == [false, false, true, false]
}

test "below a likely choice, all but a backup and a choice with no seat are out of order" {
  likely = [history(common, [0, 5000])]
  borderline = [history(common, [990])]
  distant = [history(common, [10; 5])]
  unknown = [history(common, [])]
  expect review_of([likely, likely, borderline, distant, unknown, []]).out_of_order() == [3, 4, 5]
  expect review_of([[], unknown, borderline, distant, likely]).out_of_order().is_empty()
}

test "a saved choice that the catalog no longer has keeps its place, and blocks nothing" {
  [gone, kept] = programs.all()[..2] else panic("there are two programs")
  var archive = Archive()
  archive[kept] = [history(common, [5000; 5])]
  review = Review([gone, kept], Map(), archive, obc_student(1000), :kota)
  expect review.choices.map(choice => choice.listing.outlook) == [:no_seat, :likely]
  expect review.years_with(:offered(1)) == [2022, 2023, 2024, 2025, 2026]
}
