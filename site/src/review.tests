import ./catalog/programs { Program }
import ./rules/samples { common, history, obc_student }

fn review_of(histories: [List<History>]) -> Review {
  student = obc_student(1000)
  program = Program { college: :marwa, subject: :civil }
  Review(student, histories.map(found => Listing(program, found, student, :kota)), histories)
}

test "a seat is held until a higher choice opens" {
  var late = history(common, [])
  late.closings[2022] = [700, 800, 900, 1000, 1100]
  safe = history(common, [5000])
  review = review_of([[history(common, [10])], [late], [safe], [safe]])
  expect review.choices.map(choice => choice.fates[0])
    == [:not_cleared(:missed), :seat(4), :held(1), :passed_over]
  expect review.years[0].verdict == :offered(1)
  expect review.years_with(:unknown) == [2023, 2024, 2025, 2026]
}

test "a hard choice under a sure one looks misplaced, and a backup doesn't" {
  sure = history(common, [5000; 5])
  hard = history(common, [5000, 10, 10, 10, 10])
  review = review_of([[hard], [sure], [hard], [sure]])
  expect review.choices.map(choice => choice.flag) == [none, none, :behind(1), :behind(1)]
  expect review.choices.map(choice => choice.looks_misplaced()) == [false, false, true, false]
}

test "below a likely choice, all but a backup and a choice with no seat look misplaced" {
  likely = [history(common, [0, 5000])]
  borderline = [history(common, [990])]
  distant = [history(common, [10; 5])]
  unknown = [history(common, [])]
  expect review_of([likely, likely, borderline, distant, unknown, []]).misplaced() == [3, 4, 5]
  expect review_of([[], unknown, borderline, distant, likely]).misplaced().is_empty()
}
