// The names and phrases that the page's sentences are built from.
import ../numbers
import ../rules/cutoffs { Outcome }
import ../rules/outlook
import ../rules/seats { RankList, Seat, Student }

// Such as "common" or "OBC-NCL PwD".
pub fn list_name(list: RankList) -> Text {
  match (list.category, list.is_pwd) {
    (:open, false) => "common"
    (:open, true) => "PwD"
    (_, false) => list.category.label
    (_, true) => "{list.category.label} PwD"
  }
}

// Such as "Main common".
pub fn full_list_name(list: RankList) -> Text { "{list.exam.label} {list_name(list)}" }

// Such as "common rank", which is a field's name under its exam's heading.
pub fn rank_name(list: RankList) -> Text { "{list_name(list)} rank" }

// Such as "Main common rank", which is its name anywhere else.
pub fn full_rank_name(list: RankList) -> Text { "{list.exam.label} {rank_name(list)}" }

// Such as "Main common 31,240", for each rank that's in use.
pub fn ranks(student: Student) -> List<Text> {
  student.lists()
    .filter_map(list => "{full_list_name(list)} {numbers.grouped(try student.ranks.get(list))}")
}

// Such as "Open" or "OBC-NCL, female-only".
pub fn seat_name(seat: Seat) -> Text {
  var name: Text = seat.list.category.label
  if seat.list.is_pwd { name.add(" PwD") }
  if seat.is_female_only { name.add(", female-only") }
  name
}

pub fn quota_name(seat: Seat) -> Text {
  match seat.quota {
    :all_india => "all-India quota"
    :home(state) => "quota for students from {state.label}"
    :outside(state) => "quota for students from outside {state.label}"
  }
}

// Such as "2, 3 and 5".
pub fn series(numbers: [Int]) -> Text { joined(numbers.map(number => "{number}")) }

// Such as "2, 3 and 5–7", where three or more numbers in a row become a range.
pub fn ranges(numbers: [Int]) -> Text {
  var written = List<Text>(), run = List<Int>()
  for at, number in numbers {
    run.push(number)
    if numbers.get(at + 1) == number + 1 { continue }
    if run.size >= 3 {
      written.push("{run[0]}–{number}")
    } else {
      for alone in run { written.push("{alone}") }
    }

    run.clear()
  }

  joined(written)
}

pub fn joined(written: [Text]) -> Text {
  if written.size < 2 { return written.join("") }
  "{written[..written.size - 1].join(", ")} and {written[written.size - 1]}"
}

// Such as "Cleared 2 of 3 years, 2 missing".
pub fn tally(record: [Outcome]) -> Text {
  if record.has(:no_seat) { return "Nothing to compare" }
  known = outlook.known_years(record)
  missing = record.count(outcome => outcome.is_missing())
  if known == 0 { return "All {missing} years missing" }

  cleared = "Cleared {outlook.cleared_years(record)} of {known.with_noun("year", "years")}"
  if missing == 0 { cleared } else { "{cleared}, {missing} missing" }
}

expect tally([:missing, :cleared, :near, :near_but_missing, :cleared])
  == "Cleared 2 of 3 years, 2 missing"

expect tally([:missing, :missing]) == "All 2 years missing"
expect series([2]) == "2" and series([2, 3, 5]) == "2, 3 and 5"
expect ranges([5]) == "5" and ranges([5, 6]) == "5 and 6" and ranges([5, 6, 7]) == "5–7"
expect ranges([1, 2, 3, 4, 6, 7, 9, 10, 11, 13]) == "1–4, 6, 7, 9–11 and 13"
