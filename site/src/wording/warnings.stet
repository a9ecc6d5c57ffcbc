// What the page warns of in a student's ranks and home state.
import ../rules/seats { RankList }
import ../rules/states { State }
import ../student_file { StudentFile }
import ./words

pub type Warning =
  | swapped(list: RankList, wider: RankList)
  | unreadable(RankList)
  | not_entered(List<RankList>)
  | state_not_confirmed(State)

// The message has them all, in this order.
pub fn about(file: StudentFile) -> List<Warning> {
  student = file.student
  lists = student.lists()
  var found = List<Warning>()
  for list in lists {
    if student.swapped_with(list) is some(wider) { found.push(:swapped(list, wider)) }
  }

  for list in lists {
    if file.entry(list) is :unreadable(_) { found.push(:unreadable(list)) }
  }

  blank = student.blank_lists()
  if not blank.is_empty() { found.push(:not_entered(blank)) }
  if not file.is_state_confirmed { found.push(:state_not_confirmed(student.home_state)) }
  found
}

// Whether it heads both screens and the printed list. A swap goes with the ranks instead: under its
// field on the screen, and in the letterhead on paper.
pub fn Warning.heads_the_page(self) -> Bool { self is not :swapped(_, _) }

pub fn Warning.sentence(self) -> Text {
  match self {
    :swapped(list, wider) =>
      "{words.full_rank_name(list)} is past the {words.full_rank_name(wider)}. Are the two swapped?"
    :unreadable(list) => "{words.full_rank_name(list)} can't be read. Those seats aren't counted."
    :not_entered(lists) => {
      names = words.joined(lists.map(list => words.full_rank_name(list)))
      "Not entered: {names}. Those seats aren't counted."
    }
    :state_not_confirmed(state) => "Home state not confirmed: {state.label}."
  }
}
