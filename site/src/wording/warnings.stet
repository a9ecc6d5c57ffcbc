// What the page warns of in a student's ranks and home state.
import ../rules/seats { Student }
import ../student_file { StudentFile }
import ./words

// On the screen, each of these is under its own field.
pub fn swap_notes(student: Student) -> List<Text> {
  student.lists().filter_map(list => {
    wider = words.full_list_name(try student.swapped_with(list))
    "{words.full_list_name(list)} rank is past the {wider} rank. Are the two swapped?"
  })
}

// The warnings that head both screens, the paper and the message alike.
pub fn warnings(file: StudentFile) -> List<Text> {
  var notes = file.student.lists()
    .filter(list => file.entry(list) is :unreadable(_))
    .map(list => "{words.full_list_name(list)} rank can't be read. Those seats aren't counted.")

  if blank_ranks_note(file.student) is some(note) { notes.push(note) }
  if not file.is_state_confirmed {
    notes.push("Home state not confirmed: {file.student.home_state.label}.")
  }

  notes
}

// The warning about ranks that may have been forgotten.
fn blank_ranks_note(student: Student) -> Text? {
  names = student.blank_lists().map(list => "{words.full_list_name(list)} rank")
  if names.is_empty() { return none }
  "Not entered: {words.joined(names)}. Those seats aren't counted."
}
