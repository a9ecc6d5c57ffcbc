// What only a family's copy has: the message, and the letterhead's words on paper.
import ../review { Choice, Review }
import ../rules/seats { Student }
import ../student_file { StudentFile }
import ./advice
import ./warnings
import ./words

pub const caution =
  "These colleges and cutoffs are made up. Past cutoffs are a guide, and not a promise."

// Such as "Rajasthan, OBC-NCL, female".
pub fn profile(student: Student) -> Text {
  var said = "{student.home_state.label}, {student.category.label}"
  if student.is_female { said.add(", female") }
  if student.is_pwd { said.add(", PwD") }
  said
}

// The whole list as plain text, to paste into a message.
pub fn message(file: StudentFile, review: Review) -> Text {
  var heading = "Preference list for {file.title()} ({profile(file.student)})"
  heading.add("\nRanks: {words.ranks(file.student).join("; ")}")
  for warning in warnings.about(file) { heading.add("\n{warning.sentence()}") }
  points = [advice.order_advice(review), advice.seat_advice(review)].map(
    point => "{point.title} {point.detail}"
  )
  choices = review.choices.map(choice => line(choice)).join("\n")
  "{heading}\n\n{points.join("\n")}\n\n{choices}\n\n{caution}"
}

fn line(choice: Choice) -> Text {
  listing = choice.listing
  var said = "{choice.position + 1}. {listing.title}: {listing.outlook_label()}."
  if listing.has_thin_record() { said.add(" Thin record.") }
  said.add(" {words.tally(listing.record())}.")
  for miss in advice.misses(listing.uncounted()) { said.add(" {miss}") }
  if choice.note() is some(note) { said.add(" {advice.explain(note, listing)}") }
  if choice.is_out_of_order() { said.add(" It's below a likely choice, so check the order.") }
  if choice.is_kept() { said.add(" {advice.kept_note}") }
  said
}
