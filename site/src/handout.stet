// The words that a family takes home.
import ./numbers
import ./review { Choice, Review }
import ./rules/flags { Flag }
import ./rules/seats { Student }
import ./student_file { StudentFile }
import ./words

pub const caution =
  "These colleges and cutoffs are made up. Past cutoffs are a guide, and not a promise."

pub const kept_note = "Kept here on purpose."

pub const no_seat_note =
  "There's no seat to compare here. It needs a rank that isn't entered, or another home state."

// Such as "Rajasthan, OBC-NCL, female".
pub fn profile(student: Student) -> Text {
  var said = "{student.home_state.label}, {student.category.label}"
  if student.is_female { said.add(", female") }
  if student.is_pwd { said.add(", PwD") }
  said
}

// Such as "Main common 31,240", for each rank that's in use.
pub fn ranks(student: Student) -> List<Text> {
  student.lists().filter_map(
    list => "{words.full_list_name(list)} {numbers.grouped(try student.ranks.get(list))}"
  )
}

// On the screen, each of these is under its own field.
pub fn swap_notes(student: Student) -> List<Text> {
  student.lists().filter_map(list => {
    wider = words.full_list_name(try student.swapped_with(list))
    "{words.full_list_name(list)} rank is past the {wider} rank. Are the two swapped?"
  })
}

// The warnings that head both screens, the paper and the message alike.
pub fn warnings(file: StudentFile) -> List<Text> {
  var notes = file.student.lists()
    .filter(list => file.entry(list) is :unreadable(_))
    .map(list => "{words.full_list_name(list)} rank can't be read. Those seats aren't counted.")

  if blank_ranks_note(file.student) is some(note) { notes.push(note) }
  if not file.is_state_confirmed {
    notes.push("Home state not confirmed: {file.student.home_state.label}.")
  }

  notes
}

// The warning about ranks that may have been forgotten.
fn blank_ranks_note(student: Student) -> Text? {
  names = student.blank_lists().map(list => "{words.full_list_name(list)} rank")
  if names.is_empty() { return none }
  "Not entered: {words.joined(names)}. Those seats aren't counted."
}

// A piece of advice about the list as a whole, on the page and in the message alike.
pub data Point { tone: Literal, title: Text, detail: Text }

pub fn order_advice(review: Review) -> Point {
  match review.order() {
    :holds_up => Point {
      tone: "success",
      title: "The order holds up.",
      detail: "No borderline or distant choice is below a likely one.",
    }
    :check_order(named) => Point {
      tone: "warning",
      title: "Check the order.",
      detail: if named.size == 1 {
        "Choice {words.ranges(named)} is below a likely choice, but isn't likely itself."
      } else {
        "Choices {words.ranges(named)} are below a likely choice, but aren't likely themselves."
      },
    }
    :check_backups(named) => {
      flagged = if named.size == 1 {
        "Choice {words.ranges(named)} is flagged. It"
      } else {
        "Choices {words.ranges(named)} are flagged. Each"
      }

      Point {
        tone: "warning",
        title: "Check the backups.",
        detail: "{flagged} belongs there only if the student wants it less than those above it.",
      }
    }
  }
}

pub fn seat_advice(review: Review) -> Point {
  (without_seat, unknown) = (review.years_with(:no_offer), review.years_with(:unknown))
  if not without_seat.is_empty() {
    Point {
      tone: "danger",
      title: "No seat in {words.series(without_seat)}.",
      detail: "Add a likely program at the end, to fall back on.",
    }
  } else if not unknown.is_empty() {
    Point {
      tone: "warning",
      title: "Not known for {words.series(unknown)}.",
      detail: "Add a likely program that has all five years of data.",
    }
  } else if not review.has_safe_choice() {
    Point {
      tone: "warning",
      title: "A seat in all five years.",
      detail: "But no choice is safe. Add one to fall back on.",
    }
  } else {
    Point {
      tone: "success",
      title: "A seat in all five years.",
      detail: "Past cutoffs are a guide, and not a promise.",
    }
  }
}

// The whole list as plain text, to paste into a message.
pub fn message(file: StudentFile, review: Review) -> Text {
  var heading = "Preference list for {file.title()} ({profile(file.student)})"
  heading.add("\nRanks: {ranks(file.student).join("; ")}")
  for note in swap_notes(file.student) + warnings(file) { heading.add("\n{note}") }
  advice = [order_advice(review), seat_advice(review)].map(point => "{point.title} {point.detail}")
  choices = review.choices.map(choice => line(choice)).join("\n")
  "{heading}\n\n{advice.join("\n")}\n\n{choices}\n\n{caution}"
}

fn line(choice: Choice) -> Text {
  listing = choice.listing
  var said = "{choice.position + 1}. {listing.title}: {listing.outlook_label()}."
  if listing.has_thin_record() { said.add(" Thin record.") }
  said.add(" {words.tally(listing.record())}.")
  for miss in words.misses(listing.uncounted()) { said.add(" {miss}") }
  if listing.outlook == :no_seat { said.add(" {no_seat_note}") }
  if flag_note(choice) is some(note) { said.add(" {note}") }
  if choice.is_out_of_order() { said.add(" It's below a likely choice, so check the order.") }
  if choice.is_kept() { said.add(" {kept_note}") }
  said
}

// What a choice's flag says, on the page and in the message alike.
pub fn flag_note(choice: Choice) -> Text? {
  why = explain(try choice.shown_flag())
  if choice.listing.is_good_backup() { "{why} It's still a good backup." } else { why }
}

// A family hears that the order holds up exactly when no row warns them of anything about it.
pub proof fn the_order_never_holds_up_beside_a_flag(review: Review) {
  claim (review.order() == :holds_up)
    == every choice in review.choices { flag_note(choice) is none and not choice.is_out_of_order() }
}

fn explain(flag: Flag) -> Text {
  match flag {
    :behind(blocker) => "Choice {blocker + 1} was cleared in all five years, so this would never have been the final seat."
    :behind_several =>
      "Each year a higher choice was cleared, so this would never have been the final seat."
    :perhaps_behind(blocker) => "Choice {blocker + 1} was cleared in every year that isn't missing. The missing years leave this open."
  }
}
