// The changes that the counselor can make to the open student's list, and what the page reports of
// each.
import widgets/toasts
import ./catalog/programs { Program }
import ./desk
import ./list_history
import ./listing { Listing }
import ./wording/words

pub fn add_choice(program: Program) {
  list_history.change("adding {program.label()}", it => it.add(program))
}

// None of these is listed yet.
pub fn add_choices(listings: [Listing]) {
  added = listing.hardest_first(listings).map(listing => listing.program)
  counted = added.size.with_noun("choice", "choices")
  list_history.change("adding {counted}", it => it.add_all(added, desk.outlooks))
  toasts.show("Added {counted}.")
}

// All of these are listed.
pub fn remove_choices(listings: [Listing]) {
  removed = listings.map(listing => listing.program)
  counted = removed.size.with_noun("choice", "choices")
  list_history.change("removing {counted}", it => it.remove_all(removed))
  toasts.show("Removed {counted}.")
}

pub fn place_choice(program: Program, position: Size) {
  list_history.change("moving {program.label()}", it => it.place(program, position))
}

pub fn remove_choice(program: Program) {
  list_history.change("removing {program.label()}", it => it.remove(program))
  toasts.show("Removed {program.label()}.")
}

pub fn keep_choice(program: Program) {
  list_history.change("keeping {program.label()}", it => it.keep(program, desk.outlooks))
}

pub fn stop_keeping(program: Program) {
  list_history.change("ending the keep on {program.label()}", it => it.stop_keeping(program))
}

pub fn fix_order() {
  before = copy desk.reviewed
  list_history.change("fixing the order", it => it.fix_order(desk.outlooks))
  var report = "Moved {before.out_of_order().size.with_noun("choice", "choices")}."
  years = desk.reviewed.years_changed_from(before)
  if not years.is_empty() {
    report.add(" The replayed seat changes in {words.series(years)}.")
  }

  toasts.show(report, duration: 10s)
}
