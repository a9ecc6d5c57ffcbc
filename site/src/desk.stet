// What follows from the open student's file, and the changes that the page can make to it.
import extra/undo
import widgets/toasts
import ./cabinet
import ./catalog/archive
import ./catalog/programs { Program }
import ./listing { Listing }
import ./numbers { Entry }
import ./review { Review }
import ./rules/cutoffs { History }
import ./rules/preferences { Preferences }
import ./rules/seats { RankList }
import ./student_file { StudentFile }
import ./wording/warnings
import ./wording/words

live histories = Map.of(programs.all(), program => (program, archive.histories(program)))

pub live file = cabinet.open_file
pub live student = @file.student
pub live student_warnings = warnings.about(@file)
live home = @file.town

pub live listings = listing.all(@histories, @student, @home)
live outlooks = listing.outlooks(@listings)

// The programs at which the student has a seat to compare, and those of them that the filters
// allow.
pub live comparable = @listings.filter(listing => listing.outlook != :no_seat)
pub live matching = @comparable.filter(listing => @file.filters.allow(listing))

pub fn change(make_change: pure fn(edit StudentFile)) { cabinet.change(make_change) }

pub fn set_entry(list: RankList, entry: Entry) { change(it => it.set_entry(list, entry)) }

pub fn histories_of(program: Program) -> List<History> { listing.seats_of(@histories, program) }

pub fn listing_of(program: Program) -> Listing {
  Listing(program, histories_of(program), @student, @home)
}

pub live choices = @file.preferences.choices

live keeps = @file.preferences.keeps

pub live reviewed = Review(@choices, @keeps, @histories, @student, @home)

// `what` finishes a sentence that begins "Undid".
data ListChange { before: Preferences, what: Text }

var changes = undo.History<ListChange>.new(max_steps: Size.largest())

// The list as this tab last left it.
var own_list: Preferences? = none

pub live can_undo = @changes.can_undo()

// Every change to the list comes through here, so that each is one press of Undo.
fn change_list(what: Str, make_change: pure fn(edit Preferences)) {
  var list = copy @file.preferences
  make_change(edit list)
  if list == @file.preferences { return }
  @changes.record(ListChange { before: @file.preferences, what })
  save_list(list)
}

fn save_list(list: Preferences) {
  @own_list = list
  change(it => it.preferences = list)
}

pub fn undo_change() {
  var latest = ListChange { before: @file.preferences, what: "" }
  if not @changes.undo(edit latest) { return }
  save_list(latest.before)
  toasts.show("Undid {latest.what}.")
}

// Undo would erase what another tab has done to the list, or bring back one that it has deleted.
task leave_another_tabs_work_alone {
  restart on @file.preferences, @file.changed

  if @own_list != @file.preferences or @file.changed is none { @changes.clear() }
}

pub fn add_choice(program: Program) {
  change_list("adding {program.label()}", it => it.add(program))
}

// None of these is listed yet.
pub fn add_choices(listings: [Listing]) {
  added = listing.hardest_first(listings).map(listing => listing.program)
  judged = @outlooks
  counted = added.size.with_noun("choice", "choices")
  change_list("adding {counted}", it => it.add_all(added, judged))
  toasts.show("Added {counted}.")
}

// All of these are listed.
pub fn remove_choices(listings: [Listing]) {
  removed = listings.map(listing => listing.program)
  counted = removed.size.with_noun("choice", "choices")
  change_list("removing {counted}", it => it.remove_all(removed))
  toasts.show("Removed {counted}.")
}

pub fn place_choice(program: Program, position: Size) {
  change_list("moving {program.label()}", it => it.place(program, position))
}

pub fn remove_choice(program: Program) {
  change_list("removing {program.label()}", it => it.remove(program))
  toasts.show("Removed {program.label()}.")
}

pub fn keep_choice(program: Program) {
  judged = @outlooks
  change_list("keeping {program.label()}", it => it.keep(program, judged))
}

pub fn stop_keeping(program: Program) {
  change_list("ending the keep on {program.label()}", it => it.stop_keeping(program))
}

pub fn fix_order() {
  before = copy @reviewed
  judged = @outlooks
  change_list("fixing the order", it => it.fix_order(judged))
  var report = "Moved {before.out_of_order().size.with_noun("choice", "choices")}."
  years = @reviewed.years_changed_from(before)
  if not years.is_empty() {
    report.add(" The replayed seat changes in {words.series(years)}.")
  }

  toasts.show(report, duration: 10s)
}

// The program whose cutoffs are open.
pub var inspected: Program? = none

pub fn inspect(program: Program?) { @inspected = program }

// An Undo that outlived its student would give the next student their list.
task leave_the_last_student_behind {
  restart on @file.id

  @changes.clear()
  @inspected = none
}
