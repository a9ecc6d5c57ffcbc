// Undo's history of the open student's list. Each tab has its own, and it isn't saved.
import extra/undo
import widgets/toasts
import ./desk
import ./rules/preferences { Preferences }

// `what` finishes a sentence that begins "Undid".
data ListChange { before: Preferences, what: Text }

var changes = undo.History<ListChange>.new(max_steps: Size.largest())

// The list as this tab last left it.
var own_list: Preferences? = none

pub live can_undo = @changes.can_undo()

// Every change to the list comes through here, so that each is one press of Undo.
pub fn change(what: Str, make_change: fn(edit Preferences)) {
  var list = copy desk.file.preferences
  make_change(edit list)
  if list == desk.file.preferences { return }
  @changes.record(ListChange { before: desk.file.preferences, what })
  save(list)
}

pub fn undo_latest() {
  var latest = ListChange { before: desk.file.preferences, what: "" }
  if not @changes.undo(edit latest) { return }
  save(latest.before)
  toasts.show("Undid {latest.what}.")
}

fn save(list: Preferences) {
  @own_list = list
  desk.change(it => it.preferences = list)
}

// Undo would erase what another tab has done to the list, or bring back one that it has deleted.
task leave_another_tabs_work_alone {
  restart on desk.file.preferences, desk.file.changed

  if @own_list != desk.file.preferences or desk.file.changed is none { @changes.clear() }
}

// An Undo that outlived its student would give the next student their list.
task leave_the_last_student_behind {
  restart on desk.file.id

  @changes.clear()
}
