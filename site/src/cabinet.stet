// The students' files, which are saved in the browser, and which of them is open in this tab.
import page
import storage
import widgets/toasts
import ./catalog/towns { Town }
import ./student_file { StudentFile }

live saved = storage.records<StudentFile>("students")
live open_id = storage.slot("open-student", "", area: :session)

// Most of a counselor's families come from near one another, so a new file starts from the last
// town. A reload has to find a form that's still blank as it was.
live usual_town = storage.slot("usual-town", Town.kota, area: :session)

pub live is_ready = not @saved.is_loading and not @open_id.value.is_empty()
pub live files = @saved.all.values().sorted_by(file => -(file.changed?.ms() else 0))

// The ids of the saved files that can't be read, such as those from a newer version of the page.
pub live unreadable = @saved.unreadable

// A file isn't saved until it's changed, so looking at the example or at a blank form leaves
// nothing.
pub live open_file = @saved.all.get(@open_id.value) else unsaved(@open_id.value, @usual_town.value)

fn unsaved(id: Str, town: Town) -> StudentFile {
  if id == student_file.example_id { student_file.example() } else { student_file.blank(id, town) }
}

// The next family gets typed over whatever a new tab shows, so that is never a saved student.
task start_a_new_tab {
  run while not @saved.is_loading and @open_id.value.is_empty()

  if @files.is_empty() and @unreadable.is_empty() {
    open(student_file.example_id)
  } else {
    open_blank(@files.first()?.town else @usual_town.value)
  }
}

// Otherwise a blank form would have that file's id, and be saved over it.
task leave_an_unreadable_file_alone {
  run while @unreadable.has(@open_id.value)

  toasts.show("That student's file can't be read, so this is a new one.", kind: :warning)
  open_new()
}

pub fn open(id: Str) { @open_id.set(id) }

pub fn open_new() { open_blank(@open_file.town) }

fn open_blank(town: Town) {
  @usual_town.set(town)
  open(page.uuid())
}

pub fn change(make_change: pure fn(edit StudentFile)) {
  var file = @open_file
  make_change(edit file)
  file.changed = Clock.now()
  @saved.set(copy file.id, file)
}

pub action delete(id: Text) {
  overlap if running

  file = copy (@saved.all.get(id) else return)
  if id == @open_id.value { open_new() }
  @saved.remove(id)
  if await toasts.show_with_button("Deleted {file.title()}.", "Undo") { restore(file) }
}

// Another student may have been saved under the id meanwhile, from the example or in another tab.
fn restore(take file: StudentFile) {
  if @saved.all.has(file.id) or @unreadable.has(file.id) { file.id = page.uuid() }
  @saved.set(copy file.id, file)
}
