// Starting a new student, and finding one who has been seen before.
import fields
import icons { Icon }
import locale
import extra/data_table
import widgets/dialog
import ../cabinet
import ../student_file { StudentFile }
import ../wording/words

pub view StudentButtons() {
  var is_browsing = false

  <button on.click={@is_browsing = true}><Icon name={icons.users}/>"Students"</button>
  <button
    class="primary"
    on.click={
      cabinet.open_new()
      Window.focus("name")
    }
  >
    <Icon name={icons.user_plus}/>
    "New student"
  </button>
  if @is_browsing { <Students on.close={@is_browsing = false}/> }
}

data Row { id: Text, name: Text, state: Text, rank: Text, choices: Int, changed: Moment? }

Row is fields.Fields

fn as_row(file: StudentFile) -> Row {
  Row {
    id: file.id,
    name: file.title(),
    state: file.student.home_state.label,
    rank: words.ranks(file.student).first() else "None yet",
    choices: file.preferences.choices.size,
    changed: file.changed,
  }
}

view Students(on.close) {
  live columns = [
    data_table.column("name", "Name"),
    data_table.column("state", "Home state"),
    data_table.column("rank", "Rank", sortable: false),
    data_table.column("choices", "Choices"),
    data_table.column("changed", "Last changed"),
    data_table.actions_column("Delete"),
  ]
  live table = data_table.table(cabinet.files.map(file => as_row(file)), row => row.id, @columns)

  fn open(id: Str) {
    cabinet.open(id)
    on.close()
  }

  <dialog.Dialog class="students" aria-label="Saved students" on.close={on.close()}>
    <h2>"Saved students"</h2>
    if not cabinet.unreadable.is_empty() {
      left_out = cabinet.unreadable.size.with_noun("saved student", "saved students")
      <p class="alert warning">
        "This list leaves out {left_out} that can't be read. Nothing has been deleted."
      </p>
    }
    <data_table.Search table={@table} label="Find a student"/>
    <data_table.Table
      table={@table}
      label="Saved students"
      empty="A student is saved as soon as you enter anything."
    >
      view cell(row, field) {
        match field {
          "name" => <button class="link" aria-label="Open {row.name}" on.click={open(row.id)}>
            {row.name}
          </button>
          "changed" => if row.changed is some(moment) { {locale.date_time(moment)} }
          "actions" => <button
            class="icon ghost"
            aria-label="Delete {row.name}"
            on.click={cabinet.delete(row.id)}
          >
            <Icon name={icons.trash_2}/>
          </button>
          else => "{@table.cell_text(row, field)}"
        }
      }
    </data_table.Table>
    <data_table.Footer table={@table}/>
    <footer>
      <small class="muted">"These are kept in this browser, and are never sent anywhere."</small>
      if not cabinet.files.any(file => file.id == student_file.example_id) {
        <button class="ghost" on.click={open(student_file.example_id)}>"Open the example"</button>
      }
      <button on.click={on.close()}>"Close"</button>
    </footer>
  </dialog.Dialog>
}
