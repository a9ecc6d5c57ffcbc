// The student's details and ranks. Each entry takes effect as it's typed.
import ../catalog/towns { Town }
import ../desk
import ../rank_entry
import ../rules/seats { Category, Exam, RankList }
import ../rules/states { State }
import ../wording/words

pub view StudentForm() {
  <aside aria-label="Student">
    <label>
      "Name"
      <input
        autocomplete="off"
        id="name"
        placeholder="Optional"
        value={desk.file.name}
        on.input={desk.change(it => it.name = copy value)}
      />
    </label>
    <Home/>
    <Categories/>
    for exam in Exam.all {
      <fieldset class="exam">
        <legend>"{exam.label} exam"</legend>
        <div class="pair">
          for list in desk.student.lists_in(exam) key words.list_name(list) {
            <RankField list={list}/>
          }
        </div>
      </fieldset>
    }
    <small class="muted">"Leave a rank blank if the student isn't on that list."</small>
  </aside>
}

view Home() {
  <div class="pair">
    <HomeState/>
    <label>
      "Lives near"
      <select value={desk.file.town} on.change={desk.change(it => it.town = value)}>
        for town in Town.all.sorted_by(town => town.label) {
          <option value={town.name}>{town.label}</option>
        }
      </select>
    </label>
  </div>
}

view HomeState() {
  // The button goes when it's pressed, so it hands the focus back.
  fn confirm() {
    desk.change(it => it.is_state_confirmed = true)
    Window.focus("home-state")
  }

  <div class.not-confirmed={not desk.file.is_state_confirmed}>
    <label>
      "Home state"
      <select
        id="home-state"
        value={desk.student.home_state}
        on.change={desk.change(it => it.set_home_state(value))}
      >
        for state in State.all { <option value={state.name}>{state.label}</option> }
      </select>
    </label>
    if not desk.file.is_state_confirmed {
      <div class="row">
        <small id="state-doubt" class="warning">"Not confirmed."</small>
        <button class="small" aria-describedby="home-state state-doubt" on.click={confirm()}>
          "Confirm"
        </button>
      </div>
    }
  </div>
}

view Categories() {
  <fieldset>
    <legend>"Seat categories"</legend>
    <div class="segmented">
      for category in Category.all {
        <button
          aria-pressed={desk.student.category == category}
          on.click={desk.change(it => it.student.category = category)}
        >
          {category.label}
        </button>
      }
    </div>
    <div class="pair">
      <label>
        <input
          type="checkbox"
          checked={desk.student.is_female}
          on.change={desk.change(it => it.student.is_female = checked)}
        />
        "Female"
      </label>
      <label>
        <input
          type="checkbox"
          checked={desk.student.is_pwd}
          on.change={desk.change(it => it.student.is_pwd = checked)}
        />
        "Disability (PwD)"
      </label>
    </div>
  </fieldset>
}

view RankField(list: RankList) {
  // What's been typed is left as it is until the field is left.
  var typed: Text? = none

  live entry = desk.file.entry(list)

  // Another tab may have changed the entry since.
  live shown = if @typed is some(text) and rank_entry.read_entry(text) == @entry {
    text
  } else {
    @entry.written()
  }

  live is_unreadable = @entry is :unreadable(_)
  live is_not_entered = desk.student.blank_lists().has(list)

  fn enter(text: Str) {
    @typed = text
    desk.set_entry(list, rank_entry.read_entry(text))
  }

  <label class="rank" class.not-entered={@is_not_entered}>
    <span>{words.rank_name(list)}</span>
    <input
      aria-label={words.full_rank_name(list)}
      aria-invalid={@is_unreadable}
      inputmode="numeric"
      autocomplete="off"
      value={@shown}
      on.input={enter(value)}
      on.blur={@typed = none}
    />
    if @is_unreadable {
      <small class="danger" role="alert">"Enter a whole rank, such as 12,450."</small>
    } else if desk.student.swapped_with(list) is some(wider) {
      <small class="warning" role="alert">
        "This is past the {words.rank_name(wider)}. Are the two swapped?"
      </small>
    } else if @is_not_entered {
      <small class="warning">"Not entered."</small>
    }
  </label>
}
