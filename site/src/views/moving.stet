// Moving and removing a choice, without losing one's place in a long list.
import browser
import ../catalog/programs { Program }
import ../desk
import ../list_changes
import ./undo_button

pub fn move_choice(program: Program, position: Size) {
  list_changes.place_choice(program, position)
  show_choice(program)
}

// Its button goes once it's pressed, so the focus follows the first choice that moved.
pub fn fix_order() {
  first = desk.reviewed.out_of_order().first() else return
  program = desk.choices[first - 1]
  list_changes.fix_order()
  show_choice(program)
}

// The focus goes to the row's handle, since its number would bring up a phone's keyboard.
fn show_choice(program: Program) {
  Window.focus_match(".choices > li > button", desk.choices.find(program) else return)
  Window.scroll_into_view("choice-{program.id()}")
}

// The browser scrolls to just the control, which can leave the rest of its row under the years.
pub fn show_row_after_tab(key: KeyEvent, program: Program) {
  if key.key == "Tab" { Window.scroll_into_view("choice-{program.id()}") }
}

pub fn remove_choice(program: Program) {
  position = desk.choices.find(program) else return
  list_changes.remove_choice(program)
  neighbor = desk.choices.get(position) else desk.choices.last()
  Window.focus(if neighbor is some(next) { "remove-{next.id()}" } else { "look-for-programs" })
}

// A choice's number, which can be typed over to move it.
pub view NumberField(program: Program, position: Size) {
  var typed: Text? = none
  var is_refused = false
  var field: HTMLInputElement? = none

  fn set_typed(text: Text?) {
    @typed = text
    @is_refused = false
  }

  fn select_all() {
    if @field is some(input) { input.select() }
  }

  fn move() {
    if read_position(@typed else return) is some(to) {
      set_typed(none)
      list_changes.place_choice(program, to)
      Window.scroll_into_view("choice-{program.id()}")
    } else {
      @is_refused = true
    }

    Window.focus("number-{program.id()}")
    await next_draw()
    select_all()
  }

  <form class="number-field screen-only" on.submit={await move()}>
    <input
      id="number-{program.id()}"
      aria-label="Number of {program.label()}"
      aria-invalid={@is_refused}
      inputmode="numeric"
      enterkeyhint="go"
      autocomplete="off"
      value={@typed else "{position + 1}"}
      on.mount={@field = element}
      on.focus={select_all()}
      on.click={if @typed is none { select_all() }}
      on.input={set_typed(value)}
      on.blur={set_typed(none)}
      on.keydown.escape={set_typed(none)}
      on.keydown={if @typed is none { undo_button.undo_on_shortcut(event) }}
    />
    if @is_refused {
      <small class="below danger" role="alert">
        "Enter a number from 1 to {desk.choices.size}."
      </small>
    } else if @typed is not none {
      // Some phones' number pads have no Enter. The press mustn't take the focus from the field.
      <button class="below small primary" tabindex="-1" on.mousedown={event.prevent_default()}>
        "Move"
      </button>
    }
  </form>
}

// The position that a choice's number stands for. One that's too large to hold is still past the
// end of any list.
fn read_position(typed: Str) -> Size? { Size.of((try typed.trim().parse_size_clamped()) - 1) }

expect read_position("1") == 0 and read_position(" 07 ") == 6
expect read_position("9".repeat(30)) == Size.largest() - 1

expect ["", "0", "-1", "+1", "2.5", "2,5", "1 2", "1e1", "x"].all(
  typed => read_position(typed) is none
)
