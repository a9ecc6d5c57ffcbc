// What the counselor should say about the student, and about a list as a whole and row by row.
import icons { Icon }
import ../desk
import ../list_changes
import ../review { Choice }
import ../wording/advice
import ./moving

pub view Advice() {
  <div class="advice" role="status">
    <Alert point={advice.order_advice(desk.reviewed)}>
      if desk.reviewed.order() is :check_order(_) {
        " "
        <button class="small primary screen-only" on.click={moving.fix_order()}>
          "Fix the order"
        </button>
      }
    </Alert>
    <Alert point={advice.seat_advice(desk.reviewed)}/>
  </div>
}

pub view Warnings() {
  <div role="status">
    for warning in desk.student_warnings key warning.sentence() {
      if warning.heads_the_page() {
        <p class="alert warning student-warning">
          <Icon name={icons.triangle_alert}/><span>{warning.sentence()}</span>
        </p>
      }
    }
  </div>
}

view Alert(point: advice.Point, children: view()) {
  <p class="alert {point.tone}">
    <Icon name={if point.tone == "success" { icons.circle_check } else { icons.triangle_alert }}/>
    <span><b>{point.title}</b> " {point.detail}" children()</span>
  </p>
}

pub view ChoiceNote(choice: Choice) {
  note = choice.note() else return
  said = advice.explain(note, choice.listing)

  if note == :no_seat {
    <p class="note">{said}</p>
  } else {
    <p class="note" class.urgent={choice.is_out_of_order()}>
      <Icon name={icons.flag}/>
      <span>{said}</span>
      if choice.is_kept() { <b class="kept">{advice.kept_note}</b> }
      if choice.is_out_of_order() or choice.is_kept() { <KeepButton choice={choice}/> }
      if choice.way_up() is some(blocker) {
        <button
          class="link screen-only"
          aria-label="Move choice {choice.position + 1} above choice {blocker + 1}"
          on.click={moving.move_choice(choice.listing.program, blocker)}
        >
          "Move above choice {blocker + 1}"
        </button>
      }
    </p>
  }
}

// It's one button for both, so that it still has the focus after a press.
view KeepButton(choice: Choice) {
  live program = choice.listing.program
  live label: Text = if choice.is_kept() { "Stop keeping" } else { "Keep here" }

  <button
    class="link keep screen-only"
    aria-label="{@label}: choice {choice.position + 1}"
    on.click={
      if choice.is_kept() {
        list_changes.stop_keeping(@program)
      } else {
        list_changes.keep_choice(@program)
      }
    }
  >
    {@label}
  </button>
}
