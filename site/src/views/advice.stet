// What the counselor should say about blank ranks, and about a list as a whole and row by row.
import icons { Icon }
import ../desk
import ../handout
import ../review { Choice }
import ../words
import ./moving

pub view Advice() {
  live without_seat = desk.reviewed.years_with(:no_offer)
  live unknown = desk.reviewed.years_with(:unknown)

  <div class="advice" role="status">
    match desk.reviewed.order() {
      :holds_up => <Point tone="success" title="The order holds up.">
        "No borderline or distant choice is below a likely one."
      </Point>
      :check_order(numbers) => <Point tone="warning" title="Check the order.">
        if numbers.size == 1 {
          "Choice {words.ranges(numbers)} is below a likely choice, but isn't likely itself."
        } else {
          "Choices {words.ranges(numbers)} are below a likely choice, but aren't likely themselves."
        }
        " "
        <button class="small primary screen-only" on.click={moving.fix_order()}>
          "Fix the order"
        </button>
      </Point>
      :check_backups(numbers) => <Point tone="warning" title="Check the backups.">
        if numbers.size == 1 {
          "Choice {words.ranges(numbers)} is flagged. It "
        } else {
          "Choices {words.ranges(numbers)} are flagged. Each "
        }
        "belongs there only if the student wants it less than those above it."
      </Point>
    }
    if not @without_seat.is_empty() {
      <Point tone="danger" title="No seat in {words.series(@without_seat)}.">
        "Add a likely program at the end, to fall back on."
      </Point>
    } else if not @unknown.is_empty() {
      <Point tone="warning" title="Not known for {words.series(@unknown)}.">
        "Add a likely program that has all five years of data."
      </Point>
    } else if not desk.reviewed.has_safe_choice() {
      <Point tone="warning" title="A seat in all five years.">
        "But no choice is safe. Add one to fall back on."
      </Point>
    } else {
      <Point tone="success" title="A seat in all five years.">
        "Past cutoffs are a guide, and not a promise."
      </Point>
    }
  </div>
}

pub view BlankRanks() {
  <div role="status">
    if handout.blank_ranks_note(desk.student) is some(note) {
      <p class="alert warning blank-ranks">
        <Icon name={icons.triangle_alert}/><span>{note}</span>
      </p>
    }
  </div>
}

view Point(tone: Literal, title: Str, children: view()) {
  <p class="alert {tone}">
    <Icon name={if tone == "success" { icons.circle_check } else { icons.triangle_alert }}/>
    <span><b>{title}</b> " " children()</span>
  </p>
}

pub view ChoiceNote(choice: Choice) {
  if choice.listing.outlook == :no_seat {
    <p class="note">
      "There's no seat to compare here. It needs a rank that isn't entered, or another home state."
    </p>
  } else if handout.flag_note(choice) is some(note) {
    <p class="note" class.urgent={choice.looks_misplaced()}>
      <Icon name={icons.flag}/>
      <span>{note}</span>
      if choice.is_kept() { <b class="kept">{handout.kept_note}</b> }
      if choice.looks_misplaced() or choice.is_kept() { <KeepButton choice={choice}/> }
      if choice.way_up() is some(blocker) {
        <button
          class="link screen-only"
          aria-label="Move choice {choice.position + 1} above choice {blocker + 1}"
          on.click={moving.move_choice(choice.listing.program, blocker)}
        >
          "Move above choice {blocker + 1}"
        </button>
      }
    </p>
  }
}

// It's one button for both, so that it still has the focus after a press.
view KeepButton(choice: Choice) {
  live program = choice.listing.program
  live label: Text = if choice.is_kept() { "Stop keeping" } else { "Keep here" }

  <button
    class="link keep screen-only"
    aria-label="{@label}: choice {choice.position + 1}"
    on.click={
      if choice.is_kept() { desk.stop_keeping(@program) } else { desk.keep_choice(@program) }
    }
  >
    {@label}
  </button>
}
