// The warnings that go home with a family. The random test looks there for all that the screen
// warns of. It goes by what's drawn, so a warning that's added later is looked for too.
import random { Rng }
import test_tabs { BrowserTab, css, open_tab }
import ../rules/seats { Category }
import ../rules/states { State }
import ./steps {
  copied_lines, enter_student_with_a_thin_backup, find_and_add, open_finder, open_list, rank_fields,
  remove_choice, student_warnings,
}

with test_tabs

type Step = rank | category | disability | home_state | add | remove | keep

const mix = Step.all[..] + [Step.rank, :rank, :rank, :remove]

fn take_step(tab: BrowserTab, edit rng: Rng) {
  choices = tab.count(css(".choice-row"))
  match mix[rng.below(mix.size)] {
    :rank => {
      fields = rank_fields(tab)
      entries = ["", "", "900", "9860", "60000", "400000", "98.7"]
      tab.type(fields[rng.below(fields.size)], entries[rng.below(entries.size)])
    }
    :category => tab.click(Category.all[rng.below(Category.all.size)].label)
    :disability => tab.click("Disability (PwD)")
    :home_state => tab.type("Home state", ["bihar", "kerala", "rajasthan"][rng.below(3)])
    :add => {
      open_finder(tab)
      unlisted = css("tbody tr:nth-child({rng.between(1, 25)}) .choice[aria-pressed=false]")
      if tab.is_visible(unlisted) { tab.click(unlisted) }
      open_list(tab)
    }
    :remove => if choices > 1 { remove_choice(tab, rng.between(1, choices)) }
    :keep => {
      button = css(".choices > li:nth-child({rng.between(1, choices)}) .keep")
      if tab.is_visible(button) { tab.click(button) }
    }
  }
}

// Away from the form, each of its warnings has to name its field.
fn form_warnings(tab: BrowserTab) -> List<Text> {
  var sentences = List<Text>(), blank = List<Text>(), known = 0
  for field in rank_fields(tab) {
    input = `[aria-label="` + field + `"]`
    is_not_entered = tab.is_visible(css(".not-entered {input}"))
    if is_not_entered { blank.push(field) }
    for said in tab.texts(css("label:has({input}) small")) {
      known += 1
      if said.strip_prefix("This is past the ") is some(rest) {
        sentences.push("{field} is past the {field.cut(' ').0} {rest}")
      } else if said == "Enter a whole rank, such as 12,450." {
        sentences.push("{field} can't be read. Those seats aren't counted.")
      } else {
        expect said == "Not entered." and is_not_entered
      }
    }
  }

  if tab.is_visible(css("aside small", text: "Not confirmed.")) {
    known += 1
    state = State.from_name(tab.value("Home state")) else panic("the field has a state")
    sentences.push("Home state not confirmed: {state.label}.")
  }

  expect tab.count(css("aside :is(.warning, .danger, [role=alert])")) == known
  if blank.pop() is some(last) {
    names = if blank.is_empty() { last } else { "{blank.join(", ")} and {last}" }
    sentences.push("Not entered: {names}. Those seats aren't counted.")
  }

  sentences
}

fn alerts(tab: BrowserTab) -> List<Text> {
  tab.texts(css("main .alert")).map(said => said.replace(" Fix the order", ""))
}

// All that each row says, but for its number, fees, replays and buttons.
fn remarks(tab: BrowserTab) -> List<List<Text>> {
  others = "button, button *, svg, svg *, input, .place, .about small, .fate"
  List.filled_by(
    tab.count(css(".choice-row")),
    at => tab.texts(css(".choices > li:nth-child({at + 1}) .choice-row :not(:has(*), {others})")),
  )
}

test "whatever the form or the list warns of is on paper and in the message" {
  set_time_limit(2m)
  seed = each(0..4)
  var rng = random.new(seed)
  tab = open_tab("/")
  if seed % 2 == 0 { open_list(tab) } else { enter_student_with_a_thin_backup(tab) }
  for _ in 0..25 {
    take_step(tab, edit rng)
    (from_form, from_list, rows) = (form_warnings(tab), alerts(tab), remarks(tab))
    warnings = Set.of(from_form + from_list)

    // Between the ranks and the choices, the message has those warnings and no others.
    lines = copied_lines(tab).filter(line => line != "")
    first_choice = lines.size - 1 - rows.size
    expect lines[2..first_choice].sorted() == warnings.keys().sorted()
    for at, row in rows {
      expect not row.is_empty()
      expect row.filter(remark => not lines[first_choice + at].contains(remark)) == []
    }

    tab.set_printing(true)
    expect from_form.filter(warning => not tab.is_visible(warning)) == []
    expect from_list.filter(warning => not alerts(tab).has(warning)) == []
    expect remarks(tab) == rows
    tab.set_printing(false)
  }
}

test "the message has a student's warnings in order, and the screens have all but the swap" {
  warnings: List<Text> = [
    "Main OBC-NCL rank is past the Main common rank. Are the two swapped?",
    "Advanced common rank can't be read. Those seats aren't counted.",
    "Not entered: Advanced common rank. Those seats aren't counted.",
    "Home state not confirmed: Rajasthan.",
  ]

  tab = open_tab("/")
  tab.click("New student")
  tab.click("OBC-NCL")
  tab.type("Main common rank", "9,860")
  tab.type("Main OBC-NCL rank", "31,240")
  tab.type("Advanced common rank", "3,000.")
  tab.type("Advanced OBC-NCL rank", "900")
  expect student_warnings(tab) == warnings[1..]
  find_and_add(tab, "Civil at Des State College")
  expect student_warnings(tab) == warnings[1..]
  expect copied_lines(tab)[2..7] == warnings + [""]
}
