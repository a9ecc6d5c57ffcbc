// Enters made-up students through the form, and compares what the page says with model.tests.
import random { Rng }
import test_tabs { BrowserTab, css, open_tab }
import ../catalog/archive
import ../catalog/programs
import ../listing { Listing }
import ../rules/seats { Category, Exam, Rank, RankList, Student }
import ../rules/states { State }
import ./model { Row }
import ./steps {
  add_program, close_details, copied_choices, counts, headlines, open_details, open_list, verdicts,
}

const student_count = 10

data Visit { student: Student, rows: List<Row>, choices: List<Row> }

// The categories take turns, first without a disability and then with one.
fn visit(seed: Size) -> Visit {
  var rng = random.new(seed)
  var student = Student {
    home_state: State.all[rng.below(State.all.size)],
    category: Category.all[seed % 5],
    is_female: seed % 2 == 1,
    is_pwd: seed >= 5,
  }

  for (exam, most) in [(Exam.main, 60_000), (Exam.advanced, 15_000)] {
    common = rng.between(most / 10, most)
    for list in student.lists_in(exam) {
      share = (if list.category == :open { 1 } else { 5 }) * (if list.is_pwd { 25 } else { 1 })
      student.ranks[list] = Rank.of(common / share + rng.between(1, 20)) else panic("it's small")
    }
  }

  var rows = programs.all().map(program => model.row(student, program))
  rng.shuffle(edit rows)
  var choices = awkward_choices(rows, edit rng)

  // The first student lists nothing to fall back on.
  if seed == 0 {
    choices.retain(row => row.outlook() == "Distant" or row.outlook() == "Borderline")
  }

  Visit { student, rows, choices }
}

// Chance alone would mostly give programs that are always cleared or never are.
fn awkward_choices(rows: [Row], edit rng: Rng) -> List<Row> {
  wanted = [
    rows.first_where(row => row.outlook() == "Distant"),
    rows.first_where(row => row.outlook() == "No data"),
    rows.first_where(row => row.cleared() == 5),
    rows.first_where(row => row.outlook() == "Likely" and row.missing() > 0),
    rows.first_where(row => row.years.any(year => year.is_missing() and year.came_close)),
    rows.first_where(row => row.years.any(year => year.first_round is some(4 | 5))),
    rows.last_where(row => row.years.any(year => year.first_round is some(2 | 3))),
    rows.last_where(row => row.outlook() == "Borderline"),
  ]

  var choices = List<Row>()
  for found in wanted {
    if found is some(row) and not choices.has(row) { choices.push(row) }
  }

  rng.shuffle(edit choices)
  choices.truncate(rng.between(3, 8))
  choices
}

// A program for each way in which a year can have data for only some seats, if the student has one.
fn partly_missing(rows: [Row]) -> List<Row?> {
  found = rows.filter(row => row.years.any(year => year.has_gap and year.has_data))
  [
    found.first_where(row => row.outlook() == "Distant"),
    found.first_where(row => row.outlook() == "No data"),
    found.first_where(row => row.cleared() == 5),
    found.first_where(row => row.outlook() == "Likely" and row.uncounted().size == 1),
    found.first_where(row => row.uncounted().size == 2),
    found.first_where(row => row.uncounted().any(sentence => sentence.contains(" and "))),
  ]
}

fn enter(tab: BrowserTab, student: Student) {
  tab.click("New student")
  tab.type("Home state", student.home_state.name)
  tab.click(student.category.label)
  if student.is_female { tab.click("Female") }
  if student.is_pwd { tab.click("Disability (PwD)") }
  for list, rank in student.ranks { tab.type("{list_label(list)} rank", "{rank}") }
}

fn list_label(list: RankList) -> Text {
  var label: Text = list.exam.label
  if list.category != :open { label.add(" {list.category.label}") }
  if list.is_pwd { label.add(" PwD") }
  if list.category == :open and not list.is_pwd { label.add(" common") }
  label
}

fn check_row_and_add_it(tab: BrowserTab, row: Row) {
  title = row.program.label()
  tab.type("Search", title)
  found = `tr:has([aria-label="List ` + title + `"])`
  known = 5 - row.missing()
  expect tab.texts(css("{found} .outlook")) == [row.badge()]
  expect tab.count(css("{found} .thin")) == if known is 1 | 2 { 1 } else { 0 }
  expect tab.texts(css("{found} .year"))
    == row.years.map(year => if year.is_missing() { copy "?" } else { "" })
  expect tab.count(css("{found} .bar")) == known
  expect tab.count(css("{found} .is-cleared .bar")) == row.cleared()
  expect tab.texts(css("{found} .uncounted")) == row.uncounted()
  add_program(tab, title)
}

fn check_choice(tab: BrowserTab, choices: [Row], position: Size) {
  row = choices[position]
  found = ".choices > li:nth-child({position + 1})"
  expect tab.texts(css("{found} .outlook")) == [row.badge()]
  expect tab.texts(css("{found} .fate"))
    == List.filled_by(5, at => model.cell(choices, position, at))
  expect tab.texts(css("{found} .uncounted")) == row.uncounted()
  expect tab.count(css("{found} .blank")) == row.missing()
  expect tab.count(css("{found} .failed")) == 5 - row.missing() - row.cleared()
  expect (tab.count(css("{found} .out-of-order")) == 1) == model.is_out_of_order(choices, position)

  note = tab.texts(css("{found} .note span")).first()
  expect note.map(said => copy said.replace(",", ".").cut('.').0) == model.flag(choices[..position])
  expect tab.has_text(css(found), "good backup") == model.is_good_backup(choices, position)
}

// The message that a family takes home warns of just the choices that the page does.
fn check_message(tab: BrowserTab, choices: [Row]) {
  lines = copied_choices(tab)
  for position in 0..choices.size {
    line = lines[position]

    // A line begins with the choice's number, its outlook, any thin record and its tally.
    is_thin = 5 - choices[position].missing() is 1 | 2
    sentences =
      line.replace(". ", ".\n").lines()[if is_thin { 4 } else { 3 }..].map(said => copy said)
    expect line.contains(": {choices[position].badge()}. ")
    expect line.contains(": {choices[position].badge()}. Thin record. ") == is_thin
    uncounted = choices[position].uncounted()
    expect sentences.filter(said => said.ends_with("seats with data.")) == uncounted
    note = sentences.get(uncounted.size)
    expect note.map(said => copy said.replace(",", ".").cut('.').0)
      == model.flag(choices[..position])
    expect line.contains("good backup") == model.is_good_backup(choices, position)
    expect line.ends_with("check the order.") == model.is_out_of_order(choices, position)
  }
}

test "the page agrees with a plain model" with test_tabs {
  set_time_limit(2m)
  Visit { student, rows, choices } = visit(each(0..student_count))
  tab = open_tab("/")
  enter(tab, student)
  expect counts(tab)[1..] == ["Likely", "Borderline", "Distant", "No data"].map(
    outlook => "{rows.count(row => row.outlook() == outlook)}"
  )

  for row in choices { check_row_and_add_it(tab, row) }
  open_list(tab)
  for position in 0..choices.size { check_choice(tab, choices, position) }
  check_message(tab, choices)
  expect verdicts(tab) == List.filled_by(5, at => model.verdict(choices, at))
  for at in 0..5 {
    expect tab.texts(css(".replays li:nth-child({at + 1}) .story span")) == model.story(choices, at)
  }

  expect headlines(tab)[0] == model.heading(choices)
  expect tab.is_visible("A seat in all five years.")
    == verdicts(tab).all(said => said.starts_with("Choice"))
  expect tab.has_text(css(".advice"), "But no choice is safe.")
    == (tab.is_visible("A seat in all five years.") and choices.all(row => row.badge() != "Safe"))
}

test "those students reach every kind of cell, verdict and flag" {
  var said = Set<Text>()
  for seed in 0..student_count {
    choices = visit(seed).choices
    for position in 0..choices.size {
      said.add(model.flag(choices[..position]) else "No flag")
      for at in 0..5 { said.add(model.cell(choices, position, at)) }
    }

    for at in 0..5 { said.add(model.verdict(choices, at)) }
  }

  kinds = [
    "Seat, R", "At least", "Held, R", "Maybe held", "Cleared", "Close", "Missed", "No data",
    "or higher", "Not known", "No seat", "all five years", "Each year", "isn't missing",
    "No flag",
  ]

  expect kinds.filter(kind => not said.any(text => text.contains(kind))) == []
}

test "the rows, the details and the message have just the model's uncounted misses" with test_tabs {
  set_time_limit(2m)
  Visit { student, rows, .. } = visit(each(5..student_count))
  tab = open_tab("/")
  enter(tab, student)
  var choices = List<Row>()
  for found in partly_missing(rows) {
    row = found else continue
    if choices.has(row) { continue }
    check_row_and_add_it(tab, row)
    open_details(tab, row.program.label())
    expect tab.texts(css("dialog .uncounted")) == row.uncounted()
    close_details(tab)
    choices.push(row)
  }

  open_list(tab)
  for position in 0..choices.size { check_choice(tab, choices, position) }
  check_message(tab, choices)
}

test "those students reach every kind of year with data for only some seats" {
  found = List.filled_by(5, at => partly_missing(visit(5 + at).rows))
  for kind in 0..found[0].size { expect found.any(rows => rows[kind] is not none) }
}

test "every program has the model's badge for those students, with all their ranks or one fewer" {
  set_time_limit(2m)
  var student = visit(each(0..student_count)).student
  if each(false, true) { _ = student.ranks.swap_remove(RankList { exam: :main }) }
  for program in programs.all() {
    expect Listing(program, archive.histories(program), student, :kota).outlook_label()
      == model.row(student, program).badge()
  }
}
