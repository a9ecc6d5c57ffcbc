// Builds lists at random through the page, and compares each step with list_model.tests.
import random { Rng }
import test_tabs { BrowserTab, css, open_tab }
import ../catalog/programs { Program }
import ../rules/seats { Rank, RankList }
import ../student_file
import ./list_model { Rows, Shortlist }
import ./model
import ./steps { open_finder, open_list, remove_choice, type_over }

with test_tabs

type Step = add_all | remove_all | move | remove | keep | stop_keeping | fix | undo | new_rank

// Moves and keeps come up most, since they make the tangles that the rest have to cope with.
const mix = Step.all[..] + [Step.move, :move, :keep, :keep]

fn rows_at(rank: Rank) -> Rows {
  var student = student_file.example().student
  student.ranks[RankList { exam: :main, category: :obc }] = rank
  Map.of(programs.all(), program => (program, model.row(student, program)))
}

fn shown(tab: BrowserTab, rows: Str) -> List<Text> { tab.texts(css("{rows} .program")) }

fn as_shown(choices: [Program]) -> List<Text> {
  choices.map(it => "{it.subject.label} {it.college.label()}, {it.college.town.label}")
}

fn number_of(list: Shortlist, program: Program) -> Int {
  (list.choices.find(program) else panic("it's listed")) + 1
}

// Returns false if there's nothing for the step to do.
fn change_list(
  tab: BrowserTab,
  step: Step,
  edit list: Shortlist,
  rows: Rows,
  edit rng: Rng,
) -> Bool {
  match step {
    :add_all | :remove_all => {
      raga = ["Marwa", "Sarang", "Bihag", "Hamsadhwani"][rng.below(4)]
      found = programs.all().filter(program => program.college.raga == raga)
      listed = found.count(program => list.choices.has(program))
      count = if step == :add_all { found.size - listed } else { listed }
      if count == 0 { return false }
      open_finder(tab)
      tab.type("Search", raga)
      tab.click("{if step == :add_all { "Add" } else { "Remove" }} all {count}")
      open_list(tab)
      if step == :add_all {
        list.add_all(found, rows)
      } else {
        for program in found { list.remove(program) }
      }
    }
    :move => {
      if list.choices.is_empty() { return false }
      (from, to) = (rng.below(list.choices.size), rng.between(1, list.choices.size + 2))
      type_over(tab, from + 1, "{to}")
      list.move(from, to)
    }
    :remove => {
      program = pick(list.choices, edit rng) else return false
      remove_choice(tab, number_of(list, program))
      list.remove(program)
    }
    :keep => {
      program = pick(list.out_of_order(rows), edit rng) else return false
      tab.click("Keep here: choice {number_of(list, program)}")
      list.keep(program, rows)
    }
    :stop_keeping => {
      program = pick(list.kept(rows), edit rng) else return false
      tab.click("Stop keeping: choice {number_of(list, program)}")
      list.stop_keeping(program)
    }
    :fix => {
      if list.out_of_order(rows).is_empty() { return false }
      tab.click("Fix the order")
      expect tab.is_visible(list.fix_order(rows)) and tab.count(css(".out-of-order")) == 0
    }
    :undo | :new_rank => panic("these aren't changes to undo")
  }

  true
}

fn pick(choices: [Program], edit rng: Rng) -> Program? {
  if choices.is_empty() { none } else { choices[rng.below(choices.size)] }
}

test "a list that's built at random agrees with a plain model, and Undo retraces it" {
  set_time_limit(3m)
  var rng = random.new(each(0..4)), rows = rows_at(9860), earlier = List<Shortlist>()
  var list = Shortlist { choices: student_file.example().preferences.choices }
  tab = open_tab("/")
  open_list(tab)
  for _ in 0..50 {
    match mix[rng.below(mix.size)] {
      :undo => {
        list = earlier.pop() else continue
        tab.click("Undo")
      }
      :new_rank => {
        rank = Rank(rng.between(3000, 20_000))
        tab.type("Main OBC-NCL rank", "{rank}")
        rows = rows_at(rank)
      }
      step => {
        before = copy list
        if not change_list(tab, step, edit list, rows, edit rng) { continue }
        if list != before { earlier.push(before) }
      }
    }

    expect shown(tab, ".choice-row") == as_shown(list.choices)
    expect shown(tab, ".out-of-order") == as_shown(list.out_of_order(rows))
    expect shown(tab, ".choice-row:has(.kept)") == as_shown(list.kept(rows))
    expect tab.is_disabled("Undo") == earlier.is_empty()
  }
}

test "Add all puts every program where the model does" {
  set_time_limit(2m)
  rows = rows_at(9860)
  var list = Shortlist { choices: student_file.example().preferences.choices }
  list.add_all(programs.all(), rows)
  tab = open_tab("/")
  tab.click("Add all 229")
  open_list(tab)
  expect shown(tab, ".choice-row") == as_shown(list.choices)
}
