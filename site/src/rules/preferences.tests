// Tangles a short list with moves, keeps and new outlooks, which the page's tests seldom do for
// long enough to land choices in several places at once.
import random
import ../views/list_model { Rows, Shortlist }
import ../views/model { Row, Year }

test "Fix the order puts each choice where the model does" (seed: u16) {
  var rng = random.new(seed), list = Preferences(), outlooks = Outlooks(), rows = Rows()
  var plain = Shortlist { choices: programs.all()[..8] }
  for program in plain.choices { list.add(program) }
  for turn in 0..40 {
    at = if turn < 8 { turn } else { rng.below(8) }
    program = plain.choices[at]
    if turn < 8 or rng.chance(0.1) {
      is_likely = rng.chance(0.5)
      outlooks[program] = if is_likely { :likely } else { :distant }
      year = Year { first_round: if is_likely { 1 } else { none }, has_data: true }
      rows[program] = Row { program, years: List.filled(5, year) }
    } else if rng.chance(0.5) and plain.out_of_order(rows).has(program) {
      list.keep(program, outlooks)
      plain.keep(program, rows)
    } else {
      to = rng.below(8)
      list.place(program, to)
      plain.move(at, to + 1)
    }
  }

  list.fix_order(outlooks)
  _ = plain.fix_order(rows)
  expect list.choices == plain.choices
}
