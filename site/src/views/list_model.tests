// A slow, plain model of the changes to a list, written from README.md. It calls none of the rules.
import ../catalog/programs { Program }
import ./model { Row }

// Each program's row for the student as they are now.
pub type Rows = Map<Program, Row>

// A keep is a pair for each likely program that it covers, with the kept one first.
pub data Shortlist { choices: List<Program>, keeps: List<(Program, Program)> = [] }

fn row_of(rows: Rows, program: Program) -> Row { rows.get(program) else panic("each has a row") }

fn is_likely(rows: Rows, program: Program) -> Bool { row_of(rows, program).outlook() == "Likely" }

fn Shortlist.likely_above(self, program: Program, rows: Rows) -> List<Program> {
  @choices[..@choices.find(program) else panic("it's listed")].filter(
    above => is_likely(rows, above)
  )
}

// The likely choice that this one should be just above, if it's out of order.
fn Shortlist.in_the_way(self, program: Program, rows: Rows) -> Program? {
  if is_likely(rows, program) { return none }
  @likely_above(program, rows).first_where(above => not @keeps.has((program, above)))
}

pub fn Shortlist.out_of_order(self, rows: Rows) -> List<Program> {
  @choices.filter(program => @in_the_way(program, rows) is not none)
}

pub fn Shortlist.kept(self, rows: Rows) -> List<Program> {
  unkept = Shortlist { choices: @choices }
  unkept.out_of_order(rows).filter(program => @in_the_way(program, rows) is none)
}

pub fn Shortlist.add_all(edit self, shown: [Program], rows: Rows) {
  var harder = List<Program>(), likely = List<Program>()
  for outlook in ["Distant", "No data", "Borderline", "Likely"] {
    var found = shown.map(program => row_of(rows, program))
    found.retain(row => row.outlook() == outlook and not @choices.has(row.program))
    found.sort_by(row => row.program.label().upper_ascii())
    found.sort_with((a, b) => a.usual_room() < b.usual_room())
    edit added = if outlook == "Likely" { likely } else { harder }
    for row in found { added.push(row.program) }
  }

  at = @choices.find_where(program => is_likely(rows, program)) else @choices.size
  @choices = @choices[..at] + harder + @choices[at..] + likely
}

pub fn Shortlist.remove(edit self, program: Program) {
  @choices.retain(other => other != program)
  @stop_keeping(program)
}

pub fn Shortlist.move(edit self, from: Size, number: Int) {
  program = @choices.remove(from)
  @choices.insert(min(number - 1, @choices.size), program)
}

pub fn Shortlist.keep(edit self, program: Program, rows: Rows) {
  @stop_keeping(program)
  for above in @likely_above(program, rows) { @keeps.push((program, above)) }
}

pub fn Shortlist.stop_keeping(edit self, program: Program) {
  @keeps.retain(((kept, _)) => kept != program)
}

// Returns what the page should report.
pub fn Shortlist.fix_order(edit self, rows: Rows) -> Text {
  (moved, before) = (@out_of_order(rows), @seats(rows))
  var fixed = List<Program>()
  for program in @choices {
    if moved.has(program) { continue }
    fixed.extend(moved.filter(other => @in_the_way(other, rows) == program))
    fixed.push(program)
  }

  @choices = fixed
  var years = ""
  for at, seat in @seats(rows) {
    if seat == before[at] { continue }
    if years != "" { years = years.replace(" and ", ", ") + " and " }
    years.add("{model.years[at]}")
  }

  said = if moved.size == 1 { "Moved 1 choice." } else { "Moved {moved.size} choices." }
  if years == "" { said } else { "{said} The replayed seat changes in {years}." }
}

fn Shortlist.seats(self, rows: Rows) -> List<Program?> {
  List.filled_by(
    5,
    at => @choices.first_where(program => row_of(rows, program).years[at].is_cleared()),
  )
}
