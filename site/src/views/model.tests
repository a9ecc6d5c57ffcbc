// A slow, plain model of what the page should say, written from README.md. It shares the made-up
// data with the page, and calls none of its rules.
import ../catalog/archive
import ../catalog/programs { Program }
import ../rules/seats { Seat, Student }

pub const years: List<Int> = [2022, 2023, 2024, 2025, 2026]

// One year at one program, across all of the student's seats there. `most_room` is the largest
// closing rank, as a multiple of the student's.
pub data Year {
  first_round: Int? = none,
  came_close: Bool = false,
  has_gap: Bool = false,
  has_data: Bool = false,
  most_room: F64 = 0.0,
}

pub fn Year.is_cleared(self) -> Bool { @first_round is not none }

pub fn Year.is_missing(self) -> Bool { @has_gap and not @is_cleared() }

// `years` is empty if the student has no seat to compare. `recorded` has the years with figures for
// any seat that they may take, with a rank or without.
pub data Row { program: Program, years: List<Year>, recorded: Set<Int> = Set() }

fn may_take(student: Student, seat: Seat) -> Bool {
  if seat.list.category != :open and seat.list.category != student.category { return false }
  if seat.list.is_pwd and not student.is_pwd { return false }
  if seat.is_female_only and not student.is_female { return false }
  if seat.quota is :home(state) { return state == student.home_state }
  seat.quota != :outside(student.home_state)
}

pub fn row(student: Student, program: Program) -> Row {
  var found = List<Year>(), recorded = Set<Int>()
  for history in archive.histories(program) {
    if not may_take(student, history.seat) { continue }
    for year, _ in history.closings { recorded.add(year) }
    rank = student.ranks.get(history.seat.list) else continue
    if found.is_empty() { found = List.filled(5, Year {}) }
    for at, year in years {
      edit past = found[at]
      closings = history.closings.get(year) else {
        past.has_gap = true
        continue
      }

      past.has_data = true
      for before, closing in closings {
        if rank <= closing { past.first_round = min(past.first_round else 5, before + 1) }
        if rank * 20 <= closing * 21 { past.came_close = true }
        past.most_room = max(past.most_room, F64(closing) / F64(rank))
      }
    }
  }

  Row { program, years: found, recorded }
}

pub fn Row.cleared(self) -> Int { @years.count(year => year.is_cleared()) }

pub fn Row.missing(self) -> Int { @years.count(year => year.is_missing()) }

pub fn Row.outlook(self) -> Text {
  if @years.is_empty() { return "No seat" }
  if @cleared() > 0 and @cleared() + @missing() == 5 { return "Likely" }
  if @years.any(year => year.came_close) { return "Borderline" }
  if @missing() == 5 { "No data" } else { "Distant" }
}

// All that a safe program needs, apart from the rule about missing years, which `badge` adds.
pub fn Row.has_room_to_spare(self) -> Bool {
  @outlook() == "Likely"
    and @cleared() >= 3
    and @years.all(year => not year.is_cleared() or year.most_room >= 1.2)
}

pub fn Row.badge(self) -> Text {
  for at, year in @years {
    if year.is_missing() and @recorded.has(years[at]) { return @outlook() }
  }

  if @has_room_to_spare() { "Safe" } else { @outlook() }
}

// The geometric mean over the years that aren't missing, or 0 if they all are.
pub fn Row.usual_room(self) -> F64 {
  known = @years.filter(year => not year.is_missing())
  if known.is_empty() { return 0.0 }
  (known.sum(year => year.most_room.ln()) / F64(known.size)).exp()
}

// What's said of the missing years in which some seats have data.
pub fn Row.uncounted(self) -> List<Text> {
  var sentences = List<Text>()
  if @outlook() == "Distant" { return sentences }
  for (word, came_close) in [("Missed", false), ("Close", true)] {
    var named = ""
    for at, year in @years {
      if not year.is_missing() or not year.has_data or year.came_close != came_close { continue }
      if named != "" { named = named.replace(" and ", ", ") + " and " }
      named.add("{years[at]}")
    }

    if named != "" { sentences.push("{word} in {named} on the seats with data.") }
  }

  sentences
}

// The choice that's held in each round of the year, by playing the rounds out.
pub fn rounds(rows: [Row], at: Size) -> List<Size?> {
  var held: Size? = none, by_round = List<Size?>()
  for round in 1..=5 {
    for position, choice in rows {
      if choice.years[at].first_round == round and position < (held else rows.size) {
        held = position
      }
    }

    by_round.push(held)
  }

  by_round
}

pub fn has_gap_above(rows: [Row], position: Size, at: Size) -> Bool {
  rows[..position].any(above => above.years[at].has_gap)
}

pub fn verdict(rows: [Row], at: Size) -> Text {
  if rounds(rows, at)[4] is some(seat) {
    return "Choice {seat + 1}{if has_gap_above(rows, seat, at) { " or higher" } else { "" }}"
  }

  if has_gap_above(rows, rows.size, at) { "Not known" } else { "No seat" }
}

fn is_round_known(year: Year) -> Bool { year.first_round == 1 or not year.has_gap }

pub fn story(rows: [Row], at: Size) -> List<Text> {
  by_round = rounds(rows, at)
  var told = List<Text>()
  for before, held in by_round {
    position = held else continue
    if by_round[..before].has(held) { continue }
    doubt = if has_gap_above(rows, position, at) { " or higher" } else { "" }
    round = if is_round_known(rows[position].years[at]) { "Round" } else { "By round" }
    told.push("{round} {before + 1}: choice {position + 1}{doubt}")
  }

  told
}

pub fn cell(rows: [Row], position: Size, at: Size) -> Text {
  year = rows[position].years[at]
  if year.is_missing() { return "No data" }
  if not year.is_cleared() {
    return if year.came_close { "Close" } else { "Missed" }
  }

  by_round = rounds(rows, at)
  before = by_round.find(some(position)) else return "Cleared"
  round: Text = if is_round_known(year) { ", R{before + 1}" } else { "" }
  match (by_round[4] == position, has_gap_above(rows, position, at)) {
    (true, false) => "Seat{round}"
    (true, true) => "At least"
    (false, false) => "Held{round}"
    (false, true) => "Maybe held"
  }
}

// How the flag on a choice begins.
pub fn flag(above: [Row]) -> Text? {
  if above.find_where(row => row.cleared() == 5) is some(blocker) {
    return "Choice {blocker + 1} was cleared in all five years"
  }

  if [0, 1, 2, 3, 4].all(at => above.any(row => row.years[at].is_cleared())) {
    return "Each year a higher choice was cleared"
  }

  blocker = try above.find_where(row => row.outlook() == "Likely")
  "Choice {blocker + 1} was cleared in every year that isn't missing"
}

// How it ends.
pub fn is_good_backup(rows: [Row], position: Size) -> Bool {
  flag(rows[..position]) is not none
    and rows[position].outlook() == "Likely"
    and rows[position].uncounted().is_empty()
}

pub fn is_out_of_order(rows: [Row], position: Size) -> Bool {
  rows[position].outlook() != "Likely" and rows[..position].any(row => row.outlook() == "Likely")
}

pub fn heading(rows: [Row]) -> Text {
  positions = List.filled_by(rows.size, position => position)
  if positions.any(position => is_out_of_order(rows, position)) { return "Check the order." }
  if positions.any(position => flag(rows[..position]) is not none) { return "Check the backups." }
  "The order holds up."
}
