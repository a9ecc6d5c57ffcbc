// Past closing ranks, and how a student's ranks would have fared against them in one year.
//
// "The student's seats" are those that they qualify for and have a rank for. A year "has data" if
// one of those has closing ranks for it, and "has a gap" if one has none. It's "missing" if it has
// a gap and no seat was cleared, so a missing year may still have data.
import ./seats { Rank, Seat, Student }

// Claims write out 2022 and 5 in place of these constants, so that a slip in one fails a proof. A
// claim that used the constant would agree with the slip.
pub const years: List<Int> = [2022, 2023, 2024, 2025, 2026]
pub const first_year = years[0]
pub const last_year = years[years.size - 1]
pub const round_count = 5

// A rank that's at most this many percent past a closing rank is a near miss.
pub const near_percent = 5

// The last rank admitted in each round of one year, from the first round on.
pub type Closings = [Rank; round_count]

// One seat's closing ranks by year. A year with no data has no entry.
pub data History { seat: Seat, closings: Map<Int, Closings> }

// How one year would have gone at one program.
pub table Outcome  | label: Str {
  cleared          | "cleared"
  near             | "just missed"
  missed           | "missed"
  missing          | "no data"
  near_but_missing | "no data for one seat, and just missed another"
  no_seat          | "no seat to compare"
}

pub fn Outcome.is_failure(self) -> Bool { self is :missed | :near }

pub fn Outcome.is_missing(self) -> Bool { self is :missing | :near_but_missing }

pub fn Outcome.is_near(self) -> Bool { self is :near | :near_but_missing }

// Whether the student's rank for this seat was within `percent` of a closing rank that year.
fn reaches(student: Student, history: History, year: Int, percent: u8) -> Bool {
  rank = student.rank_for(history.seat) else return false
  closings = history.closings.get(year) else return false
  closings.any(closing => rank * 100 <= closing * (100 + Int(percent)))
}

fn is_gap(student: Student, history: History, year: Int) -> Bool {
  student.rank_for(history.seat) is not none and not history.closings.has(year)
}

// Whether one of the student's seats has no data that year. Even if another was cleared, that one
// might have opened in an earlier round.
pub fn has_gap(student: Student, histories: [History], year: Int) -> Bool {
  claim result == any history in histories {
    student.qualifies_for(history.seat)
      and student.ranks.has(history.seat.list)
      and not history.closings.has(year)
  }

  histories.any(history => is_gap(student, history, year))
}

// Whether one of the student's seats has data that year, which may be missing all the same.
pub spec fn has_data(student: Student, histories: [History], year: Int) -> Bool {
  any history in histories {
    student.qualifies_for(history.seat)
      and student.ranks.has(history.seat.list)
      and history.closings.has(year)
  }
}

// One seat that was cleared is enough for a success. A failure needs data for every seat that the
// student could use, since one with none might have been cleared.
pub fn outcome(student: Student, histories: [History], year: Int) -> Outcome {
  spec was_admitted = any history in histories {
    student.qualifies_for(history.seat)
      and student.ranks.get(history.seat.list) is some(rank)
      and history.closings.get(year) is some(closings)
      and closings.any(closing => rank <= closing)
  }

  spec came_close = any history in histories {
    student.qualifies_for(history.seat)
      and student.ranks.get(history.seat.list) is some(rank)
      and history.closings.get(year) is some(closings)
      and closings.any(closing => (rank - closing) * 100 <= closing * 5)
  }

  spec lacks_data = any history in histories {
    student.qualifies_for(history.seat)
      and student.ranks.has(history.seat.list)
      and not history.closings.has(year)
  }

  claim (result == :cleared) == was_admitted
  claim result.is_near() == (came_close and not was_admitted)
  claim result.is_missing() == (lacks_data and not was_admitted)
  claim result.is_failure() == not (was_admitted or lacks_data or result == :no_seat)
  claim (result == :no_seat) == every history in histories {
    not student.qualifies_for(history.seat) or not student.ranks.has(history.seat.list)
  }

  // A year that nobody recorded is neither a success nor a failure.
  claim if histories.all(history => not history.closings.has(year)) {
    result is :missing | :no_seat
  }

  if histories.all(history => student.rank_for(history.seat) is none) { return :no_seat }
  if histories.any(history => reaches(student, history, year, 0)) { return :cleared }

  is_near = histories.any(history => reaches(student, history, year, near_percent))
  match (is_near, has_gap(student, histories, year)) {
    (false, false) => :missed
    (true, false) => :near
    (false, true) => :missing
    (true, true) => :near_but_missing
  }
}

// Whether a seat that the student qualifies for admitted their rank on its list, in that round or
// an earlier one. Rounds count from 1.
pub spec fn is_admitted_by(student: Student, histories: [History], year: Int, round: Int) -> Bool {
  any history in histories {
    student.qualifies_for(history.seat)
      and student.ranks.get(history.seat.list) is some(rank)
      and history.closings.get(year) is some(closings)
      and any at in 0..5 { at < round and rank <= closings[at] }
  }
}

// The first round of that year in which the student would have been admitted, counting from 1.
pub fn first_round(student: Student, histories: [History], year: Int) -> Int? {
  claim (result is not none) == (outcome(student, histories, year) == :cleared)
  claim if result is some(first) { 1 <= first <= 5 }
  claim every round in 0..=5 {
    is_admitted_by(student, histories, year, round) == (result is some(first) and first <= round)
  }

  for at in 0..round_count {
    if histories.any(history => clears_round(student, history, year, at)) { return at + 1 }
  }

  none
}

fn clears_round(student: Student, history: History, year: Int, at: Size) -> Bool {
  require at < round_count

  rank = student.rank_for(history.seat) else return false
  closings = history.closings.get(year) else return false
  rank <= closings[at]
}

// `better` is the same person as `student`, with every rank at least as good, and perhaps more
// ranks.
pub spec fn ranks_no_worse(better: Student, student: Student) -> Bool {
  better == Student { ..student, ranks: better.ranks } and every list, rank in student.ranks {
    better.ranks.get(list) is some(other) and other <= rank
  }
}

pub proof fn better_rank_never_worsens_a_year(
  better: Student,
  student: Student,
  histories: [History],
  year: Int,
) {
  require ranks_no_worse(better, student)

  spec before = outcome(student, histories, year)
  spec after = outcome(better, histories, year)
  claim if before == :cleared { after == :cleared }
  claim if before.is_near() { after.is_near() or after == :cleared }
  claim if after.is_failure() { before.is_failure() or before == :no_seat }
  claim if after == :no_seat { before == :no_seat }
}
