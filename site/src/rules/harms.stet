// What must never happen to a family, said without looking at how the rules work it out.
import ./cutoffs { History, Outcome }
import ./outlook
import ./replay
import ./safety
import ./seats { Student }

// The same seats, with all that `histories` has, and any closing ranks at all in some of its gaps.
pub spec fn fills_gaps(fuller: [History], histories: [History]) -> Bool {
  fuller.size == histories.size and every at, history in histories {
    fuller[at].seat == history.seat
      and every year, closings in history.closings { fuller[at].closings.get(year) == closings }
  }
}

// If the missing figures turned up, no year that was called cleared or missed would change.
pub proof fn found_data_never_overturns_a_year(
  student: Student,
  fuller: [History],
  histories: [History],
  year: Int,
) {
  require fills_gaps(fuller, histories)

  spec said = cutoffs.outcome(student, histories, year)
  claim said.is_missing() or cutoffs.outcome(student, fuller, year) == said
}

// Nor would a final seat, or a year with no seat. "Or higher" could only become higher.
pub proof fn found_data_never_overturns_a_replay(
  student: Student,
  fuller: [List<History>],
  choices: [List<History>],
  year: Int,
) {
  require fuller.size == choices.size
  require every at in 0..choices.size { fills_gaps(fuller[at], choices[at]) }

  spec said = replay.verdict(choices.map(found => cutoffs.outcome(student, found, year)))
  spec truth = replay.verdict(fuller.map(found => cutoffs.outcome(student, found, year)))
  claim if said is :offered(_) | :no_offer { truth == said }
  claim if said is :at_least(position) { truth.position() is some(seat) and seat <= position }

  spec before = choices.map(found => cutoffs.outcome(student, found, year))
  spec after = fuller.map(found => cutoffs.outcome(student, found, year))
  prove every at in 0..choices.size { before[at].is_missing() or after[at] == before[at] } by {
    found_data_never_overturns_a_year(student, fuller[at], choices[at], year)
  }
}

// A better rank never loses a replay's seat, or moves it down the list.
pub proof fn better_rank_never_worsens_a_replay(
  better: Student,
  student: Student,
  choices: [List<History>],
  year: Int,
) {
  require cutoffs.ranks_no_worse(better, student)

  spec before = replay.verdict(choices.map(found => cutoffs.outcome(student, found, year)))
  spec after = replay.verdict(choices.map(found => cutoffs.outcome(better, found, year)))
  claim if before.position() is some(position) {
    after.position() is some(seat) and seat <= position
  }

  if before.position() is some(position) {
    cutoffs.better_rank_never_worsens_a_year(better, student, choices[position], year)
  }
}

// A family who count on a safe program have three years or more to go on. In every year with
// data they'd have got in, even with a rank that was a fifth worse.
pub proof fn a_safe_program_was_never_narrow(student: Student, histories: [History], year: Int) {
  require safety.is_safe(student, histories) and 2022 <= year <= 2026

  spec record = outlook.outcomes(student, histories)
  claim outlook.judge(record) == :likely and outlook.known_years(record) >= outlook.solid_years
  claim if cutoffs.has_data(student, histories, year) {
    any history in histories {
      student.qualifies_for(history.seat)
        and student.ranks.get(history.seat.list) is some(rank)
        and history.closings.get(year) is some(closings)
        and closings.any(closing => rank * 6 <= closing * 5)
    }
  }
}
