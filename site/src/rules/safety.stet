// Tells a safe program from one that's only likely. No other rule asks which a program is.
import ./cutoffs { History }
import ./margins
import ./outlook
import ./seats { Student }

part proofs/safety

// A closing rank that's at least this many percent past the student's leaves room to spare.
pub const spare_percent = 20

// A missing year counts too, if it has data for some seats. A better rank could clear it
// narrowly, and would then have a worse outlook than this one.
pub fn is_safe(student: Student, histories: [History]) -> Bool {
  spec record = outlook.outcomes(student, histories)
  spec always_had_room = every at in 0..5 {
    if record[at] == :cleared {
      margins.best(student, histories, 2022 + at) is some(shown)
        and (shown.closing - shown.rank) * 5 >= shown.rank
    }
  }

  spec a_missing_year_is_recorded = any at in 0..5 {
    record[at].is_missing() and any history in histories {
      student.qualifies_for(history.seat) and history.closings.has(2022 + at)
    }
  }

  claim result
    == (outlook.judge(record) == :likely
      and outlook.cleared_years(record) >= 3
      and always_had_room
      and not a_missing_year_is_recorded)

  proof the_recorded_years_settle_it(student, histories)
  prove always_had_room == every at in 0..5 {
    if record[at] == :cleared { has_room_to_spare(student, histories, 2022 + at) }
  }

  prove a_missing_year_is_recorded == any at in 0..5 {
    record[at].is_missing() and has_data_ranked_or_not(student, histories, 2022 + at)
  }

  recorded = cutoffs.years.filter(year => has_data_ranked_or_not(student, histories, year))
  recorded.size >= outlook.solid_years
    and recorded.all(year => has_room_to_spare(student, histories, year))
}

// Unlike `cutoffs.has_data`, this counts a seat that the student qualifies for but has no rank for,
// since entering that rank mustn't worsen an outlook.
fn has_data_ranked_or_not(student: Student, histories: [History], year: Int) -> Bool {
  histories.any(history => student.qualifies_for(history.seat) and history.closings.has(year))
}

fn has_room_to_spare(student: Student, histories: [History], year: Int) -> Bool {
  // The seat with the most room has enough just when some round of some seat does.
  claim result == any history in histories {
    student.rank_for(history.seat) is some(rank)
      and history.closings.get(year) is some(closings)
      and closings.any(closing => rank * 6 <= closing * 5)
  }

  claim result
    == (margins.best(student, histories, year) is some(shown)
      and (shown.closing - shown.rank) * 5 >= shown.rank)
  claim if result { cutoffs.outcome(student, histories, year) == :cleared }

  best = margins.best(student, histories, year) else return false
  best.closing * 100 >= best.rank * (100 + spare_percent)
}

pub proof fn better_rank_never_loses_safe(better: Student, student: Student, histories: [History]) {
  require cutoffs.ranks_no_worse(better, student)
  claim if is_safe(student, histories) { is_safe(better, histories) }

  prove every year in cutoffs.years {
    has_data_ranked_or_not(better, histories, year)
      == has_data_ranked_or_not(student, histories, year)
  }

  prove every year in cutoffs.years {
    if has_room_to_spare(student, histories, year) { has_room_to_spare(better, histories, year) }
  }
}
