// Sorts a program into likely, borderline or distant, from how each past year would have gone.
import ./cutoffs { History, Outcome }
import ./seats { Student }

// A program needs this many years that aren't missing to be "Safe". With fewer, its outlook is
// marked "Thin record".
pub const solid_years = 3

// From worst to best. `unknown` is for a program with no year that's a success or a failure.
pub table Outlook | label: Str {
  no_seat         | "No seat"
  distant         | "Distant"
  unknown         | "No data"
  borderline      | "Borderline"
  likely          | "Likely"
}

// There's a seat to compare, but it isn't likely.
pub fn Outlook.is_harder(self) -> Bool { self is :borderline | :distant | :unknown }

// How each of the five years would have gone, from the earliest.
pub fn outcomes(student: Student, histories: [History]) -> List<Outcome> {
  claim result.size == 5
  claim every at in 0..5 { result[at] == cutoffs.outcome(student, histories, 2022 + at) }

  cutoffs.years.map(year => cutoffs.outcome(student, histories, year))
}

pub fn cleared_years(record: [Outcome]) -> Size { record.count(outcome => outcome == :cleared) }

// How many years were a success or a failure, which a missing year never is.
pub fn known_years(record: [Outcome]) -> Size {
  record.count(outcome => outcome == :cleared or outcome.is_failure())
}

// Likely is cleared in every year that isn't missing, and distant is never cleared or even close.
pub fn judge(record: [Outcome]) -> Outlook {
  spec came_within_reach = record.any(outcome => outcome == :cleared or outcome.is_near())
  claim (result == :likely) == (0 < cleared_years(record) == known_years(record))
  claim (result == :borderline) == (came_within_reach and result != :likely)
  claim (result == :distant) == (known_years(record) > 0 and not came_within_reach)
  claim (result == :no_seat)
    == (record.has(:no_seat) and record.all(outcome => outcome is :no_seat | :missing))

  // A family is never told "likely" without a year that was cleared, or despite one that was
  // missed.
  claim if result == :likely {
    record.has(:cleared) and not record.has(:missed) and not record.has(:near)
  }

  has_failure = record.any(outcome => outcome.is_failure())
  if record.has(:cleared) {
    return if has_failure { :borderline } else { :likely }
  }

  if record.any(outcome => outcome.is_near()) { return :borderline }
  if has_failure { return :distant }
  if record.has(:no_seat) { :no_seat } else { :unknown }
}

// Putting a missing year anywhere in a record leaves its outlook and its tally as they were.
pub proof fn missing_years_never_count(before: [Outcome], after: [Outcome]) {
  require before.size + after.size < Size.max_items()

  spec with_gap = before + [Outcome.missing] + after
  claim judge(with_gap) == judge(before + after)
  claim cleared_years(with_gap) == cleared_years(before + after)
  claim known_years(with_gap) == known_years(before + after)
}

// A year with a near miss beside its gap isn't counted either. All that it can do is to show that
// a program is within reach.
pub proof fn a_near_miss_in_a_missing_year_never_counts(before: [Outcome], after: [Outcome]) {
  require before.size + after.size < Size.max_items()

  spec with_gap = before + [Outcome.near_but_missing] + after
  claim judge(with_gap) == if judge(before + after) == :likely { :likely } else { :borderline }
  claim cleared_years(with_gap) == cleared_years(before + after)
  claim known_years(with_gap) == known_years(before + after)
}

pub proof fn better_rank_never_worsens_the_outlook(
  better: Student,
  student: Student,
  histories: [History],
) {
  require cutoffs.ranks_no_worse(better, student)
  claim Int(judge(outcomes(better, histories))) >= Int(judge(outcomes(student, histories)))

  cutoffs.better_rank_never_worsens_a_year(better, student, histories, 2022)
  cutoffs.better_rank_never_worsens_a_year(better, student, histories, 2023)
  cutoffs.better_rank_never_worsens_a_year(better, student, histories, 2024)
  cutoffs.better_rank_never_worsens_a_year(better, student, histories, 2025)
  cutoffs.better_rank_never_worsens_a_year(better, student, histories, 2026)
}
