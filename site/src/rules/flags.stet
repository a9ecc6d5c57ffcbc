// Finds the choices in a preference list that a higher choice would have kept from being the seat.
import ./cutoffs { Outcome }
import ./outlook
import ./replay

// A choice's outcome in each of the five years. Here `at` is a position in one, from 0.
pub type Record = List<Outcome> where it.size == cutoffs.years.size

// A blocker is the position of the higher choice.
pub type Flag =
  | behind(blocker: Size)  // The blocker was cleared in all five years.
  | behind_several  // No one choice was, but each year had a higher choice that was cleared.
  | perhaps_behind(blocker: Size)  // The blocker is likely, but some of its years are missing.

pub fn Flag.is_certain(self) -> Bool { self is not :perhaps_behind(_) }

pub fn is_always_cleared(record: [Outcome]) -> Bool { record.all(outcome => outcome == :cleared) }

// `above` has the records of the choices that come before the one in question.
pub fn flag(above: [Record]) -> Flag? {
  spec always_cleared = above.find_where(record => outlook.cleared_years(record) == 5)
  spec is_covered = every at in 0..5 {
    any record in above { record[at] == :cleared }
  }

  claim if always_cleared is some(blocker) { result == :behind(blocker) }
  claim if result is some(:behind(blocker)) { always_cleared == blocker }
  claim (result is some(found) and found.is_certain()) == is_covered
  claim if result is some(:perhaps_behind(blocker)) {
    above.find_where(record => outlook.judge(record) == :likely) == blocker
  }

  claim if result is none {
    every record in above { outlook.judge(record) != :likely }
  }

  if above.find_where(record => is_always_cleared(record)) is some(blocker) {
    return :behind(blocker)
  }

  if covers_every_year(above) { return :behind_several }
  :perhaps_behind(try above.find_where(record => outlook.judge(record) == :likely))
}

fn covers_every_year(records: [Record]) -> Bool {
  for at in 0..cutoffs.years.size {
    if not records.any(record => record[at] == :cleared) { return false }
  }

  true
}

// A family is never told that a choice is out of play, if some year's replay ends with that choice.
pub proof fn a_flagged_choice_is_never_the_seat(records: [Record], position: Size, at: Size) {
  require position < records.size and at < cutoffs.years.size
  require flag(records[..position]) is some(found) and found.is_certain()
  claim replay.verdict(records.map(record => record[at])).position() is some(seat)
    and seat < position
}
