// What a review has to show, in terms of the cutoffs. `Review.new` is proved against these, so they
// stay apart from its code. Throughout, `seats` has the seats of each choice, in order.
part of review

spec fn seats_of_each(programs: [Program], archive: Archive) -> [List<History>] {
  programs.map(program => listing.seats_of(archive, program))
}

// The choice first admitted the student in this round, and no higher one had by then.
spec fn is_held_from(
  student: Student,
  seats: [List<History>],
  year: Int,
  position: Size,
  round: Int,
) -> Bool {
  position < seats.size
    and 1 <= round <= 5
    and cutoffs.is_admitted_by(student, seats[position], year, round)
    and not cutoffs.is_admitted_by(student, seats[position], year, round - 1)
    and every above in 0..position {
      not cutoffs.is_admitted_by(student, seats[above], year, round)
    }
}

spec fn YearReplay.replays(self, year: Int, student: Student, seats: [List<History>]) -> Bool {
  opaque
  @year == year
    and @verdict == replay.verdict(seats.map(found => cutoffs.outcome(student, found, year)))
    and @gaps == seats.map(found => cutoffs.has_gap(student, found, year))
    and @steps.last()?.position == @verdict.position()
    and (every later in 1..@steps.size { @steps[later - 1].round < @steps[later].round })
    and (every step in @steps {
      is_held_from(student, seats, year, step.position, step.round)
    })
    and every position in 0..seats.size {
      every round in 1..=5 {
        if is_held_from(student, seats, year, position, round) {
          @steps.has(Step { round, position })
        }
      }
    }
}

spec fn Choice.has_true_fates(self, student: Student, seats: [List<History>]) -> Bool {
  @fates.size == 5
    and every at in 0..5 { is_true(@fates[at], student, seats, 2022 + at, @position) }
}

spec fn is_true(
  fate: Fate,
  student: Student,
  seats: [List<History>],
  year: Int,
  position: Size,
) -> Bool {
  opaque
  outcome = cutoffs.outcome(student, seats[position], year)
  is_outdone = any above in 0..position { cutoffs.outcome(student, seats[above], year) == :cleared }
  is_in_doubt = any above in 0..position { cutoffs.has_gap(student, seats[above], year) }
  match fate {
    :seat(opening) =>
      opening.is_true(student, seats, year, position) and not is_outdone and not is_in_doubt
    :at_least(opening) =>
      opening.is_true(student, seats, year, position) and not is_outdone and is_in_doubt
    :held(opening) =>
      opening.is_true(student, seats, year, position) and is_outdone and not is_in_doubt
    :perhaps_held(opening) =>
      opening.is_true(student, seats, year, position) and is_outdone and is_in_doubt
    :passed_over => outcome == :cleared
      and is_outdone
      and every round in 1..=5 { not is_held_from(student, seats, year, position, round) }
    :not_cleared(said) => said == outcome and outcome != :cleared
  }
}

spec fn Opening.is_true(
  self,
  student: Student,
  seats: [List<History>],
  year: Int,
  position: Size,
) -> Bool {
  has_gap = cutoffs.has_gap(student, seats[position], year)
  match self {
    :exactly(round) =>
      is_held_from(student, seats, year, position, round) and (round == 1 or not has_gap)
    :at_latest(round) =>
      is_held_from(student, seats, year, position, round) and round > 1 and has_gap
  }
}

spec fn Choice.is_flagged_rightly(self, student: Student, seats: [List<History>]) -> Bool {
  opaque
  above = seats[..@position]
  first_sure = above.find_where(found => every at in 0..5 {
    cutoffs.outcome(student, found, 2022 + at) == :cleared
  })

  is_covered = every at in 0..5 {
    any found in above { cutoffs.outcome(student, found, 2022 + at) == :cleared }
  }

  @first_likely
      == above.find_where(found => outlook.judge(outlook.outcomes(student, found)) == :likely)
    and match @flag {
      some(:behind(blocker)) => first_sure == blocker
      some(:behind_several) => first_sure is none and is_covered
      some(:perhaps_behind(blocker)) => not is_covered and @first_likely == blocker
      none => not is_covered and @first_likely is none
    }
}
