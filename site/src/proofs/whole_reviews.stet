// What's proved of whole reviews, and then the lemmas that those proofs use.
part of review

// Add all, Keep here and Fix the order mean just what the page does by "out of order".
pub proof fn changes_go_by_what_is_shown(
  list: Preferences,
  archive: Archive,
  student: Student,
  town: Town,
  position: Size,
) {
  require position < list.choices.size

  claim if listing.all(archive, student, town) returns listings {
    if Review.new(list.choices, list.keeps, archive, student, town) returns shown {
      shown.choices[position].is_out_of_order()
        == list.is_out_of_order(list.choices[position], listing.outlooks(listings))
    }
  }

  if listing.all(archive, student, town) returns listings {
    if Review.new(list.choices, list.keeps, archive, student, town) returns shown {
      spec outlooks = listing.outlooks(listings)
      prove every program in list.choices {
        (outlooks.get(program) else :no_seat)
          == outlook.judge(outlook.outcomes(student, listing.seats_of(archive, program)))
      }

      prove every at, program in list.choices {
        shown.choices[at].listing.outlook == (outlooks.get(program) else :no_seat)
      }
    }
  }
}

// A family hears that the order holds up exactly when no row warns them of anything about it.
pub proof fn the_order_never_holds_up_beside_a_flag(review: Review) {
  claim (review.order() == :holds_up)
    == every choice in review.choices { not choice.shows_flag() and not choice.is_out_of_order() }
}

// A family who keep a choice are told all that they would have been of what it could win.
pub proof fn a_keep_changes_no_flag_outlook_or_replay(
  programs: [Program],
  keeps: Keeps,
  other_keeps: Keeps,
  archive: Archive,
  student: Student,
  town: Town,
) {
  claim if Review.new(programs, keeps, archive, student, town) returns one {
    if Review.new(programs, other_keeps, archive, student, town) returns other {
      one.years == other.years and every position, choice in one.choices {
        choice.flag == other.choices[position].flag
          and choice.listing.outlook == other.choices[position].listing.outlook
          and choice.fates == other.choices[position].fates
      }
    }
  }

  spec seats = seats_of_each(programs, archive)
  if Review.new(programs, keeps, archive, student, town) returns one {
    if Review.new(programs, other_keeps, archive, student, town) returns other {
      prove every position, choice in one.choices {
        choice.flag == other.choices[position].flag
          and choice.fates == other.choices[position].fates
      } by {
        the_cutoffs_settle_a_row(choice, other.choices[position], student, seats)
      }
    }
  }
}

// A family are told to add a safe choice exactly when they have none.
pub proof fn no_safe_choice_is_overlooked_or_made_up(
  programs: [Program],
  keeps: Keeps,
  archive: Archive,
  student: Student,
  town: Town,
) {
  claim if Review.new(programs, keeps, archive, student, town) returns shown {
    shown.has_safe_choice()
      == any program in programs { safety.is_safe(student, listing.seats_of(archive, program)) }
  }
}

// If the missing figures turned up, no cell that names its round for certain would change.
pub proof fn found_data_never_overturns_a_round(
  programs: [Program],
  keeps: Keeps,
  fuller: Archive,
  archive: Archive,
  student: Student,
  town: Town,
  position: Size,
  at: Size,
) {
  require position < programs.size and at < 5
  require every program in programs {
    harms.fills_gaps(listing.seats_of(fuller, program), listing.seats_of(archive, program))
  }

  claim if Review.new(programs, keeps, archive, student, town) returns said {
    if Review.new(programs, keeps, fuller, student, town) returns truth {
      if said.choices[position].fates[at] is :seat(:exactly(_)) | :held(:exactly(_)) {
        truth.choices[position].fates[at] == said.choices[position].fates[at]
      }
    }
  }

  if Review.new(programs, keeps, archive, student, town) returns said {
    if Review.new(programs, keeps, fuller, student, town) returns truth {
      an_exact_round_stands(
        said.choices[position].fates[at],
        truth.choices[position].fates[at],
        student,
        seats_of_each(programs, fuller),
        seats_of_each(programs, archive),
        2022 + at,
        position,
      )
    }
  }
}

// No choice above it has a gap, so the missing figures could only open it sooner.
proof fn an_exact_round_stands(
  said: Fate,
  truth: Fate,
  student: Student,
  fuller: [List<History>],
  seats: [List<History>],
  year: Int,
  position: Size,
) {
  require position < seats.size and fuller.size == seats.size
  require every at in 0..seats.size { harms.fills_gaps(fuller[at], seats[at]) }
  require is_true(said, student, seats, year, position)
  require is_true(truth, student, fuller, year, position)
  claim if said is :seat(:exactly(_)) | :held(:exactly(_)) { truth == said }

  prove every at in 0..seats.size {
    if not cutoffs.has_gap(student, seats[at], year) {
      not cutoffs.has_gap(student, fuller[at], year)
        and cutoffs.outcome(student, fuller[at], year) == cutoffs.outcome(student, seats[at], year)
    }
  } by {
    harms.found_data_never_overturns_a_year(student, fuller[at], seats[at], year)
  }

  prove every at in 0..seats.size {
    every round in 0..=5 {
      if cutoffs.is_admitted_by(student, seats[at], year, round) {
        cutoffs.is_admitted_by(student, fuller[at], year, round)
      }
    }
  }

  prove every at in 0..seats.size {
    every round in 0..=5 {
      if cutoffs.is_admitted_by(student, fuller[at], year, round) {
        cutoffs.is_admitted_by(student, seats[at], year, round)
          or cutoffs.has_gap(student, seats[at], year)
      }
    }
  }

  if said is :seat(:exactly(round)) | :held(:exactly(round)) {
    prove is_held_from(student, fuller, year, position, round)
  }
}

proof fn the_cutoffs_settle_a_row(
  one: Choice,
  other: Choice,
  student: Student,
  seats: [List<History>],
) {
  require one.position == other.position and one.position < seats.size
  require one.is_flagged_rightly(student, seats) and one.has_true_fates(student, seats)
  require other.is_flagged_rightly(student, seats) and other.has_true_fates(student, seats)
  claim one.flag == other.flag and one.fates == other.fates

  prove every at in 0..5 { one.fates[at] == other.fates[at] } by {
    only_one_fate_is_true(one.fates[at], other.fates[at], student, seats, 2022 + at, one.position)
  }
}

proof fn only_one_fate_is_true(
  one: Fate,
  other: Fate,
  student: Student,
  seats: [List<History>],
  year: Int,
  position: Size,
) {
  require position < seats.size
  require is_true(one, student, seats, year, position)
  require is_true(other, student, seats, year, position)
  claim one == other
}
