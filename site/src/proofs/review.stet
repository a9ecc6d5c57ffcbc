// The lemmas behind `Review.new`'s claims.
part of review

// What the lemmas need to know of `Choice.new`.
spec fn Choice.is_made_from(
  self,
  position: Size,
  listings: [Listing],
  records: [Record],
  years: [YearReplay],
) -> Bool {
  @position == position
    and identical(@listing, listings[position])
    and @fates.size == years.size
    and (every at, past in years { @fates[at] == past.fate(position, records[position][at]) })
    and @flag == flags.flag(records[..position])
    and @first_likely == listings[..position].find_where(above => above.outlook == :likely)
}

// The choices are made from listings, records and replays that all say the same as the cutoffs.
proof fn every_choice_is_right(
  choices: [Choice],
  listings: [Listing],
  records: [Record],
  years: [YearReplay],
  student: Student,
  seats: [List<History>],
) {
  require choices.size == seats.size and listings.size == seats.size and records.size == seats.size
  require years.size == 5 and every at in 0..5 { years[at].replays(2022 + at, student, seats) }
  require every position in 0..seats.size {
    every at in 0..5 {
      records[position][at] == cutoffs.outcome(student, seats[position], 2022 + at)
    }
  }

  require every position in 0..seats.size {
    listings[position].outlook == outlook.judge(outlook.outcomes(student, seats[position]))
  }

  require every position, choice in choices {
    choice.is_made_from(position, listings, records, years)
  }

  claim every choice in choices { choice.is_flagged_rightly(student, seats) }
  claim every choice in choices { choice.has_true_fates(student, seats) }
  claim every position, choice in choices {
    if choice.way_up() is some(to) { to < position and listings[to].outlook == :likely }
  }

  claim every choice in choices {
    if choice.flag is some(flag) and flag.is_certain() {
      every fate in choice.fates { fate is not :seat(_) | :at_least(_) }
    }
  }

  prove every choice in choices { choice.is_flagged_rightly(student, seats) } by {
    flag_is_right(choice, listings, records, student, seats)
  }

  prove every choice in choices { choice.has_true_fates(student, seats) } by {
    prove every at in 0..5 {
      is_true(choice.fates[at], student, seats, 2022 + at, choice.position)
    } by {
      fate_is_true(years[at], student, seats, 2022 + at, choice.position)
    }
  }

  prove every position, choice in choices {
    if choice.way_up() is some(to) { to < position and listings[to].outlook == :likely }
  } by {
    the_way_up_is_past_a_likely_choice(choice, student, seats)
  }

  prove every choice in choices {
    if choice.flag is some(flag) and flag.is_certain() {
      every fate in choice.fates { fate is not :seat(_) | :at_least(_) }
    }
  } by {
    a_certain_flag_rules_out_the_seat(choice, student, seats)
  }
}

proof fn fate_is_true(
  past: YearReplay,
  student: Student,
  seats: [List<History>],
  year: Int,
  position: Size,
) {
  require position < seats.size and past.replays(year, student, seats)
  claim is_true(
    past.fate(position, cutoffs.outcome(student, seats[position], year)),
    student,
    seats,
    year,
    position,
  )

  spec outcomes = seats.map(found => cutoffs.outcome(student, found, year))
  prove past.has_gap_above(position)
    == any above in 0..position { cutoffs.has_gap(student, seats[above], year) }
  prove past.verdict.position() == outcomes.find(:cleared)
  prove if past.verdict.position() == position {
    (past.verdict is :at_least(_)) == past.has_gap_above(position)
  }

  prove if outcomes[position] == :cleared {
    (past.verdict.position() != position)
      == any above in 0..position { cutoffs.outcome(student, seats[above], year) == :cleared }
  }
}

// The flags are worked out from the records and the listings, which say the same as the cutoffs.
proof fn flag_is_right(
  choice: Choice,
  listings: [Listing],
  records: [Record],
  student: Student,
  seats: [List<History>],
) {
  require choice.position < seats.size
    and listings.size == seats.size
    and records.size == seats.size
  require every position in 0..seats.size {
    every at in 0..5 {
      records[position][at] == cutoffs.outcome(student, seats[position], 2022 + at)
    }
  }

  require every position in 0..seats.size {
    listings[position].outlook == outlook.judge(outlook.outcomes(student, seats[position]))
  }

  require choice.flag == flags.flag(records[..choice.position])
  require choice.first_likely
    == listings[..choice.position].find_where(above => above.outlook == :likely)
  claim choice.is_flagged_rightly(student, seats)

  spec above = seats[..choice.position]
  spec higher = records[..choice.position]
  prove every position in 0..above.size {
    higher[position] == outlook.outcomes(student, above[position])
  }

  prove choice.first_likely
    == above.find_where(found => outlook.judge(outlook.outcomes(student, found)) == :likely)
  prove choice.first_likely == higher.find_where(record => outlook.judge(record) == :likely)
  prove every position in 0..above.size {
    (outlook.cleared_years(higher[position]) == 5) == every at in 0..5 {
      cutoffs.outcome(student, above[position], 2022 + at) == :cleared
    }
  }

  prove every at in 0..5 {
    (any record in higher { record[at] == :cleared })
      == (any found in above { cutoffs.outcome(student, found, 2022 + at) == :cleared })
  }
}

proof fn a_certain_flag_rules_out_the_seat(
  choice: Choice,
  student: Student,
  seats: [List<History>],
) {
  require choice.position < seats.size
  require choice.is_flagged_rightly(student, seats) and choice.has_true_fates(student, seats)
  require choice.flag is some(flag) and flag.is_certain()
  claim every fate in choice.fates { fate is not :seat(_) | :at_least(_) }
}

proof fn the_way_up_is_past_a_likely_choice(
  choice: Choice,
  student: Student,
  seats: [List<History>],
) {
  require choice.position < seats.size and choice.is_flagged_rightly(student, seats)
  claim if choice.way_up() is some(to) {
    to < choice.position and outlook.judge(outlook.outcomes(student, seats[to])) == :likely
  }
}
