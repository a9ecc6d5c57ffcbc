// A preference list with its replays and flags, ready to be shown.
import ./catalog/programs { Program }
import ./catalog/towns { Town }
import ./listing { Archive, Listing }
import ./rules/cutoffs { History, Outcome }
import ./rules/flags { Flag, Record }
import ./rules/harms
import ./rules/outlook
import ./rules/preferences { Keeps, Preferences }
import ./rules/replay { Step, Verdict }
import ./rules/safety
import ./rules/seats { Student }

part proofs/review

// `gaps` says of each choice whether one of the student's seats there has no data.
pub data YearReplay { key year: Int, verdict: Verdict, steps: List<Step>, gaps: List<Bool> }

// Whether a choice above this position might have opened in a round that the data doesn't show.
pub fn YearReplay.has_gap_above(self, position: Size) -> Bool { @gaps[..position].has(true) }

// The round in which a choice opened. A seat of its own that has no data might have opened sooner.
pub type Opening = exactly(round: Int) | at_latest(round: Int)

pub fn YearReplay.opening(self, step: Step) -> Opening {
  if step.round > 1 and @gaps[step.position] {
    :at_latest(step.round)
  } else {
    :exactly(step.round)
  }
}

// What became of one choice in one year's replay.
pub type Fate =
  | seat(Opening)          // It was the final seat, from this round.
  | at_least(Opening)      // The same, unless a higher choice with no data was offered.
  | held(Opening)          // It was held from this round, until a higher choice opened.
  | perhaps_held(Opening)  // The same, unless a higher choice with no data opened first.
  | passed_over            // It was cleared, but never before a higher choice was.
  | not_cleared(Outcome)

// `first_likely` is the position of the first likely choice above this one, and `first_uncovered`
// that of the first which its keep, if any, doesn't cover.
pub data Choice {
  position: Size,
  listing: Listing,
  fates: List<Fate>,
  flag: Flag?,
  first_likely: Size?,
  first_uncovered: Size?,
}

pub data Review { years: List<YearReplay>, choices: List<Choice> }

// `programs` are the student's choices, in order.
pub fn Review.new(
  programs: [Program],
  keeps: Keeps,
  archive: Archive,
  student: Student,
  home: Town,
) -> Review {
  spec seats = programs.map(program => listing.seats_of(archive, program))
  claim result.years.size == 5 and result.choices.size == programs.size
  claim every at, past in result.years { past.replays(2022 + at, student, seats) }
  claim every at, past in result.years { past == YearReplay(2022 + at, student, seats) }
  claim every position, choice in result.choices {
    choice.position == position
      and choice.listing.describes(programs[position], seats[position], student)
  }

  claim every position in 0..programs.size {
    result.choices[position].is_flagged_rightly(student, seats)
  }

  claim every position in 0..programs.size {
    result.choices[position].has_true_fates(student, seats)
  }

  // A harder choice below a likely one is out of order, unless it was kept below that very program.
  claim every position, choice in result.choices {
    choice.looks_misplaced()
      == (choice.listing.outlook is :borderline | :distant | :unknown and any above in 0..position {
        result.choices[above].listing.outlook == :likely
          and not preferences.covers(keeps, programs[position], programs[above])
      })
  }

  // So a harder choice below a likely one is always either out of order, or said to be kept.
  claim every position, choice in result.choices {
    choice.is_kept()
      == (choice.listing.outlook is :borderline | :distant | :unknown
        and not choice.looks_misplaced()
        and any above in 0..position { result.choices[above].listing.outlook == :likely })
  }

  // Either way it has a flag that says why, and a way up.
  claim every choice in result.choices {
    if choice.looks_misplaced() or choice.is_kept() {
      choice.shown_flag() is not none and choice.way_up() is not none
    }
  }

  // Moving up always gets a choice past a likely one, and past the one that its flag names.
  claim every position, choice in result.choices {
    if choice.way_up() is some(to) {
      to < position and result.choices[to].listing.outlook == :likely
    }
  }

  claim every choice in result.choices {
    if choice.flag is some(:behind(blocker) | :perhaps_behind(blocker)) {
      choice.way_up() == blocker
    }
  }

  // No row says that it would never have been the final seat, beside a year in which it was.
  claim every choice in result.choices {
    if choice.flag is some(flag) and flag.is_certain() {
      every fate in choice.fates { fate is not :seat(_) | :at_least(_) }
    }
  }

  histories = programs.map(program => listing.seats_of(archive, program))
  listings =
    List.filled_by(programs.size, at => Listing(programs[at], histories[at], student, home))
  records =
    listings.map(listing => Record.of(listing.record()) else panic("a listing has every year"))
  years = cutoffs.years.map(year => YearReplay(year, student, histories))
  prove identical(histories, seats)
  prove every at in 0..5 { years[at].replays(2022 + at, student, histories) }
  prove every position in 0..programs.size {
    listings[position].describes(programs[position], histories[position], student)
  }

  prove every position in 0..programs.size {
    every at in 0..5 {
      records[position][at] == cutoffs.outcome(student, histories[position], 2022 + at)
    }
  }

  prove every position in 0..programs.size {
    listings[position].outlook == outlook.judge(outlook.outcomes(student, histories[position]))
  }

  var choices = List<Choice>()
  for position, listing in listings {
    invariant choices.size == position
    invariant every at, choice in choices {
      choice.position == at and identical(choice.listing, listings[at])
    }

    invariant every choice in choices { choice.is_flagged_rightly(student, histories) }
    invariant every choice in choices { choice.has_true_fates(student, histories) }

    fates = List.filled_by(years.size, at => years[at].fate(position, records[position][at]))
    flag = flags.flag(records[..position])
    first_likely = listings[..position].find_where(above => above.outlook == :likely)
    first_uncovered = listings[..position].find_where(
      above => above.outlook == :likely
        and not preferences.covers(keeps, listing.program, above.program)
    )

    choice = Choice { position, listing, fates, flag, first_likely, first_uncovered }
    proof flag_is_right(choice, listings, records, student, histories)
    prove every at in 0..5 {
      is_true(choice.fates[at], student, histories, 2022 + at, position)
    } by {
      fate_is_true(years[at], student, histories, 2022 + at, position)
    }

    prove choice.has_true_fates(student, histories)
    choices.push(choice)
  }

  prove every position, choice in choices {
    if choice.way_up() is some(to) { to < position and listings[to].outlook == :likely }
  } by {
    the_way_up_is_past_a_likely_choice(choice, student, histories)
  }

  prove every choice in choices {
    if choice.flag is some(flag) and flag.is_certain() {
      every fate in choice.fates { fate is not :seat(_) | :at_least(_) }
    }
  } by {
    a_certain_flag_rules_out_the_seat(choice, student, histories)
  }

  Review { years, choices }
}

// `seats` has the seats of each choice, in order.
fn YearReplay.new(year: Int, student: Student, seats: [List<History>]) -> YearReplay {
  claim result.replays(year, student, seats)

  outcomes = seats.map(found => cutoffs.outcome(student, found, year))
  first_rounds = seats.map(found => cutoffs.first_round(student, found, year))
  prove every position in 0..seats.size {
    (first_rounds[position] is not none) == (outcomes[position] == :cleared)
  }

  prove first_rounds.find_where(first => first is not none) == outcomes.find(:cleared)
  prove every position in 0..seats.size {
    every round in 1..=5 {
      is_held_from(student, seats, year, position, round)
        == replay.is_held_from(first_rounds, position, round)
    }
  }

  YearReplay {
    year,
    verdict: replay.verdict(outcomes),
    steps: replay.steps(first_rounds),
    gaps: seats.map(found => cutoffs.has_gap(student, found, year)),
  }
}

fn YearReplay.fate(self, position: Size, outcome: Outcome) -> Fate {
  if outcome != :cleared { return :not_cleared(outcome) }
  step = @steps.first_where(step => step.position == position) else return :passed_over
  opening = @opening(step)
  if @verdict == :offered(position) { return :seat(opening) }
  if @verdict == :at_least(position) { return :at_least(opening) }
  if @has_gap_above(position) { :perhaps_held(opening) } else { :held(opening) }
}

// A likely choice below another is just a backup. One that isn't likely was probably meant to be
// higher, unless the student has said otherwise.
pub fn Choice.looks_misplaced(self) -> Bool {
  claim result == (@first_uncovered is not none and @listing.outlook is not :likely | :no_seat)

  @first_uncovered is not none and @listing.outlook.is_harder()
}

// Only its keep stops it being out of order.
pub fn Choice.is_kept(self) -> Bool {
  @first_likely is not none and @first_uncovered is none and @listing.outlook.is_harder()
}

// A choice with no seat to compare says that in place of its flag.
pub fn Choice.shown_flag(self) -> Flag? {
  if @listing.outlook == :no_seat { none } else { @flag }
}

// The position that this choice could move up to, to get past the one that's in its way.
pub fn Choice.way_up(self) -> Size? {
  if @flag is some(:behind(blocker)) { blocker } else { @first_likely }
}

// The numbers that the misplaced choices have in the list, which count from 1.
pub fn Review.misplaced(self) -> List<Int> {
  claim result.size == @choices.count(choice => choice.looks_misplaced())
  claim every choice in @choices {
    if choice.looks_misplaced() { result.has(choice.position + 1) }
  }

  @choices.filter(choice => choice.looks_misplaced()).map(choice => choice.position + 1)
}

// The advice on the order as a whole, with the numbers of the choices that it names.
pub type Order = holds_up | check_order(List<Int>) | check_backups(List<Int>)

pub fn Review.order(self) -> Order {
  claim (result is :check_order(_)) == @choices.any(choice => choice.looks_misplaced())
  claim if result is :check_order(numbers) { numbers == @misplaced() }
  claim if result is :check_backups(numbers) {
    every number: Int {
      numbers.has(number) == any choice in @choices {
        choice.position + 1 == number
          and choice.flag is not none
          and choice.listing.outlook != :no_seat
      }
    }
  }

  misplaced = @misplaced()
  if not misplaced.is_empty() { return :check_order(misplaced) }

  flagged = @choices.filter(choice => choice.shown_flag() is not none)
  if flagged.is_empty() { return :holds_up }
  :check_backups(flagged.map(choice => choice.position + 1))
}

pub fn Review.has_safe_choice(self) -> Bool { @choices.any(choice => choice.listing.is_safe) }

pub fn Review.years_with(self, verdict: Verdict) -> List<Int> {
  claim every year: Int {
    result.has(year) == @years.any(past => past.year == year and past.verdict == verdict)
  }

  @years.filter(past => past.verdict == verdict).map(past => past.year)
}

// The years whose replay names another program than it did in `before`.
pub fn Review.years_changed_from(self, before: Review) -> List<Int> {
  @years.map(past => past.year).filter(year => @seat_in(year) != before.seat_in(year))
}

fn Review.seat_in(self, year: Int) -> Program? {
  past = try @years.first_where(past => past.year == year)
  @choices[try past.verdict.position()].listing.program
}

// Add all, Keep here and Fix the order mean just what the page does by "out of order".
pub proof fn changes_go_by_what_is_shown(
  list: Preferences,
  archive: Archive,
  student: Student,
  home: Town,
  position: Size,
) {
  require position < list.choices.size

  claim if listing.all(archive, student, home) returns listings {
    if Review.new(list.choices, list.keeps, archive, student, home) returns shown {
      shown.choices[position].looks_misplaced()
        == list.is_out_of_order(list.choices[position], listing.outlooks(listings))
    }
  }

  if listing.all(archive, student, home) returns listings {
    if Review.new(list.choices, list.keeps, archive, student, home) returns shown {
      spec outlooks = listing.outlooks(listings)
      prove every at, program in list.choices {
        shown.choices[at].listing.outlook == (outlooks.get(program) else :no_seat)
      }
    }
  }
}

// A family who keep a choice are told all that they would have been of what it could win.
pub proof fn a_keep_changes_no_flag_outlook_or_replay(
  programs: [Program],
  keeps: Keeps,
  other_keeps: Keeps,
  archive: Archive,
  student: Student,
  home: Town,
) {
  claim if Review.new(programs, keeps, archive, student, home) returns one {
    if Review.new(programs, other_keeps, archive, student, home) returns other {
      one.years == other.years and every position, choice in one.choices {
        choice.flag == other.choices[position].flag
          and choice.listing.outlook == other.choices[position].listing.outlook
          and choice.fates == other.choices[position].fates
      }
    }
  }

  spec seats = programs.map(program => listing.seats_of(archive, program))
  if Review.new(programs, keeps, archive, student, home) returns one {
    if Review.new(programs, other_keeps, archive, student, home) returns other {
      prove every position, choice in one.choices {
        choice.flag == other.choices[position].flag
          and choice.fates == other.choices[position].fates
      } by {
        the_cutoffs_settle_a_row(choice, other.choices[position], student, seats)
      }
    }
  }
}

// A family are told to add a safe choice exactly when they have none.
pub proof fn no_safe_choice_is_overlooked_or_made_up(
  programs: [Program],
  keeps: Keeps,
  archive: Archive,
  student: Student,
  home: Town,
) {
  claim if Review.new(programs, keeps, archive, student, home) returns shown {
    shown.has_safe_choice()
      == any program in programs { safety.is_safe(student, listing.seats_of(archive, program)) }
  }
}

// If the missing figures turned up, no cell that names its round for certain would change.
pub proof fn found_data_never_overturns_a_round(
  programs: [Program],
  keeps: Keeps,
  fuller: Archive,
  archive: Archive,
  student: Student,
  home: Town,
  position: Size,
  at: Size,
) {
  require position < programs.size and at < 5
  require every program in programs {
    harms.fills_gaps(listing.seats_of(fuller, program), listing.seats_of(archive, program))
  }

  claim if Review.new(programs, keeps, archive, student, home) returns said {
    if Review.new(programs, keeps, fuller, student, home) returns truth {
      if said.choices[position].fates[at] is :seat(:exactly(_)) | :held(:exactly(_)) {
        truth.choices[position].fates[at] == said.choices[position].fates[at]
      }
    }
  }

  if Review.new(programs, keeps, archive, student, home) returns said {
    if Review.new(programs, keeps, fuller, student, home) returns truth {
      an_exact_round_stands(
        said.choices[position].fates[at],
        truth.choices[position].fates[at],
        student,
        programs.map(program => listing.seats_of(fuller, program)),
        programs.map(program => listing.seats_of(archive, program)),
        2022 + at,
        position,
      )
    }
  }
}

// The rest says what a review has to show, in terms of the cutoffs. Throughout, `seats` has the
// seats of each choice, in order.

// The choice first admitted the student in this round, and no higher one had by then.
spec fn is_held_from(
  student: Student,
  seats: [List<History>],
  year: Int,
  position: Size,
  round: Int,
) -> Bool {
  position < seats.size
    and 1 <= round <= 5
    and cutoffs.is_admitted_by(student, seats[position], year, round)
    and not cutoffs.is_admitted_by(student, seats[position], year, round - 1)
    and every above in 0..position {
      not cutoffs.is_admitted_by(student, seats[above], year, round)
    }
}

spec fn YearReplay.replays(self, year: Int, student: Student, seats: [List<History>]) -> Bool {
  opaque
  @year == year
    and @verdict == replay.verdict(seats.map(found => cutoffs.outcome(student, found, year)))
    and @gaps == seats.map(found => cutoffs.has_gap(student, found, year))
    and @steps.last()?.position == @verdict.position()
    and (every later in 1..@steps.size { @steps[later - 1].round < @steps[later].round })
    and (every step in @steps {
      is_held_from(student, seats, year, step.position, step.round)
    })
    and every position in 0..seats.size {
      every round in 1..=5 {
        if is_held_from(student, seats, year, position, round) {
          @steps.has(Step { round, position })
        }
      }
    }
}

spec fn Choice.has_true_fates(self, student: Student, seats: [List<History>]) -> Bool {
  @fates.size == 5
    and every at in 0..5 { is_true(@fates[at], student, seats, 2022 + at, @position) }
}

spec fn is_true(
  fate: Fate,
  student: Student,
  seats: [List<History>],
  year: Int,
  position: Size,
) -> Bool {
  opaque
  outcome = cutoffs.outcome(student, seats[position], year)
  is_outdone = any above in 0..position { cutoffs.outcome(student, seats[above], year) == :cleared }
  is_in_doubt = any above in 0..position { cutoffs.has_gap(student, seats[above], year) }
  match fate {
    :seat(opening) =>
      opening.is_true(student, seats, year, position) and not is_outdone and not is_in_doubt
    :at_least(opening) =>
      opening.is_true(student, seats, year, position) and not is_outdone and is_in_doubt
    :held(opening) =>
      opening.is_true(student, seats, year, position) and is_outdone and not is_in_doubt
    :perhaps_held(opening) =>
      opening.is_true(student, seats, year, position) and is_outdone and is_in_doubt
    :passed_over => outcome == :cleared
      and is_outdone
      and every round in 1..=5 { not is_held_from(student, seats, year, position, round) }
    :not_cleared(said) => said == outcome and outcome != :cleared
  }
}

spec fn Opening.is_true(
  self,
  student: Student,
  seats: [List<History>],
  year: Int,
  position: Size,
) -> Bool {
  has_gap = cutoffs.has_gap(student, seats[position], year)
  match self {
    :exactly(round) =>
      is_held_from(student, seats, year, position, round) and (round == 1 or not has_gap)
    :at_latest(round) =>
      is_held_from(student, seats, year, position, round) and round > 1 and has_gap
  }
}

spec fn Choice.is_flagged_rightly(self, student: Student, seats: [List<History>]) -> Bool {
  opaque
  above = seats[..@position]
  first_sure = above.find_where(found => every at in 0..5 {
    cutoffs.outcome(student, found, 2022 + at) == :cleared
  })

  is_covered = every at in 0..5 {
    any found in above { cutoffs.outcome(student, found, 2022 + at) == :cleared }
  }

  @first_likely
      == above.find_where(found => outlook.judge(outlook.outcomes(student, found)) == :likely)
    and match @flag {
      some(:behind(blocker)) => first_sure == blocker
      some(:behind_several) => first_sure is none and is_covered
      some(:perhaps_behind(blocker)) => not is_covered and @first_likely == blocker
      none => not is_covered and @first_likely is none
    }
}
