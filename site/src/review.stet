// A preference list with its replays and flags, ready to be shown.
import ./catalog/programs { Program }
import ./catalog/towns { Town }
import ./listing { Archive, Listing }
import ./rules/cutoffs { History, Outcome }
import ./rules/flags { Flag, Record }
import ./rules/harms
import ./rules/outlook
import ./rules/preferences { Keeps, Preferences }
import ./rules/replay { Step, Verdict }
import ./rules/safety
import ./rules/seats { Student }

// Nothing in these parts runs. They have the spec functions, the lemmas and the proofs.
part proofs/review_spec, proofs/review, proofs/whole_reviews

// `gaps` says of each choice whether one of the student's seats there has no data.
pub data YearReplay { key year: Int, verdict: Verdict, steps: List<Step>, gaps: List<Bool> }

// Whether a choice above this position might have opened in a round that the data doesn't show.
pub fn YearReplay.has_gap_above(self, position: Size) -> Bool { @gaps[..position].has(true) }

// The round in which a choice opened. A seat of its own that has no data might have opened sooner.
pub type Opening = exactly(round: Int) | at_latest(round: Int)

pub fn YearReplay.opening(self, step: Step) -> Opening {
  if step.round > 1 and @gaps[step.position] {
    :at_latest(step.round)
  } else {
    :exactly(step.round)
  }
}

// What became of one choice in one year's replay.
pub type Fate =
  | seat(Opening)          // It was the final seat, from this round.
  | at_least(Opening)      // The same, unless a higher choice with no data was offered.
  | held(Opening)          // It was held from this round, until a higher choice opened.
  | perhaps_held(Opening)  // The same, unless a higher choice with no data opened first.
  | passed_over            // It was cleared, but never before a higher choice was.
  | not_cleared(Outcome)

// `first_likely` is the position of the first likely choice above this one, and `first_uncovered`
// that of the first which its keep, if any, doesn't cover.
pub data Choice {
  position: Size,
  listing: Listing,
  fates: List<Fate>,
  flag: Flag?,
  first_likely: Size?,
  first_uncovered: Size?,
}

pub data Review { years: List<YearReplay>, choices: List<Choice> }

// `programs` are the student's choices, in order.
pub fn Review.new(
  programs: [Program],
  keeps: Keeps,
  archive: Archive,
  student: Student,
  town: Town,
) -> Review {
  claim result.years.size == 5 and result.choices.size == programs.size
  claim every at, past in result.years {
    past.replays(2022 + at, student, seats_of_each(programs, archive))
  }

  claim every at, past in result.years {
    past == YearReplay(2022 + at, student, seats_of_each(programs, archive))
  }

  claim every position, choice in result.choices {
    choice.position == position
      and choice.listing.describes(
        programs[position],
        listing.seats_of(archive, programs[position]),
        student,
      )
  }

  claim every position in 0..programs.size {
    result.choices[position].is_flagged_rightly(student, seats_of_each(programs, archive))
  }

  claim every position in 0..programs.size {
    result.choices[position].has_true_fates(student, seats_of_each(programs, archive))
  }

  // A harder choice below a likely one is out of order, unless it was kept below that very program.
  claim every position, choice in result.choices {
    choice.is_out_of_order()
      == (choice.listing.outlook is :borderline | :distant | :unknown and any above in 0..position {
        result.choices[above].listing.outlook == :likely
          and not preferences.covers(keeps, programs[position], programs[above])
      })
  }

  // So a harder choice below a likely one is always either out of order, or said to be kept.
  claim every position, choice in result.choices {
    choice.is_kept()
      == (choice.listing.outlook is :borderline | :distant | :unknown
        and not choice.is_out_of_order()
        and any above in 0..position { result.choices[above].listing.outlook == :likely })
  }

  // Either way it has a flag that says why, and a way up.
  claim every choice in result.choices {
    if choice.is_out_of_order() or choice.is_kept() {
      choice.shows_flag() and choice.way_up() is not none
    }
  }

  // Moving up always gets a choice past a likely one, and past the one that its flag names.
  claim every position, choice in result.choices {
    if choice.way_up() is some(to) {
      to < position and result.choices[to].listing.outlook == :likely
    }
  }

  claim every choice in result.choices {
    if choice.flag is some(:behind(blocker) | :perhaps_behind(blocker)) {
      choice.way_up() == blocker
    }
  }

  // No row says that it would never have been the final seat, beside a year in which it was.
  claim every choice in result.choices {
    if choice.flag is some(flag) and flag.is_certain() {
      every fate in choice.fates { fate is not :seat(_) | :at_least(_) }
    }
  }

  seats = programs.map(program => listing.seats_of(archive, program))
  listings = List.filled_by(programs.size, at => Listing(programs[at], seats[at], student, town))
  records =
    listings.map(listing => Record.of(listing.record()) else panic("a listing has every year"))
  years = cutoffs.years.map(year => YearReplay(year, student, seats))
  choices = List.filled_by(programs.size, at => Choice(at, listings, records, years, keeps))

  prove identical(seats, seats_of_each(programs, archive))
  proof every_choice_is_right(choices, listings, records, years, student, seats)
  Review { years, choices }
}

// `listings` and `records` have an item for each choice in the list.
fn Choice.new(
  position: Size,
  listings: [Listing],
  records: [Record],
  years: [YearReplay],
  keeps: Keeps,
) -> Choice {
  claim result.is_made_from(position, listings, records, years)

  listing = listings[position]
  Choice {
    position,
    listing,
    fates: List.filled_by(years.size, at => years[at].fate(position, records[position][at])),
    flag: flags.flag(records[..position]),
    first_likely: listings[..position].find_where(above => above.outlook == :likely),
    first_uncovered: listings[..position].find_where(
      above => above.outlook == :likely
        and not preferences.covers(keeps, listing.program, above.program)
    ),
  }
}

// `seats` has the seats of each choice, in order.
fn YearReplay.new(year: Int, student: Student, seats: [List<History>]) -> YearReplay {
  claim result.replays(year, student, seats)

  outcomes = seats.map(found => cutoffs.outcome(student, found, year))
  first_rounds = seats.map(found => cutoffs.first_round(student, found, year))
  prove every position in 0..seats.size {
    (first_rounds[position] is not none) == (outcomes[position] == :cleared)
  }

  prove first_rounds.find_where(first => first is not none) == outcomes.find(:cleared)
  prove every position in 0..seats.size {
    every round in 1..=5 {
      is_held_from(student, seats, year, position, round)
        == replay.is_held_from(first_rounds, position, round)
    }
  }

  YearReplay {
    year,
    verdict: replay.verdict(outcomes),
    steps: replay.steps(first_rounds),
    gaps: seats.map(found => cutoffs.has_gap(student, found, year)),
  }
}

fn YearReplay.fate(self, position: Size, outcome: Outcome) -> Fate {
  if outcome != :cleared { return :not_cleared(outcome) }
  step = @steps.first_where(step => step.position == position) else return :passed_over
  opening = @opening(step)
  if @verdict == :offered(position) { return :seat(opening) }
  if @verdict == :at_least(position) { return :at_least(opening) }
  if @has_gap_above(position) { :perhaps_held(opening) } else { :held(opening) }
}

// A likely choice below another is just a backup. One that isn't likely was probably meant to be
// higher, unless the student has said otherwise. `changes_go_by_what_is_shown` proves that this
// agrees with `Preferences.is_out_of_order`.
pub fn Choice.is_out_of_order(self) -> Bool {
  claim result == (@first_uncovered is not none and @listing.outlook is not :likely | :no_seat)

  @first_uncovered is not none and @listing.outlook.is_harder()
}

// Only its keep stops it being out of order.
pub fn Choice.is_kept(self) -> Bool {
  @first_likely is not none and @first_uncovered is none and @listing.outlook.is_harder()
}

// What's said under a choice.
pub type Note = no_seat | flag(Flag)

// A choice with no seat to compare says that in place of its flag.
pub fn Choice.note(self) -> Note? {
  if @listing.outlook == :no_seat { return :no_seat }
  :flag(try @flag)
}

fn Choice.shows_flag(self) -> Bool { @note() is some(:flag(_)) }

// The position that this choice could move up to, to get past the one that's in its way.
pub fn Choice.way_up(self) -> Size? {
  if @flag is some(:behind(blocker)) { blocker } else { @first_likely }
}

// The numbers of the choices that are out of order. They count from 1, as the list's do.
pub fn Review.out_of_order(self) -> List<Int> {
  claim result.size == @choices.count(choice => choice.is_out_of_order())
  claim every choice in @choices {
    if choice.is_out_of_order() { result.has(choice.position + 1) }
  }

  @choices.filter(choice => choice.is_out_of_order()).map(choice => choice.position + 1)
}

// The advice on the order as a whole, with the numbers of the choices that it names.
pub type Order = holds_up | check_order(List<Int>) | check_backups(List<Int>)

pub fn Review.order(self) -> Order {
  claim (result is :check_order(_)) == @choices.any(choice => choice.is_out_of_order())
  claim if result is :check_order(numbers) { numbers == @out_of_order() }
  claim if result is :check_backups(numbers) {
    every number: Int {
      numbers.has(number) == any choice in @choices {
        choice.position + 1 == number
          and choice.flag is not none
          and choice.listing.outlook != :no_seat
      }
    }
  }

  out_of_order = @out_of_order()
  if not out_of_order.is_empty() { return :check_order(out_of_order) }

  flagged = @choices.filter(choice => choice.shows_flag())
  if flagged.is_empty() { return :holds_up }
  :check_backups(flagged.map(choice => choice.position + 1))
}

pub fn Review.has_safe_choice(self) -> Bool { @choices.any(choice => choice.listing.is_safe) }

pub fn Review.years_with(self, verdict: Verdict) -> List<Int> {
  claim every year: Int {
    result.has(year) == @years.any(past => past.year == year and past.verdict == verdict)
  }

  @years.filter(past => past.verdict == verdict).map(past => past.year)
}

// The years whose replay names another program than it did in `before`.
pub fn Review.years_changed_from(self, before: Review) -> List<Int> {
  @years.map(past => past.year).filter(year => @seat_in(year) != before.seat_in(year))
}

fn Review.seat_in(self, year: Int) -> Program? {
  past = try @years.first_where(past => past.year == year)
  @choices[try past.verdict.position()].listing.program
}
