// A preference list with its replays and flags, ready to be shown.
import ./listing { Listing }
import ./rules/cutoffs { History }
import ./rules/flags { Flag, Record }
import ./rules/replay { Step, Verdict }
import ./rules/seats { Student }

// `first_gap` is the position of the highest choice at which one of the student's seats has no
// data.
pub data YearReplay { key year: Int, verdict: Verdict, steps: List<Step>, first_gap: Size? }

// Whether a choice above this position might have opened in a round that the data doesn't show.
pub fn YearReplay.has_gap_above(self, position: Size) -> Bool {
  @first_gap is some(gap) and gap < position
}

// What became of one choice in one year's replay.
pub type Fate =
  | seat(round: Int)          // It was the final seat, from this round.
  | at_least(round: Int)      // The same, unless a higher choice with no data was offered.
  | held(round: Int)          // It was held from this round, until a higher choice opened.
  | perhaps_held(round: Int)  // The same, unless a higher choice with no data opened first.
  | passed_over               // It was cleared, but never before a higher choice was.
  | not_cleared(cutoffs.Outcome)

// `first_likely` is the position of the first likely choice above this one.
pub data Choice {
  position: Size,
  listing: Listing,
  fates: List<Fate>,
  flag: Flag?,
  first_likely: Size?,
}

pub data Review { years: List<YearReplay>, choices: List<Choice> }

// `listings` and `histories` have an item for each choice, in order.
pub fn Review.new(student: Student, listings: [Listing], histories: [List<History>]) -> Review {
  require listings.size == histories.size

  records =
    listings.map(listing => Record.of(listing.record()) else panic("a listing has every year"))
  var years = List<YearReplay>()
  for at, year in cutoffs.years {
    years.push(YearReplay {
      year,
      verdict: replay.verdict(records.map(record => record[at])),
      steps: replay.steps(histories.map(found => cutoffs.first_round(student, found, year))),
      first_gap: histories.find_where(found => cutoffs.has_gap(student, found, year)),
    })
  }

  var choices = List<Choice>()
  for position, listing in listings {
    fates = List.filled_by(years.size, at => years[at].fate(position, records[position][at]))
    flag = flags.flag(records[..position])
    first_likely = listings[..position].find_where(above => above.outlook == :likely)
    choices.push(Choice { position, listing, fates, flag, first_likely })
  }

  Review { years, choices }
}

fn YearReplay.fate(self, position: Size, outcome: cutoffs.Outcome) -> Fate {
  if outcome != :cleared { return :not_cleared(outcome) }
  step = @steps.first_where(step => step.position == position) else return :passed_over
  if @verdict == :offered(position) { return :seat(step.round) }
  if @verdict == :at_least(position) { return :at_least(step.round) }
  if @has_gap_above(position) { :perhaps_held(step.round) } else { :held(step.round) }
}

// A likely choice below another is just a backup. One that isn't likely was probably meant to be
// higher.
pub fn Choice.looks_misplaced(self) -> Bool {
  claim result == (@first_likely is not none and @listing.outlook is not :likely | :no_seat)

  @first_likely is not none and @listing.outlook is :borderline | :distant | :unknown
}

// The position that this choice could move up to, to get past the one that's in its way.
pub fn Choice.way_up(self) -> Size? {
  if @flag is some(:behind(blocker)) { blocker } else { @first_likely }
}

// The numbers that the misplaced choices have in the list, which count from 1.
pub fn Review.misplaced(self) -> List<Int> {
  @choices.filter(choice => choice.looks_misplaced()).map(choice => choice.position + 1)
}

pub fn Review.years_with(self, verdict: Verdict) -> List<Int> {
  @years.filter(past => past.verdict == verdict).map(past => past.year)
}
