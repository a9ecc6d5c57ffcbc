// A preference list with its replays and flags, ready to be shown.
import ./listing { Listing }
import ./rules/cutoffs { History }
import ./rules/flags { Flag, Record }
import ./rules/replay { Step, Verdict }
import ./rules/seats { Student }

pub data YearReplay { key year: Int, verdict: Verdict, steps: List<Step> }

// What became of one choice in one year's replay.
pub type Fate =
  | seat(round: Int)  // It was the final seat, from this round.
  | held(round: Int)  // It was held from this round, until a higher choice opened.
  | passed_over       // It was cleared, but never before a higher choice was.
  | not_cleared(cutoffs.Outcome)

pub data Choice { position: Size, listing: Listing, fates: List<Fate>, flag: Flag? }

pub data Review { years: List<YearReplay>, choices: List<Choice> }

// `listings` and `histories` have an item for each choice, in order.
pub fn Review.new(student: Student, listings: [Listing], histories: [List<History>]) -> Review {
  require listings.size == histories.size

  records =
    listings.map(listing => Record.of(listing.record()) else panic("a listing has every year"))
  var years = List<YearReplay>()
  for at, year in cutoffs.years {
    years.push(YearReplay {
      year,
      verdict: replay.verdict(records.map(record => record[at])),
      steps: replay.steps(histories.map(found => cutoffs.first_round(student, found, year))),
    })
  }

  var choices = List<Choice>()
  for position, listing in listings {
    fates = List.filled_by(years.size, at => years[at].fate(position, records[position][at]))
    choices.push(Choice { position, listing, fates, flag: flags.flag(records[..position]) })
  }

  Review { years, choices }
}

fn YearReplay.fate(self, position: Size, outcome: cutoffs.Outcome) -> Fate {
  if outcome != :cleared { return :not_cleared(outcome) }
  step = @steps.first_where(step => step.position == position) else return :passed_over
  if @verdict.position() == position { :seat(step.round) } else { :held(step.round) }
}

// A flagged choice that's likely itself is just a backup. Any other is harder to get than what's
// above it, so it was probably meant to be higher.
pub fn Choice.looks_misplaced(self) -> Bool {
  @flag is not none and @listing.outlook is :borderline | :distant | :unknown
}

pub fn Review.misplaced_count(self) -> Size { @choices.count(choice => choice.looks_misplaced()) }

pub fn Review.years_with(self, verdict: Verdict) -> List<Int> {
  @years.filter(past => past.verdict == verdict).map(past => past.year)
}
