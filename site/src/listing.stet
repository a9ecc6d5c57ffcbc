// What the page knows about one program for one student.
import fields
import ./catalog/programs { Program }
import ./catalog/towns { Town }
import ./rules/cutoffs { History, Outcome }
import ./rules/margins { Comparison }
import ./rules/outlook { Outlook }
import ./rules/seats { Student }

// `best` is none for a year that's missing, even if some of the student's seats have data.
pub data PastYear { year: Int, outcome: Outcome, best: Comparison? }

pub data Listing {
  program: Program,
  title: Text,
  fee: Int,
  km: Int,
  outlook: Outlook,
  past: List<PastYear>,
}

pub Listing is fields.Fields

pub fn Listing.new(
  program: Program,
  histories: [History],
  student: Student,
  home: Town,
) -> Listing {
  record = outlook.outcomes(student, histories)
  var past = List<PastYear>()
  for at, year in cutoffs.years {
    best = if record[at].is_missing() { none } else { margins.best(student, histories, year) }
    past.push(PastYear { year, outcome: record[at], best })
  }

  Listing {
    program,
    title: program.label(),
    fee: program.college.fee,
    km: home.km_to(program.college.town),
    outlook: outlook.judge(record),
    past,
  }
}

pub fn Listing.record(self) -> List<Outcome> { @past.map(year => year.outcome) }

pub fn Listing.latest(self) -> Comparison? { @past.filter_map(year => year.best).last() }

// The average of `Comparison.room` over the years that have data.
pub fn Listing.usual_room(self) -> F64? {
  rooms = @past.filter_map(year => year.best?.room())
  if rooms.is_empty() { none } else { rooms.sum() / F64(rooms.size) }
}

// Within an outlook, the programs that close nearest the student's rank come first. Those are the
// most wanted of the likely ones, and the least far off of the distant ones.
pub fn in_order(listings: [Listing]) -> List<Listing> {
  listings.sorted_by(listing => (listing.outlook == :unknown, -Int(listing.outlook), gap(listing)))
}

fn gap(listing: Listing) -> Int {
  ((listing.usual_room() else 0.0).abs() * 1000.0).to_int() else panic("a room is finite")
}
