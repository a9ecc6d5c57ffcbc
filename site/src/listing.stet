// What the page knows about one program for one student.
import fields
import ./catalog/programs { Program }
import ./catalog/towns { Town }
import ./rules/cutoffs { History, Outcome }
import ./rules/margins { Comparison }
import ./rules/outlook { Outlook }
import ./rules/preferences { Outlooks }
import ./rules/safety
import ./rules/seats { Student }

// `has_data` says whether any of the student's seats has data. Even if one does, `best` is none for
// a year that's missing.
pub data PastYear { year: Int, outcome: Outcome, has_data: Bool, best: Comparison? }

// A safe program's outlook is still `likely`, so it's counted, sorted and flagged as one.
pub data Listing {
  program: Program,
  title: Text,
  fee: Int,
  km: Int,
  outlook: Outlook,
  is_safe: Bool,
  past: List<PastYear>,
}

pub Listing is fields.Fields

// Its distance is measured from `town`.
pub fn Listing.new(
  program: Program,
  histories: [History],
  student: Student,
  town: Town,
) -> Listing {
  claim result.describes(program, histories, student)
  claim result.km == town.km_to(program.college.town)

  record = outlook.outcomes(student, histories)
  var past = List<PastYear>()
  for at, year in cutoffs.years {
    found = margins.best(student, histories, year)
    best = if record[at].is_missing() { none } else { found }
    past.push(PastYear { year, outcome: record[at], has_data: found is not none, best })
  }

  Listing {
    program,
    title: program.label(),
    fee: program.college.fee,
    km: town.km_to(program.college.town),
    outlook: outlook.judge(record),
    is_safe: safety.is_safe(student, histories),
    past,
  }
}

// All of it is about this program and this student, and each year has that year's own result.
pub spec fn Listing.describes(
  self,
  program: Program,
  histories: [History],
  student: Student,
) -> Bool {
  @program == program
    and @title == program.label()
    and @fee == program.college.fee
    and @outlook == outlook.judge(outlook.outcomes(student, histories))
    and @is_safe == safety.is_safe(student, histories)
    and @past.size == 5
    and every at in 0..5 { @past[at].describes(2022 + at, histories, student) }
}

spec fn PastYear.describes(self, year: Int, histories: [History], student: Student) -> Bool {
  has_no_result = cutoffs.has_gap(student, histories, year) and @outcome != :cleared
  @year == year
    and @outcome == cutoffs.outcome(student, histories, year)
    and @has_data == cutoffs.has_data(student, histories, year)
    and @best == if has_no_result { none } else { margins.best(student, histories, year) }
}

// The seats of every program.
pub type Archive = Map<Program, List<History>>

// A saved list may name a program that the catalog no longer has. It then has no seats.
pub fn seats_of(archive: Archive, program: Program) -> List<History> {
  claim if archive.get(program) is some(found) {
    identical(result, found)
  } else {
    result.is_empty()
  }

  archive.get(program) else []
}

// A listing for each program, in the order that the finder shows them.
pub fn all(archive: Archive, student: Student, town: Town) -> List<Listing> {
  claim result.size == archive.size
  claim every program, _ in archive { result.any(listing => listing.program == program) }
  claim every listing in result {
    archive.get(listing.program) is some(histories)
      and listing.describes(listing.program, histories, student)
  }

  in_order(archive.map((program, histories) => Listing(program, histories, student, town)))
}

pub fn Listing.outlook_label(self) -> Text {
  if @is_safe { "Safe" } else { @outlook.label }
}

pub fn Listing.record(self) -> List<Outcome> {
  claim result.size == @past.size and every at, past in @past { result[at] == past.outcome }

  @past.map(year => year.outcome)
}

pub fn Listing.has_thin_record(self) -> Bool {
  0 < outlook.known_years(@record()) < outlook.solid_years
}

// The missing years in which the seats with data were missed, by whether one of them was close.
pub data Uncounted { missed: List<Int>, close: List<Int> }

// A distant program has none, since it gives no comfort to begin with.
pub fn Listing.uncounted(self) -> Uncounted {
  if @outlook == :distant { return Uncounted { missed: [], close: [] } }
  Uncounted { missed: @years_with_data(:missing), close: @years_with_data(:near_but_missing) }
}

fn Listing.years_with_data(self, outcome: Outcome) -> List<Int> {
  claim every year: Int {
    result.has(year)
      == @past.any(past => past.year == year and past.has_data and past.outcome == outcome)
  }

  @past.filter(past => past.has_data and past.outcome == outcome).map(past => past.year)
}

pub proof fn no_miss_on_record_is_hidden(
  listing: Listing,
  histories: [History],
  student: Student,
  year: Int,
) {
  require listing.describes(listing.program, histories, student) and 2022 <= year <= 2026

  spec outcome = cutoffs.outcome(student, histories, year)
  spec has_data = cutoffs.has_data(student, histories, year)
  spec said = listing.uncounted()
  spec is_due = listing.outlook != :distant and outcome.is_missing() and has_data
  claim said.missed.has(year) == (is_due and not outcome.is_near())
  claim said.close.has(year) == (is_due and outcome.is_near())

  // A family who are given any hope hear of each year whose data all went against them.
  claim if listing.outlook != :distant
      and has_data
      and not cutoffs.is_admitted_by(student, histories, year, 5) {
    listing.past[year - 2022].outcome.is_failure() or said.missed.has(year) or said.close.has(year)
  }
}

// A row that says "Safe" is a likely one, and has no thin record and no miss to own up to.
pub proof fn a_safe_row_warns_of_nothing(listing: Listing, histories: [History], student: Student) {
  require listing.describes(listing.program, histories, student)
  claim (listing.outlook_label() == "Safe") == safety.is_safe(student, histories)
  claim if listing.is_safe {
    listing.outlook == :likely
      and outlook.known_years(listing.record()) >= outlook.solid_years
      and every year: Int {
        not listing.uncounted().missed.has(year) and not listing.uncounted().close.has(year)
      }
  }
}

pub fn Listing.is_good_backup(self) -> Bool {
  uncounted = @uncounted()
  @outlook == :likely and uncounted.missed.is_empty() and uncounted.close.is_empty()
}

// A program is recommended exactly when it's likely, and admitted the student in every year that
// has data for any of their seats.
pub proof fn a_good_backup_was_never_missed(
  listing: Listing,
  histories: [History],
  student: Student,
) {
  require listing.describes(listing.program, histories, student)

  spec was_never_missed = every year in 2022..=2026 {
    if cutoffs.has_data(student, histories, year) {
      cutoffs.is_admitted_by(student, histories, year, 5)
    }
  }

  claim listing.is_good_backup() == (listing.outlook == :likely and was_never_missed)
}

pub fn Listing.latest(self) -> Comparison? {
  claim result == @past.last_where(year => year.best is not none)?.best

  @past.filter_map(year => year.best).last()
}

// The average of `Comparison.room` over the years that aren't missing.
pub fn Listing.usual_room(self) -> F64? {
  rooms = @past.filter_map(year => year.best?.room())
  if rooms.is_empty() { none } else { rooms.sum() / F64(rooms.size) }
}

// Within an outlook, the programs that close nearest the student's rank come first. Those are the
// most wanted of the likely ones, and the least far off of the distant ones.
pub fn in_order(listings: [Listing]) -> List<Listing> {
  claim is_permutation(result, listings)
  claim every at in 1..result.size {
    result[at].outlook == :unknown
      or (result[at - 1].outlook != :unknown
        and Int(result[at - 1].outlook) >= Int(result[at].outlook))
  }

  listings.sorted_by(listing => (listing.outlook == :unknown, -Int(listing.outlook), gap(listing)))
}

fn gap(listing: Listing) -> Int {
  ((listing.usual_room() else 0.0).abs() * 1000.0).to_int() else panic("a room is finite")
}

// The order in which Add all lists them. A program with no room to measure leads its outlook.
pub fn hardest_first(listings: [Listing]) -> List<Listing> {
  claim is_permutation(result, listings)
  claim every at in 1..result.size { Int(result[at - 1].outlook) <= Int(result[at].outlook) }

  listings.sorted_by(
    listing => (
      Int(listing.outlook),
      (listing.usual_room() else -F64.infinity()).ordered_bits(),
      listing.title.lower_ascii(),
    )
  )
}

pub fn outlooks(listings: [Listing]) -> Outlooks {
  claim every listing in listings { result.has(listing.program) }
  claim every program, found in result {
    listings.any(listing => listing.program == program and listing.outlook == found)
  }

  Map.of(listings, listing => (listing.program, listing.outlook))
}
