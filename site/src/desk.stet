// The open student's file, and the results that follow from it. Its list is changed only through
// list_changes.stet.
import ./cabinet
import ./catalog/archive
import ./catalog/programs { Program }
import ./listing { Listing }
import ./rank_entry { Entry }
import ./review { Review }
import ./rules/cutoffs { History }
import ./rules/seats { RankList }
import ./student_file { StudentFile }
import ./wording/warnings

live histories = Map.of(programs.all(), program => (program, archive.histories(program)))

pub live file = cabinet.open_file
pub live student = @file.student
pub live student_warnings = warnings.about(@file)
live town = @file.town

pub live listings = listing.all(@histories, @student, @town)
pub live outlooks = listing.outlooks(@listings)

// The programs at which the student has a seat to compare, and those of them that the filters
// allow.
pub live comparable = @listings.filter(listing => listing.outlook != :no_seat)
pub live matching = @comparable.filter(listing => @file.filters.allow(listing))

pub fn change(make_change: pure fn(edit StudentFile)) { cabinet.change(make_change) }

pub fn set_entry(list: RankList, entry: Entry) { change(it => it.set_entry(list, entry)) }

pub fn histories_of(program: Program) -> List<History> { listing.seats_of(@histories, program) }

pub fn listing_of(program: Program) -> Listing {
  Listing(program, histories_of(program), @student, @town)
}

pub live choices = @file.preferences.choices

live keeps = @file.preferences.keeps

pub live reviewed = Review(@choices, @keeps, @histories, @student, @town)
