// What follows from the open student's file, and the changes that the page can make to it.
import widgets/toasts
import ./cabinet
import ./catalog/archive
import ./catalog/programs { Program }
import ./listing { Listing }
import ./review { Review }
import ./rules/cutoffs { History }
import ./rules/seats { Rank, RankList }
import ./student_file { StudentFile }

live histories = Map.of(programs.all(), program => (program, archive.histories(program)))

pub live file = cabinet.open_file
pub live student = @file.student
live home = @file.town

pub live listings = listing.all(@histories, @student, @home)

// The programs at which the student has a seat to compare, and those of them that the filters
// allow.
pub live comparable = @listings.filter(listing => listing.outlook != :no_seat)
pub live matching = @comparable.filter(listing => @file.filters.allow(listing))

pub fn change(make_change: pure fn(edit StudentFile)) { cabinet.change(make_change) }

pub fn set_rank(list: RankList, rank: Rank?) { change(it => it.set_rank(list, rank)) }

pub fn histories_of(program: Program) -> List<History> { listing.seats_of(@histories, program) }

pub fn listing_of(program: Program) -> Listing {
  Listing(program, histories_of(program), @student, @home)
}

pub live choices = @file.preferences.choices

pub live reviewed = Review(@choices, @histories, @student, @home)

pub fn add_choice(program: Program) { change(it => it.preferences.add(program)) }

pub fn place_choice(program: Program, position: Size) {
  change(it => it.preferences.place(program, position))
}

// The choices that can still be put back, with their positions. A position is only right once the
// later removals have been undone, so the toast offers the latest first.
var removed = List<(Program, Size)>()

pub action remove_choice(program: Program) {
  restart if running

  position = @choices.find(program) else return
  change(it => it.preferences.remove(program))
  @removed.push((program, position))
  while @removed.last() is some((latest, place)) {
    if not await toasts.show_with_button("Removed {latest.label()}.", "Undo") { break }
    _ = @removed.pop()
    place_choice(latest, place)
  }

  @removed.clear()
}

// The program whose cutoffs are open.
pub var inspected: Program? = none

pub fn inspect(program: Program?) { @inspected = program }

// An Undo that outlived its student would put the choice on the next student's list.
task leave_the_last_student_behind {
  restart on @file.id

  remove_choice.stop()
  @removed.clear()
  @inspected = none
}
