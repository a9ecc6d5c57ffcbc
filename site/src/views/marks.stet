// The small pieces that show a program in a list: its name, its outlook and the years behind that.
import icons { Icon }
import ../catalog/programs { Program }
import ../desk
import ../inspector
import ../list_changes
import ../listing { Listing, PastYear }
import ../numbers
import ../wording/advice
import ../wording/words

pub view ProgramName(program: Program) {
  <button
    class="plain program"
    aria-label="Cutoffs for {program.label()}"
    on.click={inspector.open(program)}
  >
    <strong>{program.subject.label}</strong>
    <small>"{program.college.label()}, {program.college.town.label}"</small>
  </button>
}

// Adds the program to the preference list, or shows its place there and takes it off again.
pub view ChoiceButton(program: Program) {
  live position = desk.choices.find(program)

  <button
    class="small choice"
    aria-label="List {program.label()}"
    aria-pressed={@position is not none}
    on.click={
      if @position is none {
        list_changes.add_choice(program)
      } else {
        list_changes.remove_choice(program)
      }
    }
  >
    if @position is some(at) {
      <Icon name={icons.check}/>
      "No. {at + 1}"
    } else {
      <Icon name={icons.plus}/>
      "Add"
    }
  </button>
}

pub view OutlookBadge(listing: Listing) {
  <span class="outlook is-{listing.outlook.name}" class.safe={listing.is_safe}>
    {listing.outlook_label()}
  </span>
  if listing.has_thin_record() { <span class="thin">"Thin record"</span> }
}

pub view UncountedMisses(listing: Listing) {
  live misses = advice.misses(listing.uncounted())

  if not @misses.is_empty() {
    <p class="misses">
      for miss in @misses { <span class="uncounted">{miss}</span> }
    </p>
  }
}

// A bar for each year, which rises if the seat closed after the student's rank and falls if before.
pub view YearBars(listing: Listing) {
  <span class="bars">
    for past in listing.past key past.year {
      <span
        class="year is-{past.outcome.name}"
        role="img"
        aria-label={describe(past)}
        data-tip={describe(past)}
      >
        if past.best is some(best) {
          <span class="bar" style.height="{bar_percent(best.room())}%"></span>
        } else if past.outcome.is_missing() {
          <span class="gap">"?"</span>
        }
      </span>
    }
  </span>
}

// A bar has half of the box. It's full at one and a half times the rank, and never too short to
// see.
fn bar_percent(room: F64) -> Int {
  (10.0 + room.abs() / 1.5.log2() * 40.0).to_int_clamped(10, 50)
}

fn describe(past: PastYear) -> Text {
  said = "{past.year}: {past.outcome.label}"
  best = past.best else return said
  name = words.full_rank_name(best.seat.list)
  "{said}. {name} {numbers.grouped(best.rank)}, closed at {numbers.grouped(best.closing)}"
}
