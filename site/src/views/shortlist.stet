// The screen for putting the choices in order and replaying them.
import icons { Icon }
import extra/sortable { Sortable }
import ../desk
import ../numbers
import ../review { Choice, Fate, Opening }
import ../rules/cutoffs
import ./advice { Advice, ChoiceNote }
import ./marks { OutlookBadge, ProgramName, UncountedMisses }
import ./moving { NumberField }
import ./replays { Replays }
import ./take_home { TakeHomeButtons }

pub view Shortlist(on.find) {
  <div class="shortlist">
    if desk.choices.is_empty() {
      <div class="empty">
        <Icon name={icons.list_ordered}/>
        <h2>"No choices yet"</h2>
        <p>
          "Add a few programs, and see what the list would have won in each of the last five years."
        </p>
        <button id="look-for-programs" class="primary" on.click={on.find()}>
          "Look for programs"
        </button>
      </div>
    } else {
      <Advice/>
      <section>
        <header><h2>"If this list had been sent in"</h2><TakeHomeButtons/></header>
        <Replays/>
      </section>
      <section><Choices/></section>
    }
  </div>
}

view Choices() {
  <header class="column-heads">
    <h2>
      "Most wanted first " <small class="screen-only">"Drag a row, or type over its number."</small>
    </h2>
    <div class="years" aria-hidden="true">
      for year in cutoffs.years { <span>"{year}"</span> }
    </div>
  </header>
  <Sortable
    class="choices"
    items={desk.reviewed.choices}
    id={choice => choice.listing.program}
    name={choice => choice.listing.title}
    label="Choices"
    on.move={moving.move_choice(value.id, value.to.index)}
  >
    view row(choice) { <ChoiceRow choice={choice}/> }
  </Sortable>
}

view ChoiceRow(choice: Choice) {
  listing = choice.listing

  <div
    id="choice-{listing.program.id()}"
    class="choice-row"
    class.out-of-order={choice.is_out_of_order()}
    on.keyup={moving.show_row_after_tab(event, listing.program)}
  >
    <NumberField program={listing.program} position={choice.position}/>
    <span class="place">"{choice.position + 1}"</span>
    <ProgramName program={listing.program}/>
    <div class="about">
      <span><OutlookBadge listing={listing}/></span>
      <small>"{numbers.rupees(listing.fee)} · {numbers.grouped(listing.km)} km"</small>
    </div>
    <div class="years">
      for at, fate in choice.fates key at { <FateCell year={cutoffs.years[at]} fate={fate}/> }
    </div>
    <button
      id="remove-{listing.program.id()}"
      class="icon ghost remove screen-only"
      aria-label="Remove {listing.title}"
      on.click={moving.remove_choice(listing.program)}
    >
      <Icon name={icons.x}/>
    </button>
    <UncountedMisses listing={listing}/>
    <ChoiceNote choice={choice}/>
  </div>
}

view FateCell(year: Int, fate: Fate) {
  <span class="fate {look(fate)}" data-year="{year}" data-tip="{year}: {explanation(fate)}">
    {summary(fate)}
  </span>
}

fn look(fate: Fate) -> Literal {
  match fate {
    :seat(_) | :at_least(_) => "won"
    :held(_) | :perhaps_held(_) => "held"
    :passed_over => "passed-over"
    :not_cleared(outcome) => if outcome.is_failure() { "failed" } else { "blank" }
  }
}

fn summary(fate: Fate) -> Text {
  match fate {
    :seat(:exactly(round)) => "Seat, R{round}"
    :seat(:at_latest(_)) => "Seat"
    :at_least(_) => "At least"
    :held(:exactly(round)) => "Held, R{round}"
    :held(:at_latest(_)) => "Held"
    :perhaps_held(_) => "Maybe held"
    :passed_over => "Cleared"
    :not_cleared(:near) => "Close"
    :not_cleared(:no_seat) => "No seat"
    :not_cleared(outcome) => if outcome.is_missing() { "No data" } else { "Missed" }
  }
}

fn explanation(fate: Fate) -> Text {
  match fate {
    :seat(opening) => "the final seat, {since(opening)}"
    :at_least(opening) => "the seat {since(opening)}, unless a higher choice with no data opened"
    :held(opening) => "held {since(opening)}, until a higher choice opened"
    :perhaps_held(opening) =>
      "held {since(opening)}, unless a higher choice with no data opened first"
    :passed_over => "cleared, but a higher choice was offered instead"
    :not_cleared(outcome) => outcome.label
  }
}

fn since(opening: Opening) -> Text {
  match opening {
    :exactly(round) => "from round {round}"
    :at_latest(round) => "from round {round} or sooner"
  }
}
