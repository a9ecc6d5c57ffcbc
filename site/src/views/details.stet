// One program's closing ranks, for each seat that the student can be compared with.
import icons { Icon }
import widgets/dialog
import widgets/tabs
import ../catalog/programs { Program }
import ../desk
import ../inspector
import ../numbers
import ../rules/cutoffs { History }
import ../rules/margins
import ../rules/seats
import ../wording/words
import ./marks { ChoiceButton, OutlookBadge, UncountedMisses }
import ./rounds { RoundChart, RoundTable }

pub view Details(program: Program) {
  live listing = desk.listing_of(program)
  live histories = desk.histories_of(program)
  live usable = margins.usable(desk.student, @histories)

  <dialog.Sheet
    side={:right}
    class="details"
    aria-label={program.label()}
    on.close={inspector.close()}
  >
    <div class="body">
      <header>
        <hgroup>
          <h2>{program.subject.label}</h2>
          <p>"{program.college.label()}, {program.college.town.label}"</p>
        </hgroup>
        <ChoiceButton program={program}/>
        <button class="icon ghost" aria-label="Close" autofocus on.click={inspector.close()}>
          <Icon name={icons.x}/>
        </button>
      </header>
      <dl class="facts">
        <div><dt>"Outlook"</dt><dd><OutlookBadge listing={@listing}/></dd></div>
        <div><dt>"Across all seats"</dt><dd>{words.tally(@listing.record())}</dd></div>
        <div><dt>"Fees a year"</dt><dd>{numbers.rupees(@listing.fee)}</dd></div>
        <div>
          <dt>"From {desk.file.town.label}"</dt><dd>"{numbers.grouped(@listing.km)} km"</dd>
        </div>
      </dl>
      <UncountedMisses listing={@listing}/>
      <Seats usable={@usable}/>
      <Uncompared histories={@histories}/>
    </div>
  </dialog.Sheet>
}

view Seats(usable: List<History>) {
  var chosen: seats.Seat? = none

  live shown = usable.first_where(history => history.seat == @chosen) else usable.first()

  if @shown is some(history) and desk.student.rank_for(history.seat) is some(rank) {
    <tabs.Tabs
      id="seats"
      aria-label="Seats"
      items={usable.map(other => other.seat)}
      selected={history.seat}
      on.select={@chosen = value}
    >
      view label(seat) { {words.seat_name(seat)} }
    </tabs.Tabs>
    <tabs.Panel id="seats" class="seat">
      <p>
        "These are ranks on the " <b>"{words.full_list_name(history.seat.list)} list"</b>
        ", in the {words.quota_name(history.seat)}. A round was cleared if it closed at "
        <b>{numbers.grouped(rank)}</b> " or later."
      </p>
      <RoundChart history={history} rank={rank}/>
      <RoundTable history={history} rank={rank}/>
    </tabs.Panel>
  }
}

// Says why the other seats were left out.
view Uncompared(histories: List<History>) {
  live qualified = histories.filter(history => desk.student.qualifies_for(history.seat))
  live unranked = Set.of(
    @qualified
      .filter(history => desk.student.rank_for(history.seat) is none)
      .map(history => words.full_list_name(history.seat.list))
  )
  live closed = histories.size - @qualified.size

  for list in @unranked {
    <p class="alert warning">
      "The student also qualifies for seats on the {list} list. Enter that rank to compare them."
    </p>
  }
  if @closed > 0 {
    <p class="muted">"Not compared: {@closed} kinds of seat that are kept for other students."</p>
  }
}
