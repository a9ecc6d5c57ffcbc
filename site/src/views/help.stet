// How to read the page.
import icons { Icon }
import widgets/dialog
import ../rules/cutoffs
import ../rules/outlook
import ../rules/safety

pub view HelpButton() {
  var is_open = false

  <button on.click={@is_open = true}><Icon name={icons.book_open}/>"Guide"</button>
  if @is_open { <Help on.close={@is_open = false}/> }
}

view Help(on.close) {
  <dialog.Dialog class="help" aria-label="Guide" on.close={on.close()}>
    <h2 tabindex="-1" autofocus>"How to read this page"</h2>
    <dl>
      <Term name="Closing rank">
        "The last rank admitted to a seat in one round. Each is on one ranking list, and is "
        "compared only with the student's rank on that list, for seats that they qualify for."
      </Term>
      <Term name="Safe">
        "Likely, and cleared in at least {outlook.solid_years} years, each with room to spare: a closing rank "
        "{safety.spare_percent}% or more past the student's, on the seat that left the most room. It isn't safe "
        "if a missing year has figures for any seat that they qualify for, even one whose rank isn't entered. "
        "It's counted, sorted and flagged as likely."
      </Term>
      <Term name="Likely">
        "Cleared, in some round, in every year that isn't missing. One is enough."
      </Term>
      <Term name="Borderline">
        "Cleared in some years but not others, or missed by {cutoffs.near_percent}% or less."
      </Term>
      <Term name="Distant">
        "Missed by more than {cutoffs.near_percent}% in every year that has data."
      </Term>
      <Term name="Missing years">
        "If a seat has no data and no other seat was cleared, that year is neither a success nor a "
        "failure. With fewer than {outlook.solid_years} years to go on, it's a thin record."
      </Term>
      <Term name="Seats with data">
        "“Missed in 2026 on the seats with data” means that another of the student's seats has none, "
        "so the year stays missing, and the program can still be likely. “Close in” means that one "
        "was within {cutoffs.near_percent}%, which can make a program borderline. A distant program says neither."
      </Term>
      <Term name="Not entered">
        "An exam has some of the student's ranks, but not this one, so its seats aren't counted. "
        "Leave it blank only if the student isn't on that list."
      </Term>
      <Term name="Can't be read">
        "A rank's field has something that isn't a whole rank. It's saved as typed, and counts as "
        "blank until it's corrected."
      </Term>
      <Term name="Not confirmed">
        "A new student's home state is a guess from the last one's. It's used all the same, so "
        "choose the right one, or press Confirm."
      </Term>
      <Term name="The small bars">
        "There's one for each year. It rises if the seat closed after the student's rank, and falls "
        "if it closed before. A question mark is a missing year."
      </Term>
      <Term name="The replay">
        "In each round, the student holds the highest choice that has opened to them. “Held, R1” "
        "was theirs from round 1 until a higher one opened, and “Seat, R4” is where they'd have ended up. "
        "“At least” and “Maybe held” mean that a higher choice lacks data, and might have been held instead. "
        "“By round 4”, or a “Seat” or “Held” with no round, means that one of the choice's own seats "
        "lacks data, and might have opened sooner."
      </Term>
      <Term name="The order">
        "An ambitious choice at the top costs nothing. Below one that's always cleared, it never gets its turn. "
        "“Check the order” names the harder choices that are below a likely one, unless they're kept there. If there are "
        "none, “Check the backups” names the flagged choices. The order holds up only if no choice shows a flag."
      </Term>
      <Term name="Add all">
        "It adds every program under the tab and the filters, on every page, hardest first. Likely "
        "ones go at the end, and the rest above the first likely choice. “Remove all” takes them off."
      </Term>
      <Term name="Moving">
        "Drag a row, or type over its number and press Enter. “Fix the order” moves each choice "
        "that's out of order to just above the first likely one that it isn't kept below."
      </Term>
      <Term name="Keep here">
        "The student truly wants this choice less than the likely ones now above it. Its flag stays. "
        "Below any other likely choice, it's out of order again."
      </Term>
      <Term name="Undo">
        "It takes back each change to the list or its keeps, and so does Ctrl+Z or ⌘Z. It leaves ranks and "
        "filters alone. It starts afresh after a reload, on another student, or if another tab changes this list."
      </Term>
    </dl>
    <footer><button on.click={on.close()}>"Close"</button></footer>
  </dialog.Dialog>
}

view Term(name: Str, children: view()) {
  <div><dt>{name}</dt><dd>children()</dd></div>
}
