// The screen for finding programs.
import icons { Icon }
import widgets/tabs
import ../desk
import ../filters { Filters }
import ../list_changes
import ../listing { Listing }
import ../rules/outlook { Outlook }
import ./filter_bar { FilterBar }
import ./results { Results }
import ./spread { Spread }

// A tab for each outlook, and one for them all.
const groups: List<Outlook?> = [none, :likely, :borderline, :distant, :unknown]

table meaning(group: Outlook?) -> Str {
  some(:likely)     => "Every year that isn't missing"
  some(:borderline) => "Some years, or nearly"
  some(:distant)    => "Never came close"
  some(_)           => "No year to judge by"
  none              => "With a seat to compare"
}

fn in_group(listings: [Listing], group: Outlook?) -> List<Listing> {
  listings.filter(listing => group is none or listing.outlook == group)
}

pub view Finder() {
  <div class="finder">
    if desk.comparable.is_empty() {
      <div class="empty">
        <Icon name={icons.pencil_line}/>
        <h2>"Enter a rank to begin"</h2>
        <p>"Programs appear as soon as the student has a rank on one list."</p>
      </div>
    } else {
      <FilterBar/>
      <Groups/>
      <LeftOut/>
    }
  </div>
}

view Groups() {
  var chosen: Outlook? = none

  live shown = in_group(desk.matching, @chosen)

  <tabs.Tabs
    id="groups"
    class="groups"
    aria-label="Outlook"
    items={groups}
    selected={@chosen}
    on.select={@chosen = value}
  >
    view label(group) {
      <span class="group is-{group?.name else "all"}">
        <span class="title">
          <b>"{in_group(desk.matching, group).size}"</b> " " {group?.label else "in all"}
        </span>
        <small>{meaning(group)}</small>
      </span>
    }
  </tabs.Tabs>
  <tabs.Panel id="groups">
    if not desk.matching.is_empty() { <Spread listings={desk.matching} highlighted={@chosen}/> }
    <AllButtons listings={@shown}/>
    if @shown.is_empty() {
      <div class="empty">
        <h2>"No programs here"</h2>
        <p>
          if desk.matching.is_empty() { "Try fewer filters." } else { "Try another outlook." }
        </p>
      </div>
    } else {
      <Results key={@chosen?.name else "all"} listings={@shown}/>
    }
  </tabs.Panel>
}

// A press disables its button, which then can't hold the focus, so that goes to the pair.
view AllButtons(listings: List<Listing>) {
  live listed = listings.filter(listing => desk.choices.has(listing.program))
  live unlisted = listings.filter(listing => not desk.choices.has(listing.program))

  <div
    id="all"
    class="row all screen-only"
    role="group"
    aria-label="The programs below"
    tabindex="-1"
  >
    <button
      class="small"
      disabled={@unlisted.is_empty()}
      on.click={
        list_changes.add_choices(@unlisted)
        Window.focus("all")
      }
    >
      <Icon name={icons.list_plus}/>
      "Add all {@unlisted.size}"
    </button>
    <button
      class="small"
      disabled={@listed.is_empty()}
      on.click={
        list_changes.remove_choices(@listed)
        Window.focus("all")
      }
    >
      <Icon name={icons.list_x}/>
      "Remove all {@listed.size}"
    </button>
  </div>
}

// Accounts for every program that isn't in the table.
view LeftOut() {
  live filtered = desk.comparable.size - desk.matching.size
  live unreachable = desk.listings.size - desk.comparable.size

  <footer>
    if desk.file.filters != (Filters {}) {
      <p>
        "The filters hide {@filtered.with_noun("program", "programs")}. "
        <button class="link" on.click={desk.change(it => it.filters = Filters {})}>
          "Clear filters"
        </button>
      </p>
    }
    <p>
      "{@unreachable} programs aren't listed, since they need a rank that isn't entered or admit only from another state."
    </p>
  </footer>
}
