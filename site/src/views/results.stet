// The table of programs.
import extra/data_table { Query }
import ../desk
import ../listing { Listing }
import ../numbers
import ../rules/cutoffs
import ../wording/words
import ./marks { ChoiceButton, OutlookBadge, ProgramName, UncountedMisses, YearBars }

const first_page = Query { page_size: 25 }

pub view Results(listings: List<Listing>) {
  var query = first_page

  live columns = [
    data_table.column("title", "Program", cell_class: "wrap card-top"),
    data_table.column("outlook", "Outlook", cell_class: "wrap"),
    data_table.column("years", "{cutoffs.first_year} to {cutoffs.last_year}", has_data: false),
    data_table.column(
      "latest",
      "Latest closing rank",
      numeric: true,
      cell_class: "wrap",
      has_data: false,
    ),
    data_table.column("fee", "Fees a year"),
    data_table.column("km", "Distance"),
    data_table.actions_column("Preference list", width: 92),
  ]
  live table = data_table.table(
    listings,
    listing => listing.program.id(),
    @columns,
    @query,
    on.query: @query = value,
  )

  task return_to_first_page {
    restart on desk.student, desk.file.filters

    @query.page = 1
  }

  <data_table.Table table={@table} label="Programs" class="results">
    view cell(listing, field) {
      match field {
        "title" => <ProgramName program={listing.program}/>
        "outlook" => <div>
          <OutlookBadge listing={listing}/><small>{words.tally(listing.record())}</small>
          <UncountedMisses listing={listing}/>
        </div>
        "years" => <YearBars listing={listing}/>
        "latest" => <Latest listing={listing}/>
        "fee" => "{numbers.rupees(listing.fee)}"
        "km" => "{numbers.grouped(listing.km)} km"
        else => <ChoiceButton program={listing.program}/>
      }
    }
  </data_table.Table>
  <data_table.Footer table={@table} class="pages"/>
}

view Latest(listing: Listing) {
  if listing.latest() is some(latest) {
    <div>
      <span>"{numbers.grouped(latest.closing)} in {latest.year}"</span>
      <small>
        "against {words.full_list_name(latest.seat.list)} {numbers.grouped(latest.rank)}"
      </small>
    </div>
  } else {
    <span class="muted">"Missing"</span>
  }
}
