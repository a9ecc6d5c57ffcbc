// The screen for finding programs.
import icons { Icon }
import ../desk
import ./results { Results }

pub view Finder() {
  live comparable = desk.listings.filter(listing => listing.outlook != :no_seat)

  if @comparable.is_empty() {
    <div class="empty">
      <Icon name={icons.pencil_line}/>
      <h2>"Enter a rank to begin"</h2>
      <p>"Programs appear as soon as the student has a rank on one list."</p>
    </div>
  } else {
    <Results listings={@comparable}/>
  }
}
