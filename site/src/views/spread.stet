// Every program at a glance, as dots on either side of the student's rank.
import ../desk
import ../dots
import ../inspector
import ../listing { Listing }
import ../rules/outlook { Outlook }

const ticks: List<(F64, Text)> = [
  (4.0, "16×"), (2.0, "4×"), (1.0, "2×"), (-1.0, "½"), (-2.0, "¼"), (-4.0, "1/16"),
]

// The dots are a shortcut for a pointer. The table below has the same programs for the keyboard.
pub view Spread(listings: List<Listing>, highlighted: Outlook?) {
  <figure class="wide-only">
    <svg
      class="spread"
      viewBox="0 0 1000 116"
      role="img"
      aria-label="The programs below, by where they usually close against the student's rank"
    >
      <line class="axis" x2={dots.width} y1={dots.floor + 1.0} y2={dots.floor + 1.0}/>
      <line class="rank" x1={dots.x_of(0.0)} x2={dots.x_of(0.0)} y2={dots.floor + 4.0}/>
      <text class="rank-label" x={dots.x_of(0.0)} y="113">"Student's rank"</text>
      for (room, label) in ticks key label { <text x={dots.x_of(room)} y="113">{label}</text> }
      for dot in dots.lay_out(listings) {
        <circle
          class="is-{dot.outlook.name}"
          class.dimmed={highlighted is some(outlook) and outlook != dot.outlook}
          class.listed={desk.choices.has(dot.program)}
          role="presentation"
          r="4.5"
          style.translate="{dot.x}px {dot.y}px"
          data-tip={dot.program.label()}
          on.click={inspector.open(dot.program)}
        />
      }
    </svg>
    <figcaption>
      <span>"← Usually closes after the rank"</span>
      <span>"Each dot is a program. Ringed ones are on the preference list."</span>
      <span>"Usually closes before it →"</span>
    </figcaption>
  </figure>
}
