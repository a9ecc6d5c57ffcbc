// One seat's closing ranks, round by round, as a chart and as a table.
import fields
import extra/data_table
import ../numbers
import ../rules/cutoffs { Closings, History }
import ../rules/seats { Rank }

const year_width = 120
const round_step = 20
const top = 22
const bottom = 168

// The ranks at the two ends of the chart. Later ranks are higher up, as in the table's small bars.
data Scale { least: Int, most: Int }

fn Scale.around(history: History, rank: Rank) -> Scale {
  var scale = Scale { least: rank, most: rank + 1 }
  for _, closings in history.closings {
    for closing in closings {
      scale = Scale { least: min(scale.least, closing), most: max(scale.most, closing) }
    }
  }

  scale
}

fn Scale.y(self, rank: Rank) -> Int { bottom - (rank - @least) * (bottom - top) / (@most - @least) }

fn round_x(at: Int) -> Int { (at + 1) * round_step }

table tone(is_cleared: Bool) -> Literal {
  true  => "is-cleared"
  false => "is-missed"
}

pub view RoundChart(history: History, rank: Rank) {
  live scale = Scale.around(history, rank)

  <svg
    viewBox="0 0 600 210"
    role="img"
    aria-label="Closing ranks by round. The table below has the figures."
  >
    <rect class="cleared-zone" width="600" height={@scale.y(rank)}/>
    <line class="rank" x2="600" y1={@scale.y(rank)} y2={@scale.y(rank)}/>
    for at, year in cutoffs.years key year {
      <g class="year" transform="translate({at * year_width})">
        if history.closings.get(year) is some(closings) {
          <YearLine closings={closings} rank={rank} scale={@scale}/>
        } else {
          <rect class="gap" x="14" y="8" width="92" height="174" rx="6"/>
          <text x="60" y="99">"No data"</text>
        }
        <text x="60" y="202">"{year}"</text>
      </g>
    }
  </svg>
  <p class="key">
    "The line is the student's rank. Each dot is a round, and those above the line were cleared."
  </p>
}

view YearLine(closings: Closings, rank: Rank, scale: Scale) {
  for at in 1..cutoffs.round_count {
    <line
      class="link"
      x1={round_x(at - 1)}
      y1={scale.y(closings[at - 1])}
      x2={round_x(at)}
      y2={scale.y(closings[at])}
    />
  }
  for at, closing in closings key at {
    <circle class={tone(rank <= closing)} cx={round_x(at)} cy={scale.y(closing)} r="5"/>
  }
}

data YearRow { year: Int }

YearRow is fields.Fields

pub view RoundTable(history: History, rank: Rank) {
  live columns = [data_table.column("year", "Year", sortable: false, has_data: false)]
    + List.filled_by(
      cutoffs.round_count,
      at => data_table.column("{at}", "Round {at + 1}", numeric: true, has_data: false),
    )
  live table =
    data_table.table(cutoffs.years.map(year => YearRow { year }), row => "{row.year}", @columns)

  <data_table.Table table={@table} class="rounds" label="Closing ranks" cards={false}>
    view cell(row, field) {
      match (field.to_int(), history.closings.get(row.year)) {
        (none, _) => "{row.year}"
        (some(_), none) => <span class="closing muted">"no data"</span>
        (some(at), some(closings)) => <span class="closing" class.cleared={rank <= closings[at]}>
          {numbers.grouped(closings[at])}
        </span>
      }
    }
  </data_table.Table>
}
