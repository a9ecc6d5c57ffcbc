// A card for each past year, with the seat that the list would have won.
import ../desk
import ../review { Opening, YearReplay }
import ../rules/replay { Verdict }

pub view Replays() {
  <ol class="replays">
    for past in desk.reviewed.years { <Card past={past}/> }
  </ol>
}

view Card(past: YearReplay) {
  <li class={tone(past.verdict)}>
    <span class="year">"{past.year}"</span>
    <strong>{headline(past.verdict)}</strong>
    if past.verdict.position() is some(position) and desk.choices.get(position) is some(program) {
      <span class="won">{program.subject.label} <small>{program.college.label()}</small></span>
    }
    <small class="story">
      for step in past.steps key step.round {
        <span>
          "{round_name(past.opening(step))}: choice {step.position + 1}"
          if past.has_gap_above(step.position) { " or higher" }
        </span>
      }
      if caveat(past.verdict) is some(said) { <em>{said}</em> }
    </small>
  </li>
}

fn headline(verdict: Verdict) -> Text {
  match verdict {
    :offered(position) => "Choice {position + 1}"
    :at_least(position) => "Choice {position + 1} or higher"
    :no_offer => "No seat"
    :unknown => "Not known"
  }
}

fn round_name(opening: Opening) -> Text {
  match opening {
    :exactly(round) => "Round {round}"
    :at_latest(round) => "By round {round}"
  }
}

table caveat(verdict: Verdict) -> Str? {
  :offered(_)  => none
  :at_least(_) => "A higher choice has no data."
  :no_offer    => "No choice was cleared."
  :unknown     => "Data is missing, and nothing else was cleared."
}

table tone(verdict: Verdict) -> Literal {
  :offered(_) or :at_least(_) => "is-cleared"
  :no_offer                   => "is-missed"
  :unknown                    => "is-missing"
}
