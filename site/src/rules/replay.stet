// Replays a preference list against one past year. A student is given the highest choice that they
// clear. A position counts from 0, which is the first choice.
import ./cutoffs { Outcome }

// `at_least` is for when a higher choice has no data, and so might have been offered instead.
pub type Verdict = offered(position: Size) | at_least(position: Size) | no_offer | unknown

pub fn Verdict.position(self) -> Size? {
  match self {
    :offered(position) | :at_least(position) => position
    :no_offer | :unknown => none
  }
}

// `choices` has that year's outcome for each choice, in order.
pub fn verdict(choices: [Outcome]) -> Verdict {
  claim result.position() == choices.find(:cleared)
  claim if result is :offered(position) { choices[..position].all(above => not above.is_missing()) }
  claim if result is :at_least(position) { choices[..position].any(above => above.is_missing()) }

  // Nobody is told that they'd have had no seat, if a gap in the data leaves that open.
  claim (result == :no_offer) == choices.all(choice => choice.is_failure() or choice == :no_seat)

  var has_gap = false
  for position, choice in choices {
    if choice == :cleared {
      return if has_gap { :at_least(position) } else { :offered(position) }
    }

    if choice.is_missing() { has_gap = true }
  }

  if has_gap { :unknown } else { :no_offer }
}

// From this round on, the student holds a seat at this choice.
pub data Step { round: Int, position: Size }

// The seats that the student would have held, moving up whenever a higher choice opened.
// `first_rounds` has the round in which each choice was first cleared.
pub fn steps(first_rounds: [Int?]) -> List<Step> {
  proved require every first in first_rounds {
    if first is some(round) { 1 <= round <= 5 }
  }

  claim every step in result { is_held_from(first_rounds, step.position, step.round) }
  claim every position in 0..first_rounds.size {
    every round in 1..=5 {
      if is_held_from(first_rounds, position, round) { result.has(Step { round, position }) }
    }
  }

  // Nobody is moved down their list, or ends below the highest choice that they cleared.
  claim every later in 0..result.size {
    every earlier in 0..later {
      result[earlier].round < result[later].round
        and result[earlier].position > result[later].position
    }
  }

  claim result.last()?.position == first_rounds.find_where(first => first is not none)

  var held = List<Step>()
  for round in 1..=cutoffs.round_count {
    position = first_rounds.find_where(first => first is some(from) and from <= round) else continue
    if held.last()?.position != position { held.push(Step { round, position }) }
  }

  held
}

// The choice opened in this round, and no higher one had opened by then.
pub spec fn is_held_from(first_rounds: [Int?], position: Size, round: Int) -> Bool {
  position < first_rounds.size and first_rounds[position] == round and every above in 0..position {
    if first_rounds[above] is some(first) { first > round }
  }
}
