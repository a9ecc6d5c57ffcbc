// A student's choices, from the most wanted down.
import json { Json }
import ../catalog/programs { Program }
import ./outlook { Outlook }

part proofs/preferences

// The student's outlook at each program. One that's left out has no seat.
pub type Outlooks = Map<Program, Outlook>

// For each choice that's kept where it is, the likely programs that the student wants more.
pub type Keeps = Map<Program, Set<Program>>

pub fn covers(keeps: Keeps, kept: Program, likely: Program) -> Bool {
  keeps.get(kept) is some(covered) and covered.has(likely)
}

// No program is listed twice, and no keep outlasts its choice.
pub type Preferences { pub readonly choices: List<Program> = [], pub readonly keeps: Keeps = Map() }
  // allow(slow-guard): the catalog has only a few hundred programs.
  claim every later in 0..@choices.size {
    every earlier in 0..later { @choices[earlier] != @choices[later] }
  }
  // allow(slow-guard): as above.
  claim every kept, _ in @keeps { @choices.has(kept) }

pub Preferences is Json

pub fn Preferences.new() -> Preferences { Preferences {} }

// Puts the program at the end, unless it's already listed.
pub fn Preferences.add(edit self, program: Program) {
  claim @choices
    == if (old @choices).has(program) { old @choices } else { old @choices + [program] }
  claim identical(@keeps, old @keeps)

  if not @choices.has(program) { @choices.push(program) }
}

// Adds those that aren't listed, in the order given. The likely ones go at the end, and the others
// just above the first likely choice, or at the end if there's none.
pub fn Preferences.add_all(edit self, programs: [Program], outlooks: Outlooks) {
  claim every program: Program {
    @choices.has(program) == ((old @choices).has(program) or programs.has(program))
  }

  // The family's own order stands, and they're given nothing new to check.
  claim @choices.filter(choice => (old @choices).has(choice)) == old @choices
  claim every program: Program {
    @is_out_of_order(program, outlooks) == (old self).is_out_of_order(program, outlooks)
  }

  claim identical(@keeps, old @keeps)

  for program in programs {
    if @choices.has(program) { continue }
    first_likely = @choices.find_where(choice => outlooks.get(choice) == :likely)
    if outlooks.get(program) != :likely and first_likely is some(position) {
      @choices.insert(position, program)
    } else {
      @choices.push(program)
    }
  }
}

pub fn Preferences.remove_all(edit self, programs: [Program]) {
  claim @choices == (old @choices).filter(choice => not programs.has(choice))
  claim every kept: Program {
    @keeps.get(kept) == if programs.has(kept) { none } else { (old @keeps).get(kept) }
  }

  @choices.retain(choice => not programs.has(choice))
  @keeps.retain((kept, _) => not programs.has(kept))
}

pub fn Preferences.remove(edit self, program: Program) {
  claim @choices == without(old @choices, program)
  claim every kept: Program {
    @keeps.get(kept) == if kept == program { none } else { (old @keeps).get(kept) }
  }

  @remove_all([program])
}

// Puts the program at `position`, or last if the list is shorter, whether or not it was listed.
pub fn Preferences.place(edit self, program: Program, position: Size) {
  spec others = without(old @choices, program)
  spec at = min(position, others.size)
  claim @choices == others[..at] + [program] + others[at..]
  claim identical(@keeps, old @keeps)

  @choices.retain(choice => choice != program)
  @choices.insert(min(position, @choices.size), program)
}

// The student wants this choice less than the likely ones that are above it now.
pub fn Preferences.keep(edit self, program: Program, outlooks: Outlooks) {
  claim @choices == old @choices and not @is_out_of_order(program, outlooks)
  claim every other: Program {
    covers(@keeps, program, other)
      == (@choices.find(program) is some(at)
        and @choices[..at].has(other)
        and outlooks.get(other) == :likely)
  }

  claim every kept: Program {
    kept == program or @keeps.get(kept) == (old @keeps).get(kept)
  }

  position = @choices.find(program) else return
  @keeps[program] = Set.of(@choices[..position].filter(above => outlooks.get(above) == :likely))
}

pub fn Preferences.stop_keeping(edit self, program: Program) {
  claim @choices == old @choices
  claim every kept: Program {
    @keeps.get(kept) == if kept == program { none } else { (old @keeps).get(kept) }
  }

  _ = @keeps.swap_remove(program)
}

// Moves each choice that's out of order to just above the first likely one that its keep doesn't
// cover. Going from the top means that those which land together keep their order.
pub fn Preferences.fix_order(edit self, outlooks: Outlooks) {
  claim every program in @choices { not @is_out_of_order(program, outlooks) }
  claim is_permutation(@choices, old @choices) and identical(@keeps, old @keeps)
  claim likely_ones(@choices, outlooks) == likely_ones(old @choices, outlooks)

  // Nothing else moves.
  claim @choices.filter(choice => not (old self).is_out_of_order(choice, outlooks))
    == (old @choices).filter(choice => not (old self).is_out_of_order(choice, outlooks))

  for position in 0..@choices.size {
    invariant @choices.size == (old @choices).size
      and @choices[position..] == (old @choices)[position..]
    invariant is_permutation(@choices, old @choices) and identical(@keeps, old @keeps)
    invariant every later in 0..position {
      every earlier in 0..later {
        not blocks(@choices[earlier], @choices[later], @keeps, outlooks)
      }
    }

    invariant every above in @choices[..position] { (old @choices)[..position].has(above) }

    program = @choices[position]
    if @choices[..position].find_where(above => blocks(above, program, @keeps, outlooks))
        is some(to) {
      spec before = @choices
      prove (old self).is_out_of_order(program, outlooks)
      @choices.remove(position)
      @choices.insert(to, program)
      proof moving_one_leaves_the_rest(
        before,
        @choices,
        position,
        to,
        choice => outlooks.get(choice) == :likely,
      )
      proof moving_one_leaves_the_rest(
        before,
        @choices,
        position,
        to,
        choice => not (old self).is_out_of_order(choice, outlooks),
      )
    }
  }
}

// Whether `lower` is out of order if it's anywhere below `above`.
fn blocks(above: Program, lower: Program, keeps: Keeps, outlooks: Outlooks) -> Bool {
  outlooks.get(lower) is some(outlook)
    and outlook.is_harder()
    and outlooks.get(above) == :likely
    and not covers(keeps, lower, above)
}

pub spec fn Preferences.is_out_of_order(self, program: Program, outlooks: Outlooks) -> Bool {
  any position in 0..@choices.size {
    @choices[position] == program
      and any above in 0..position { blocks(@choices[above], program, @keeps, outlooks) }
  }
}

spec fn likely_ones(choices: [Program], outlooks: Outlooks) -> [Program] {
  choices.filter(choice => outlooks.get(choice) == :likely)
}

spec fn without(choices: [Program], program: Program) -> [Program] {
  choices.filter(choice => choice != program)
}

test "a choice can be moved down, moved up, removed and put back" {
  [a, b, c] = programs.all()[..3] else panic("there are three programs")
  var list = Preferences()
  for program in [a, b, a, c] { list.add(program) }
  list.place(a, 1)
  expect list.choices == [b, a, c]
  list.place(c, 0)
  list.remove(b)
  expect list.choices == [c, a]
  list.place(b, 9)
  expect list.choices == [c, a, b]
}
