// A student's choices, from the most wanted down.
import json { Json }
import ../catalog/programs { Program }
import ./outlook { Outlook }

// The student's outlook at each program. One that's left out has no seat.
pub type Outlooks = Map<Program, Outlook>

// For each choice that's kept where it is, the likely programs that the student wants more.
pub type Keeps = Map<Program, Set<Program>>

pub fn covers(keeps: Keeps, kept: Program, likely: Program) -> Bool {
  keeps.get(kept) is some(covered) and covered.has(likely)
}

// No program is listed twice, and no keep outlasts its choice.
pub type Preferences {
  pub readonly choices: List<Program> = [],
  pub readonly keeps: Keeps = Map(),
}
  // allow(slow-guard): the catalog has only a few hundred programs.
  claim every later in 0..@choices.size {
    every earlier in 0..later { @choices[earlier] != @choices[later] }
  }
  claim every kept, _ in @keeps { @choices.has(kept) }

pub Preferences is Json

pub fn Preferences.new() -> Preferences { Preferences {} }

// Puts the program at the end, unless it's already listed.
pub fn Preferences.add(edit self, program: Program) {
  claim @choices
    == if (old @choices).has(program) { old @choices } else { old @choices + [program] }

  if not @choices.has(program) { @choices.push(program) }
}

// Adds those that aren't listed, in the order given. The likely ones go at the end, and the others
// just above the first likely choice, or at the end if there's none.
pub fn Preferences.add_all(edit self, programs: [Program], outlooks: Outlooks) {
  for program in programs {
    if @choices.has(program) { continue }
    first_likely = @choices.find_where(choice => outlooks.get(choice) == :likely)
    if outlooks.get(program) != :likely and first_likely is some(position) {
      @choices.insert(position, program)
    } else {
      @choices.push(program)
    }
  }
}

pub fn Preferences.remove_all(edit self, programs: [Program]) {
  claim @choices == (old @choices).filter(choice => not programs.has(choice))

  @choices.retain(choice => not programs.has(choice))
  @keeps.retain((kept, _) => not programs.has(kept))
}

pub fn Preferences.remove(edit self, program: Program) {
  claim @choices == without(old @choices, program)

  @remove_all([program])
}

// Puts the program at `position`, or last if the list is shorter, whether or not it was listed.
pub fn Preferences.place(edit self, program: Program, position: Size) {
  spec others = without(old @choices, program)
  spec at = min(position, others.size)
  claim @choices == others[..at] + [program] + others[at..]

  @choices.retain(choice => choice != program)
  @choices.insert(min(position, @choices.size), program)
}

// The student wants this choice less than the likely ones that are above it now.
pub fn Preferences.keep(edit self, program: Program, outlooks: Outlooks) {
  position = @choices.find(program) else return
  @keeps[program] = Set.of(@choices[..position].filter(above => outlooks.get(above) == :likely))
}

pub fn Preferences.stop_keeping(edit self, program: Program) { _ = @keeps.swap_remove(program) }

// Moves each choice that's out of order to just above the first likely one that its keep doesn't
// cover. Going from the top means that those which land together keep their order.
pub fn Preferences.fix_order(edit self, outlooks: Outlooks) {
  for position in 0..@choices.size {
    program = @choices[position]
    if @choices[..position].find_where(above => blocks(above, program, @keeps, outlooks)) is some(to) {
      @choices.remove(position)
      @choices.insert(to, program)
    }
  }
}

// Whether `lower` is out of order if it's anywhere below `above`.
fn blocks(above: Program, lower: Program, keeps: Keeps, outlooks: Outlooks) -> Bool {
  outlooks.get(lower) is some(outlook)
    and outlook.is_harder()
    and outlooks.get(above) == :likely
    and not covers(keeps, lower, above)
}

spec fn without(choices: [Program], program: Program) -> [Program] {
  choices.filter(choice => choice != program)
}

test "a choice can be moved down, moved up, removed and put back" {
  [a, b, c] = programs.all()[..3] else panic("there are three programs")
  var list = Preferences()
  for program in [a, b, a, c] { list.add(program) }
  list.place(a, 1)
  expect list.choices == [b, a, c]
  list.place(c, 0)
  list.remove(b)
  expect list.choices == [c, a]
  list.place(b, 9)
  expect list.choices == [c, a, b]
}
