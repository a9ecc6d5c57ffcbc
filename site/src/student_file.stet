// All that the counselor keeps about one student.
import json { Json }
import ./catalog/programs { Program }
import ./catalog/towns { Town }
import ./filters { Filters }
import ./rank_entry { Entry }
import ./rules/preferences { Preferences }
import ./rules/seats { RankList, Student }
import ./rules/states { State }

// Distances are measured from `town`, which needn't be in the home state. Every result goes by
// `student`, where an entry that can't be read is a blank, so that none rests on half of it.
pub data StudentFile {
  id: Text,
  changed: Moment? = none,
  name: Text = "",
  student: Student,
  unreadable_ranks: Map<RankList, Text> = Map(),
  // A file from before this field counts as confirmed.
  is_state_confirmed: Bool = true,
  town: Town,
  filters: Filters = Filters {},
  preferences: Preferences = Preferences(),
}

pub StudentFile is Json

pub const example_id = "example"

// Its home state is only a guess.
pub fn blank(id: Str, town: Town) -> StudentFile {
  StudentFile { id, student: Student { home_state: town.state }, is_state_confirmed: false, town }
}

pub fn StudentFile.title(self) -> Text {
  if @name.is_blank() { "Unnamed student" } else { @name.trim() }
}

pub fn StudentFile.set_home_state(edit self, state: State) {
  @student.home_state = state
  @is_state_confirmed = true
  if @town.state != state { @town = towns.first_in(state) }
}

pub fn StudentFile.entry(self, list: RankList) -> Entry {
  if @student.ranks.get(list) is some(rank) { return :rank(rank) }
  if @unreadable_ranks.get(list) is some(typed) { :unreadable(typed) } else { :blank }
}

pub fn StudentFile.set_entry(edit self, list: RankList, entry: Entry) {
  // The file holds whatever was entered, even if it can't be read.
  claim @entry(list) == entry

  // A rank goes on its own list alone, and one that's cleared or spoiled doesn't linger.
  claim @student.ranks.get(list) == if entry is :rank(rank) { some(rank) } else { none }
  claim every other: RankList {
    other == list
      or (@student.ranks.get(other) == (old @student).ranks.get(other)
        and @entry(other) == (old self).entry(other))
  }

  claim identical(self, StudentFile {
    ..old self,
    student: Student { ..old @student, ranks: @student.ranks },
    unreadable_ranks: @unreadable_ranks,
  })

  if entry is :rank(rank) {
    @student.ranks[list] = rank
  } else {
    _ = @student.ranks.swap_remove(list)
  }

  if entry is :unreadable(typed) {
    @unreadable_ranks[list] = typed
  } else {
    _ = @unreadable_ranks.swap_remove(list)
  }
}

// The sixth is in the wrong place on purpose.
const example_choices = [
  Program { college: :marwa, subject: :computer_science },
  Program { college: :kedar, subject: :electrical },
  Program { college: :sarang, subject: :electronics },
  Program { college: :bihag, subject: :computer_science },
  Program { college: :marwa, subject: :mechanical },
  Program { college: :maand, subject: :mathematics },
  Program { college: :des, subject: :computer_science },
]

// While no student is saved, a new tab opens on this file, to show what the page does.
pub fn example() -> StudentFile {
  var file = StudentFile {
    id: example_id,
    name: "Meera (example)",
    student: Student { home_state: :rajasthan, category: :obc, is_female: true },
    town: :kota,
  }

  file.set_entry(RankList { exam: :main }, :rank(31_240))
  file.set_entry(RankList { exam: :main, category: :obc }, :rank(9860))
  file.set_entry(RankList { exam: :advanced }, :rank(14_900))
  file.set_entry(RankList { exam: :advanced, category: :obc }, :rank(3720))
  for program in example_choices { file.preferences.add(program) }
  file
}
