// All that the counselor keeps about one student.
import json { Json }
import ./catalog/programs { Program }
import ./catalog/towns { Town }
import ./filters { Filters }
import ./rules/preferences { Preferences }
import ./rules/seats { Rank, RankList, Student }
import ./rules/states { State }

// Distances are measured from `town`, which needn't be in the home state.
pub data StudentFile {
  id: Text,
  changed: Moment? = none,
  name: Text = "",
  student: Student,
  town: Town,
  filters: Filters = Filters {},
  preferences: Preferences = Preferences(),
}

pub StudentFile is Json

pub const example_id = "example"

pub fn blank(id: Str, town: Town) -> StudentFile {
  StudentFile { id, student: Student { home_state: town.state }, town }
}

pub fn StudentFile.title(self) -> Text {
  if @name.is_blank() { "Unnamed student" } else { @name.trim() }
}

pub fn StudentFile.set_home_state(edit self, state: State) {
  @student.home_state = state
  if @town.state != state { @town = towns.first_in(state) }
}

pub fn StudentFile.set_rank(edit self, list: RankList, rank: Rank?) {
  // A rank goes on its own list alone, and one that's cleared doesn't linger.
  claim @student.ranks.get(list) == rank
  claim every other: RankList {
    other == list or @student.ranks.get(other) == (old @student).ranks.get(other)
  }

  claim identical(self, StudentFile {
    ..old self,
    student: Student { ..old @student, ranks: @student.ranks },
  })

  if rank is some(number) {
    @student.ranks[list] = number
  } else {
    _ = @student.ranks.swap_remove(list)
  }
}

// The sixth is in the wrong place on purpose.
const example_choices = [
  Program { college: :marwa, subject: :computer_science },
  Program { college: :kedar, subject: :electrical },
  Program { college: :sarang, subject: :electronics },
  Program { college: :bihag, subject: :computer_science },
  Program { college: :marwa, subject: :mechanical },
  Program { college: :maand, subject: :mathematics },
  Program { college: :des, subject: :computer_science },
]

// The first visit opens on this file, to show what the page does.
pub fn example() -> StudentFile {
  var file = StudentFile {
    id: example_id,
    name: "Meera (example)",
    student: Student { home_state: :rajasthan, category: :obc, is_female: true },
    town: :kota,
  }

  file.set_rank(RankList { exam: :main }, 31_240)
  file.set_rank(RankList { exam: :main, category: :obc }, 9860)
  file.set_rank(RankList { exam: :advanced }, 14_900)
  file.set_rank(RankList { exam: :advanced, category: :obc }, 3720)
  for program in example_choices { file.preferences.add(program) }
  file
}
