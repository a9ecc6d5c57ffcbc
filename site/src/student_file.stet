// All that the counselor keeps about one student.
import ./catalog/towns { Town }
import ./filters { Filters }
import ./rules/seats { Rank, RankList, Student }
import ./rules/states { State }

// Distances are measured from `town`, which needn't be in the home state.
pub data StudentFile {
  id: Int,
  name: Text = "",
  student: Student = Student { home_state: :rajasthan },
  town: Town = :jaipur,
  filters: Filters = Filters {},
}

pub fn StudentFile.title(self) -> Text {
  if @name.is_blank() { "Student {@id}" } else { @name.trim() }
}

pub fn StudentFile.set_home_state(edit self, state: State) {
  @student.home_state = state
  if @town.state != state { @town = towns.first_in(state) }
}

pub fn StudentFile.set_rank(edit self, list: RankList, rank: Rank?) {
  if rank is some(number) {
    @student.ranks[list] = number
  } else {
    _ = @student.ranks.swap_remove(list)
  }
}

// The first visit opens on this file, to show what the page does.
pub fn example() -> StudentFile {
  var file = StudentFile {
    id: 1,
    name: "Meera (example)",
    student: Student { home_state: :rajasthan, category: :obc, is_female: true },
    town: :kota,
  }

  file.set_rank(RankList { exam: :main }, 31_240)
  file.set_rank(RankList { exam: :main, category: :obc }, 9860)
  file.set_rank(RankList { exam: :advanced }, 14_900)
  file.set_rank(RankList { exam: :advanced, category: :obc }, 3720)
  file
}
