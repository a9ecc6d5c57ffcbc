// Small students and seats for the rules' tests.
import ./cutoffs { History }
import ./seats { Rank, RankList, Seat, Student }

pub const common = RankList { exam: :main }
pub const obc = RankList { exam: :main, category: :obc }

pub fn obc_student(common_rank: Rank, obc_rank: Rank? = none) -> Student {
  var student = Student { home_state: :bihar, category: :obc }
  student.ranks[common] = common_rank
  if obc_rank is some(rank) { student.ranks[obc] = rank }
  student
}

// A seat that closed at the same rank in every round of a year. A 0 stands for a year with no data.
pub fn history(list: RankList, closing_by_year: [Int]) -> History {
  var made = History { seat: Seat { list }, closings: Map() }
  for at, closing in closing_by_year {
    if Rank.of(closing) is some(rank) {
      made.closings[cutoffs.years[at]] = [rank; cutoffs.round_count]
    }
  }

  made
}
