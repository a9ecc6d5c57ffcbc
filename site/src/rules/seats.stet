// Which seats a student may compete for, and with which of their ranks.
import ./states { State }

// Rank 1 is the best. No exam has anywhere near a crore of candidates.
pub const max_rank = 9_999_999

pub type Rank = Int where 1 <= it <= max_rank

pub table Exam | label: Str {
  main         | "Main"
  advanced     | "Advanced"
  architecture | "Architecture"
}

pub table Category | label: Str {
  open             | "Open"
  ews              | "EWS"
  obc              | "OBC-NCL"
  sc               | "SC"
  st               | "ST"
}

// Each exam publishes a common list, a list for each reserved category, and each of those again for
// persons with disabilities (PwD). A rank on one list says nothing about a rank on another.
pub data RankList { exam: Exam, category: Category = :open, is_pwd: Bool = false }

// Whoever can be on `other` can be on this list too, and not the other way round.
spec fn RankList.is_wider_than(self, other: RankList) -> Bool {
  self != other
    and @exam == other.exam
    and (@category == :open or @category == other.category)
    and (other.is_pwd or not @is_pwd)
}

// A college either admits from all of India, or splits its seats between its own state and the
// rest.
pub type Quota = all_india | home(State) | outside(State)

// A kind of seat. It's filled from `list`, so its closing ranks are ranks on that list.
pub data Seat { list: RankList, quota: Quota = :all_india, is_female_only: Bool = false }

// Ranks are kept by list, so changing a student's category can't carry a rank over to another list.
pub data Student {
  home_state: State,
  category: Category = :open,
  is_female: Bool = false,
  is_pwd: Bool = false,
  ranks: Map<RankList, Rank> = Map(),
}

pub fn Student.belongs_on(self, list: RankList) -> Bool {
  (list.category == :open or list.category == @category) and (@is_pwd or not list.is_pwd)
}

// The lists of one exam that the student could have a rank on, with the common list first.
pub fn Student.lists_in(self, exam: Exam) -> List<RankList> {
  // The form asks for each rank that could win the student a seat, and for no other.
  claim every list: RankList {
    result.has(list) == (list.exam == exam and @qualifies_for(Seat { list }))
  }

  var lists = List<RankList>()
  for is_pwd in [false, true] {
    for category in Category.all {
      list = RankList { exam, category, is_pwd }
      if @belongs_on(list) { lists.push(list) }
    }
  }

  lists
}

pub fn Student.lists(self) -> List<RankList> { Exam.all.flat_map(exam => @lists_in(exam)) }

// The lists that lack a rank in an exam where the student has another, in the form's order.
pub fn Student.blank_lists(self) -> List<RankList> {
  // Of an exam that the student took, no seat is left out for want of a rank without a warning.
  claim every list: RankList {
    result.has(list)
      == (@qualifies_for(Seat { list }) and not @ranks.has(list) and @took(list.exam))
  }

  @lists().filter(list => not @ranks.has(list) and @took(list.exam))
}

// A rank from a category that the student has left doesn't count.
fn Student.took(self, exam: Exam) -> Bool {
  claim result == any list: RankList { list.exam == exam and @rank_for(Seat { list }) is not none }

  @lists_in(exam).any(list => @ranks.has(list))
}

// Everyone ahead of a student on a narrower list is ahead of them on a wider one too. So a larger
// rank there is a slip, such as two ranks that were swapped. This gives the list that it's past.
pub fn Student.swapped_with(self, list: RankList) -> RankList? {
  claim (result is not none) == any wider: RankList { @is_past(list, wider) }
  claim if result is some(named) { @is_past(list, named) }

  // The common list is named first, and the PwD list last.
  claim every wider: RankList {
    if @is_past(list, wider) and not wider.is_pwd {
      result == wider or result == RankList { exam: list.exam }
    }
  }

  rank = try @ranks.get(list)

  // One of these may be `list` itself, which a rank is never past.
  wider_lists = [
    RankList { exam: list.exam },
    RankList { ..list, is_pwd: false },
    RankList { ..list, category: :open },
  ]

  wider_lists.first_where(wider => @ranks.get(wider) is some(other) and rank > other)
}

spec fn Student.is_past(self, list: RankList, wider: RankList) -> Bool {
  wider.is_wider_than(list)
    and @ranks.get(list) is some(rank)
    and @ranks.get(wider) is some(other)
    and rank > other
}

pub fn Student.qualifies_for(self, seat: Seat) -> Bool {
  // Nobody is pointed to a seat that's kept for someone else, or turned away from one that isn't.
  spec is_kept_for_others = (seat.list.category != :open and seat.list.category != @category)
    or (seat.list.is_pwd and not @is_pwd)
    or (seat.is_female_only and not @is_female)
    or (seat.quota is :home(state) and state != @home_state)
    or seat.quota == :outside(@home_state)

  claim result == not is_kept_for_others

  is_in_quota = match seat.quota {
    :all_india => true
    :home(state) => state == @home_state
    :outside(state) => state != @home_state
  }

  is_in_quota and @belongs_on(seat.list) and (@is_female or not seat.is_female_only)
}

// Belonging to a reserved group only ever adds seats.
pub proof fn reservation_takes_no_seat_away(student: Student, seat: Seat) {
  spec unreserved = Student { home_state: student.home_state }
  claim if unreserved.qualifies_for(seat) { student.qualifies_for(seat) }
}

// The one rank that may be compared with this seat's cutoffs, if the student has one.
pub fn Student.rank_for(self, seat: Seat) -> Rank? {
  claim if result is some(rank) { @qualifies_for(seat) and @ranks.get(seat.list) == rank }
  claim if result is none { not @qualifies_for(seat) or not @ranks.has(seat.list) }

  if @qualifies_for(seat) { @ranks.get(seat.list) } else { none }
}
