// How much room a student had, or lacked, in a past year. The page's figures and bars come from
// here.
import ./cutoffs { Closings, History }
import ./seats { Rank, Seat, Student }

// A student's rank beside the last rank that a seat admitted that year. Both are on the seat's
// list.
pub data Comparison { year: Int, seat: Seat, rank: Rank, closing: Rank }

pub fn last_admitted(closings: Closings) -> Rank {
  claim closings.has(result) and closings.all(closing => closing <= result)

  closings.max() else panic("there's always a round")
}

// The comparison for whichever of the student's seats left the most room that year.
pub fn best(student: Student, histories: [History], year: Int) -> Comparison? {
  claim if result is some(found) { is_fair(found, student, histories) and found.year == year }

  // If the student has a seat with data, there's a figure, and no round of it left more room.
  claim every history in histories {
    if student.rank_for(history.seat) is some(rank)
        and history.closings.get(year) is some(closings) {
      result is some(found)
        and closings.all(closing => closing * found.rank <= found.closing * rank)
    }
  }

  var most_room: Comparison? = none
  for history in histories {
    rank = student.rank_for(history.seat) else continue
    closing = last_admitted(history.closings.get(year) else continue)
    if most_room is some(other) and other.closing * rank >= closing * other.rank { continue }
    most_room = Comparison { year, seat: history.seat, rank, closing }
  }

  most_room
}

spec fn is_fair(found: Comparison, student: Student, histories: [History]) -> Bool {
  student.qualifies_for(found.seat)
    and student.ranks.get(found.seat.list) == found.rank
    and any history in histories {
      history.seat == found.seat
        and history.closings.get(found.year) is some(closings)
        and closings.has(found.closing)
    }
}

// A year's figures never contradict what's said of it, as a falling bar would in a cleared year.
pub proof fn the_figures_agree_with_the_outcome(student: Student, histories: [History], year: Int) {
  spec outcome = cutoffs.outcome(student, histories, year)
  spec shown = best(student, histories, year)
  claim (outcome == :cleared) == (shown is some(found) and found.rank <= found.closing)
  claim outcome.is_near()
    == (shown is some(found) and 0 < (found.rank - found.closing) * 100 <= found.closing * 5)
  claim if outcome == :missed { shown is not none }
  claim if outcome == :no_seat { shown is none }
}

// The seats that the student has a rank for, beginning with the one that last left the most room.
pub fn usable(student: Student, histories: [History]) -> List<History> {
  claim every history in result {
    student.qualifies_for(history.seat) and student.ranks.has(history.seat.list)
  }

  // None of those seats is left out, or given twice.
  claim is_permutation(
    result,
    histories.filter(history => student.rank_for(history.seat) is not none),
  )

  found = histories.filter(history => student.rank_for(history.seat) is not none)
  found.sorted_by(history => -latest_percent(student, history))
}

fn latest_percent(student: Student, history: History) -> Int {
  alone = [history]
  latest = cutoffs.years.filter_map(year => best(student, alone, year)).last() else return 0
  latest.closing * 100 / latest.rank
}

// 0 if the rank was the closing rank, 1 if the seat closed at twice the rank, and -1 at half of it.
// Unlike the ranks themselves, this means the same on every list.
pub fn Comparison.room(self) -> F64 { (F64(@closing) / F64(@rank)).log2() }
