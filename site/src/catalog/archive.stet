// Makes up five years of closing ranks. Each program has its own seed, so the numbers are the same
// on every visit. Like a real archive, this one has gaps.
import random { Rng }
import ../rules/cutoffs { Closings, History }
import ../rules/seats { Category, Quota, Rank, RankList, Seat }
import ./colleges { College }
import ./programs { Program }

pub fn histories(program: Program) -> List<History> {
  var rng = random.new(Int(program.college) * 100 + Int(program.subject))
  levels = levels_by_year(program, edit rng)

  var made = List<History>()
  for seat in seats_at(program.college) {
    var closings = Map<Int, Closings>()
    for year, level in levels {
      if rng.chance(chance_unfilled(seat)) { continue }
      closings[year] = rounds_up_to(level * seat_scale(seat) * wobble(edit rng, 0.07), edit rng)
    }

    made.push(History { seat, closings })
  }

  made
}

fn seats_at(college: College) -> List<Seat> {
  exam = college.kind.exam
  if college.kind == :private { return [Seat { list: RankList { exam } }] }

  var found = List<Seat>()
  for quota in quotas_at(college) {
    for category in Category.all {
      list = RankList { exam, category }
      found.push(Seat { list, quota })
      found.push(Seat { list, quota, is_female_only: true })
      found.push(Seat { list: RankList { ..list, is_pwd: true }, quota })
    }
  }

  found
}

fn quotas_at(college: College) -> List<Quota> {
  state = college.town.state
  match college.kind {
    :regional => [:home(state), :outside(state)]
    :state => [:home(state)]
    else => [:all_india]
  }
}

// Where an open seat closed in each year that has records. A program drifts in or out of fashion,
// a few are new, and a few have lost a year.
fn levels_by_year(program: Program, edit rng: Rng) -> Map<Int, F64> {
  top = F64(program.college.top_closing)
  var level = (top + top.sqrt() * F64(program.subject.ease) * 6.0) * wobble(edit rng, 0.05)
  drift = wobble(edit rng, 0.07)
  opened = first_intake(program, edit rng)

  var levels = Map<Int, F64>()
  for year in cutoffs.years {
    level *= drift
    if year >= opened and not rng.chance(0.04) { levels[year] = level * wobble(edit rng, 0.13) }
  }

  levels
}

// Data science is a young subject. At a few colleges it's only now taking its first students.
fn first_intake(program: Program, edit rng: Rng) -> Int {
  (chance_new, latest) = if program.subject == :data_science { (0.7, 2027) } else { (0.02, 2025) }
  if rng.chance(chance_new) { rng.between(2024, latest) } else { cutoffs.first_year }
}

// Seats that few people qualify for sometimes go unfilled, which leaves no closing rank.
fn chance_unfilled(seat: Seat) -> F64 {
  if seat.list.is_pwd {
    0.15
  } else if seat.is_female_only and seat.list.category != :open {
    0.04
  } else {
    0.0
  }
}

// How a seat's closing rank compares with an open seat's. A category's list is much shorter than
// the common list, so its numbers are smaller although its seats are easier to get.
fn seat_scale(seat: Seat) -> F64 {
  var scale = category_scale(seat.list.category)
  if seat.list.is_pwd { scale *= 0.04 }
  if seat.is_female_only { scale *= 1.5 }
  if seat.quota is :home(_) { scale *= 1.3 }
  scale
}

table category_scale(category: Category) -> F64 {
  :open => 1.0
  :ews  => 0.17
  :obc  => 0.37
  :sc   => 0.19
  :st   => 0.09
}

// Seats that are given up go to later ranks, so each round closes a little later than the last.
fn rounds_up_to(final_closing: F64, edit rng: Rng) -> Closings {
  share_still_to_come = [1.0, 0.55, 0.3, 0.12, 0.0]
  slide = 0.08 + 0.14 * rng.float()

  var closings: Closings = [1; cutoffs.round_count]
  for at, share in share_still_to_come {
    closing = (final_closing * (1.0 - slide * share)).ceil().to_int() else panic("it's finite")
    closings[at] = Rank.of(closing) else panic("it's a plausible rank")
  }

  closings
}

// A factor that's within `spread` of 1.
fn wobble(edit rng: Rng, spread: F64) -> F64 { 1.0 + spread * (2.0 * rng.float() - 1.0) }
