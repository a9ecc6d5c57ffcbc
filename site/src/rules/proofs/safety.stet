// The lemma behind `is_safe`'s claim.
part of safety

proof fn the_recorded_years_settle_it(student: Student, histories: [History]) {
  spec record = outlook.outcomes(student, histories)
  spec recorded = cutoffs.years.filter(year => has_data_ranked_or_not(student, histories, year))
  spec always_roomy = recorded.all(year => has_room_to_spare(student, histories, year))
  claim every at in 0..5 {
    if record[at] == :cleared or record[at].is_failure() {
      has_data_ranked_or_not(student, histories, 2022 + at)
    }
  }

  claim every at in 0..5 { (record[at] == :no_seat) == (record[0] == :no_seat) }
  claim always_roomy == every at in 0..5 {
    if has_data_ranked_or_not(student, histories, 2022 + at) {
      has_room_to_spare(student, histories, 2022 + at)
    }
  }

  claim if always_roomy {
    every at in 0..5 {
      has_data_ranked_or_not(student, histories, 2022 + at) == (record[at] == :cleared)
    }
  }

  claim if always_roomy { recorded.size == outlook.cleared_years(record) }
}
