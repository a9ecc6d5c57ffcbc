import ./rules/samples { common, history, obc, obc_student }

const program = Program { college: :marwa, subject: :civil }

fn listed(closing_by_year: [Int]) -> Listing {
  Listing(program, [history(common, closing_by_year)], obc_student(1000), :jaipur)
}

test "a listing's figures skip the years without data" {
  listing = listed([2000, 0, 8000, 0, 0])
  expect listing.usual_room() == 2.0
  expect listing.latest()?.year == 2024
  expect listed([]).usual_room() is none
}

test "a year that's missing for one seat shows no figure from another" {
  histories = [history(common, [500, 980]), history(obc, [])]
  listing = Listing(program, histories, obc_student(1000, obc_rank: 300), :jaipur)
  expect listing.record()[..2] == [:missing, :near_but_missing]
  expect listing.latest() is none and listing.usual_room() is none
}

test "listings go from likely to distant, with the closest first in each" {
  ordered = in_order([[], [100], [9000], [800], [990], [1100]].map(closings => listed(closings)))
  expect ordered.map(listing => listing.latest()?.closing else 0) == [1100, 9000, 990, 800, 100, 0]
}
