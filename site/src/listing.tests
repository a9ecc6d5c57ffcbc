import ./catalog/archive
import ./rules/samples { common, history, obc, obc_student }
import ./student_file

const program = Program { college: :marwa, subject: :civil }

fn listed(closing_by_year: [Int]) -> Listing {
  Listing(program, [history(common, closing_by_year)], obc_student(1000), :jaipur)
}

fn closing_at(closing: Int) -> List<History> { [history(common, [closing])] }

test "a listing's figures skip the missing years" {
  listing = listed([2000, 0, 8000, 0, 0])
  expect listing.usual_room() == 2.0
  expect listing.latest()?.year == 2024
  expect listed([]).usual_room() is none
}

test "a year that's missing for one seat shows no figure from another" {
  histories = [history(common, [500, 980]), history(obc, [])]
  listing = Listing(program, histories, obc_student(1000, obc_rank: 300), :jaipur)
  expect listing.record()[..2] == [:missing, :near_but_missing]
  expect listing.latest() is none and listing.usual_room() is none
}

test "listings go from likely to distant, with the closest first in each" {
  ordered = in_order([[], [100], [9000], [800], [990], [1100]].map(closings => listed(closings)))
  expect ordered.map(listing => listing.latest()?.closing else 0) == [1100, 9000, 990, 800, 100, 0]
}

test "Add all goes from distant to likely, with the least room first in each" {
  ordered = hardest_first(
    [[9000], [990], [], [800], [1100], [100], [970]].map(closings => listed(closings))
  )

  expect ordered.map(listing => listing.latest()?.closing else 0)
    == [100, 800, 0, 970, 990, 1100, 9000]
}

test "a program with no dot leads its outlook, and only an exact tie goes by name" {
  student = obc_student(100_000, obc_rank: 300)
  cases: List<(programs.Subject, List<History>)> = [
    (:civil, closing_at(99_001)),
    (:data_science, closing_at(99_001)),
    (:aerospace, closing_at(99_001)),
    (:mechanical, closing_at(99_000)),
    (:metallurgy, closing_at(99_000) + [history(obc, [])]),
  ]

  listings = cases.map(
    ((subject, histories)) => Listing(Program { ..program, subject }, histories, student, :jaipur)
  )

  expect listings.all(listing => listing.outlook == :borderline)
  expect hardest_first(listings).map(listing => listing.program.subject)
    == [:metallurgy, :mechanical, :aerospace, :data_science, :civil]
}

test "being safe changes neither the finder's order nor Add all's" {
  student = student_file.example().student
  marked = programs.all().map(found => Listing(found, archive.histories(found), student, :kota))
  plain = marked.map(listing => Listing { ..listing, is_safe: false })
  expect marked.count(listing => listing.is_safe) == 111
  expect in_order(marked).map(it => it.program) == in_order(plain).map(it => it.program)
  expect hardest_first(marked).map(it => it.program) == hardest_first(plain).map(it => it.program)
}
