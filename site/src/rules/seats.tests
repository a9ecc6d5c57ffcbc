const common = RankList { exam: :main }
const obc = RankList { exam: :main, category: :obc }

fn meera() -> Student {
  var student = Student { home_state: :rajasthan, category: :obc, is_female: true }
  student.ranks[common] = 9000
  student.ranks[obc] = 2500
  student
}

test "each seat gets the rank from its own list" {
  expect meera().rank_for(Seat { list: common }) == 9000
  expect meera().rank_for(Seat { list: obc, is_female_only: true }) == 2500
  expect meera().rank_for(Seat { list: RankList { exam: :advanced } }) is none
}

test "a rank stays behind when the category changes" {
  student = Student { ..meera(), category: :sc }
  expect student.rank_for(Seat { list: obc }) is none
  expect student.rank_for(Seat { list: RankList { exam: :main, category: :sc } }) is none
  expect student.rank_for(Seat { list: common }) == 9000
}

test "a student has the home quota in one state, and the other quota everywhere else" {
  expect meera().qualifies_for(Seat { list: common, quota: :home(:rajasthan) })
  expect meera().qualifies_for(Seat { list: common, quota: :outside(:kerala) })
  expect not meera().qualifies_for(Seat { list: common, quota: :home(:kerala) })
  expect not meera().qualifies_for(Seat { list: common, quota: :outside(:rajasthan) })
}

test "PwD and female-only seats are for those students alone" {
  pwd_seat = Seat { list: RankList { ..obc, is_pwd: true } }
  female_seat = Seat { list: common, is_female_only: true }
  expect not meera().qualifies_for(pwd_seat)
  expect Student { ..meera(), is_pwd: true }.qualifies_for(pwd_seat)
  expect meera().qualifies_for(female_seat)
  expect not Student { ..meera(), is_female: false }.qualifies_for(female_seat)
}
