import ../rules/days { days }

test "a load passes through the middle of the columns that its train hides" {
  market = days[0].market() else panic("day 1 has no market")

  // The rails are in the columns 6, 5 and 6, and the Local leans into column 5, 6 and 5.
  expect rails(market).xs == [410, 350, 410]
  expect load(market, :milk).xs == [410, 350, 410]
  expect load(market, :local).xs == [380, 380, 380]
}

test "a course eases from row to row, and is straight beyond them" {
  course = Course { xs: [100, 160] }
  expect [-500, 114, 178, 242, 900].map(y => course.x_at(y)) == [100.0, 100.0, 130.0, 160.0, 160.0]
  expect course.line().starts_with("M100 -14C100 28 100 72 100 114C100 156 160 200 160 242")
}
