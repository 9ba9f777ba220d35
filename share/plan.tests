import ./examples { chumathang, hanle, leh, march, nyoma, plan_by, village }

test "a plan's dates follow from its first night" {
  plan = plan_by()
  expect plan.arrival() == march(15)
  expect plan.last_night() == march(17) and plan.departure() == march(18)
  expect plan_by(from: 30).arrival() == Date { year: 2027, month: 4, day: 4 }
}

expect plan_by().verdict(hanle()) is :passes

test "the first night at the observatory is checked too" {
  plan = plan_by([leh, leh, leh, chumathang])
  expect plan.verdict(hanle()) is :breaks_policy
  expect first_break(plan.findings(hanle())) == 4
  expect plan_by([]).findings(hanle()) == [:breaks(:too_high(3_500))]
}

test "of two bad nights, the earlier is the one that's marked" {
  expect first_break(plan_by([leh, chumathang, leh, village]).findings(hanle())) == 1
}

test "a blank night, or one at a stop that isn't listed, makes a plan incomplete" {
  plan = plan_by([leh, each(none, some(99)), leh, chumathang, nyoma])
  expect plan.verdict(hanle()) is :incomplete
}
