import ../share/examples { chumathang, hanle, leh, march, nyoma, plan_by, village }

// The plans set off on March 10.
fn listed(was: Plan, now: Plan, open_from: Int, mountain: Mountain = hanle()) -> List<Text> {
  between(was, mountain, now, mountain, march(open_from))
    .map(it => "{it.date.day}: {it.was} > {it.now}")
}

test "the first open night isn't spent" {
  by_village = plan_by([leh, leh, leh, chumathang, village])
  expect listed(plan_by(), by_village, 14).is_empty()
  expect listed(plan_by(), by_village, 15) == ["14: Nyoma > Hanle village"]
  expect listed(plan_by(), plan_by(from: 20), each(1, 10)).is_empty()
}

test "neither the purpose nor a longer stay is a correction" {
  expect listed(plan_by(), Plan { ..plan_by(), purpose: "Comets", nights_on_site: 9 }, 17)
    .is_empty()
}

test "filling in a missing night is one, and so is blanking a night" {
  expect listed(plan_by([leh, none]), plan_by([none, leh]), 12)
    == ["10: Leh > no stop", "11: no stop > Leh"]
}

test "nights on site count too" {
  expect listed(plan_by([leh]), plan_by([leh, leh, nyoma]), 13)
    == ["11: Hanle Observatory > Leh", "12: Hanle Observatory > Nyoma"]
  expect listed(plan_by([leh]), plan_by([leh], from: 12), 12)
    == ["10: Leh > no night", "11: Hanle Observatory > no night"]
}

test "a closed stop is told from a new one of the same name, and from one that's unknown" {
  var entered = hanle()
  entered.stops[1].id = 7
  mountain = entered.replacing(hanle(), march(11).start_of_day())
  expect listed(plan_by([leh, 99]), plan_by([7, 7]), 12, mountain: mountain)
    == ["10: Leh (no longer listed) > Leh", "11: a stop (no longer listed) > Leh"]
}
