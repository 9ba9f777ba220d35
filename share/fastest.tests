import ./examples {
  chumathang, delhi, hanle, hanle_without, leh, march, nyoma, plan_by, upshi, village,
}
import ./mountain { StopId }

test "the fastest way up rests at Leh, and keeps the rest of the plan" {
  expect finish(hanle(), plan_by([delhi, village]), 0)
    == plan_by([leh, leh, leh, chumathang, nyoma])
}

test "nights that are kept are built on, even half way through a rest" {
  plan = plan_by([delhi, leh, upshi, village])
  expect finish(hanle(), plan, 3)?.arrival() == march(17)
}

test "the earliest arrival can't take back a night that has passed" {
  plan = plan_by([delhi, delhi, delhi, leh])
  expect earliest(hanle(), plan, march(each(1, 10)))?.arrival() == march(15)
  expect earliest(hanle(), plan, march(12))?.arrival() == march(17)
}

test "there's no going on from a night that's missing or at fault" {
  expect finish(hanle(), plan_by([leh, each(none, some(nyoma))]), 2) is none
}

test "there's no way up across a gap that's wider than a night's climb" {
  expect finish(hanle_without([chumathang]), plan_by([]), 0) is none
  expect finish(Mountain { ..hanle(), stops: [] }, plan_by([]), 0) is none
}

test "an observatory below the entry altitude needs no stop" {
  expect finish(Mountain { ..hanle(), altitude: 3_500 }, plan_by(), 0) == plan_by([])
}

// Each stop's id is its altitude.
fn mountain_of(policy: Policy, altitudes: [Altitude], top: Altitude) -> Mountain {
  stops = altitudes.map(altitude => Stop { id: altitude, name: "Camp {altitude}", altitude })
  Mountain { name: "Top", altitude: top, policy, stops }
}

test "a lower stop wins when the highest would bring on a rest" {
  mountain = mountain_of(hanle().policy, [3_500, 3_400], 3_900)
  expect finish(mountain, plan_by([]), 0) == plan_by([3_400])
}

test "a way up may take thirty nights, but no more" {
  policy = Policy { ..hanle().policy, entry_altitude: 0, nightly_climb: 100, rest_nights: 0 }
  ladder = mountain_of(policy, List.filled_by(30, i => Altitude(100 * (i + 1))), 3_100)
  expect finish(ladder, plan_by([]), 0)?.nights.size == 30
  expect finish(ladder, plan_by([100, 100]), 2) is none
}

type Few = Int where 1 <= it <= 4

// This tries every plan of up to `room` more nights, and judges each as a saved one is judged.
fn can_arrive(mountain: Mountain, nights: List<StopId?>, room: Int) -> Bool {
  if room < 0 { return false }
  plan_by(nights).verdict(mountain) is :passes
    or (mountain.stops + mountain.closed_stops.map(it => it.stop())).any(
      stop => can_arrive(mountain, nights + [some(stop.id)], room - 1)
    )
}

fn small_mountain(gaps: [Few; 4], climb: Few, rest_after: Few, rest: Few) -> Mountain {
  policy = Policy {
    entry_altitude: 300,
    nightly_climb: 100 * (climb + 2),
    rest_after: 200 * rest_after,
    rest_floor: 100,
    rest_nights: rest - 1,
  }

  heights = List.filled_by(4, i => Altitude(100 * gaps[..=i].sum()))
  mountain_of(policy, heights[..3], heights[3])
}

test "the way that's found passes the check, and no shorter one does" (
  gaps: [Few; 4],
  climb: Few,
  rest_after: Few,
  rest: Few,
) {
  mountain = small_mountain(gaps, climb, rest_after, rest)
  found = finish(mountain, plan_by([]), 0)
  if found is some(plan) { expect plan.verdict(mountain) is :passes }
  expect not can_arrive(mountain, [], min(found?.nights.size else 7, 7) - 1)
}

test "a way up may use a closed stop until the day that it closed, and no shorter one passes" (
  gaps: [Few; 4],
  climb: Few,
  rest_after: Few,
  rest: Few,
  days_open: Few,
) {
  whole = small_mountain(gaps, climb, rest_after, rest)
  closing = whole.stops[each(0..3)].id
  mountain = Mountain { ..whole, stops: whole.stops.filter(stop => stop.id != closing) }.replacing(
    whole,
    march(9 + days_open).start_of_day(),
  )
  found = finish(mountain, plan_by([], from: 10), 0)
  if found is some(plan) {
    expect plan.verdict(whole) is :passes
    expect (plan.nights.find_last_where(night => night == closing) else -1) < days_open - 1
  }

  expect not can_arrive(mountain, [], min(found?.nights.size else 6, 6) - 1)
}

type Move = stay | up | down | blank
type Moves = List<Move> where it.size <= 6

// Nights that are drawn one by one seldom pass, so these start low and go from stop to stop.
fn nights_after(mountain: Mountain, moves: [Move]) -> List<StopId?> {
  var nights = List<StopId?>(), level = 0
  for move in moves {
    if move is :down { level = max(level - 1, 0) }
    if move is :up and not nights.is_empty() { level = min(level + 1, 2) }
    nights.push(if move is :blank { none } else { mountain.stops[level].id })
  }

  nights
}

test "someone on the way keeps the nights that have passed, and can't arrive any sooner" (
  gaps: [Few; 4],
  climb: Few,
  rest_after: Few,
  rest: Few,
  passed: Moves,
  ahead: Moves,
) {
  mountain = small_mountain(gaps, climb, rest_after, rest)
  slept = nights_after(mountain, passed)
  plan = plan_by(nights_after(mountain, passed + ahead), from: 10)
  found = earliest(mountain, plan, march(10 + passed.size))
  if found is some(best) {
    expect best.verdict(mountain) is :passes and best.nights[..slept.size] == slept
  }

  nights_to_go = found.map(best => best.nights.size - slept.size) else 6
  expect not can_arrive(mountain, slept, min(nights_to_go, 6) - 1)
}
