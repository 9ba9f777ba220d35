// The search deals in stops and paces, and the check in a plan's nights. These lemmas show that a
// plan passes the check just when the search could have found it.
part of fastest

// Returns the pace after the first `count` nights, or none if one of them is missing or at fault.
spec fn pace_on(mountain: Mountain, nights: [StopId?], count: Int) -> Pace? {
  decreases count

  if count <= 0 { return Pace {} }
  pace = try pace_on(mountain, nights, count - 1)
  stop = try stop_for(mountain, try nights.get(count - 1))
  if not may_go(mountain, pace, stop.altitude) { return none }

  after_night(mountain.policy, pace, stop.altitude)
}

spec fn can_be_found(mountain: Mountain, plan: Plan, kept: Size, other: Plan) -> Bool {
  pace_on(mountain, plan.nights, kept) is some(start) and any stops: List<Stop> {
    kept + stops.size == other.nights.size and leads_up(mountain, start, stops)
  }
}

proof fn passing_plans_can_be_found(mountain: Mountain, plan: Plan, kept: Size, other: Plan) {
  require carries_on(mountain, plan, kept, other)
  claim can_be_found(mountain, plan, kept, other)

  passes_by_pace(mountain, other)
  a_bad_night_is_final(mountain, other.nights, kept, other.nights.size)
  same_nights_same_pace(mountain, plan.nights, other.nights, kept)
  if pace_on(mountain, other.nights, kept) is some(start) {
    nights_are_a_route(mountain, other.nights, kept, start, other.nights.size)

    // Its nights after the kept ones are the route.
    prove leads_up(mountain, start, stops_of(mountain, other.nights, kept, other.nights.size))
  }
}

proof fn found_plans_pass(
  mountain: Mountain,
  plan: Plan,
  kept: Size,
  start: Pace,
  stops: [Stop],
  found: Plan,
) {
  require begin_alike(plan.nights, found.nights, kept) and found.nights.size == kept + stops.size
  require every i in 0..stops.size { found.nights[kept + i] == stops[i].id }
  require pace_on(mountain, plan.nights, kept) == start and leads_up(mountain, start, stops)
  claim found.verdict(mountain) is :passes

  // The kept nights lead to `start`, and the route goes on from there.
  same_nights_same_pace(mountain, plan.nights, found.nights, kept)
  a_route_is_nights(mountain, found.nights, kept, start, stops)
  passes_by_pace(mountain, found)
}

proof fn passes_by_pace(mountain: Mountain, plan: Plan) {
  claim (plan.verdict(mountain) is :passes)
    == (pace_on(mountain, plan.nights, plan.nights.size) is some(pace)
      and may_go(mountain, pace, mountain.altitude))

  walks_alike(mountain, plan, plan.nights.size)
}

proof fn walks_alike(mountain: Mountain, plan: Plan, count: Size) {
  require count <= plan.nights.size
  claim ascent.walk(mountain.policy, plan.altitudes(mountain), count)
    == pace_on(mountain, plan.nights, count)
  decreases count

  if count > 0 { walks_alike(mountain, plan, count - 1) }
}

proof fn a_bad_night_is_final(mountain: Mountain, nights: [StopId?], count: Size, later: Size) {
  require count <= later
  claim if pace_on(mountain, nights, count) is none { pace_on(mountain, nights, later) is none }
  decreases later

  if count < later { a_bad_night_is_final(mountain, nights, count, later - 1) }
}

proof fn same_nights_same_pace(
  mountain: Mountain,
  nights: [StopId?],
  other: [StopId?],
  count: Size,
) {
  require begin_alike(nights, other, count)
  claim pace_on(mountain, nights, count) == pace_on(mountain, other, count)
  decreases count

  if count > 0 { same_nights_same_pace(mountain, nights, other, count - 1) }
}

proof fn a_route_is_nights(
  mountain: Mountain,
  nights: [StopId?],
  kept: Size,
  start: Pace,
  stops: [Stop],
) {
  require kept + stops.size <= nights.size and pace_on(mountain, nights, kept) == start
  require every i in 0..stops.size { nights[kept + i] == stops[i].id }
  require pace_after(mountain, start, stops) is not none
  claim pace_on(mountain, nights, kept + stops.size) == pace_after(mountain, start, stops)
  decreases stops.size

  if stops.last() is some(stop) {
    a_route_is_nights(mountain, nights, kept, start, stops[..stops.size - 1])
    is_found_by_its_id(mountain, stop)
  }
}

proof fn nights_are_a_route(
  mountain: Mountain,
  nights: Nights,
  kept: Size,
  start: Pace,
  count: Size,
) {
  require kept <= count <= nights.size and pace_on(mountain, nights, kept) == start
  require pace_on(mountain, nights, count) is not none
  claim pace_after(mountain, start, stops_of(mountain, nights, kept, count))
    == pace_on(mountain, nights, count)
  claim stops_of(mountain, nights, kept, count).size == count - kept
  decreases count

  if kept < count { nights_are_a_route(mountain, nights, kept, start, count - 1) }
}

spec fn stops_of(mountain: Mountain, nights: [StopId?], from: Int, to: Int) -> [Stop] {
  decreases to - from

  if to <= from { return [] }
  stop = stop_for(mountain, nights.get(to - 1) else none) else return []
  stops_of(mountain, nights, from, to - 1) + [stop]
}

// This rests on the rule that no two stops share an id.
proof fn is_found_by_its_id(mountain: Mountain, stop: Stop) {
  require mountain.stops.has(stop)
  claim stop_for(mountain, stop.id) == stop
}
