// The search deals in stops and paces, and the check in a plan's nights. These lemmas show that a
// plan passes the check just when the search could have found it.
part of fastest

// Returns the pace after the first `count` nights, or none if one of them is missing or at fault.
spec fn pace_on(mountain: Mountain, plan: Plan, count: Int) -> Pace? {
  decreases count

  if count <= 0 { return Pace {} }
  pace = try pace_on(mountain, plan, count - 1)
  stop = try plan.stop_at(mountain, count - 1)
  if not may_go(mountain, pace, stop.altitude) { return none }

  after_night(mountain.policy, pace, stop.altitude)
}

spec fn leads_to(mountain: Mountain, plan: Plan, start: Start) -> Bool {
  plan.first_night == start.first_night and pace_on(mountain, plan, start.kept) == start.pace
}

spec fn can_be_found(mountain: Mountain, plan: Plan, kept: Size, other: Plan) -> Bool {
  pace_on(mountain, plan, kept) is some(pace) and any stops: List<Stop> {
    kept + stops.size == other.nights.size
      and leads_up(mountain, Start { first_night: plan.first_night, kept, pace }, stops)
  }
}

proof fn passing_plans_can_be_found(mountain: Mountain, plan: Plan, kept: Size, other: Plan) {
  require carries_on(mountain, plan, kept, other)
  claim can_be_found(mountain, plan, kept, other)

  passes_by_pace(mountain, other)
  a_bad_night_is_final(mountain, other, kept, other.nights.size)
  same_nights_same_pace(mountain, plan, other, kept)
  if pace_on(mountain, other, kept) is some(pace) {
    start = Start { first_night: plan.first_night, kept, pace }
    nights_are_a_route(mountain, other, start, other.nights.size)

    // Its nights after the kept ones are the route.
    prove leads_up(mountain, start, stops_of(mountain, other, kept, other.nights.size))
  }
}

proof fn found_plans_pass(
  mountain: Mountain,
  plan: Plan,
  start: Start,
  stops: [Stop],
  found: Plan,
) {
  require begin_alike(plan, found, start.kept) and found.nights.size == start.kept + stops.size
  require every i in 0..stops.size { found.nights[start.kept + i] == stops[i].id }
  require leads_to(mountain, plan, start) and leads_up(mountain, start, stops)
  claim found.verdict(mountain) is :passes

  // The kept nights lead to `start`, and the route goes on from there.
  same_nights_same_pace(mountain, plan, found, start.kept)
  a_route_is_nights(mountain, found, start, stops)
  passes_by_pace(mountain, found)
}

proof fn passes_by_pace(mountain: Mountain, plan: Plan) {
  claim (plan.verdict(mountain) is :passes)
    == (pace_on(mountain, plan, plan.nights.size) is some(pace)
      and may_go(mountain, pace, mountain.altitude))

  walks_alike(mountain, plan, plan.nights.size)
}

proof fn walks_alike(mountain: Mountain, plan: Plan, count: Size) {
  require count <= plan.nights.size
  claim ascent.walk(mountain.policy, plan.altitudes(mountain), count)
    == pace_on(mountain, plan, count)
  decreases count

  if count > 0 { walks_alike(mountain, plan, count - 1) }
}

proof fn a_bad_night_is_final(mountain: Mountain, plan: Plan, count: Size, later: Size) {
  require count <= later
  claim if pace_on(mountain, plan, count) is none { pace_on(mountain, plan, later) is none }
  decreases later

  if count < later { a_bad_night_is_final(mountain, plan, count, later - 1) }
}

proof fn same_nights_same_pace(mountain: Mountain, plan: Plan, other: Plan, count: Size) {
  require begin_alike(plan, other, count)
  claim pace_on(mountain, plan, count) == pace_on(mountain, other, count)
  decreases count

  if count > 0 { same_nights_same_pace(mountain, plan, other, count - 1) }
}

proof fn a_route_is_nights(mountain: Mountain, plan: Plan, start: Start, stops: [Stop]) {
  require start.kept + stops.size <= plan.nights.size and leads_to(mountain, plan, start)
  require every i in 0..stops.size { plan.nights[start.kept + i] == stops[i].id }
  require pace_after(mountain, start, stops) is not none
  claim pace_on(mountain, plan, start.kept + stops.size) == pace_after(mountain, start, stops)
  decreases stops.size

  if stops.size > 0 {
    a_route_is_nights(mountain, plan, start, stops[..stops.size - 1])
  }
}

proof fn nights_are_a_route(mountain: Mountain, plan: Plan, start: Start, count: Size) {
  require start.kept <= count <= plan.nights.size and leads_to(mountain, plan, start)
  require pace_on(mountain, plan, count) is not none
  claim pace_after(mountain, start, stops_of(mountain, plan, start.kept, count))
    == pace_on(mountain, plan, count)
  claim stops_of(mountain, plan, start.kept, count).size == count - start.kept
  decreases count

  if start.kept < count { nights_are_a_route(mountain, plan, start, count - 1) }
}

spec fn stops_of(mountain: Mountain, plan: Plan, from: Int, to: Int) -> [Stop] {
  decreases to - from

  if to <= from { return [] }
  stop = plan.stop_at(mountain, to - 1) else return []
  stops_of(mountain, plan, from, to - 1) + [stop]
}
