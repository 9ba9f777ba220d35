// The fastest way up that the policy allows. Climbing as high as possible each night doesn't find
// it, since that can bring on a rest which a lower stop would have put off. So this tries every
// route, a night at a time, and drops one only when another has done at least as well.
import time { Date }
import ./ascent { Pace, after_night, fault }
import ./mountain { Altitude, Mountain, Policy, Stop }
import ./plan { Nights, Plan, days_after, max_nights, stop_for, stops_on }

part proofs/fastest

// Where a search begins: after the first `kept` nights of a visit.
data Start { first_night: Date, kept: Size, pace: Pace }

data Route { stops: List<Stop>, pace: Pace }

// Returns the plan that sets off when this one does and arrives soonest. The nights before
// `open_from` are spent, and stay as they are. That's the `first_open_night`, so it's today, or
// tomorrow once tonight is checked in.
pub fn earliest(mountain: Mountain, plan: Plan, open_from: Date) -> Plan? {
  claim if result is some(best) {
    is_open_to(mountain, plan, open_from, best) and best == Plan { ..plan, nights: best.nights }
  }

  claim every other: Plan {
    if is_open_to(mountain, plan, open_from, other) {
      result is some(best) and best.nights.size <= other.nights.size
    }
  }

  // The harms: someone whose plan passes is told that they can't make it, or someone on the way is
  // promised an arrival on a night that's spent.
  claim if plan.verdict(mountain) is :passes {
    result is some(best) and best.arrival() <= plan.arrival()
  }

  claim if result is some(best) and plan.arrival() >= open_from { best.arrival() >= open_from }

  spent = time.days_between(plan.first_night, open_from).clamp(0, plan.nights.size)
  prove every other: Plan {
    if is_open_to(mountain, plan, open_from, other) { carries_on(mountain, plan, spent, other) }
  } by {
    prove if spent > 0 { other.nights[spent - 1] == plan.nights[spent - 1] }
  }

  finish(mountain, plan, spent)
}

// Keeps the plan's first `kept` nights, and goes on from there by the fastest way. Returns none if
// one of those is missing or at fault, or if there's no way on.
pub fn finish(mountain: Mountain, plan: Plan, kept: Size) -> Plan? {
  require kept <= plan.nights.size
  claim if result is some(best) {
    carries_on(mountain, plan, kept, best) and best == Plan { ..plan, nights: best.nights }
  }

  claim every other: Plan {
    if carries_on(mountain, plan, kept, other) {
      result is some(best) and best.nights.size <= other.nights.size
    }
  }

  prove every other: Plan {
    if carries_on(mountain, plan, kept, other) { can_be_found(mountain, plan, kept, other) }
  } by {
    passing_plans_can_be_found(mountain, plan, kept, other)
  }

  var pace = Pace {}
  for at in 0..kept {
    invariant pace_on(mountain, plan, at) == pace

    proof a_bad_night_is_final(mountain, plan, at + 1, kept)
    stop = try plan.stop_at(mountain, at)
    if not may_go(mountain, pace, stop.altitude) { return none }
    pace = after_night(mountain.policy, pace, stop.altitude)
  }

  start = Start { first_night: plan.first_night, kept, pace }
  way_on = try search(mountain, start, max_nights - kept)
  nights = try Nights.of(plan.nights[..kept] + way_on.map(stop => some(stop.id)))
  best = Plan { ..plan, nights }
  proof found_plans_pass(mountain, plan, start, way_on, best)
  best
}

// Returns the fewest stops, up to `room` of them, that lead from `start` to the observatory.
fn search(mountain: Mountain, start: Start, room: Size) -> List<Stop>? {
  claim if result is some(stops) { stops.size <= room and leads_up(mountain, start, stops) }
  claim every other: List<Stop> {
    if other.size <= room and leads_up(mountain, start, other) {
      result is some(stops) and stops.size <= other.size
    }
  }

  var routes: List<Route> = [Route { stops: [], pace: start.pace }]
  for nights in 0..=room {
    invariant every route in routes {
      route.stops.size == nights and is_real(mountain, start, route)
    }

    // Every route of this length that the policy allows is matched by one that was kept.
    invariant every other: List<Stop> {
      if other.size == nights and pace_after(mountain, start, other) is some(pace) {
        is_matched(routes, pace)
      }
    }

    if routes.first_where(route => may_go(mountain, route.pace, mountain.altitude)) is some(best) {
      return best.stops
    }

    choices = stops_on(mountain, days_after(start.first_night, start.kept + nights))
    longer = one_night_on(mountain, routes, choices)
    prove every other: List<Stop> {
      if other.size == nights + 1 and pace_after(mountain, start, other) is some(pace) {
        is_matched(longer, pace)
      }
    } by {
      stays_matched(mountain, start, routes, choices, longer, other)
    }

    routes = longer
  }

  none
}

fn one_night_on(mountain: Mountain, routes: [Route], choices: [Stop]) -> List<Route> {
  claim every longer in result {
    any route in routes { continues(mountain, route, choices, longer) }
  }

  claim every route in routes { are_tried(mountain, route, choices, result) }

  var best = List<Route>()
  for done, route in routes {
    for stop in choices {
      // Keeping a better route never loses what an earlier one led to.
      invariant every earlier in routes[..done] { are_tried(mountain, earlier, choices, best) }

      if not may_go(mountain, route.pace, stop.altitude) { continue }
      pace = after_night(mountain.policy, route.pace, stop.altitude)
      keep_best(edit best, Route { stops: route.stops + [stop], pace })
    }
  }

  best
}

fn keep_best(edit routes: List<Route>, take route: Route) {
  claim every kept in routes { kept == route or (old routes).has(kept) }
  claim is_matched(routes, route.pace)
  claim every pace: Pace {
    if is_matched(old routes, pace) { is_matched(routes, pace) }
  }

  if is_matched(routes, route.pace) { return }
  routes.retain(other => not is_as_good(route.pace, other.pace))
  routes.push(route)
}

fn may_go(mountain: Mountain, pace: Pace, altitude: Altitude) -> Bool {
  fault(mountain.policy, pace, altitude) is none
}

fn is_matched(routes: [Route], pace: Pace) -> Bool {
  routes.any(route => is_as_good(route.pace, pace))
}

// Whatever the policy allows after `other`, it allows after `pace` too.
fn is_as_good(pace: Pace, other: Pace) -> Bool {
  pace.altitude == other.altitude
    and pace.climbed <= other.climbed
    and pace.resting >= other.resting
}

// ## For the proofs

// `other` passes the check, sets off with `plan`, and has each of its nights before `open_from`.
spec fn is_open_to(mountain: Mountain, plan: Plan, open_from: Date, other: Plan) -> Bool {
  other.verdict(mountain) is :passes
    and other.first_night == plan.first_night
    and every i in 0..plan.nights.size {
      if i < time.days_between(plan.first_night, open_from) {
        i < other.nights.size and other.nights[i] == plan.nights[i]
      }
    }
}

// `other` passes the check, sets off with the plan, and begins with the plan's first `kept` nights.
spec fn carries_on(mountain: Mountain, plan: Plan, kept: Size, other: Plan) -> Bool {
  other.verdict(mountain) is :passes and begin_alike(plan, other, kept)
}

spec fn begin_alike(plan: Plan, other: Plan, count: Int) -> Bool {
  plan.first_night == other.first_night
    and count <= plan.nights.size
    and count <= other.nights.size
    and every i in 0..count { plan.nights[i] == other.nights[i] }
}

spec fn leads_up(mountain: Mountain, start: Start, stops: [Stop]) -> Bool {
  pace_after(mountain, start, stops) is some(pace) and may_go(mountain, pace, mountain.altitude)
}

// This is true if `stop` counts for the route's night that follows `earlier` others.
spec fn is_open(mountain: Mountain, start: Start, earlier: Size, stop: Stop) -> Bool {
  start.first_night.plus_days(start.kept + earlier) is some(date)
    and stop_for(mountain, stop.id, date) == stop
}

// This is none if one of the stops doesn't count for its night, or a night there would be at fault.
spec fn pace_after(mountain: Mountain, start: Start, stops: [Stop]) -> Pace? {
  stop = stops.last() else return start.pace
  pace = try pace_after(mountain, start, stops[..stops.size - 1])
  if not is_open(mountain, start, stops.size - 1, stop) { return none }
  if not may_go(mountain, pace, stop.altitude) { return none }

  after_night(mountain.policy, pace, stop.altitude)
}

spec fn is_real(mountain: Mountain, start: Start, route: Route) -> Bool {
  pace_after(mountain, start, route.stops) == route.pace
}

spec fn continues(mountain: Mountain, route: Route, choices: [Stop], longer: Route) -> Bool {
  longer.stops.last() is some(stop)
    and longer.stops[..longer.stops.size - 1] == route.stops
    and choices.has(stop)
    and may_go(mountain, route.pace, stop.altitude)
    and longer.pace == after_night(mountain.policy, route.pace, stop.altitude)
}

spec fn are_tried(mountain: Mountain, route: Route, stops: [Stop], found: [Route]) -> Bool {
  every stop in stops {
    if may_go(mountain, route.pace, stop.altitude) {
      is_matched(found, after_night(mountain.policy, route.pace, stop.altitude))
    }
  }
}

// Nothing is lost by dropping a route, since the one that matched it can copy its next night.
proof fn stays_matched(
  mountain: Mountain,
  start: Start,
  routes: [Route],
  choices: [Stop],
  longer: [Route],
  other: [Stop],
) {
  require every route in routes { are_tried(mountain, route, choices, longer) }
  require if other.last() is some(stop) and is_open(mountain, start, other.size - 1, stop) {
    choices.has(stop)
  }

  claim if other.size > 0
      and pace_after(mountain, start, other[..other.size - 1]) is some(before)
      and is_matched(routes, before)
      and pace_after(mountain, start, other) is some(pace) {
    is_matched(longer, pace)
  }
}
