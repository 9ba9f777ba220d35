// The ascent policy, applied to the altitudes of a run of nights.
import ./mountain { Altitude, Policy, RestNights }

// Someone's progress after a night. Before the first one they're at sea level. The two counts stop
// at the policy's figures, since more would make no difference.
pub data Pace {
  altitude: Altitude = 0,
  climbed: Altitude = 0,    // The meters that count toward the next rest.
  resting: RestNights = 0,  // The nights in a row on which they've gone no higher.
}

pub type Fault = too_high(limit: Int) | rest_due(nights: Int)

// A night is `unchecked` if the one before it is missing.
pub type Finding = fine | missing | unchecked | breaks(Fault)

// Returns how many more nights someone has to spend before they go higher.
pub fn rest_owed(policy: Policy, pace: Pace) -> Int {
  if pace.climbed >= policy.rest_after { max(0, policy.rest_nights - pace.resting) } else { 0 }
}

// Returns what's wrong with spending the next night at `altitude`, if anything is.
pub fn fault(policy: Policy, pace: Pace, altitude: Altitude) -> Fault? {
  if altitude <= pace.altitude { return none }
  owed = rest_owed(policy, pace)
  if owed > 0 { return :rest_due(owed) }
  limit = max(Int(policy.entry_altitude), pace.altitude + policy.nightly_climb)
  if altitude > limit { :too_high(limit) } else { none }
}

pub fn after_night(policy: Policy, pace: Pace, altitude: Altitude) -> Pace {
  if altitude > pace.altitude {
    counted = max(0, altitude - max(pace.altitude, policy.rest_floor))
    return Pace { altitude, climbed: min(pace.climbed + counted, policy.rest_after) }
  }

  resting = min(pace.resting + 1, policy.rest_nights)
  Pace { altitude, climbed: if resting >= policy.rest_nights { 0 } else { pace.climbed }, resting }
}

// Judges each night, where none is a missing one. After a gap it assumes that they're rested, so a
// later night is only blamed if it would break the policy whatever filled the gap.
pub fn check(policy: Policy, nights: [Altitude?]) -> List<Finding> {
  claim result.size == nights.size
  claim every i in 0..nights.size { is_right(policy, nights, i, result[i]) }

  // The search takes a night at a time, so this is how it knows that its routes pass.
  claim result.all(finding => finding is :fine) == (walk(policy, nights, nights.size) is not none)

  var findings = List<Finding>(), pace = Pace {}, follows_gap = false
  for at, night in nights {
    invariant findings.size == at and follows_gap == (at > 0 and nights[at - 1] is none)
    invariant pace.altitude == (height(nights, at - 1) else 0)
    invariant pace.climbed == min(climbed_since_rest(policy, nights, at - 1), policy.rest_after)
    invariant pace.resting == min(nights_resting(nights, at - 1), policy.rest_nights)
    invariant if findings.all(finding => finding is :fine) {
      not follows_gap and walk(policy, nights, at) == pace
    } else {
      walk(policy, nights, at) is none
    }

    if night is some(altitude) and not follows_gap {
      findings.push(if fault(policy, pace, altitude) is some(why) { :breaks(why) } else { :fine })
      pace = after_night(policy, pace, altitude)
    } else {
      findings.push(if night is none { :missing } else { :unchecked })
      pace = Pace { altitude: night else 0 }
    }

    follows_gap = night is none
  }

  findings
}

// Returns the pace after the first `count` nights, or none if one of them is missing or at fault.
pub spec fn walk(policy: Policy, nights: [Altitude?], count: Int) -> Pace? {
  decreases count

  if count <= 0 { return Pace {} }
  pace = try walk(policy, nights, count - 1)
  altitude = try (try nights.get(count - 1))
  if fault(policy, pace, altitude) is none { after_night(policy, pace, altitude) } else { none }
}

// ## The policy as the notes word it
// These look back from each night, and share no code with `check`.

// A night that has both faults is blamed for the rest, since no lower climb would mend it.
spec fn is_right(policy: Policy, nights: [Altitude?], i: Int, finding: Finding) -> Bool {
  tonight = height(nights, i) else return finding is :missing
  last_night = height(nights, i - 1) else return finding is :unchecked
  is_too_steep = tonight > policy.entry_altitude and tonight - last_night > policy.nightly_climb
  skips_rest = tonight > last_night
    and climbed_since_rest(policy, nights, i - 1) >= policy.rest_after
    and nights_resting(nights, i - 1) < policy.rest_nights
  match finding {
    :fine => not is_too_steep and not skips_rest
    :breaks(:rest_due(owed)) =>
      skips_rest and nights_resting(nights, i - 1) + owed == policy.rest_nights
    :breaks(:too_high(limit)) => is_too_steep
      and not skips_rest
      and limit == max(Int(policy.entry_altitude), last_night + policy.nightly_climb)
    :missing | :unchecked => false
  }
}

spec fn height(nights: [Altitude?], i: Int) -> Altitude? {
  if 0 <= i < nights.size { nights[i] } else { some(0) }
}

spec fn nights_resting(nights: [Altitude?], i: Int) -> Int {
  decreases i + 1

  if i < 0 { return 0 }
  (some(last_night), some(tonight)) = (height(nights, i - 1), height(nights, i)) else return 0
  if tonight > last_night { 0 } else { nights_resting(nights, i - 1) + 1 }
}

spec fn climbed_since_rest(policy: Policy, nights: [Altitude?], i: Int) -> Int {
  decreases i + 1

  if i < 0 { return 0 }
  (some(last_night), some(tonight)) = (height(nights, i - 1), height(nights, i)) else return 0
  if tonight <= last_night and nights_resting(nights, i) >= policy.rest_nights { return 0 }
  gain = max(tonight, policy.rest_floor) - max(last_night, policy.rest_floor)
  climbed_since_rest(policy, nights, i - 1) + max(gain, 0)
}

// The harm: nights that pass never hide a gap, or a leap into thin air.
pub proof fn passing_nights_are_safe(policy: Policy, nights: [Altitude?], i: Int) {
  require 0 <= i < nights.size and check(policy, nights).all(finding => finding is :fine)
  claim nights[i] is some(tonight)
    and height(nights, i - 1) is some(last_night)
    and (tonight <= policy.entry_altitude or tonight <= last_night + policy.nightly_climb)
}

// The other harm: nobody is told off for staying put or going down.
pub proof fn going_down_is_allowed(policy: Policy, nights: [Altitude?], i: Int) {
  require 1 <= i < nights.size
  claim if nights[i - 1] is some(last_night)
      and nights[i] is some(tonight)
      and tonight <= last_night {
    check(policy, nights)[i] is :fine
  }
}

// Someone who replans by the limit isn't misled: with the same nights before it, that night passes
// at any altitude up to the limit, and at none above.
pub proof fn the_limit_can_be_trusted(
  policy: Policy,
  nights: [Altitude?],
  replanned: [Altitude?],
  i: Int,
) {
  require 0 <= i < nights.size and i < replanned.size and replanned[..i] == nights[..i]
  claim if check(policy, nights)[i] is :breaks(:too_high(limit)) and replanned[i] is some(tonight) {
    (check(policy, replanned)[i] is :fine) == (tonight <= limit)
  }
}

// Nor by the rest: if they put in `stayed` nights without going higher and then climb, they're
// asked for just the nights that are left, and for none once they've stayed as long as was said.
pub proof fn the_rest_can_be_trusted(
  policy: Policy,
  nights: [Altitude?],
  replanned: [Altitude?],
  i: Int,
  stayed: Size,
) {
  require 0 <= i < nights.size and i + stayed < replanned.size and replanned[..i] == nights[..i]
  require every j in i..i + stayed { goes_no_higher(replanned, j) }
  require replanned[i + stayed] is not none and not goes_no_higher(replanned, i + stayed)
  claim if check(policy, nights)[i] is :breaks(:rest_due(owed)) {
    match check(policy, replanned)[i + stayed] {
      :breaks(:rest_due(left)) => left > 0 and stayed + left == owed
      else => stayed >= owed
    }
  }

  only_looks_back(policy, nights, replanned, i - 1)
  rest_adds_up(policy, replanned, i, stayed)
}

spec fn goes_no_higher(nights: [Altitude?], i: Int) -> Bool {
  height(nights, i - 1) is some(last_night)
    and height(nights, i) is some(tonight)
    and tonight <= last_night
}

proof fn only_looks_back(policy: Policy, nights: [Altitude?], other: [Altitude?], i: Int) {
  require -1 <= i < nights.size and i < other.size
  require every j in 0..=i { nights[j] == other[j] }
  claim nights_resting(nights, i) == nights_resting(other, i)
  claim climbed_since_rest(policy, nights, i) == climbed_since_rest(policy, other, i)
  decreases i + 1

  if i >= 0 { only_looks_back(policy, nights, other, i - 1) }
}

proof fn rest_adds_up(policy: Policy, nights: [Altitude?], from: Size, stayed: Size) {
  require from + stayed <= nights.size
  require every j in from..from + stayed { goes_no_higher(nights, j) }
  claim nights_resting(nights, from + stayed - 1) == nights_resting(nights, from - 1) + stayed
  claim if nights_resting(nights, from + stayed - 1) < policy.rest_nights {
    climbed_since_rest(policy, nights, from + stayed - 1)
      == climbed_since_rest(policy, nights, from - 1)
  }

  decreases stayed

  if stayed > 0 { rest_adds_up(policy, nights, from, stayed - 1) }
}
