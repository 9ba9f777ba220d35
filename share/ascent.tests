const policy = Policy {
  entry_altitude: 3_000,
  nightly_climb: 500,
  rest_after: 1_000,
  rest_floor: 2_500,
  rest_nights: 2,
}

fn last_of(nights: List<Altitude?>) -> Finding? { check(policy, nights).last() }

expect check(policy, []).is_empty()

test "the first night is checked against sea level" {
  expect last_of([3_000]) == :fine
  expect last_of([3_001]) == :breaks(:too_high(3_000))
}

test "a night in the lowlands neither helps nor hurts" {
  expect last_of([200, 3_000]) == :fine
  expect last_of([200, 3_001]) == :breaks(:too_high(3_000))
}

test "a climb may be exactly the limit" {
  expect last_of([3_000, 3_500]) == :fine
  expect last_of([3_000, 3_501]) == :breaks(:too_high(3_500))
}

test "a climb is measured from the night before, and not from the highest so far" {
  expect last_of([3_000, 3_400, 2_800, 3_400]) == :breaks(:too_high(3_300))
}

test "a rest is due at exactly the figure, counting from the floor" {
  expect last_of([3_000, 3_499, 3_600]) == :fine
  expect last_of([3_000, 3_500, 3_600]) == :breaks(:rest_due(2))
  expect last_of([3_000, 3_500, 3_500, 3_600]) == :breaks(:rest_due(1))
  expect last_of([3_000, 3_500, 3_500, 3_500, 3_600]) == :fine
}

test "a night that's too high and skips a rest is blamed for the rest, and then for its height" {
  expect last_of([3_000, 3_500, 4_001]) == :breaks(:rest_due(2))
  expect last_of([3_000, 3_500, 3_500, 3_500, 4_001]) == :breaks(:too_high(4_000))
}

test "rest nights have to be in a row" {
  expect last_of([3_000, 3_000, 3_500, 3_500, 3_600]) == :breaks(:rest_due(1))
}

test "an early rest starts the count again" {
  expect last_of([3_000, 3_000, 3_000, 3_500, 4_000]) == :fine
  expect last_of([3_000, 3_000, 3_000, 3_500, 4_000, 4_100]) == :breaks(:rest_due(2))
}

test "a step down is a rest night, but no way out of the rest" {
  expect last_of([3_000, 3_500, 3_490, 3_600]) == :breaks(:rest_due(1))
  expect last_of([3_000, 3_500, 3_490, 3_490, 3_600]) == :fine
}

test "a policy may ask for no rest" {
  restless = Policy { ..policy, rest_nights: 0 }
  expect check(restless, [3_000, 3_500, 4_000, 4_500]).all(finding => finding is :fine)
}

test "a gap hides the next night's climb, but not a later one" {
  expect check(policy, [3_000, none, 4_000, 4_501])
    == [:fine, :missing, :unchecked, :breaks(:too_high(4_500))]
}

type Step = Int where 0 <= it <= 5

fn altitudes(steps: [Step]) -> List<Altitude?> {
  steps.map(step => Altitude.of(2_500 + 400 * step))
}

test "a night that's blamed after a gap is at fault whatever fills it" (
  steps: List<Step>,
  gap: Step,
) {
  if gap >= steps.size { return }
  var nights = altitudes(steps)
  filled = check(policy, nights)
  nights[gap] = none
  for i, finding in check(policy, nights) {
    if finding is :breaks(_) { expect filled[i] is :breaks(_) }
  }
}
