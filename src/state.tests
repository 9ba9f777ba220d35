// These tests break each rule in `State.rules` on purpose. The mutations never do, so nothing else
// would notice if a rule were weakened or removed.
import ../share/examples { hanle, leh, march, plan_by }

const pending = Itinerary { plan: plan_by(), revision: 1 }
const approved = Itinerary { ..pending, decision: :approved(hanle()), revision: 2 }

// Returns whether the rules let `user_id` make this edit, starting from a State in which Ann has
// one itinerary. Dolma is a manager.
fn is_allowed(
  user_id: Str,
  saved: Itinerary = pending,
  day: Int = 1,
  make_edit: fn(edit State),
) -> Bool {
  var before = State { mountain: hanle() }
  before.itineraries.insert("1", Private("ann", saved))
  role = if user_id == "dolma" { Role.manager } else { Role.visitor }
  var after = copy before, tx = saved_state.fake_tx(user_id, march(day).start_of_day(), role.rank())
  make_edit(edit after)
  saved_state.run_rules(before, after, edit tx)
  tx.broken_rule is none
}

fn may_replace(user_id: Str, saved: Itinerary, changed: Itinerary) -> Bool {
  is_allowed(user_id, saved: saved, db => db.itineraries.put("1", Private("ann", changed)))
}

test "only a manager can set someone else's name" {
  expect is_allowed(each("ann", "dolma"), db => db.names.put("ann", "Ann"))
  expect not is_allowed("bo", db => db.names.put("ann", "Ann"))
}

test "only a manager can change the stops or the policy" {
  higher = Mountain { ..hanle(), altitude: 5_000 }
  expect is_allowed("dolma", db => { db.mountain = higher })
  expect not is_allowed("ann", db => { db.mountain = higher })
}

test "an itinerary never changes hands" {
  expect not is_allowed("ann", db => db.itineraries.put("1", Private("bo", pending)))
}

test "only its visitor can register, edit or cancel an itinerary" {
  user_id = each("ann", "bo", "dolma")
  is_ann = user_id == "ann"
  expect is_allowed(user_id, db => db.itineraries.put("2", Private("ann", pending))) == is_ann
  expect may_replace(user_id, pending, Itinerary { plan: plan_by([]), revision: 2 }) == is_ann
  expect is_allowed(user_id, db => db.itineraries.remove("1")) == is_ann
}

test "only a manager decides, and never on their own itinerary" {
  decided = each(approved, Itinerary { ..approved, decision: :sent_back })
  expect may_replace("dolma", pending, decided)
  expect not may_replace(each("ann", "bo"), pending, decided)
  expect not is_allowed("dolma", db => db.itineraries.put("2", Private("dolma", decided)))
}

test "any edit removes approval" {
  var edited = Itinerary { ..approved, revision: 3 }
  edited.plan.purpose = "Comets"
  expect not may_replace("ann", approved, edited)
  expect may_replace("ann", approved, Itinerary { ..edited, decision: :undecided })
}

test "only a complete itinerary that meets the policy is approved" {
  plan = if each(true, false) { plan_by([leh]) } else { plan_by([none]) }
  expect not may_replace("dolma", Itinerary { plan }, Itinerary { ..approved, plan })
}

test "an approval goes by the mountain as it is now" {
  (plan, hill) = (plan_by([]), Mountain { ..hanle(), altitude: 100 })
  expect not may_replace(
    "dolma",
    Itinerary { plan },
    Itinerary { plan, decision: :approved(hill), revision: 1 },
  )
}

test "every change makes a new revision" {
  expect not may_replace("ann", pending, Itinerary { ..pending, plan: plan_by([]) })
}

test "a visit that's over can't be changed" {
  expect is_allowed("ann", day: 17, db => db.itineraries.remove("1"))
  expect not is_allowed("ann", day: 18, db => db.itineraries.remove("1"))
}

test "a new policy withdraws the approvals that break it" {
  (higher, lower) =
    (Mountain { ..hanle(), altitude: 5_000 }, Mountain { ..hanle(), altitude: 4_400 })
  expect not is_allowed("dolma", saved: approved, day: 15, db => { db.mountain = higher })
  expect is_allowed("dolma", saved: approved, day: 16, db => { db.mountain = higher })
  expect is_allowed("dolma", saved: approved, db => { db.mountain = lower })
}
