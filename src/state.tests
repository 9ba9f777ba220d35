// These tests break each rule in `State.rules` on purpose. The mutations never do, so nothing else
// would notice if a rule were weakened or removed. A bad change often breaks several rules, so each
// test says which one has to refuse it.
import ../share/check_in { CheckIn }
import ../share/examples { chumathang, hanle, hanle_without, leh, march, nyoma, plan_by }
import ../share/mountain { TimeZone }
import ../share/plan { Place, Plan }
import ../share/status { Happening }
import ./correction { CorrectedNight }
import ./itinerary { Decision, Event }

fn entry(user_id: Str, happening: Happening, day: Int = 1) -> Event {
  Event { happening, user_id, at: march(day).start_of_day() }
}

// Returns the revision after `was`, with its entry in the history.
fn next(was: Itinerary, take decision: Decision, event: Event) -> Itinerary {
  Itinerary { ..was, decision, revision: was.revision + 1, history: was.history + [event] }
}

fn registered_by(user_id: Str, plan: Plan = plan_by()) -> Itinerary {
  next(Itinerary { plan }, :undecided, entry(user_id, :registered))
}

fn edited_by(user_id: Str, was: Itinerary, plan: Plan = plan_by([]), day: Int = 1) -> Itinerary {
  happening = if was.is_approved() { Happening.unapproved } else { Happening.edited }
  corrected_nights = was.corrected_by(plan, hanle(), march(day))
  event = entry(user_id, if corrected_nights.is_empty() { happening } else { :corrected }, day: day)
  Itinerary { ..next(was, :undecided, Event { ..event, corrected_nights }), plan, check_ins: [] }
}

fn approved_by(user_id: Str, was: Itinerary, mountain: Mountain = hanle()) -> Itinerary {
  next(was, :approved(mountain), entry(user_id, :approved))
}

fn sent_back_by(user_id: Str, was: Itinerary) -> Itinerary {
  next(was, :sent_back, entry(user_id, :sent_back))
}

fn withdrawn_by(user_id: Str, was: Itinerary, day: Int = 1) -> Itinerary {
  next(was, :undecided, entry(user_id, :withdrawn, day: day))
}

fn canceled_by(user_id: Str, was: Itinerary) -> Itinerary {
  next(was, :canceled, entry(user_id, :canceled))
}

const pending = registered_by("ann")
const approved = approved_by("dolma", pending)
const sent_back = sent_back_by("dolma", pending)
const higher = Mountain { ..hanle(), altitude: 5_000 }

const allowed = "allowed"

// Returns `allowed` or the first rule that refuses it, when `user_id` makes this edit to a State in
// which `owner` has one itinerary. Dolma is a manager.
fn ruling(
  user_id: Str,
  owner: Str = "ann",
  saved: Itinerary = pending,
  day: Int = 1,
  make_edit: fn(edit State),
) -> Text {
  var before = State { mountain: hanle(), watched_from: march(1) }
  before.itineraries.insert("1", Private(owner, saved))
  role = if user_id == "dolma" { Role.manager } else { Role.visitor }
  var after = copy before, tx = saved_state.fake_tx(user_id, march(day).start_of_day(), role.rank())
  make_edit(edit after)
  saved_state.run_rules(before, after, edit tx)
  ruling_in(tx)
}

fn ruling_in(tx: saved_state.Tx) -> Text { tx.broken_rule?.text() else allowed }

fn replacing(
  user_id: Str,
  saved: Itinerary,
  changed: Itinerary,
  day: Int = 1,
  mountain: Mountain = hanle(),
) -> Text {
  ruling(user_id, saved: saved, day: day, db => {
    db.mountain = mountain
    db.itineraries.put("1", Private("ann", changed))
  })
}

test "only a manager can set someone else's name" {
  expect ruling(each("ann", "dolma"), db => db.names.put("ann", "Ann")) == allowed
  expect ruling("bo", db => db.names.put("ann", "Ann"))
    == "only a manager can set someone else's name"
}

test "only a manager can change the stops or the policy" {
  expect ruling("dolma", db => { db.mountain = higher }) == allowed
  expect ruling("ann", db => { db.mountain = higher })
    == "only a manager can change the stops or the policy"
}

test "the date never goes back" {
  // It's March 2 in China from 16:00 UTC, and in India from 18:30.
  for (from, to, hour, answer) in [
    (TimeZone.china, TimeZone.india, 15, allowed),
    (TimeZone.china, TimeZone.india, 17, "the date never goes back"),
    (TimeZone.china, TimeZone.india, 19, allowed),
    (TimeZone.india, TimeZone.china, 17, allowed),
  ] {
    var tx = saved_state.fake_tx("dolma", march(1).start_of_day() + 1h * hour, Role.manager.rank())
    saved_state.run_rules(in_zone(from), in_zone(to), edit tx)
    expect ruling_in(tx) == answer
  }
}

fn in_zone(time_zone: TimeZone) -> State { State { mountain: Mountain { ..hanle(), time_zone } } }

test "an itinerary never changes hands" {
  expect ruling("ann", db => db.itineraries.put("1", Private("bo", pending)))
    == "an itinerary never changes hands"
}

test "only its visitor can register, edit or cancel an itinerary" {
  user_id = each("ann", "bo", "dolma")
  answer = if user_id == "ann" {
    allowed
  } else {
    "only its visitor can register, edit or cancel an itinerary"
  }

  expect ruling(user_id, db => db.itineraries.put("2", Private("ann", registered_by(user_id))))
    == answer
  expect replacing(user_id, pending, edited_by(user_id, pending)) == answer
  expect ruling(user_id, db => db.itineraries.remove("1")) == answer
  expect replacing(user_id, approved, canceled_by(user_id, approved)) == answer
}

test "a stranger can't change an itinerary in any way" {
  user_id = each("bo", "")  // A job has no user.
  for changed in [
    withdrawn_by(user_id, approved),
    sent_back_by(user_id, approved),
    Itinerary { ..approved, revision: 9 },
    Itinerary { ..approved, revision: 9, history: [] },
  ] {
    expect replacing(user_id, approved, changed)
      == "only its visitor or a manager can change an itinerary at all"
  }

  expect replacing(user_id, pending, approved_by(user_id, pending))
    == "only its visitor or a manager can change an itinerary at all"
}

test "any edit removes approval" {
  edited = edited_by("ann", approved, Plan { ..plan_by(), purpose: "Comets" })
  expect replacing("ann", approved, edited) == allowed
  expect replacing("ann", approved, Itinerary { ..edited, decision: approved.decision })
    == "any edit removes approval"
}

test "only a manager decides, and never on their own itinerary" {
  rule = "only a manager decides, and never on their own itinerary"
  was = each(pending, approved, sent_back)
  for user_id in ["ann", "dolma"] {
    for decided in [approved_by(user_id, was), sent_back_by(user_id, was)] {
      expect replacing(user_id, was, decided) == if user_id == "dolma" { allowed } else { rule }
    }
  }

  own = registered_by("dolma")
  for decided in [approved_by("dolma", own), sent_back_by("dolma", own)] {
    expect ruling(
      "dolma",
      owner: "dolma",
      saved: own,
      db => db.itineraries.put("1", Private("dolma", decided)),
    ) == rule
  }
}

test "only an edit or a policy that it breaks undoes a decision" {
  rule = "only an edit or a policy that it breaks undoes a decision"
  (user_id, was) = (each("ann", "dolma"), each(approved, sent_back))
  expect replacing(user_id, was, withdrawn_by(user_id, was)) == rule
  expect replacing("ann", was, edited_by("ann", was)) == allowed
  expect replacing("dolma", sent_back, withdrawn_by("dolma", sent_back), mountain: higher) == rule

  // She arrives on the 15th.
  for (day, answer) in [(15, allowed), (16, rule)] {
    withdrawn = withdrawn_by("dolma", approved, day: day)
    expect replacing("dolma", approved, withdrawn, day: day, mountain: higher) == answer
  }
}

test "a visitor can't withdraw an approval, even one that's due to go" {
  outdated = approved_by("dolma", registered_by("ann", plan_by([])))
  expect replacing("ann", outdated, withdrawn_by("ann", outdated))
    == "only an edit or a policy that it breaks undoes a decision"
}

test "only a complete itinerary that meets the policy is approved" {
  was = registered_by("ann", if each(true, false) { plan_by([leh]) } else { plan_by([none]) })
  expect replacing("dolma", was, approved_by("dolma", was))
    == "only a complete itinerary that meets the policy is approved"
}

test "an approval goes by the mountain as it is now" {
  (was, hill) = (registered_by("ann", plan_by([])), Mountain { ..hanle(), altitude: 100 })
  expect replacing("dolma", was, approved_by("dolma", was, hill))
    == "only a complete itinerary that meets the policy is approved"
}

test "no visitor is given a second approval for the same night" {
  rule = "no visitor is given a second approval for the same night"

  // The saved one has the nights of the 10th to the 17th, and this one has eight nights too.
  for (owner, saved, from, answer) in [
    ("ann", approved, 2, allowed),
    ("ann", approved, 3, rule),
    ("ann", approved, 17, rule),
    ("ann", approved, 18, allowed),
    ("ann", pending, 10, allowed),
    ("ann", sent_back, 10, allowed),
    ("bo", approved, 10, allowed),
  ] {
    second = registered_by(owner, plan_by(from: from))
    expect deciding_beside(saved, owner, second, approved_by("dolma", second)) == answer
  }
}

test "a pair that's already approved holds up no other change" {
  expect deciding_beside(approved, "ann", approved, each(approved, sent_back_by("dolma", approved)))
    == allowed
}

// Ann has `saved`, and Dolma decides on another itinerary, which is `owner`'s.
fn deciding_beside(saved: Itinerary, owner: Str, was: Itinerary, decided: Itinerary) -> Text {
  var before = State { mountain: hanle() }
  before.itineraries.insert("1", Private("ann", saved))
  before.itineraries.insert("2", Private(owner, was))
  var after = copy before
  var tx = saved_state.fake_tx("dolma", march(1).start_of_day(), Role.manager.rank())
  after.itineraries.put("2", Private(owner, decided))
  saved_state.run_rules(before, after, edit tx)
  ruling_in(tx)
}

test "every edit or decision makes a new revision" {
  edited = Itinerary { ..edited_by("ann", pending), revision: each(0, pending.revision) }
  expect replacing("ann", pending, edited) == "every edit or decision makes a new revision"
}

const untrue = "every change is truly recorded in the history"
const unlisted = "a night that has passed only changes by a correction that lists it"

test "a change adds one entry to the history, with its author and its time" {
  for added in [
    List<Event>(),
    [entry("admin", :sent_back)],
    [entry("dolma", :sent_back, day: 2)],
    [entry("ann", :edited), entry("dolma", :sent_back)],
  ] {
    expect replacing("dolma", pending, Itinerary { ..sent_back, history: pending.history + added })
      == untrue
  }

  forged = Itinerary { ..pending, history: approved.history + pending.history }
  expect ruling("ann", db => db.itineraries.put("2", Private("ann", forged))) == untrue
}

test "an entry says what really happened" {
  happening = Happening.all[each(0..Happening.all.size)]
  for (user_id, was, changed, mountain) in [
    ("ann", pending, edited_by("ann", pending), hanle()),
    ("ann", approved, edited_by("ann", approved), hanle()),
    ("ann", approved, canceled_by("ann", approved), hanle()),
    ("dolma", pending, approved, hanle()),
    ("dolma", pending, sent_back, hanle()),
    ("dolma", approved, withdrawn_by("dolma", approved), higher),
  ] {
    told = Itinerary { ..changed, history: was.history + [entry(user_id, happening)] }
    rule = if happening is :corrected and told.plan != was.plan { unlisted } else { untrue }
    expect replacing(user_id, was, told, mountain: mountain)
      == if told == changed { allowed } else { rule }
  }

  expect replacing("ann", pending, next(pending, :undecided, entry("ann", happening))) == untrue
  fresh = Itinerary { ..pending, history: [entry("ann", happening)] }
  expect ruling("ann", db => db.itineraries.put("2", Private("ann", fresh)))
    == if happening is :registered { allowed } else { untrue }
}

test "no entry is rewritten or dropped, except an edit by the next edit" {
  edited = edited_by("ann", sent_back)
  expect replacing("ann", sent_back, Itinerary {
    ..edited,
    history: pending.history + [entry("ann", :edited)],
  }) == untrue

  var reworded = copy edited
  reworded.history[1].note = "Well done."
  expect replacing("ann", sent_back, reworded) == untrue

  again = edited_by("ann", edited, plan_by())
  expect replacing("ann", edited, Itinerary { ..again, history: edited.history }) == allowed
  expect replacing("ann", edited, Itinerary { ..again, history: reworded.history }) == untrue
  hiding_the_edit = Itinerary {
    ..sent_back_by("dolma", edited),
    history: sent_back.history + [entry("dolma", :sent_back)],
  }

  expect replacing("dolma", edited, hiding_the_edit) == untrue
}

test "a night that has passed only changes by a correction that lists it" {
  edited = edited_by("ann", pending, plan_by([leh, chumathang, nyoma]), day: 13)
  second = CorrectedNight { date: march(11), was: "Leh", now: "Chumathang" }
  third = CorrectedNight { date: march(12), was: "Leh", now: "Nyoma" }
  entries: List<(Happening, List<CorrectedNight>, Str)> = [
    (Happening.corrected, [second, third], allowed),
    (Happening.edited, [], unlisted),
    (Happening.edited, [second, third], unlisted),
    (Happening.corrected, [second], unlisted),
    (Happening.corrected, [second, CorrectedNight { ..third, was: "Nyoma" }], unlisted),
  ]

  for (happening, corrected_nights, answer) in entries {
    event = Event { ..entry("ann", happening, day: 13), corrected_nights }
    told = Itinerary { ..edited, history: pending.history + [event] }
    expect replacing("ann", pending, told, day: 13) == answer
  }
}

const postponed = edited_by("ann", pending, plan_by(from: 20), day: 11)

test "no later entry takes a correction's place" {
  edited = edited_by("ann", postponed, plan_by(from: 21), day: 11)
  expect replacing("ann", postponed, edited, day: 11) == allowed
  merged = Itinerary { ..edited, history: pending.history + edited.history[2..] }
  expect replacing("ann", postponed, merged, day: 11) == untrue
}

test "an itinerary that has begun, or been corrected or checked in, isn't deleted" {
  rule = "an itinerary that has begun, or been corrected or checked in, isn't deleted"
  for (saved, day, answer) in [(pending, 10, allowed), (pending, 11, rule), (postponed, 11, rule)] {
    expect ruling("ann", saved: saved, day: day, db => db.itineraries.remove("1")) == answer
  }
}

test "a visit that's over keeps its plan and its decision" {
  longer = Plan { ..plan_by(), nights_on_site: 4 }
  expect replacing("ann", pending, edited_by("ann", pending, longer, day: 17), day: 17) == allowed
  expect replacing("ann", pending, edited_by("ann", pending, longer, day: 18), day: 18)
    == "a visit that's over keeps its plan and its decision"
  expect ruling("ann", day: 18, db => db.itineraries.remove("1"))
    == "a visit that's over keeps its plan and its decision"
}

test "a canceled itinerary can't be changed" {
  rule = "a canceled itinerary can't be changed"
  canceled = canceled_by("ann", approved)
  expect replacing("ann", canceled, edited_by("ann", canceled)) == rule
  expect replacing("dolma", canceled, approved_by("dolma", canceled)) == rule
  expect replacing("dolma", canceled, sent_back_by("dolma", canceled)) == rule
  expect ruling("ann", saved: canceled, db => db.itineraries.remove("1")) == rule
}

test "no date is set in the past" {
  rule = "no date is set in the past"
  for (from, answer) in [(9, rule), (10, allowed)] {
    fresh = Itinerary {
      ..registered_by("ann", plan_by(from: from)),
      history: [entry("ann", :registered, day: 10)],
    }

    expect ruling("ann", day: 10, db => db.itineraries.put("2", Private("ann", fresh))) == answer
  }

  // She set off on the 10th, arrives on the 15th, and has her last night on the 17th.
  for (day, plan, answer) in [
    (12, plan_by(from: 11), rule),
    (12, plan_by(from: 12), allowed),
    (12, plan_by([leh]), rule),
    (12, plan_by([leh, leh]), allowed),
    (16, Plan { ..plan_by(), nights_on_site: 1 }, rule),
    (16, Plan { ..plan_by(), nights_on_site: 2 }, allowed),
  ] {
    expect replacing("ann", pending, edited_by("ann", pending, plan, day: day), day: day) == answer
  }
}

test "a new policy withdraws the approvals that break it" {
  lower = Mountain { ..hanle(), altitude: 4_400 }
  expect ruling("dolma", saved: approved, day: 15, db => { db.mountain = higher })
    == "a new policy withdraws the approvals that break it"
  expect ruling("dolma", saved: approved, day: 16, db => { db.mountain = higher }) == allowed
  expect ruling("dolma", saved: approved, db => { db.mountain = lower }) == allowed
}

test "taking a stop off the list changes no earlier night" {
  // Her first night at Leh is on the 10th.
  shut = hanle_without([leh])
  expect ruling("dolma", day: 10, db => { db.mountain = shut }) == allowed
  expect ruling("dolma", day: 11, db => { db.mountain = shut })
    == "taking a stop off the list changes no earlier night"

  closed = shut.replacing(hanle(), march(11).start_of_day())
  expect ruling("dolma", day: 11, db => { db.mountain = closed }) == allowed
  expect ruling("dolma", day: 12, db => { db.mountain = closed })
    == "taking a stop off the list changes no earlier night"

  var surveyed = hanle()
  for edit stop in surveyed.stops { stop.altitude += 10 }
  expect ruling("dolma", day: 11, db => { db.mountain = surveyed }) == allowed
}

// ## Check-ins

// The plan has Leh from the 10th to the 12th, and arrives on the 15th.
fn checked_in_by(
  user_id: Str,
  was: Itinerary,
  night: Int = 10,
  place: Place = :on_the_way(leh),
  day: Int = 10,
) -> Itinerary {
  check_in = CheckIn { date: march(night), place, place_name: "", at: march(day).start_of_day() }
  event = Event { ..entry(user_id, :checked_in, day: day), check_in }
  Itinerary { ..was, check_ins: was.check_ins + [check_in], history: was.history + [event] }
}

const at_leh = checked_in_by("ann", approved)
const misplaced = "no check-in stands for a night to come, or for another place"
const unaccounted = "a check-in only comes or goes as the history says"

test "only its visitor or a manager checks in, even once the visit is over, but not if it's canceled" {
  day = each(10, 30)
  for (user_id, was, answer) in [
    ("ann", approved, allowed),
    ("dolma", pending, allowed),
    ("bo", approved, "only its visitor or a manager can change an itinerary at all"),
    ("ann", canceled_by("ann", approved), "a canceled itinerary can't be changed"),
  ] {
    ruled = replacing(user_id, was, checked_in_by(user_id, was, day: day), day: day)
    expect ruled == answer
  }
}

test "checking in changes no plan, decision or revision" {
  made = checked_in_by("ann", pending)
  revised = Itinerary { ..made, revision: made.revision + 1 }
  for changed in [revised, Itinerary { ..revised, plan: plan_by([leh]) }] {
    expect replacing("ann", pending, changed, day: 10) == untrue
  }

  approving = Itinerary {
    ..checked_in_by("dolma", pending),
    decision: approved.decision,
    revision: 9,
  }

  expect replacing("dolma", pending, approving, day: 10) == untrue
}

test "no check-in stands for a night to come, or for another place" {
  for (night, place, day, answer) in [
    (11, Place.on_the_way(leh), 11, allowed),
    (11, Place.on_the_way(leh), 10, misplaced),
    (11, Place.on_the_way(nyoma), 11, misplaced),
    (9, Place.no_night, 11, misplaced),
    (15, Place.on_site, 16, allowed),
    (16, Place.on_site, 16, misplaced),
  ] {
    made = checked_in_by("ann", approved, night: night, place: place, day: day)
    expect replacing("ann", approved, made, day: day) == answer
  }

  moved = edited_by("ann", at_leh, plan_by([nyoma]), day: 10)
  expect replacing("ann", at_leh, moved, day: 10) == allowed
  expect replacing("ann", at_leh, Itinerary { ..moved, check_ins: at_leh.check_ins }, day: 10)
    == misplaced
}

test "a check-in only comes or goes as the history says" {
  expect replacing("ann", at_leh, checked_in_by("ann", at_leh), day: 10) == unaccounted
  expect replacing("ann", approved, Itinerary { ..at_leh, check_ins: [] }, day: 10) == unaccounted

  edited = edited_by("ann", approved, plan_by([leh]), day: 10)
  expect replacing("ann", approved, Itinerary { ..edited, check_ins: at_leh.check_ins }, day: 10)
    == unaccounted
  expect replacing("ann", at_leh, edited_by("ann", at_leh, plan_by([leh]), day: 10), day: 10)
    == unaccounted
}

test "an itinerary that has had a check-in isn't deleted" {
  saved = Itinerary { ..at_leh, check_ins: each(at_leh.check_ins, []) }
  expect ruling("ann", saved: saved, day: 10, db => db.itineraries.remove("1"))
    == "an itinerary that has begun, or been corrected or checked in, isn't deleted"
}

test "only a manager takes back a check-in, and the entry says which" {
  entries: List<(Str, CheckIn?, Str)> = [
    ("dolma", at_leh.check_ins.first(), allowed),
    ("ann", at_leh.check_ins.first(), "only a manager takes back a check-in or writes a note"),
    ("dolma", checked_in_by("ann", approved, night: 11).check_ins.first(), unaccounted),
    ("dolma", none, unaccounted),
  ]

  for (user_id, check_in, answer) in entries {
    event = Event { ..entry(user_id, :taken_back, day: 10), check_in }
    taken_back = Itinerary { ..at_leh, check_ins: [], history: at_leh.history + [event] }
    expect replacing(user_id, at_leh, taken_back, day: 10) == answer
  }
}

// ## Overdue

test "a night that's due stays due" {
  // It's 10:10 on March 2 in India, and 9:40 in Pakistan.
  before = State { ..in_zone(:india), watched_from: march(1) }
  moved = State { ..copy before, mountain: in_zone(:pakistan).mountain }
  for (after, answer) in [
    (State { ..copy moved, due_until: march(2) }, allowed),
    (moved, "a night that's due stays due"),
    (State { ..copy before, watched_from: march(2) }, "a night that's due stays due"),
    (State { ..copy before, watched_from: none }, "a night that's due stays due"),
  ] {
    var tx = saved_state.fake_tx("dolma", march(2).start_of_day() + 280m, Role.manager.rank())
    saved_state.run_rules(before, after, edit tx)
    expect ruling_in(tx) == answer
  }
}

// The other rules refuse each of these changes first, so this asks the rule's question itself.
test "only a check-in, a note, an edit or a cancellation ends being overdue" {
  for (now, is_lost) in [
    (at_leh, false),
    (edited_by("ann", approved, plan_by(from: 20)), false),
    (canceled_by("ann", approved), false),
    (withdrawn_by("dolma", approved), false),
    (Itinerary { ..withdrawn_by("dolma", approved), check_ins: at_leh.check_ins }, true),
    (sent_back, true),
  ] {
    change = Change { visitor_id: "ann", was: approved, now }
    expect change.loses_track(DueNights { from: march(1), until: march(11) }) == is_lost
  }
}

test "only a manager writes a note, on someone who is overdue, and it counts from its day" {
  rule = "a note is on someone who is overdue, and counts from its day"
  happening = each(Happening.noted, Happening.unwatched)

  // These are at 5:30 in the morning, so the night of the 10th isn't due on the 11th.
  for (user_id, day, noted_on, answer) in [
    ("dolma", 12, 12, allowed),
    ("dolma", 30, 30, allowed),
    ("ann", 12, 12, "only a manager takes back a check-in or writes a note"),
    ("dolma", 11, 11, rule),
    ("dolma", 12, 13, rule),
  ] {
    history = approved.history + [entry(user_id, happening, day: day)]
    noted = Itinerary { ..approved, history, noted_on: march(noted_on) }
    expect replacing(user_id, approved, noted, day: day) == answer
  }

  expect replacing("ann", approved, Itinerary { ..at_leh, noted_on: march(30) }, day: 10) == rule
}

test "an alarm ends when its visitor stops being overdue" {
  for (night, keeps_alarm, answer) in [
    (10, true, allowed),
    (11, false, allowed),
    (11, true, "an alarm ends when its visitor stops being overdue"),
  ] {
    expect ruling("ann", saved: approved, day: 13, db => {
      if keeps_alarm { db.alarms.put("1", Moment.epoch()) }
      db.itineraries.put("1", Private("ann", checked_in_by("ann", approved, night: night, day: 13)))
    }) == answer
  }
}
