// A manager's decisions, and the list that they work from.
import calls { Seen }
import fields
import time { Date }
import server/backend { Now, Tx, User }
import ../share/mountain { Mountain }
import ../share/plan { Plan }
import ../share/status { Status }
import ./access { Found, saved }
import ./account
import ./itineraries { Version }
import ./itinerary { Event }
import ./itinerary_mail
import ./roles { Role }
import ./state { ItineraryRow, State, change_between, has_no_rival, row_for }

pub type Note = Text
  where not it.is_blank() and it.char_count() <= 500, "Say what to change, in up to 500 characters."

// What any of a manager's lists says of a visit.
pub data VisitSummary {
  id: Text,
  visitor: Text,
  purpose: Text,
  first_night: Date,
  arrival: Date,
  departure: Date,
  status: Status,
}

pub VisitSummary is fields.Fields

// An itinerary as the Approvals screen lists it. `way` is blank unless it awaits approval, since no
// other shows that.
pub data ListedItinerary {
  visit: VisitSummary,
  revision: Int,
  way: Text,
  has_unread_correction: Bool,
}

pub ListedItinerary is fields.Fields

export query list(user: User, db: State, now: Now) -> List<ListedItinerary> {
  // A tick names a revision, so the dates that are read beside it have to be that revision's.
  claim if succeeds {
    every it in result {
      saved(db, user, it.visit.id) is some(itinerary)
        and it.revision == itinerary.revision
        and it.visit.first_night == itinerary.plan.first_night
        and it.visit.arrival == itinerary.plan.arrival()
        and it.visit.departure == itinerary.plan.departure()
    }
  }

  access.all_itineraries(db, user).map(found => listed(db, found, db.today(now)))
}

fn listed(db: State, found: Found, today: Date) -> ListedItinerary {
  visit = summary(db, found, today)
  way = if visit.status is :awaiting {
    way_up(found.itinerary.plan, db.listed_mountain())
  } else {
    ""
  }

  ListedItinerary {
    visit,
    revision: found.itinerary.revision,
    way,
    has_unread_correction: found.itinerary.has_unread_correction(),
  }
}

// As in "Leh ×3 → Chumathang → Nyoma". The plan has to be complete.
fn way_up(plan: Plan, mountain: Mountain) -> Text {
  if plan.nights.is_empty() { return "Direct" }
  var runs = List<Text>(), length = 0
  for i, night in plan.nights {
    length += 1
    if plan.nights.get(i + 1) == some(night) { continue }
    stop = plan.stop_at(mountain, i) else panic("the plan is complete")
    runs.push(if length == 1 { stop.name } else { "{stop.name} ×{length}" })
    length = 0
  }

  runs.join(" → ")
}

export query count_waiting(user: User, db: State, now: Now) -> Int {
  access.all_itineraries(db, user)
    .count(found => summary(db, found, db.today(now)).status is :awaiting)
}

pub fn summary(db: State, found: Found, today: Date) -> VisitSummary {
  plan = found.itinerary.plan
  VisitSummary {
    id: found.id,
    visitor: account.name_of(db, found.visitor_id),
    purpose: plan.purpose,
    first_night: plan.first_night,
    arrival: plan.arrival(),
    departure: plan.departure(),
    status: found.itinerary.status(db.listed_mountain(), today),
  }
}

export mutation approve(user: User, edit db: State, edit tx: Tx, seen: Seen<Version>) {
  spec id = seen.value.id
  claim succeeds
    == (may_decide(old db, user, seen.value, old tx.now) and can_be_approved(old db, user, id))
  claim if succeeds {
    saved(db, user, id) is some(left)
      and left.plan == saved(old db, user, id)?.plan
      and left.decision is :approved(_)
  }

  claim if succeeds { identical(db, old db) or has_no_rival(db, id) }
  claim change_between((old db).itineraries.row(id), db.itineraries.row(id)).keeps_the_watch()
  claim db.itineraries.differs_only_at(old db.itineraries, id)

  var found = as_it_was_read(db, user, seen, tx.now)
  if found.itinerary.is_approved() { return }
  mountain = db.listed_mountain()
  match found.itinerary.plan.verdict(mountain) {
    :incomplete => fail calls.invalid("This itinerary can't be approved while a night is missing.")
    :breaks_policy =>
      fail calls.invalid("This itinerary can't be approved, since it breaks the policy.")
    :passes => {}
  }

  if access.approvals_in_the_way(db, user, found.id).first() is some(rival) {
    prove access.is_in_the_way(db, user, rival.id, id)
    fail calls.invalid(
      "This itinerary can't be approved, since it shares a night with another that's approved."
    )
  }

  event = Event { happening: :approved, user_id: user.id, at: tx.now }
  found.itinerary.record(:approved(mountain), event)
  itinerary_mail.queue_decision(edit tx, found, :approved)
  db.itineraries.put(found.id, row_for(found.visitor_id, found.itinerary))
}

pub data Refusal { id: Text, reason: Text }

pub data Tally {
  approved: List<Text> = [],
  already_approved: List<Text> = [],
  refused: List<Refusal> = [],
}

// Approves each in turn, as `approve` would. A refusal changes nothing, and doesn't stop the rest.
export mutation approve_each(
  user: User,
  edit db: State,
  edit tx: Tx,
  ticked: Seen<List<Version>>,
) -> Tally {
  claim succeeds == (user.role >= Role.manager.rank())
  claim if succeeds {
    is_true_tally(result, ticked.value, old db, db, user, old tx.now)
  }

  claim if succeeds { leaves_none_out(ticked.value, old db, db, user, old tx.now) }
  claim if succeeds {
    every id in result.approved { has_no_rival(db, id) }
  }

  // The harm: a manager is told that an itinerary which is approved couldn't be.
  claim if succeeds {
    every it in result.refused { saved(old db, user, it.id)?.is_approved() != true }
  }

  access.check_manager(user)
  var tally = Tally {}
  for done, version in ticked.value {
    invariant is_true_tally(tally, ticked.value[..done], old db, db, user, old tx.now)
    invariant leaves_none_out(ticked.value[..done], old db, db, user, old tx.now)
    invariant identical(db, State { ..old db, itineraries: db.itineraries })
    invariant tx.now == old tx.now and tx.user_id == old tx.user_id and tx.role == old tx.role
    invariant every id in tally.approved { has_no_rival(db, id) }
    invariant every it in tally.refused { saved(old db, user, it.id)?.is_approved() != true }

    is_new = approve_anew(user, edit db, edit tx, version) catch calls.CallError(refusal) {
      tally.refused.push(Refusal { id: version.id, reason: refusal.message })
      continue
    }

    if is_new { tally.approved.push(version.id) } else { tally.already_approved.push(version.id) }
  }

  tally
}

// Returns false if it's approved already.
fn approve_anew(user: User, edit db: State, edit tx: Tx, version: Version) -> Bool {
  spec id = version.id
  spec was_approved = saved(old db, user, id)?.is_approved() == true
  claim succeeds
    == (was_approved
      or (may_decide(old db, user, version, old tx.now) and can_be_approved(old db, user, id)))
  claim if fails { fails calls.CallError and identical(db, old db) }
  claim if succeeds {
    result == not was_approved and (result or identical(db, old db))
  }

  claim if succeeds and result {
    gains_an_approval(
      old db,
      (old db).itineraries.row(id),
      db.itineraries.row(id),
      user,
      old tx.now,
    ) and has_no_rival(db, id)
  }

  claim db.itineraries.differs_only_at(old db.itineraries, id)
  claim identical(db, State { ..old db, itineraries: db.itineraries })
  claim tx.now == old tx.now and tx.user_id == old tx.user_id and tx.role == old tx.role

  found = access.itinerary(db, user, version.id, :see, tx.now) catch _ {
    fail calls.not_found("This itinerary is gone, since its visitor canceled it.")
  }

  if found.itinerary.is_approved() { return false }
  approve(user, edit db, edit tx, Seen.of(version))
  true
}

// This also takes back an approval.
export mutation send_back(
  user: User,
  edit db: State,
  edit tx: Tx,
  seen: Seen<Version>,
  note: Note,
) {
  spec id = seen.value.id
  claim succeeds == may_decide(old db, user, seen.value, old tx.now)
  claim if succeeds {
    saved(db, user, id) is some(left)
      and left.plan == saved(old db, user, id)?.plan
      and left.decision is :sent_back
  }

  claim change_between((old db).itineraries.row(id), db.itineraries.row(id)).keeps_the_watch()
  claim db.itineraries.differs_only_at(old db.itineraries, id)

  var found = as_it_was_read(db, user, seen, tx.now)
  event = Event { happening: :sent_back, user_id: user.id, at: tx.now, note }
  found.itinerary.record(:sent_back, event)
  itinerary_mail.queue_decision(edit tx, found, :sent_back)
  db.itineraries.put(found.id, row_for(found.visitor_id, found.itinerary))
}

fn as_it_was_read(db: State, user: User, seen: Seen<Version>, now: Moment) -> Found {
  claim if succeeds { result.itinerary.revision == seen.value.revision }

  found = access.itinerary(db, user, seen.value.id, :decide, now)
  seen.check_unchanged(
    Version { id: found.id, revision: found.itinerary.revision },
    message: "This itinerary changed while you were reading it. Read it again before you decide.",
  )
  found
}

// ## For the proofs

// A manager has read the saved revision of someone else's itinerary, for a visit that isn't over or
// canceled.
spec fn may_decide(db: State, user: User, read: Version, now: Moment) -> Bool {
  user.role >= Role.manager.rank()
    and db.itineraries.row(read.id)?.owner != user.id
    and saved(db, user, read.id) is some(itinerary)
    and itinerary.revision == read.revision
    and not itinerary.is_over(db.today(now))
    and itinerary.decision is not :canceled
}

spec fn can_be_approved(db: State, user: User, id: Str) -> Bool {
  itinerary = saved(db, user, id) else return false
  if itinerary.decision is :approved(_) { return true }
  db.mountain is some(mountain)
    and itinerary.plan.verdict(mountain) is :passes
    and every other_id: Text { not access.is_in_the_way(db, user, other_id, id) }
}

// Each that's ticked is counted once. Those that are said to be approved were ticked at their saved
// revision and have gained one approval, and no other itinerary has changed. Those that are said to
// be approved already are approved.
spec fn is_true_tally(
  tally: Tally,
  ticked: [Version],
  was: State,
  db: State,
  user: User,
  now: Moment,
) -> Bool {
  tally.approved.size + tally.already_approved.size + tally.refused.size == ticked.size
    and (every it in ticked {
      tally.approved.has(it.id)
        or tally.already_approved.has(it.id)
        or any refusal in tally.refused { refusal.id == it.id }
    })
    and (every id in tally.already_approved { saved(db, user, id)?.is_approved() == true })
    and every id: Text {
      if tally.approved.has(id) {
        (any it in ticked {
          it.id == id and it.revision == saved(was, user, id)?.revision
        }) and gains_an_approval(was, was.itineraries.row(id), db.itineraries.row(id), user, now)
      } else {
        identical(db.itineraries.row(id), was.itineraries.row(id))
      }
    }
}

// None that was ticked at its saved revision is left that could still be approved.
spec fn leaves_none_out(ticked: [Version], was: State, db: State, user: User, now: Moment) -> Bool {
  every it in ticked {
    if may_decide(was, user, it, now) and can_be_approved(db, user, it.id) {
      saved(db, user, it.id)?.is_approved() == true
    }
  }
}

// It could be approved and wasn't. Now it is, with one more entry in its history.
spec fn gains_an_approval(
  db: State,
  before: ItineraryRow?,
  after: ItineraryRow?,
  user: User,
  now: Moment,
) -> Bool {
  (some(old_row), some(new_row), some(mountain)) = (before, after, db.mountain) else return false
  (some(was), some(left)) =
    (access.open(user, old_row), access.open(user, new_row)) else return false
  new_row.owner == old_row.owner
    and old_row.owner != user.id
    and was.decision is :undecided | :sent_back
    and not was.is_over(db.today(now))
    and was.plan.verdict(mountain) is :passes
    and left.decision == :approved(mountain)
    and left.plan == was.plan
    and left.check_ins == was.check_ins
    and left.noted_on == was.noted_on
    and left.revision > was.revision
    and left.history == was.history + [Event { happening: :approved, user_id: user.id, at: now }]
}

// The brief's own case, from end to end: a manager opens an itinerary, its visitor edits it, and
// the manager presses a button. Nothing calls this. It's here to be proved.
pub fn an_edit_while_reading_stops_a_decision(
  edit db: State,
  edit tx: Tx,
  manager: User,
  visitor: User,
  id: Text,
  change: calls.Edit<Plan>,
  note: Note?,
) -> Bool fails nothing {
  claim result

  read = itineraries.one(manager, db, tx.now, id) catch _ { return true }
  edited = itineraries.update(visitor, edit db, edit tx, id, change) catch _ { return true }
  if edited == read.plan { return true }
  seen = Seen.of(read.version)
  if note is some(why) {
    send_back(manager, edit db, edit tx, seen, why) catch _ { return true }
  } else {
    approve(manager, edit db, edit tx, seen) catch _ { return true }
  }

  false
}
