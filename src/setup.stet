// The observatory, its stops and its policy, which everyone reads and a manager sets.
import calls { Edit }
import time { Date }
import server/backend { Now, Tx, User }
import ../share/mountain { Mountain }
import ../share/plan { Plan, a_stop_counts_until_it_closes }
import ./access
import ./approvals { VisitSummary }
import ./change { Change, keeps_earlier_nights }
import ./itinerary { Event }
import ./itinerary_mail
import ./state { Itineraries, ItineraryRow, State, approvals_stand, change_between, row_for }

// This is none until a manager has set the site up.
export query current(_user: User, db: State) -> Mountain? { db.mountain }

export query to_edit(user: User, db: State) -> Mountain? {
  access.check_manager(user)
  db.mountain
}

export query today(_user: User, db: State, now: Now) -> Date { db.today(now) }

// Returns the itineraries that would lose their approval if this were saved.
// allow(mass-assignment): nothing is saved.
export query at_risk(user: User, db: State, now: Now, proposed: Mountain?) -> List<VisitSummary> {
  access.check_manager(user)
  mountain = (proposed else return []).replacing(db.mountain, now)
  losers = losing_approval(db, user, mountain, now)
  losers.map(found => approvals.summary(db, found, db.today(now))).sorted_by(it => it.arrival)
}

fn losing_approval(db: State, user: User, mountain: Mountain, now: Moment) -> List<access.Found> {
  day = mountain.today(now)
  access.all_itineraries(db, user).filter(found => found.itinerary.loses_approval(mountain, day))
}

// allow(mass-assignment): a manager may set every field but the closed stops, which `replacing` sets.
export mutation save(
  user: User,
  edit db: State,
  edit tx: Tx,
  change: Edit<Mountain?>,
) -> Mountain? {
  access.check_manager(user)
  entered = change.over(db.mountain) else fail calls.invalid("Describe the observatory first.")
  mountain = entered.replacing(db.mountain, tx.now)
  if mountain.today(tx.now) < db.today(tx.now) {
    fail calls.invalid("It's still yesterday in that time zone. Choose it after midnight there.")
  }

  if db.mountain is some(was) {
    prove every plan: Plan {
      keeps_earlier_nights(plan, was, mountain, mountain.today(tx.now))
    } by {
      closing_suits_the_rules(plan, was, entered, mountain, tx.now)
    }
  }

  for found in losing_approval(db, user, mountain, tx.now) {
    itinerary_mail.queue_decision(edit tx, found, :withdrawn)
  }

  db.due_until = db.due_nights(tx.now)?.until
  db.mountain = mountain
  withdraw_approvals(user, edit db.itineraries, mountain, tx.now)

  // The search for these rules gets lost without a step for each.
  prove approvals_stand(db, mountain.today(tx.now))
  prove every id: Text {
    change_between((old db).itineraries.row(id), db.itineraries.row(id)).keeps_the_watch()
  }

  prove every id: Text {
    change_between((old db).itineraries.row(id), db.itineraries.row(id)).spares_a_cancellation()
  }

  prove every id: Text {
    change_between((old db).itineraries.row(id), db.itineraries.row(id))
      .dates_any_note(db.due_nights(tx.now), db.today(tx.now))
  }

  db.mountain
}

fn withdraw_approvals(user: User, edit rows: Itineraries, mountain: Mountain, now: Moment) {
  require access.is_manager(user)
  claim every id: Text {
    is_rechecked(user, (old rows).row(id), rows.row(id), mountain, now)
  }

  claim every id: Text {
    suits_the_rules(change_between((old rows).row(id), rows.row(id)), user, mountain, now)
  } by {
    rechecking_suits_the_rules(user, (old rows).row(id), rows.row(id), mountain, now)
  }

  ids = rows.all().keys()
  for done, id in ids {
    invariant every other: Text {
      if ids[..done].has(other) {
        is_rechecked(user, (old rows).row(other), rows.row(other), mountain, now)
      } else {
        identical(rows.row(other), (old rows).row(other))
      }
    }

    row = rows.get(id) else panic("the id came from this table")
    var itinerary = copy (access.open(user, row) else panic("a manager can open any itinerary"))
    if itinerary.loses_approval(mountain, mountain.today(now)) {
      itinerary.record(:undecided, Event { happening: :withdrawn, user_id: user.id, at: now })
      rows.put(id, row_for(row.owner, itinerary))
    }
  }
}

// This is what `State.rules` asks of each row, in its own words. Proving that a row at a time
// leaves little for the proof of `save`, which is otherwise at the limit of the prover's search.
spec fn suits_the_rules(change: Change, user: User, mountain: Mountain, now: Moment) -> Bool {
  today = mountain.today(now)
  change.keeps_plan()
    and not change.decides()
    and change.advances_revision()
    and change.is_recorded(user.id, now)
    and change.spares_the_past(today)
    and change.has_true_check_ins(today)
    and change.accounts_for_check_ins()
    and change.spares_a_cancellation()
    and change.happening() is none | some(:withdrawn)
    and change.keeps_the_watch()
    and change.now?.loses_approval(mountain, today) != true
    and (not change.undoes_decision() or change.is_called_for_by(mountain, today))
}

proof fn rechecking_suits_the_rules(
  user: User,
  before: ItineraryRow?,
  after: ItineraryRow?,
  mountain: Mountain,
  now: Moment,
) {
  require is_rechecked(user, before, after, mountain, now)
  claim suits_the_rules(change_between(before, after), user, mountain, now)
}

// An itinerary that has to lose its approval loses just that, and any other is left alone.
spec fn is_rechecked(
  user: User,
  before: ItineraryRow?,
  after: ItineraryRow?,
  mountain: Mountain,
  now: Moment,
) -> Bool {
  opaque

  old_row = before else return after is none
  new_row = after else return false
  was = access.open(user, old_row) else return false
  if not was.loses_approval(mountain, mountain.today(now)) { return identical(new_row, old_row) }
  new_row.owner == old_row.owner
    and access.open(user, new_row) is some(left)
    and left.decision is :undecided
    and left.plan == was.plan
    and left.check_ins == was.check_ins
    and left.noted_on == was.noted_on
    and left.revision > was.revision
    and left.history == was.history + [Event { happening: :withdrawn, user_id: user.id, at: now }]
}

proof fn closing_suits_the_rules(
  plan: Plan,
  was: Mountain,
  entered: Mountain,
  left: Mountain,
  now: Moment,
) {
  require left == entered.replacing(was, now)
  claim keeps_earlier_nights(plan, was, left, left.today(now))

  // Each night that has passed is before the day on which its stop closes.
  prove every i in 0..min(plan.nights.size, time.days_between(plan.first_night, left.today(now))) {
    left.lists(plan.nights[i]) or plan.stop_at(left, i) == plan.stop_at(was, i)
  } by {
    if not entered.lists(plan.nights[i]) and plan.first_night.plus_days(i) is some(date) {
      a_stop_counts_until_it_closes(was, entered, now, plan.nights[i], date)
    }
  }
}
