// Checking in, and taking that back. Both leave the revision alone, so that they stop no decision.
import calls { Seen }
import server/backend { Tx, User }
import ../share/check_in { CheckIn, check_in_on, place_to_confirm }
import ../share/plan { Day, Place }
import ./access
import ./alarms
import ./itinerary { Event }
import ./state { State, change_between, row_for }

// A night of an itinerary, as a screen showed it.
pub data ShownNight { id: Text, date: Day, place: Place }

export mutation add(user: User, edit db: State, edit tx: Tx, seen: Seen<ShownNight>) {
  spec shown = seen.value
  claim succeeds == may_check_in(old db, user, shown, old tx.now)
  claim if succeeds {
    access.saved(old db, user, shown.id) is some(was)
      and access.saved(db, user, shown.id) is some(left)
      and left.plan == was.plan
      and left.decision == was.decision
      and left.revision == was.revision
      and if was.check_ins.any(it => it.date == shown.date) {
        left == was
      } else {
        left.check_ins.last() is some(made)
          and made.date == shown.date
          and made.place == shown.place
      }
  }

  claim db.itineraries.differs_only_at(old db.itineraries, shown.id)

  var found = access.itinerary(db, user, seen.value.id, :report, tx.now)
  (plan, date, today) = (found.itinerary.plan, seen.value.date, db.today(tx.now))
  place = plan.place_on(date)
  seen.check_unchanged(
    ShownNight { id: found.id, date, place },
    message: "The itinerary now has another place for that night. Look again before you check in.",
  )

  if check_in_on(found.itinerary.check_ins, date) is not none { return }
  mountain = found.itinerary.mountain(db.listed_mountain(), today)
  place_name = place_to_confirm(plan, mountain, date, today) else fail calls.invalid(
    "Only a night at a stop, or the arrival night, can be checked in, and not before its date."
  )

  check_in = CheckIn { date, place, place_name, at: tx.now }
  event = Event { happening: :checked_in, user_id: user.id, at: tx.now, check_in }
  found.itinerary.check_ins.push(check_in)
  found.itinerary.history.push(event)
  alarms.clear_if_settled(edit db, edit tx, found.id, found.itinerary)
  db.itineraries.put(found.id, row_for(found.visitor_id, found.itinerary))
}

pub data ShownCheckIn { id: Text, check_in: CheckIn }

export mutation take_back(user: User, edit db: State, edit tx: Tx, seen: Seen<ShownCheckIn>) {
  spec id = seen.value.id
  claim change_between((old db).itineraries.row(id), db.itineraries.row(id)).keeps_the_watch()
  claim db.itineraries.differs_only_at(old db.itineraries, id)

  access.check_manager(user)
  var found = access.itinerary(db, user, seen.value.id, :report, tx.now)
  check_in = check_in_on(found.itinerary.check_ins, seen.value.check_in.date)
    else fail calls.invalid("That check-in has already gone.")
  seen.check_unchanged(
    ShownCheckIn { id: found.id, check_in },
    message: "That night has been checked in again since. Look again before you take it back.",
  )

  event = Event { happening: :taken_back, user_id: user.id, at: tx.now, check_in }
  found.itinerary.check_ins.retain(it => it != check_in)
  found.itinerary.history.push(event)
  db.itineraries.put(found.id, row_for(found.visitor_id, found.itinerary))
}

// ## For the proofs

// It's theirs or they're a manager, it isn't canceled, and the screen showed the plan's place.
spec fn may_check_in(db: State, user: User, shown: ShownNight, now: Moment) -> Bool {
  saved = access.saved(db, user, shown.id) else return false
  if saved.decision is :canceled or saved.plan.place_on(shown.date) != shown.place { return false }
  if saved.check_ins.any(it => it.date == shown.date) { return true }
  current = db.mountain else return false
  today = db.today(now)
  place_to_confirm(saved.plan, saved.mountain(current, today), shown.date, today) is not none
}
