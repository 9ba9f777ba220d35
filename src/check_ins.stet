// Checking in, and taking that back. Both leave the revision alone, so that they stop no decision.
import calls { Seen }
import server/backend { Tx, User }
import ../share/check_in { CheckIn, place_to_confirm }
import ../share/plan { Day, Place }
import ./access
import ./alarms
import ./itinerary { Event }
import ./state { State, row_for }

// A night of an itinerary, as a screen showed it.
pub data ShownNight { id: Text, date: Day, place: Place }

export mutation add(user: User, edit db: State, edit tx: Tx, seen: Seen<ShownNight>) {
  var found = access.itinerary(db, user, seen.value.id, :report, tx.now)
  (plan, date, today) = (found.itinerary.plan, seen.value.date, db.today(tx.now))
  place = plan.place_on(date)
  seen.check_unchanged(
    ShownNight { id: found.id, date, place },
    message: "The itinerary now has another place for that night. Look again before you check in.",
  )

  if found.itinerary.check_in_on(date) is not none { return }
  mountain = found.itinerary.mountain(db.listed_mountain(), today)
  place_name = place_to_confirm(plan, mountain, date, today) else fail calls.invalid(
    "Only a night at a stop, or the arrival night, can be checked in, and not before its date."
  )

  check_in = CheckIn { date, place, place_name, at: tx.now }
  event = Event { happening: :checked_in, user_id: user.id, at: tx.now, check_in }
  found.itinerary.check_ins.push(check_in)
  found.itinerary.history.push(event)
  alarms.clear_if_settled(edit db, edit tx, found.id, found.itinerary)
  db.itineraries.put(found.id, row_for(found.visitor_id, found.itinerary))
}

pub data ShownCheckIn { id: Text, check_in: CheckIn }

export mutation take_back(user: User, edit db: State, edit tx: Tx, seen: Seen<ShownCheckIn>) {
  access.check_manager(user)
  var found = access.itinerary(db, user, seen.value.id, :report, tx.now)
  check_in = found.itinerary.check_in_on(seen.value.check_in.date)
    else fail calls.invalid("That check-in has already gone.")
  seen.check_unchanged(
    ShownCheckIn { id: found.id, check_in },
    message: "That night has been checked in again since. Look again before you take it back.",
  )

  event = Event { happening: :taken_back, user_id: user.id, at: tx.now, check_in }
  found.itinerary.check_ins.retain(it => it != check_in)
  found.itinerary.history.push(event)
  db.itineraries.put(found.id, row_for(found.visitor_id, found.itinerary))
}
