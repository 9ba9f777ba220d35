// Who may see and do what. Queries and mutations get their itineraries from these functions, and
// don't test the user themselves.
import calls
import time { Date }
import server/backend { User }
import server/private_rows
import ./itinerary { Itinerary }
import ./roles { Role }
import ./state { ItineraryRow, State }

pub fn is_manager(user: User) -> Bool { user.role >= Role.manager.rank() }

pub fn check_manager(user: User) {
  if not is_manager(user) {
    fail calls.forbidden("That's only for the observatory's managers.")
  }
}

// This is the only way for an export to look inside a saved itinerary.
pub fn open(user: User, row: ItineraryRow) -> read Itinerary? {
  from row

  claim (result is not none) == (row.owner == user.id or user.role >= Role.manager.rank())

  row.read(private_rows.read_as(if is_manager(user) { row.owner } else { user.id }))
}

// For claims: what's saved under `id`, if `user` may see it.
pub spec fn saved(db: State, user: User, id: Str) -> Itinerary? {
  try open(user, try db.itineraries.row(id))
}

pub data Found { id: Text, visitor_id: Text, itinerary: Itinerary }

fn find(db: State, user: User, id: Str) -> Found? {
  row = try db.itineraries.get(id)
  Found { id, visitor_id: row.owner, itinerary: try open(user, row) }
}

pub fn own_itineraries(db: State, user: User) -> List<Found> {
  claim every found in result {
    db.itineraries.row(found.id)?.owner == user.id and saved(db, user, found.id) == found.itinerary
  }

  claim every id: Text {
    if db.itineraries.row(id)?.owner == user.id {
      any found in result { found.id == id }
    }
  }

  db.itineraries.all_with_key(it => it.visitor, user.id).keys().filter_map(id => find(db, user, id))
}

// Returns the same visitor's other itineraries that are approved for any of this one's nights.
pub fn approvals_in_the_way(db: State, user: User, id: Str) -> List<Found> {
  claim every found in result {
    is_in_the_way(db, user, found.id, id) and saved(db, user, found.id) == found.itinerary
  }

  claim every other_id: Text {
    if is_in_the_way(db, user, other_id, id) {
      any found in result { found.id == other_id }
    }
  }

  wanted = find(db, user, id) else return []
  ids = db.itineraries.all_with_key(it => it.visitor, wanted.visitor_id).keys()
  ids.filter_map(other_id => find(db, user, other_id)).filter(other => {
    other.id != id
      and other.itinerary.is_approved()
      and other.itinerary.plan.shares_a_night(wanted.itinerary.plan)
  })
}

pub spec fn is_in_the_way(db: State, user: User, other_id: Str, id: Str) -> Bool {
  other_id != id
    and db.itineraries.row(other_id)?.owner == db.itineraries.row(id)?.owner
    and saved(db, user, id) is some(wanted)
    and saved(db, user, other_id) is some(other)
    and other.decision is :approved(_)
    and other.plan.shares_a_night(wanted.plan)
}

pub fn all_itineraries(db: State, user: User) -> List<Found> {
  claim succeeds == (user.role >= Role.manager.rank())
  claim if succeeds {
    every found in result { saved(db, user, found.id) == found.itinerary }
  }

  claim if succeeds {
    every id: Text {
      if db.itineraries.row(id) is not none {
        any found in result { found.id == id }
      }
    }
  }

  check_manager(user)
  db.itineraries.all().keys().filter_map(id => find(db, user, id))
}

pub fn overdue_itineraries(db: State, user: User, now: Moment) -> List<Found> {
  claim succeeds == (user.role >= Role.manager.rank())
  claim if succeeds {
    every found in result {
      saved(db, user, found.id) == found.itinerary
        and found.itinerary.is_overdue(db.due_nights(now))
    }
  }

  claim if succeeds {
    every id: Text {
      if saved(db, user, id)?.is_overdue(db.due_nights(now)) == true {
        any found in result { found.id == id }
      }
    }
  }

  due = db.due_nights(now)
  all_itineraries(db, user).filter(found => found.itinerary.is_overdue(due))
}

pub type Action = see | change | decide | report

// Someone else's itinerary gets the same answer as one that doesn't exist.
pub fn itinerary(db: State, user: User, id: Str, action: Action, now: Moment) -> Found {
  found = find(db, user, id)
    else fail calls.not_found("That itinerary can't be found. It may have been canceled.")
  if refusal(user, found, action, db.today(now)) is some(reason) { fail calls.forbidden(reason) }
  found
}

// Returns why `user` may not do this to an itinerary that they can see. The page's buttons follow
// it too.
pub fn refusal(user: User, found: Found, action: Action, today: Date) -> Str? {
  itinerary = found.itinerary
  refusal_for(
    action,
    found.visitor_id == user.id,
    itinerary.is_canceled(),
    itinerary.is_over(today),
  )
}

// Only a manager can see an itinerary that isn't their own.
table refusal_for(action: Action, is_own: Bool, is_canceled: Bool, is_over: Bool) -> Str? {
  :see    | _     | _     | _     => none
  :change | false | _     | _     => "Only its visitor can change an itinerary."
  :decide | true  | _     | _     => "You can't decide on your own itinerary."
  _       | _     | true  | _     => "This visit was canceled, so its itinerary can't be changed."
  :report | _     | false | _     => none
  _       | _     | false | true  => "This visit is over, so its itinerary can't be changed."
  _       | _     | false | false => none
}
