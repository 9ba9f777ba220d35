// A manager's decisions, and the list that they work from.
import calls { Seen }
import fields
import time { Date }
import server/backend { Now, Tx, User }
import ../share/status { Status }
import ./access { Found }
import ./account
import ./itineraries { Version }
import ./itinerary { Event }
import ./notices
import ./state { State, row_for }

pub type Note = Text
  where not it.is_blank() and it.char_count() <= 500, "Say what to change, in up to 500 characters."

pub data Listing {
  id: Text,
  visitor: Text,
  purpose: Text,
  first_night: Date,
  arrival: Date,
  departure: Date,
  status: Status,
}

pub Listing is fields.Fields

export query list(user: User, db: State, now: Now) -> List<Listing> {
  access.all_itineraries(db, user).map(found => listing(db, found, db.today(now)))
}

export query count_waiting(user: User, db: State, now: Now) -> Int {
  access.all_itineraries(db, user)
    .count(found => listing(db, found, db.today(now)).status is :awaiting)
}

pub fn listing(db: State, found: Found, today: Date) -> Listing {
  plan = found.itinerary.plan
  Listing {
    id: found.id,
    visitor: account.name_of(db, found.visitor_id),
    purpose: plan.purpose,
    first_night: plan.first_night,
    arrival: plan.arrival(),
    departure: plan.departure(),
    status: found.itinerary.status(db.listed_mountain(), today),
  }
}

export mutation approve(user: User, edit db: State, edit tx: Tx, seen: Seen<Version>) {
  var found = as_it_was_read(db, user, seen, tx.now)
  if found.itinerary.is_approved() { return }
  mountain = db.listed_mountain()
  match found.itinerary.plan.verdict(mountain) {
    :incomplete => fail calls.invalid("This itinerary can't be approved while a night is missing.")
    :breaks_policy =>
      fail calls.invalid("This itinerary can't be approved, since it breaks the policy.")
    :passes => {}
  }

  event = Event { happening: :approved, user_id: user.id, at: tx.now }
  found.itinerary.record(:approved(mountain), event)
  notices.tell(edit tx, found, :approved)
  db.itineraries.put(found.id, row_for(found.visitor_id, found.itinerary))
}

// This also takes back an approval.
export mutation send_back(
  user: User,
  edit db: State,
  edit tx: Tx,
  seen: Seen<Version>,
  note: Note,
) {
  var found = as_it_was_read(db, user, seen, tx.now)
  event = Event { happening: :sent_back, user_id: user.id, at: tx.now, note }
  found.itinerary.record(:sent_back, event)
  notices.tell(edit tx, found, :sent_back)
  db.itineraries.put(found.id, row_for(found.visitor_id, found.itinerary))
}

fn as_it_was_read(db: State, user: User, seen: Seen<Version>, now: Moment) -> Found {
  claim if succeeds { result.itinerary.revision == seen.value.revision }

  found = access.itinerary(db, user, seen.value.id, :decide, now)
  seen.check_unchanged(
    Version { id: found.id, revision: found.itinerary.revision },
    message: "This itinerary changed while you were reading it. Read it again before you decide.",
  )
  found
}
