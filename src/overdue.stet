// Who hasn't been heard from, and the managers' notes on them.
import calls
import fields
import time { Date }
import unicode
import server/backend { Now, Tx, User }
import server/rules
import ../share/check_in { CheckIn }
import ../share/status { Happening }
import ./access { Found }
import ./account
import ./alarms
import ./itinerary { Event }
import ./roles { Role }
import ./state { State, database, row_for }

// Call this at each start. Nobody could check in before the first, so no earlier night is due.
pub fn begin_watching() {
  if database.state().watched_from is not none { return }
  database.change(rules.no_caller(), (db, tx) => {
    db.watched_from = db.watched_from else db.today(tx.now)
  })
}

// `id` is the itinerary's, and `place` is the unanswered night's.
pub data Absentee {
  id: Text,
  visitor: Text,
  email: Text,
  last_check_in: CheckIn?,
  unanswered: Date,
  place: Text,
}

pub Absentee is fields.Fields

export query list(user: User, now: Now) -> List<Absentee> {
  members = database.members()
  absentees(database.state(), user, now, id => members.get(id)?.name else "")
}

export query count(user: User, db: State, now: Now) -> Int {
  access.overdue_itineraries(db, user, now).size
}

pub fn absentees(db: State, user: User, now: Moment, email_of: fn(Str) -> Text) -> List<Absentee> {
  claim if succeeds {
    every it in result {
      access.saved(db, user, it.id)?.overdue_night(db.due_nights(now)) == it.unanswered
    }
  }

  claim if succeeds {
    every id: Text {
      if access.saved(db, user, id)?.is_overdue(db.due_nights(now)) == true {
        any it in result { it.id == id }
      }
    }
  }

  overdue = access.overdue_itineraries(db, user, now)
  listed = overdue.map(found => absentee(db, found, now, email_of(found.visitor_id)))
  listed.sorted_by(it => (it.unanswered, unicode.name_key(it.visitor)))
}

fn absentee(db: State, found: Found, now: Moment, take email: Text) -> Absentee {
  claim if succeeds {
    result.id == found.id and found.itinerary.overdue_night(db.due_nights(now)) == result.unanswered
  }

  saved = found.itinerary
  unanswered = saved.overdue_night(db.due_nights(now)) else panic("they're overdue")
  mountain = saved.mountain(db.listed_mountain(), db.today(now))
  Absentee {
    id: found.id,
    visitor: account.name_of(db, found.visitor_id),
    email,
    last_check_in: saved.check_ins.max_by(it => it.date),
    unanswered,
    place: saved.plan.place_on(unanswered).name_on(mountain),
  }
}

pub type Note = Text
  where not it.is_blank() and it.char_count() <= 500, "Say what you know, in up to 500 characters."

// Like a check-in, this leaves the revision alone.
export mutation write_note(
  user: User,
  edit db: State,
  edit tx: Tx,
  id: Text,
  note: Note,
  stops_watching: Bool,
) {
  claim succeeds
    == (user.role >= Role.manager.rank()
      and access.saved(old db, user, id)?.is_overdue((old db).due_nights(old tx.now)) == true)
  claim if succeeds {
    access.saved(db, user, id)?.is_overdue(db.due_nights(old tx.now)) == false
  }

  claim db.itineraries.differs_only_at(old db.itineraries, id)

  access.check_manager(user)
  var found = access.itinerary(db, user, id, :report, tx.now)
  if not found.itinerary.is_overdue(db.due_nights(tx.now)) {
    fail calls.invalid("This visitor isn't overdue now, so the note wasn't saved.")
  }

  happening: Happening = if stops_watching { :unwatched } else { :noted }
  found.itinerary.noted_on = db.today(tx.now)
  found.itinerary.history.push(Event { happening, user_id: user.id, at: tx.now, note })
  alarms.clear_if_settled(edit db, edit tx, id, found.itinerary)
  db.itineraries.put(id, row_for(found.visitor_id, found.itinerary))
}
