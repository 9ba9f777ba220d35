// Registering, reading, editing and canceling an itinerary.
import calls { Edit, Seen }
import codec
import time { Date }
import server/backend { After, Now, Tx, User }
import ../share/check_in { CheckIn }
import ../share/mountain { Mountain }
import ../share/plan { Plan }
import ../share/status { Happening, Status }
import ./access { Found }
import ./account
import ./alarms
import ./correction { CorrectedNight }
import ./itinerary { Event, Itinerary }
import ./itinerary_mail
import ./state { database, State, row_for }

// The page sends this back with a decision, to say which version the person was reading.
pub data Version { id: Text, revision: Int }

pub data HistoryEntry {
  happening: Happening,
  name: Text,
  at: Moment,
  note: Text,
  corrected_nights: List<CorrectedNight>,
  check_in: CheckIn?,
}

pub data ShownItinerary {
  version: Version,
  visitor: Text,
  plan: Plan,
  status: Status,
  is_overdue: Bool,
  latest_due_night: Date?,  // None unless they're overdue.
  current_night: Date,      // The one that its card offers.
  has_unread_correction: Bool,
  mountain: Mountain,
  history: List<HistoryEntry>,
  check_ins: List<CheckIn>,
  may_change: Bool,
  may_decide: Bool,
  may_check_in: Bool,
  may_oversee: Bool,  // That is, take back a check-in or write a note.
  is_kept_if_canceled: Bool,
}

fn shown(db: State, user: User, found: Found, now: Moment) -> ShownItinerary {
  claim if succeeds {
    result.version.id == found.id and result.plan == found.itinerary.plan
  }

  (saved, today) = (found.itinerary, db.today(now))
  mountain = saved.mountain(db.listed_mountain(), today)
  may_report = access.refusal(user, found, :report, today) is none
  ShownItinerary {
    version: Version { id: found.id, revision: saved.revision },
    visitor: account.name_of(db, found.visitor_id),
    plan: saved.plan,
    status: saved.status(mountain, today),
    is_overdue: saved.is_overdue(db.due_nights(now)),
    latest_due_night: saved.latest_due_night(db.due_nights(now)),
    current_night: db.current_night(now),
    has_unread_correction: saved.has_unread_correction(),
    mountain,
    history: saved.history.map(event => HistoryEntry {
      happening: event.happening,
      name: account.name_of(db, event.user_id),
      at: event.at,
      note: event.note,
      corrected_nights: event.corrected_nights,
      check_in: event.check_in,
    }),
    check_ins: saved.check_ins,
    may_change: access.refusal(user, found, :change, today) is none,
    may_decide: access.refusal(user, found, :decide, today) is none,
    may_check_in: may_report,
    may_oversee: may_report and access.is_manager(user),
    is_kept_if_canceled: saved.is_kept_if_canceled(today),
  }
}

// These are in the order of their arrivals.
export query mine(user: User, db: State, now: Now) -> List<ShownItinerary> {
  claim if succeeds {
    every it in result {
      db.itineraries.row(it.version.id)?.owner == user.id
        and access.saved(db, user, it.version.id)?.plan == it.plan
    }
  }

  claim if succeeds {
    every id: Text {
      if db.itineraries.row(id)?.owner == user.id {
        any it in result { it.version.id == id }
      }
    }
  }

  own = access.own_itineraries(db, user).map(found => shown(db, user, found, now))
  own.sorted_by(it => it.plan.arrival())
}

export query one(user: User, db: State, now: Now, id: Text) -> ShownItinerary {
  // A decision names a revision, so the plan that's read beside it has to be that revision's.
  claim if succeeds {
    access.saved(db, user, id) is some(saved)
      and result.plan == saved.plan
      and result.version == Version { id, revision: saved.revision }
  }

  shown(db, user, access.itinerary(db, user, id, :see, now), now)
}

// Anyone can join under any name, but they've shown that this address is theirs.
export query visitor_email(user: User, now: Now, id: Text) -> Text {
  visitor_id = access.itinerary(database.state(), user, id, :see, now).visitor_id
  database.members().get(visitor_id)?.name else ""
}

pub data Rival { key id: Text, first_night: Date, departure: Date }

// Returns the visitor's approved itineraries that keep this one from being approved.
export query in_the_way(user: User, db: State, now: Now, id: Text) -> List<Rival> {
  claim if succeeds {
    every rival in result {
      access.is_in_the_way(db, user, rival.id, id)
        and access.saved(db, user, rival.id) is some(saved)
        and rival.first_night == saved.plan.first_night
        and time.days_between(rival.first_night, rival.departure)
          == saved.plan.nights.size + saved.plan.nights_on_site
    }
  }

  found = access.itinerary(db, user, id, :see, now)
  if found.itinerary.is_approved() or not found.itinerary.is_ahead(db.today(now)) { return [] }
  access.approvals_in_the_way(db, user, id).map(it => Rival {
    id: it.id,
    first_night: it.itinerary.plan.first_night,
    departure: it.itinerary.plan.departure(),
  })
}

// An edit is judged by the mountain as it is now, whatever the itinerary was approved under.
export query to_edit(user: User, db: State, now: Now, id: Text) -> ShownItinerary {
  found = access.itinerary(db, user, id, :change, now)
  ShownItinerary { ..shown(db, user, found, now), mountain: db.listed_mountain() }
}

// The id is random, since a counter would tell a visitor how many others have registered.
// allow(mass-assignment): a visitor may set every field of their Plan.
export mutation register(_user: User, plan: Plan) -> After<Registration, Text> {
  After(Registration { id: codec.hex(Random.bytes(12)), plan })
}

data Registration { id: Text, plan: Plan }

const max_upcoming = 20

Registration is backend.Change {
  fn save(self, user: User, edit db: State, edit tx: Tx) -> Text {
    _ = db.listed_mountain()
    today = db.today(tx.now)
    check_dates(@plan, none, today)
    if access.own_itineraries(db, user).count(it => it.itinerary.is_ahead(today)) >= max_upcoming {
      fail calls.invalid("You have {max_upcoming} visits ahead already. Cancel one to add another.")
    }

    var itinerary = Itinerary { plan: @plan }
    itinerary.record(:undecided, Event { happening: :registered, user_id: user.id, at: tx.now })
    db.itineraries.insert(@id, row_for(user.id, itinerary))
    @id
  }
}

const max_corrections = 20

// allow(mass-assignment): a visitor may set every field of their Plan.
export mutation update(
  user: User,
  edit db: State,
  edit tx: Tx,
  id: Text,
  change: Edit<Plan>,
) -> Plan {
  claim if succeeds {
    access.saved(old db, user, id) is some(was)
      and access.saved(db, user, id) is some(left)
      and left.plan == result
      and if result == was.plan {
        left == was
      } else {
        left.decision is :undecided and left.revision > was.revision
      }
  }

  claim db.itineraries.differs_only_at(old db.itineraries, id)

  var itinerary = access.itinerary(db, user, id, :change, tx.now).itinerary
  plan = change.over(itinerary.plan)
  if plan == itinerary.plan { return plan }
  event = entry_for_edit(itinerary, plan, db.listed_mountain(), db.today(tx.now), user.id, tx.now)
  itinerary_mail.drop_decision(edit tx, id)
  if event.happening is :corrected {
    itinerary_mail.queue_record(edit tx, user.id, id, :corrected)
  }

  itinerary.set_plan(plan)
  itinerary.record(:undecided, event)
  alarms.clear_if_settled(edit db, edit tx, id, itinerary)
  db.itineraries.put(id, row_for(user.id, itinerary))
  plan
}

// Fails if the edit isn't allowed.
fn entry_for_edit(
  itinerary: Itinerary,
  plan: Plan,
  mountain: Mountain,
  today: Date,
  user_id: Str,
  at: Moment,
) -> Event {
  check_dates(plan, itinerary.plan, today)
  corrected_nights = itinerary.corrected_by(plan, mountain, today)
  happening = kind_of_edit(not corrected_nights.is_empty(), itinerary.is_approved())
  if happening is :corrected and itinerary.corrections() >= max_corrections {
    fail calls.invalid(
      "This itinerary has had {max_corrections} corrections, so the nights that have passed or been checked in can't be changed again."
    )
  }

  Event { happening, user_id, at, corrected_nights }
}

table kind_of_edit(changes_the_past: Bool, was_approved: Bool) -> Happening {
  true  | _     => :corrected
  false | true  => :unapproved
  false | false => :edited
}

export mutation cancel(user: User, edit db: State, edit tx: Tx, seen: Seen<Version>) {
  spec id = seen.value.id
  claim if succeeds {
    access.saved(old db, user, id) is some(was)
      and was.revision == seen.value.revision
      and if was.plan.first_night < (old db).today(old tx.now)
          or was.history.any(event => event.happening is :corrected | :checked_in) {
            access.saved(db, user, id) is some(left)
              and left.decision is :canceled
              and left.plan == was.plan
          } else {
            db.itineraries.row(id) is none
          }
  }

  claim db.itineraries.differs_only_at(old db.itineraries, id)

  var found = access.itinerary(db, user, seen.value.id, :change, tx.now)
  seen.check_unchanged(Version { id: found.id, revision: found.itinerary.revision })
  itinerary_mail.drop_decision(edit tx, found.id)
  if not found.itinerary.is_kept_if_canceled(db.today(tx.now)) {
    db.itineraries.remove(found.id)
    return
  }

  found.itinerary.record(:canceled, Event { happening: :canceled, user_id: user.id, at: tx.now })
  itinerary_mail.queue_record(edit tx, user.id, found.id, :canceled)
  alarms.clear_if_settled(edit db, edit tx, found.id, found.itinerary)
  db.itineraries.put(found.id, row_for(user.id, found.itinerary))
}

// Someone who is on the way has dates behind them, so only a date that moves has to be ahead.
fn check_dates(plan: Plan, saved: Plan?, today: Date) {
  if plan.first_night < today and plan.first_night != saved?.first_night {
    fail calls.invalid("That night has already passed at the observatory.", field: "first_night")
  }

  if plan.arrival() < today and plan.arrival() != saved?.arrival() {
    fail calls.invalid("That would move your arrival to a day that has passed.")
  }

  if plan.last_night() < today {
    fail calls.invalid("That would end your stay before tonight.", field: "nights_on_site")
  }
}
