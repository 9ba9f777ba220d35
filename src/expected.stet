// Who is expected where, day by day.
import time { Date }
import server/backend { Now, User }
import ../share/check_in { check_in_on }
import ../share/mountain { Stop }
import ../share/plan { Day, Plan, days_after }
import ./access { Found }
import ./approvals { VisitSummary }
import ./itinerary { Itinerary }
import ./state { State }

pub type Stage = on_the_way | arriving | staying | leaving

// `stop` is tonight's for someone on the way, and last night's for someone who is arriving.
pub data Guest { visit: VisitSummary, stage: Stage, stop: Stop?, is_checked_in: Bool }

// Only an approved visitor is expected, but the others may turn up all the same.
pub data Roster { date: Date, expected: List<Guest>, unapproved: List<Guest> }

pub data Week { today: Date, days: List<Roster> }

// Returns the seven days that include `day`, or today. Weeks are counted from today.
export query week(user: User, db: State, now: Now, day: Day?) -> Week {
  claim if succeeds {
    result.days.size == 7 and result.days.any(it => it.date == (day else result.today))
  }

  claim if succeeds {
    every shown in result.days { all_belong(db, user, shown.expected, shown.date, true) }
  }

  claim if succeeds {
    every shown in result.days { all_belong(db, user, shown.unapproved, shown.date, false) }
  }

  claim if succeeds {
    every shown in result.days { leaves_nobody_out(db, user, shown) }
  }

  everyone = access.all_itineraries(db, user)
  today = db.today(now)
  start = days_after(today, time.days_between(today, day else today).floor_div(7) * 7)
  Week { today, days: List.filled_by(7, i => roster(db, everyone, days_after(start, i), today)) }
}

fn roster(db: State, everyone: [Found], date: Date, today: Date) -> Roster {
  claim if succeeds { result.date == date }
  claim if succeeds {
    every it in result.expected {
      any found in everyone {
        stands_for(it, found, date) and found.itinerary.decision is :approved(_)
      }
    }
  }

  claim if succeeds {
    every it in result.unapproved {
      any found in everyone {
        stands_for(it, found, date) and found.itinerary.decision is not :approved(_)
      }
    }
  }

  claim if succeeds {
    every found in everyone {
      if is_away(found.itinerary, date) { is_on(result, found.id) }
    }
  }

  var guests = List<Guest>()
  for done, found in everyone {
    invariant every it in guests {
      any earlier in everyone { stands_for(it, earlier, date) }
    }

    invariant every earlier in everyone[..done] {
      if is_away(earlier.itinerary, date) {
        any it in guests { it.visit.id == earlier.id }
      }
    }

    if guest(db, found, date, today) is some(it) { guests.push(it) }
  }

  guests.sort_by(it => it.visit.visitor[..])
  Roster {
    date,
    expected: guests.filter(it => it.visit.status.is_approved()),
    unapproved: guests.filter(it => not it.visit.status.is_approved()),
  }
}

fn guest(db: State, found: Found, date: Date, today: Date) -> Guest? {
  claim if succeeds {
    if result is some(it) {
      stands_for(it, found, date)
    } else {
      not is_away(found.itinerary, date)
    }
  }

  plan = found.itinerary.plan
  if found.itinerary.is_canceled() or date < plan.first_night or date > plan.departure() {
    return none
  }

  stage: Stage = if date < plan.arrival() {
    :on_the_way
  } else if date == plan.arrival() {
    :arriving
  } else if date < plan.departure() {
    :staying
  } else {
    :leaving
  }

  night = time.days_between(plan.first_night, date) - (if stage is :arriving { 1 } else { 0 })
  mountain = found.itinerary.mountain(db.listed_mountain(), today)
  stop = plan.stop_at(mountain, night)
  is_checked_in = check_in_on(found.itinerary.check_ins, date) is not none
  Guest { visit: approvals.summary(db, found, today), stage, stop, is_checked_in }
}

// ## For the proofs

spec fn all_belong(db: State, user: User, guests: [Guest], date: Date, are_approved: Bool) -> Bool {
  every it in guests {
    access.saved(db, user, it.visit.id) is some(saved)
      and (saved.decision is :approved(_)) == are_approved
      and saved.decision is not :canceled
      and is_placed(it, saved.plan, date)
  }
}

spec fn leaves_nobody_out(db: State, user: User, roster: Roster) -> Bool {
  every id: Text {
    if access.saved(db, user, id) is some(saved) and is_away(saved, roster.date) {
      is_on(roster, id)
    }
  }
}

// Unless it's canceled, this is true from the first night to the day that they leave.
spec fn is_away(itinerary: Itinerary, date: Date) -> Bool {
  plan = itinerary.plan
  itinerary.decision is not :canceled
    and 0 <= time.days_between(plan.first_night, date) <= plan.nights.size + plan.nights_on_site
}

spec fn is_on(roster: Roster, id: Str) -> Bool {
  (any it in roster.expected { it.visit.id == id })
    or (any it in roster.unapproved { it.visit.id == id })
}

// The guest's stage is the plan's on that date, and so is any stop that they're shown at.
spec fn is_placed(it: Guest, plan: Plan, date: Date) -> Bool {
  (night, on_the_way) = (time.days_between(plan.first_night, date), plan.nights.size)
  match it.stage {
    :on_the_way =>
      0 <= night < on_the_way and (it.stop is none or it.stop?.id == plan.nights[night])
    :arriving => night == on_the_way
      and (it.stop is none or (night > 0 and it.stop?.id == plan.nights[night - 1]))
    :staying => on_the_way < night < on_the_way + plan.nights_on_site and it.stop is none
    :leaving => night == on_the_way + plan.nights_on_site and it.stop is none
  }
}

spec fn stands_for(it: Guest, found: Found, date: Date) -> Bool {
  it.visit.id == found.id
    and it.visit.status.is_approved() == (found.itinerary.decision is :approved(_))
    and found.itinerary.decision is not :canceled
    and is_placed(it, found.itinerary.plan, date)
}
