// Who is expected where, day by day.
import time { Date }
import server/backend { Now, User }
import ../share/mountain { Stop }
import ../share/plan { Day, days_after, stop_for }
import ./access { Found }
import ./approvals { Listing }
import ./state { State }

pub type Stage = on_the_way | arriving | staying | leaving

// `stop` is tonight's for someone on the way, and last night's for someone who is arriving.
pub data Guest { visit: Listing, stage: Stage, stop: Stop? }

// Only an approved visitor is expected, but the others may turn up all the same.
pub data Roster { date: Date, expected: List<Guest>, unapproved: List<Guest> }

pub data Week { today: Date, days: List<Roster> }

// Returns the seven days that include `day`, or today. Weeks are counted from today.
export query week(user: User, db: State, now: Now, day: Day?) -> Week {
  everyone = access.all_itineraries(db, user)
  today = db.today(now)
  start = days_after(today, time.days_between(today, day else today).floor_div(7) * 7)
  Week { today, days: List.filled_by(7, i => roster(db, everyone, days_after(start, i), today)) }
}

fn roster(db: State, everyone: [Found], date: Date, today: Date) -> Roster {
  guests = everyone
    .filter_map(found => guest(db, found, date, today))
    .sorted_by(it => it.visit.visitor[..])
  Roster {
    date,
    expected: guests.filter(it => it.visit.status.is_approved()),
    unapproved: guests.filter(it => not it.visit.status.is_approved()),
  }
}

fn guest(db: State, found: Found, date: Date, today: Date) -> Guest? {
  plan = found.itinerary.plan
  if date < plan.first_night or date > plan.departure() { return none }
  stage: Stage = if date < plan.arrival() {
    :on_the_way
  } else if date == plan.arrival() {
    :arriving
  } else if date < plan.departure() {
    :staying
  } else {
    :leaving
  }

  night = time.days_between(plan.first_night, date) - (if stage is :arriving { 1 } else { 0 })
  mountain = found.itinerary.mountain(db.listed_mountain(), today)
  stop = if plan.nights.get(night) is some(choice) { stop_for(mountain, choice) } else { none }
  Guest { visit: approvals.listing(db, found, today), stage, stop }
}
