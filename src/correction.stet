// What an edit changes about the nights that are spent, which have passed or are checked in.
import time { Date }
import ../share/mountain { Mountain }
import ../share/plan { Plan }

// The places are in words, so that the record reads the same whatever becomes of the stops.
pub data CorrectedNight { date: Date, was: Text, now: Text }

// Returns each date before `open_from` of which the plans say different things, in order. That's
// the `first_open_night`, so it's tomorrow once tonight is checked in. Each plan's places are named
// as its own mountain has them.
pub fn between(
  was: Plan,
  was_on: Mountain,
  now: Plan,
  now_on: Mountain,
  open_from: Date,
) -> List<CorrectedNight> {
  claim every date: Date {
    (any night in result { night.date == date })
      == (date < open_from and was.place_on(date) != now.place_on(date))
  }

  claim every night in result {
    night.was == was.place_on(night.date).name_on(was_on)
      and night.now == now.place_on(night.date).name_on(now_on)
  }

  dates = min(was.first_night, now.first_night).through(open_from)
  dates
    .filter(date => date < open_from and was.place_on(date) != now.place_on(date))
    .map(date => CorrectedNight {
      date,
      was: was.place_on(date).name_on(was_on),
      now: now.place_on(date).name_on(now_on),
    })
}

// The harm: an edit that's no correction has kept the date, and the stop or the stay, of each night
// that's spent.
pub proof fn nothing_changes_unlisted(
  was: Plan,
  now: Plan,
  mountain: Mountain,
  open_from: Date,
  night: Size,
) {
  require night < was.nights.size + was.nights_on_site
  require night < time.days_between(was.first_night, open_from)
  claim if between(was, mountain, now, mountain, open_from).is_empty() {
    now.first_night == was.first_night
      and night < now.nights.size + now.nights_on_site
      and now.nights.get(night) == was.nights.get(night)
  }

  date = was.date_of(night)
  prove if between(was, mountain, now, mountain, open_from).is_empty() {
    was.place_on(date) == now.place_on(date)
  }
}
