// What an edit changes about the nights that have passed.
import time { Date }
import ../share/mountain { Mountain, StopId }
import ../share/plan { Place, Plan }

// The places are in words, so that the record reads the same whatever becomes of the stops.
pub data CorrectedNight { date: Date, was: Text, now: Text }

// Returns each date before today of which the plans say different things, in order. Each plan's
// places are named as its own mountain has them.
pub fn between(
  was: Plan,
  was_on: Mountain,
  now: Plan,
  now_on: Mountain,
  today: Date,
) -> List<CorrectedNight> {
  claim every date: Date {
    (any night in result { night.date == date })
      == (date < today and was.place_on(date) != now.place_on(date))
  }

  claim every night in result {
    night.was == name_of(was.place_on(night.date), was_on)
      and night.now == name_of(now.place_on(night.date), now_on)
  }

  dates = min(was.first_night, now.first_night).through(today)
  dates
    .filter(date => date < today and was.place_on(date) != now.place_on(date))
    .map(date => CorrectedNight {
      date,
      was: name_of(was.place_on(date), was_on),
      now: name_of(now.place_on(date), now_on),
    })
}

// The harm: an edit that's no correction has kept the date, and the stop or the stay, of each night
// that has passed.
pub proof fn nothing_changes_unlisted(
  was: Plan,
  now: Plan,
  mountain: Mountain,
  today: Date,
  night: Size,
) {
  require night < was.nights.size + was.nights_on_site
  require night < time.days_between(was.first_night, today)
  claim if between(was, mountain, now, mountain, today).is_empty() {
    now.first_night == was.first_night
      and night < now.nights.size + now.nights_on_site
      and now.nights.get(night) == was.nights.get(night)
  }

  date = was.date_of(night)
  prove if between(was, mountain, now, mountain, today).is_empty() {
    was.place_on(date) == now.place_on(date)
  }
}

pub fn name_of(place: Place, mountain: Mountain) -> Text {
  match place {
    :no_night => "no night"
    :on_site => mountain.name
    :on_the_way(none) => "no stop"
    :on_the_way(some(id)) => stop_name(id, mountain)
  }
}

// A closed stop is marked, since a listed one may have its name.
fn stop_name(id: StopId, mountain: Mountain) -> Text {
  if mountain.listed(id) is some(stop) { return stop.name }
  "{mountain.closed(id)?.name else "a stop"} (no longer listed)"
}
