// What the manager enters: the observatory, the stops on the way up, and the ascent policy. A form
// shows the message that follows each `where`.
import json { Json }
import time
import unicode

// Every height is in meters.
pub type Altitude = Int where 0 <= it <= 9_000, "Enter whole meters, from 0 to 9,000."
pub type Climb = Int where 1 <= it <= 9_000, "Enter whole meters, from 1 to 9,000."
pub type RestNights = Int where 0 <= it <= 7, "Enter from 0 to 7 nights."

pub type PlaceName = Text
  where not it.is_blank() and it.char_count() <= 60, "Enter a name of up to 60 characters."

pub data Policy {
  entry_altitude: Altitude,  // Anyone may come this high in one day.
  nightly_climb: Climb,      // Above that, a night may be this much higher than the one before.
  rest_after: Climb,         // This much climbing calls for a rest.
  rest_floor: Altitude,      // Climbing below this height doesn't count toward a rest.
  rest_nights: RestNights,   // A rest is this many nights in a row without going higher.
}

pub type StopId = Int
pub data Stop { key id: StopId, name: PlaceName, altitude: Altitude }

pub const max_stops = 30

pub type Stops = List<Stop>
  where it.size <= max_stops and are_distinct(it), "List up to 30 stops, each with its own name."

fn are_distinct(stops: [Stop]) -> Bool {
  Set.of(stops.map(stop => stop.id)).size == stops.size
    and Set.of(stops.map(stop => unicode.name_key(stop.name))).size == stops.size
}

// A stop as it was when it was taken off the list. It still counts for the nights before that day.
pub data ClosedStop { key id: StopId, name: PlaceName, altitude: Altitude, closed_on: time.Date }

fn Stop.closed_on(self, day: time.Date) -> ClosedStop {
  ClosedStop { id: @id, name: @name, altitude: @altitude, closed_on: day }
}

pub fn ClosedStop.stop(self) -> Stop { Stop { id: @id, name: @name, altitude: @altitude } }

// No country in the Himalaya moves its clocks in summer.
pub table TimeZone | label: Str         | minutes_ahead: Int {
  india            | "India (UTC+5:30)" | 330
  nepal            | "Nepal (UTC+5:45)" | 345
  bhutan           | "Bhutan (UTC+6)"   | 360
  china            | "China (UTC+8)"    | 480
  pakistan         | "Pakistan (UTC+5)" | 300
}

// `name` and `altitude` are the observatory's.
pub data Mountain {
  name: PlaceName,
  altitude: Altitude,
  time_zone: TimeZone = :india,
  policy: Policy,
  stops: Stops,
  closed_stops: List<ClosedStop> = [],  // Only `replacing` sets these.
}

pub Mountain is Json

pub fn Mountain.today(self, now: Moment) -> time.Date {
  // It's less than a day since that date began there, in any year that a Date can have.
  spec minutes = now.ms().floor_div(60_000) + @time_zone.minutes_ahead
  claim if 0 <= minutes < 2_932_897 * 1_440 { 0 <= minutes - 1_440 * result.day_number() < 1_440 }

  time.date(now + 1m * @time_zone.minutes_ahead)
}

pub fn Mountain.listed(self, id: StopId?) -> Stop? { @stops.first_where(stop => id == stop.id) }

pub fn Mountain.closed(self, id: StopId?) -> ClosedStop? {
  @closed_stops.first_where(stop => id == stop.id)
}

pub fn Mountain.lists(self, id: StopId?) -> Bool { @stops.any(stop => id == stop.id) }

// Returns what to save when a manager enters this in place of `saved`. Each stop that it leaves out
// is closed today. Its own `closed_stops` came from the browser, so they're ignored.
pub fn Mountain.replacing(self, saved: Mountain?, now: Moment) -> Mountain {
  claim result == Mountain { ..self, closed_stops: result.closed_stops }
  claim every id: StopId? {
    if saved is some(was) and not @lists(id) {
      result.closed(id)
        == if was.listed(id) is some(stop) {
          some(stop.closed_on(@today(now)))
        } else {
          was.closed(id)
        }
    }
  }

  was = saved else return Mountain { ..self, closed_stops: [] }
  today = @today(now)
  closing = was.stops.map(stop => stop.closed_on(today))
  Mountain { ..self, closed_stops: (closing + was.closed_stops).filter(it => not @lists(it.id)) }
}

pub fn upward(stops: [Stop]) -> List<Stop> { stops.sorted_by(stop => stop.altitude) }
