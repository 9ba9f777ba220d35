// What a visitor enters, and how it fares on a mountain.
import json { Json }
import time { Date }
import ./ascent { Finding }
import ./mountain { Altitude, Mountain, Stop, StopId }

// The bounds leave room to count days forward and back.
pub type Day = Date where 2000 <= it.year <= 2199, "Check the year."

pub const max_nights = 30

// None is a night for which no stop has been chosen.
pub type Nights = List<StopId?>
  where it.size <= max_nights, "The way up can take 30 nights at most."

pub type Stay = Int where 1 <= it <= 90, "Enter from 1 to 90 nights."
pub type Purpose = Text where it.char_count() <= 120, "Keep this to 120 characters."

// `nights` are those on the way up, one for each date from `first_night`. The stay at the
// observatory follows the last of them, so no date can be skipped or listed twice.
pub data Plan { purpose: Purpose = "", first_night: Day, nights: Nights = [], nights_on_site: Stay }

pub Plan is Json

pub fn days_after(day: Date, count: Int) -> Date {
  claim time.days_between(day, result) == count

  day.plus_days(count) else panic("a Day is far from the calendar's ends")
}

// Nights are numbered from 0 here, and from 1 on the screen.
pub fn Plan.date_of(self, night: Int) -> Date {
  claim time.days_between(@first_night, result) == night

  days_after(@first_night, night)
}

pub fn Plan.arrival(self) -> Date {
  claim time.days_between(@first_night, result) == @nights.size
  claim never panics

  @date_of(@nights.size)
}

pub fn Plan.last_night(self) -> Date {
  claim time.days_between(@first_night, result) + 1 == @nights.size + @nights_on_site

  @date_of(@nights.size + @nights_on_site - 1)
}

pub fn Plan.departure(self) -> Date {
  claim time.days_between(@first_night, result) == @nights.size + @nights_on_site

  @date_of(@nights.size + @nights_on_site)
}

// This counts nights on the way and on site. The day of leaving isn't one.
pub fn Plan.shares_a_night(self, other: Plan) -> Bool {
  spec gap = time.days_between(@first_night, other.first_night)
  claim result
    == (-(other.nights.size + other.nights_on_site) < gap < @nights.size + @nights_on_site)
  claim never panics

  @first_night <= other.last_night() and other.first_night <= @last_night()
}

pub type Place = no_night | on_the_way(StopId?) | on_site

// The words for a place, in a correction and in the list of who is overdue.
pub fn Place.name_on(self, mountain: Mountain) -> Text {
  match self {
    :no_night => "no night"
    :on_site => mountain.name
    :on_the_way(none) => "no stop"
    :on_the_way(some(id)) => stop_name(id, mountain)
  }
}

// A closed stop is marked, since a listed one may have its name.
fn stop_name(id: StopId, mountain: Mountain) -> Text {
  if mountain.listed(id) is some(stop) { return stop.name }
  "{mountain.closed(id)?.name else "a stop"} (no longer listed)"
}

pub fn Plan.place_on(self, date: Date) -> Place {
  night = time.days_between(@first_night, date)
  if @nights.get(night) is some(stop) { return :on_the_way(stop) }
  if 0 <= night < @nights.size + @nights_on_site { :on_site } else { :no_night }
}

// A draft can name any first night, but only the saved one can be behind its visitor. With any
// other that has passed, they have yet to set off, and the soonest that they can is today.
pub fn Plan.within_reach(self, saved: Plan?, today: Day) -> Plan {
  claim result.first_night >= today or result.first_night == saved?.first_night

  if @first_night >= today or @first_night == saved?.first_night { return self }
  Plan { ..self, first_night: today }
}

// Returns none if no stop is chosen, or if it was taken off the list on or before `date`.
pub fn stop_for(mountain: Mountain, night: StopId?, date: Date) -> Stop? {
  claim if mountain.lists(night) {
    result is some(stop) and mountain.stops.has(stop) and night == stop.id
  } else if mountain.closed(night) is some(closed) and date < closed.closed_on {
    result == closed.stop() and night == closed.id
  } else {
    result is none
  }

  if mountain.listed(night) is some(stop) { return stop }
  closed = try mountain.closed(night)
  if date < closed.closed_on { closed.stop() } else { none }
}

// The harm: taking a stop off the list changes an earlier night, or leaves a later one standing.
pub proof fn a_stop_counts_until_it_closes(
  was: Mountain,
  entered: Mountain,
  now: Moment,
  night: StopId?,
  date: Date,
) {
  require not entered.lists(night)

  spec (left, today) = (entered.replacing(was, now), entered.today(now))
  claim if date < today { stop_for(left, night, date) == stop_for(was, night, date) }
  claim if date >= today and was.lists(night) { stop_for(left, night, date) is none }
}

// Returns the stops that count for the night of `date`.
pub fn stops_on(mountain: Mountain, date: Date) -> List<Stop> {
  claim every stop: Stop {
    result.has(stop) == (stop_for(mountain, stop.id, date) == stop)
  }

  closed_since = mountain.closed_stops.filter(it => date < it.closed_on).map(it => it.stop())
  mountain.stops + closed_since.filter(stop => stop_for(mountain, stop.id, date) == stop)
}

// Returns the stop of a night on the way up, or none if that night is missing.
pub fn Plan.stop_at(self, mountain: Mountain, night: Int) -> Stop? {
  claim never panics

  stop_for(mountain, try @nights.get(night), @date_of(night))
}

// The altitude of each night on the way up, and then of the first night at the observatory.
pub fn Plan.altitudes(self, mountain: Mountain) -> List<Altitude?> {
  claim result.size == @nights.size + 1 and result[@nights.size] == mountain.altitude
  claim every i in 0..@nights.size { result[i] == @stop_at(mountain, i)?.altitude }

  var altitudes = List.filled_by(@nights.size, i => @stop_at(mountain, i)?.altitude)
  altitudes.push(mountain.altitude)
  altitudes
}

pub fn Plan.findings(self, mountain: Mountain) -> List<Finding> {
  ascent.check(mountain.policy, @altitudes(mountain))
}

pub fn first_break(findings: [Finding]) -> Int? {
  claim if result is some(night) { 0 <= night < findings.size and findings[night] is :breaks(_) }
  claim every i in 0..(result else findings.size) { findings[i] is not :breaks(_) }

  findings.find_where(finding => finding is :breaks(_))
}

pub type Verdict = passes | incomplete | breaks_policy

pub fn Plan.verdict(self, mountain: Mountain) -> Verdict {
  claim (result is :incomplete) == any i in 0..@nights.size { @stop_at(mountain, i) is none }
  claim (result is :passes) == @findings(mountain).all(finding => finding is :fine)

  findings = @findings(mountain)
  if findings.has(:missing) { return :incomplete }
  if findings.all(finding => finding is :fine) { :passes } else { :breaks_policy }
}
