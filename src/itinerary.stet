// A saved itinerary, and the things that can happen to one.
import time { Date }
import ../share/check_in { CheckIn, first_open_night }
import ../share/mountain { Mountain }
import ../share/plan { Plan, days_after }
import ../share/status { Happening, Status }
import ./correction { CorrectedNight }

// An approval keeps the mountain as it was, so that a later policy doesn't rewrite a past visit.
pub type Decision = undecided | approved(Mountain) | sent_back | canceled

pub data Event {
  happening: Happening,
  user_id: Text,
  at: Moment,
  note: Text = "",
  corrected_nights: List<CorrectedNight> = [],
  check_in: CheckIn? = none,
}

// `revision` goes up with every change but a report, and is how a manager says which version they
// read. `check_ins` are those that stand.
pub data Itinerary {
  plan: Plan,
  decision: Decision = :undecided,
  revision: Int = 0,
  history: List<Event> = [],
  check_ins: List<CheckIn> = [],
  noted_on: Date? = none,  // The day of a manager's latest note.
}

pub fn Itinerary.is_approved(self) -> Bool { @decision is :approved(_) }
pub fn Itinerary.is_canceled(self) -> Bool { @decision is :canceled }
pub fn Itinerary.corrections(self) -> Int { @history.count(event => event.happening is :corrected) }

// This is true from a correction until a manager next decides.
pub fn Itinerary.has_unread_correction(self) -> Bool {
  @history.last_where(event => event.happening is :corrected | :approved | :sent_back)?.happening
    == :corrected
}

// `State.rules` asks some of the same questions as the mutations, so a slip in an answer would fool
// both. Each therefore has a claim, which counts nights and uses none of a Plan's dates.
pub spec fn nights_behind(plan: Plan, today: Date) -> Int {
  time.days_between(plan.first_night, today)
}

// This is true from the morning after the first night at the observatory.
pub fn Itinerary.has_arrived(self, today: Date) -> Bool {
  claim result == (nights_behind(@plan, today) >= @plan.nights.size + 1)

  @plan.arrival() < today
}

// This is true once every night is behind them.
pub fn Itinerary.is_over(self, today: Date) -> Bool {
  claim result == (nights_behind(@plan, today) >= @plan.nights.size + @plan.nights_on_site)

  @plan.last_night() < today
}

pub fn Itinerary.is_ahead(self, today: Date) -> Bool { not @is_canceled() and not @is_over(today) }

pub fn Itinerary.is_kept_if_canceled(self, today: Date) -> Bool {
  @plan.first_night < today or @history.any(event => event.happening is :corrected | :checked_in)
}

// Returns the mountain that this itinerary is shown against.
pub fn Itinerary.mountain(self, current: Mountain, today: Date) -> Mountain {
  if @decision is :approved(as_approved) and @has_arrived(today) { as_approved } else { current }
}

// Returns what an edit to `plan` would correct. The old places are named as they were shown.
pub fn Itinerary.corrected_by(
  self,
  plan: Plan,
  current: Mountain,
  today: Date,
) -> List<CorrectedNight> {
  claim every date: Date {
    (any night in result { night.date == date })
      == ((date < today or any it in @check_ins { it.date >= date })
        and @plan.place_on(date) != plan.place_on(date))
  }

  open_from = first_open_night(@check_ins, today)
  correction.between(@plan, @mountain(current, today), plan, current, open_from)
}

pub fn Itinerary.loses_approval(self, mountain: Mountain, today: Date) -> Bool {
  claim result
    == (@decision is :approved(_)
      and nights_behind(@plan, today) <= @plan.nights.size
      and @plan.findings(mountain).any(finding => finding is not :fine))
  claim never panics

  @is_approved() and not @has_arrived(today) and @plan.verdict(mountain) is not :passes
}

pub fn Itinerary.status(self, mountain: Mountain, today: Date) -> Status {
  spec is_over = nights_behind(@plan, today) >= @plan.nights.size + @plan.nights_on_site
  claim (result is :canceled) == (@decision is :canceled)
  claim (result is :completed | :expired) == (is_over and @decision is not :canceled)

  // Nobody is wrongly told that they're approved, and no plan that's ready is kept from the
  // manager.
  claim (result is :approved | :completed) == (@decision is :approved(_))
  claim (result is :awaiting)
    == (@decision is :undecided and not is_over and @plan.verdict(mountain) is :passes)

  status_for(@is_over(today), @decision, @plan.verdict(mountain))
}

table status_for(is_over: Bool, decision: Decision, verdict: plan.Verdict) -> Status {
  _     | :canceled    | _              => :canceled
  true  | :approved(_) | _              => :completed
  true  | _            | _              => :expired
  false | :approved(_) | _              => :approved
  false | :sent_back   | _              => :sent_back
  false | :undecided   | :incomplete    => :incomplete
  false | :undecided   | :breaks_policy => :breaks_policy
  false | :undecided   | :passes        => :awaiting
}

pub fn Itinerary.set_plan(edit self, take plan: Plan) {
  @check_ins = @check_ins.filter(it => it.fits(plan))
  @plan = plan
}

// These begin with the night of `from`, and end before the night of `until`.
pub data DueNights { from: Date, until: Date }

pub fn Itinerary.is_watched(self) -> Bool {
  latest = @history.last_where(event => event.happening is :approved | :checked_in | :unwatched)
  not @is_canceled() and latest?.happening is some(:approved | :checked_in)
}

// Returns the first unanswered night of someone who is overdue, and none for anyone else.
pub fn Itinerary.overdue_night(self, due: DueNights?) -> Date? {
  claim (result is not none)
    == (due is some(nights)
      and @is_watched()
      and (@noted_on is none or (@noted_on is some(day) and day < nights.until))
      and any date: Date { @is_unanswered(date, nights) })
  claim if result is some(first) and due is some(nights) {
    @is_unanswered(first, nights) and every date: Date {
      if @is_unanswered(date, nights) { first <= date }
    }
  }

  claim never panics

  DueNights { from, until } = try due
  if not @is_watched() { return none }

  // A note lasts until 10:00 on the next day, which is when its own day's night is due.
  if @noted_on is some(day) and day >= until { return none }
  night = first_open_night(@check_ins, max(@plan.first_night, from))
  if night < until and night <= @plan.arrival() { night } else { none }
}

// The harm: someone checks in for the night that they're offered, and is still overdue.
pub proof fn the_latest_due_night_settles_it(was: Itinerary, left: Itinerary, due: DueNights?) {
  require left.plan == was.plan
  require any it in left.check_ins { it.date == was.latest_due_night(due) }
  claim not left.is_overdue(due)
}

// It's a night on the way or the arrival night, it's due, and neither it nor a later one is checked
// in.
spec fn Itinerary.is_unanswered(self, date: Date, due: DueNights) -> Bool {
  0 <= nights_behind(@plan, date) <= @plan.nights.size
    and due.from <= date < due.until
    and every it in @check_ins { it.date < date }
}

pub fn Itinerary.is_overdue(self, due: DueNights?) -> Bool { @overdue_night(due) is not none }

// Returns the last unanswered night of someone who is overdue, and none for anyone else.
pub fn Itinerary.latest_due_night(self, due: DueNights?) -> Date? {
  claim (result is not none) == @is_overdue(due)
  claim if result is some(last) and due is some(nights) {
    @is_unanswered(last, nights) and every date: Date {
      if @is_unanswered(date, nights) { date <= last }
    }
  }

  claim never panics

  if not @is_overdue(due) { return none }
  min(days_after((try due).until, -1), @plan.arrival())
}

// Every change but a report goes through here.
pub fn Itinerary.record(edit self, take decision: Decision, take event: Event) {
  claim @decision == decision and @revision == old @revision + 1 and @plan == old @plan
  claim @check_ins == old @check_ins and @noted_on == old @noted_on
  claim if (old self).is_watched()
      and decision is not :canceled
      and not event.happening.is_report() {
    @is_watched()
  }

  // A run of ordinary edits is one entry, so a visitor can't grow the history without end.
  if event.happening is :edited and @history.last()?.happening == :edited { _ = @history.pop() }
  @history.push(event)
  @decision = decision
  @revision += 1
}
