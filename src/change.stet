// The questions that `State.rules` asks about a change to an itinerary.
import time { Date }
import ../share/mountain { Mountain }
import ../share/plan { Plan }
import ../share/status { Happening }
import ./itinerary { DueNights, Itinerary }

// `was` is none if it's being registered, and `now` is none if it's being deleted.
pub data Change { visitor_id: Text, was: Itinerary?, now: Itinerary? }

pub fn Change.keeps_plan(self) -> Bool { @was?.plan == @now?.plan }
pub fn Change.ends_approved(self) -> Bool { @now?.decision is some(:approved(_)) }
pub fn Change.cancels(self) -> Bool { @now?.decision == :canceled and @now != @was }

// Only a report may leave all three as they were, by `is_described_by`.
pub fn Change.keeps_version(self) -> Bool {
  @keeps_plan() and @was?.decision == @now?.decision and @was?.revision == @now?.revision
}

// Sending an itinerary back a second time is a decision too.
pub fn Change.decides(self) -> Bool {
  @now is some(now) and now.decision is :approved(_) | :sent_back and not @keeps_version()
}

// This is true if a decision goes, though the plan that it was about stays.
pub fn Change.undoes_decision(self) -> Bool {
  @keeps_plan() and @was?.decision != :undecided and @now?.decision == :undecided
}

pub fn Change.is_called_for_by(self, current: Mountain?, today: Date) -> Bool {
  current is some(mountain) and @was?.loses_approval(mountain, today) == true
}

pub fn Change.earns_any_approval(self, current: Mountain?) -> Bool {
  now = @now else return true
  :approved(mountain) = now.decision else return true
  not @decides() or (mountain == current and now.plan.verdict(mountain) is :passes)
}

pub fn Change.advances_revision(self) -> Bool {
  was = @was else return true
  now = @now else return true
  now.revision > was.revision or @keeps_version()
}

pub fn Change.spares_the_past(self, today: Date) -> Bool {
  was = @was else return true
  nights = was.plan.nights.size + was.plan.nights_on_site
  time.days_between(was.plan.first_night, today) < nights or @keeps_version()
}

pub fn Change.spares_a_cancellation(self) -> Bool { @was?.decision != :canceled or @now == @was }

// Someone who is on the way has dates behind them, and may keep those as they are.
pub fn Change.sets_no_past_date(self, today: Date) -> Bool {
  plan = @now?.plan else return true
  if @keeps_plan() { return true }
  (plan.first_night >= today or plan.first_night == @was?.plan.first_night)
    and (plan.arrival() >= today or plan.arrival() == @was?.plan.arrival())
    and plan.last_night() >= today
}

// The history gains one entry, which says what was done, by whom and when. It loses none, except
// that an edit may replace an edit that came just before it.
pub fn Change.is_recorded(self, user_id: Str, at: Moment) -> Bool {
  now = @now else return true
  if now == @was { return true }
  entry = now.history.last() else return false
  (earlier, kept) = (@was?.history else [], now.history[..now.history.size - 1])
  replaces_an_edit = entry.happening is :edited
    and earlier.last()?.happening == :edited
    and kept == earlier[..earlier.size - 1]
  entry.user_id == user_id
    and entry.at == at
    and @is_described_by(entry.happening)
    and (kept == earlier or replaces_an_edit)
}

// An edit's entry lists just what it changed of the nights that have passed or are checked in, and
// is a correction just if there are any.
pub fn Change.records_any_correction(self, current: Mountain?, today: Date) -> Bool {
  (some(was), some(now)) = (@was, @now) else return true
  if @keeps_plan() { return true }
  entry = now.history.last() else return false
  mountain = current else return false
  entry.corrected_nights == was.corrected_by(now.plan, mountain, today)
    and (entry.happening is :corrected) == not entry.corrected_nights.is_empty()
}

pub fn Change.erases_the_past(self, today: Date) -> Bool {
  @now is none
    and @was is some(was)
    and (was.plan.first_night < today
      or was.history.any(entry => entry.happening is :corrected | :checked_in))
}

// A new check-in is for a night that has come, at the plan's place. An older one only stays while
// the plan has that place.
pub fn Change.has_true_check_ins(self, today: Date) -> Bool {
  now = @now else return true
  now.check_ins.all(it => {
    is_in_place = now.plan.place_on(it.date) == it.place
    if @was?.check_ins.has(it) == true {
      @keeps_plan() or is_in_place
    } else {
      is_in_place and now.plan.first_night <= it.date <= min(today, now.plan.arrival())
    }
  })
}

// Returns what the new entry in the history says was done.
pub fn Change.happening(self) -> Happening? {
  if @now == @was { none } else { @now?.history.last()?.happening }
}

// The check-ins change just as the new entry in the history says.
pub fn Change.accounts_for_check_ins(self) -> Bool {
  now = @now else return true
  was = @was else return now.check_ins.is_empty()
  if now == was { return true }
  entry = now.history.last() else return false
  match (entry.happening, entry.check_in) {
    (:checked_in, some(made)) =>
      was.check_ins.all(it => it.date != made.date) and now.check_ins == was.check_ins + [made]
    (:taken_back, some(gone)) =>
      was.check_ins.has(gone) and now.check_ins == was.check_ins.filter(it => it != gone)
    (:checked_in | :taken_back, none) => false
    _ if @keeps_plan() => now.check_ins == was.check_ins
    _ => now.check_ins == was.check_ins.filter(it => now.plan.place_on(it.date) == it.place)
  }
}

pub fn Change.dates_any_note(self, due: DueNights?, today: Date) -> Bool {
  now = @now else return true
  if @happening() is not some(:noted | :unwatched) { return now.noted_on == @was?.noted_on }
  @was?.is_overdue(due) == true and now.noted_on == today
}

pub fn Change.ends_being_overdue(self, due: DueNights?) -> Bool {
  claim if @keeps_the_watch() { not result }

  @was?.is_overdue(due) == true and @now?.is_overdue(due) != true
}

pub spec fn Change.keeps_the_watch(self) -> Bool {
  @keeps_plan()
    and (every it in (@now?.check_ins else []) { @was?.check_ins.has(it) == true })
    and @now?.noted_on == @was?.noted_on
    and (@was?.is_watched() != true or @now?.is_watched() == true)
}

// This is true if someone stops being overdue, though nothing has settled it.
pub fn Change.loses_track(self, due: DueNights?) -> Bool {
  @ends_being_overdue(due)
    and @keeps_plan()
    and @happening() is not some(:checked_in | :noted | :unwatched | :canceled)
}

fn Change.is_described_by(self, happening: Happening) -> Bool {
  if @keeps_version() { return happening.is_report() }
  if @cancels() { return happening is :canceled and @keeps_plan() }
  was = @was else return happening is :registered
  was_approved = was.decision is :approved(_)
  match happening {
    :registered | :canceled | :checked_in | :taken_back | :noted | :unwatched => false
    :edited => not @keeps_plan() and not was_approved
    :unapproved => not @keeps_plan() and was_approved
    :corrected => not @keeps_plan()
    :approved => @keeps_plan() and @ends_approved()
    :sent_back => @keeps_plan() and @now?.decision == :sent_back
    :withdrawn => @undoes_decision()
  }
}

// Each night that has passed has the name and altitude that it had, unless its stop is listed
// `now`.
pub fn keeps_earlier_nights(plan: Plan, was: Mountain, now: Mountain, today: Date) -> Bool {
  spec passed = min(plan.nights.size, time.days_between(plan.first_night, today))
  claim result == every i in 0..passed {
    now.lists(plan.nights[i]) or plan.stop_at(now, i) == plan.stop_at(was, i)
  }

  for i in 0..min(plan.nights.size, time.days_between(plan.first_night, today)) {
    if not now.lists(plan.nights[i]) and plan.stop_at(now, i) != plan.stop_at(was, i) {
      return false
    }
  }

  true
}
