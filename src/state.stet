// What the server saves, and the rules that it follows. Rows are held in memory, and each change is
// synced to a log on disk before the reply is sent.
import calls
import time { Date }
import server/members
import server/private_rows { Private }
import server/saved_state
import server/store
import ../share/mountain { Mountain }
import ../share/plan { Plan }
import ./change { Change, keeps_earlier_nights }
import ./itinerary { DueNights, Itinerary }
import ./roles { Role }

// A form shows the message that follows each `where`.
pub type UserName = Text
  where not it.is_blank() and it.char_count() <= 100, "Enter a name of up to 100 characters."

// An itinerary's owner is its visitor.
pub type ItineraryRow = Private<Itinerary>

pub fn row_for(visitor_id: Str, take itinerary: Itinerary) -> ItineraryRow {
  claim result.owner == visitor_id
  claim contents(result) is some(stored) and identical(stored, old itinerary)

  Private(visitor_id, itinerary)
}

pub data ItineraryIndexes { visitor: store.Index<Text> }

pub ItineraryIndexes is store.Indexes<Text, ItineraryRow> {
  fn add_keys(edit self, _id: Text, row: ItineraryRow) { @visitor.add(row.owner) }
}

pub type Itineraries = store.Table<Text, ItineraryRow, store.InMemory, ItineraryIndexes>

pub type State {
  // By user id. Show these to others, and not email addresses.
  pub names: store.Table<Text, UserName> = store.Table(),
  pub mountain: Mountain? = none,
  pub itineraries: Itineraries = store.Table(),  // by id

  // The date on which a release with check-ins first ran.
  pub watched_from: Date? = none,

  // The nights before this one were due when the mountain was last saved. A new time zone may have
  // put the clock back since.
  pub due_until: Date? = none,

  // By itinerary id, when someone who is still overdue was found to be (src/alarms.stet).
  pub alarms: store.Table<Text, Moment> = store.Table(),
}

pub State is store.Tables

pub fn State.today(self, now: Moment) -> Date {
  claim if @mountain is some(listed) { result == listed.today(now) }

  @mountain?.today(now) else time.date(now)
}

// This is last night until 10:00 at the observatory, and tonight from then on.
pub fn State.current_night(self, now: Moment) -> Date { @today(now - 10h) }

// A night is due at 10:00 the next morning. This is none until the watch has begun.
pub fn State.due_nights(self, now: Moment) -> DueNights? {
  // Unless a new time zone has put the clock back, it's under a day since 10:00 on `until`.
  claim if result is some(due) and @mountain is some(listed) {
    spec minutes = now.ms().floor_div(60_000) + listed.time_zone.minutes_ahead
    spec since_ten = minutes - (1_440 * due.until.day_number() + 600)
    if 600 <= minutes < 2_932_897 * 1_440 {
      since_ten < 1_440 and (since_ten >= 0 or (@due_until is some(day) and day >= due.until))
    }
  }

  claim result?.from == @watched_from

  by_the_clock = @current_night(now)
  until = if @due_until is some(earlier) { max(earlier, by_the_clock) } else { by_the_clock }
  DueNights { from: try @watched_from, until: min(until, @today(now)) }
}

pub fn State.listed_mountain(self) -> Mountain {
  @mountain else fail calls.invalid("The manager hasn't listed the stops or set the policy yet.")
}

pub const database = saved_state.Database<State>.new()

// Users sign in with an email address that they've shown is theirs. Their session is in a cookie.
pub const store_options: saved_state.Options = saved_state.Options {
  members: members.Options {
    token_transport: :cookie,
    names: :confirmed_emails,
    // So that an admin who leaves can be removed by another. Any admin can then demote or disable
    // the rest, so say that in your README.
    top_role: Role.admin.rank(),
  },
}

pub State is saved_state.Stored {
  keeps_members = true
  keeps_jobs = true
  staff_role = Role.manager.rank()  // The lowest rank for an export that takes `Staff`.

  // This runs after every change, whichever mutation, job or sign-up made it. If a rule is broken,
  // nothing is saved.
  fn rules(before: State, after: State, edit tx: saved_state.Tx) {
    // A new table won't compile until it's listed here. Give it a rule, or write `name: _`.
    State { names, mountain, itineraries, watched_from: _, due_until: _, alarms: _ } = after
    is_manager = tx.role >= Role.manager.rank()
    (today, due) = (after.today(tx.now), after.due_nights(tx.now))

    only_own_name = names.all_changes(before.names, (member_id, _, _) => member_id == tx.user_id)
    tx.guard_rule("only a manager can set someone else's name", only_own_name or is_manager)

    kept_mountain = tx.keeps_rule(
      "only a manager can change the stops or the policy",
      is_manager or mountain == before.mountain,
    )
    proved require kept_mountain

    // Otherwise a new time zone could reopen a visit that's over, or undo an arrival.
    kept_date = tx.keeps_rule("the date never goes back", today >= before.today(tx.now))
    proved require kept_date

    same_visitor = itineraries.all_changes(before.itineraries, (_, old_row, new_row) => {
      old_row is none or new_row is none or old_row?.owner == new_row?.owner
    })

    kept_same_visitor = tx.keeps_rule("an itinerary never changes hands", same_visitor)
    proved require kept_same_visitor

    own_plans = all_changes(before, after, change => {
      change.visitor_id == tx.user_id or (change.keeps_plan() and not change.cancels())
    })

    kept_own_plans =
      tx.keeps_rule("only its visitor can register, edit or cancel an itinerary", own_plans)
    proved require kept_own_plans

    no_strangers = all_changes(before, after, change => {
      change.visitor_id == tx.user_id or is_manager or change.now == change.was
    })

    kept_no_strangers =
      tx.keeps_rule("only its visitor or a manager can change an itinerary at all", no_strangers)
    proved require kept_no_strangers

    edits =
      all_changes(before, after, change => { change.keeps_plan() or not change.ends_approved() })

    kept_edits = tx.keeps_rule("any edit removes approval", edits)
    proved require kept_edits

    deciders = all_changes(before, after, change => {
      not change.decides() or (is_manager and change.visitor_id != tx.user_id)
    })

    kept_deciders =
      tx.keeps_rule("only a manager decides, and never on their own itinerary", deciders)
    proved require kept_deciders

    withdrawals = all_changes(before, after, change => {
      not change.undoes_decision() or (is_manager and change.is_called_for_by(mountain, today))
    })

    kept_withdrawals =
      tx.keeps_rule("only an edit or a policy that it breaks undoes a decision", withdrawals)
    proved require kept_withdrawals

    approvals = all_changes(before, after, change => { change.earns_any_approval(mountain) })

    kept_approvals =
      tx.keeps_rule("only a complete itinerary that meets the policy is approved", approvals)
    proved require kept_approvals

    // Only a new approval is tested, so pairs that an earlier release approved can stay.
    single_approvals = itineraries.all_changes(before.itineraries, (id, old_row, new_row) => {
      change = change_between(old_row, new_row)
      not (change.decides() and change.ends_approved()) or is_sole_approval(after, id)
    })

    kept_single_approvals =
      tx.keeps_rule("no visitor is given a second approval for the same night", single_approvals)
    proved require kept_single_approvals

    revisions = all_changes(before, after, change => change.advances_revision())
    kept_revisions = tx.keeps_rule("every edit or decision makes a new revision", revisions)
    proved require kept_revisions

    histories = all_changes(before, after, change => change.is_recorded(tx.user_id, tx.now))
    kept_histories = tx.keeps_rule("every change is truly recorded in the history", histories)
    proved require kept_histories

    past_visits = all_changes(before, after, change => change.spares_the_past(today))
    kept_past_visits =
      tx.keeps_rule("a visit that's over keeps its plan and its decision", past_visits)
    proved require kept_past_visits

    cancellations = all_changes(before, after, change => change.spares_a_cancellation())
    kept_cancellations = tx.keeps_rule("a canceled itinerary can't be changed", cancellations)
    proved require kept_cancellations

    dates = all_changes(before, after, change => change.sets_no_past_date(today))
    kept_dates = tx.keeps_rule("no date is set in the past", dates)
    proved require kept_dates

    corrections =
      all_changes(before, after, change => change.records_any_correction(mountain, today))
    kept_corrections = tx.keeps_rule(
      "a night that has passed only changes by a correction that lists it",
      corrections,
    )
    proved require kept_corrections

    records = all_changes(before, after, change => not change.erases_the_past(today))
    kept_records = tx.keeps_rule(
      "an itinerary that has begun, or been corrected or checked in, isn't deleted",
      records,
    )
    proved require kept_records

    true_check_ins = all_changes(before, after, change => change.has_true_check_ins(today))
    kept_true_check_ins =
      tx.keeps_rule("no check-in stands for a night to come, or for another place", true_check_ins)
    proved require kept_true_check_ins

    check_ins = all_changes(before, after, change => change.accounts_for_check_ins())
    kept_check_ins = tx.keeps_rule("a check-in only comes or goes as the history says", check_ins)
    proved require kept_check_ins

    overseers = all_changes(
      before,
      after,
      change => is_manager or change.happening() is not some(:taken_back | :noted | :unwatched),
    )
    kept_overseers =
      tx.keeps_rule("only a manager takes back a check-in or writes a note", overseers)
    proved require kept_overseers

    notes = all_changes(before, after, change => change.dates_any_note(due, today))
    kept_notes =
      tx.keeps_rule("a note is on someone who is overdue, and counts from its day", notes)
    proved require kept_notes

    stays_due = if before.due_nights(tx.now) is some(was) {
      due is some(now) and now.from == was.from and now.until >= was.until
    } else {
      true
    }

    kept_stays_due = tx.keeps_rule("a night that's due stays due", stays_due)
    proved require kept_stays_due

    stays_overdue = all_changes(before, after, change => not change.loses_track(due))
    kept_stays_overdue = tx.keeps_rule(
      "only a check-in, a note, an edit or a cancellation ends being overdue",
      stays_overdue,
    )
    proved require kept_stays_overdue

    alarms_end = alarms_end_in_time(before, after, due)
    kept_alarms_end =
      tx.keeps_rule("an alarm ends when its visitor stops being overdue", alarms_end)
    proved require kept_alarms_end

    none_outdated = mountain == before.mountain or approvals_stand(after, today)
    kept_none_outdated =
      tx.keeps_rule("a new policy withdraws the approvals that break it", none_outdated)
    proved require kept_none_outdated

    earlier_nights = mountain == before.mountain or earlier_nights_stand(before, after, today)
    kept_earlier_nights =
      tx.keeps_rule("taking a stop off the list changes no earlier night", earlier_nights)
    proved require kept_earlier_nights
  }
}

// Tests each itinerary that has changed. By the claim in main.stet, only the rules can call this.
fn all_changes(before: State, after: State, holds: fn(Change) -> Bool) -> Bool {
  after.itineraries.all_changes(before.itineraries, (_, old_row, new_row) => {
    holds(change_between(old_row, new_row))
  })
}

// By the claim in main.stet, other modules can use this and `approvals_stand` only in their own
// claims.
pub fn change_between(old_row: ItineraryRow?, new_row: ItineraryRow?) -> Change {
  visitor_id = old_row?.owner else new_row?.owner else ""
  Change { visitor_id, was: contents(old_row), now: contents(new_row) }
}

// If an alarm outlasted being overdue, nobody would be mailed the next time.
fn alarms_end_in_time(before: State, after: State, due: DueNights?) -> Bool {
  claim if every id: Text {
    change_between(before.itineraries.row(id), after.itineraries.row(id)).keeps_the_watch()
  } {
    result
  }

  after.itineraries.all_changes(before.itineraries, (id, old_row, new_row) => {
    not change_between(old_row, new_row).ends_being_overdue(due) or not after.alarms.has(id)
  })
}

pub fn approvals_stand(state: State, today: Date) -> Bool {
  claim result
    == (state.mountain is some(current) and every id: Text {
      contents(state.itineraries.row(id))?.loses_approval(current, today) != true
    })

  mountain = state.mountain else return false
  ids = state.itineraries.all().keys()
  ids.all(id => contents(state.itineraries.get(id))?.loses_approval(mountain, today) != true)
}

fn earlier_nights_stand(before: State, after: State, today: Date) -> Bool {
  claim if before.mountain is some(was)
      and after.mountain is some(now)
      and every plan: Plan { keeps_earlier_nights(plan, was, now, today) } {
    result
  }

  claim if before.mountain is none { result }

  (some(was), some(now)) = (before.mountain, after.mountain) else return true
  before.itineraries.all().keys().all(id => {
    itinerary = contents(before.itineraries.get(id)) else return true
    keeps_earlier_nights(itinerary.plan, was, now, today)
  })
}

pub spec fn has_no_rival(state: State, id: Str) -> Bool {
  every other: Text {
    other == id or not takes_a_night(state.itineraries.row(other), state.itineraries.row(id))
  }
}

fn is_sole_approval(state: State, id: Str) -> Bool {
  claim result == has_no_rival(state, id)

  row = state.itineraries.get(id) else return true
  others = state.itineraries.all_with_key(it => it.visitor, row.owner).keys()
  others.all(other => other == id or not takes_a_night(state.itineraries.get(other), row))
}

// This is true if `other` is the same visitor's, and is approved for one of `row`'s nights.
fn takes_a_night(other: ItineraryRow?, row: ItineraryRow?) -> Bool {
  (some(rival), some(itinerary)) = (contents(other), contents(row)) else return false
  other?.owner == row?.owner and rival.is_approved() and rival.plan.shares_a_night(itinerary.plan)
}

fn contents(row: ItineraryRow?) -> Itinerary? {
  stored = try row
  try stored.read(private_rows.read_as(stored.owner))
}
