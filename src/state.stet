// What the server saves, and the rules that it follows. Rows are held in memory, and each change is
// synced to a log on disk before the reply is sent.
import calls
import time { Date }
import server/members
import server/private_rows { Private }
import server/saved_state { Tx }
import server/store
import ../share/mountain { Mountain }
import ../share/plan { Plan }
import ./change { Change, keeps_earlier_nights }
import ./itinerary { DueNights, Itinerary }
import ./roles { Role }

// A form shows the message that follows each `where`.
pub type UserName = Text
  where not it.is_blank() and it.char_count() <= 100, "Enter a name of up to 100 characters."

// An itinerary's owner is its visitor.
pub type ItineraryRow = Private<Itinerary>

pub fn row_for(visitor_id: Str, take itinerary: Itinerary) -> ItineraryRow {
  claim result.owner == visitor_id
  claim contents(result) is some(stored) and identical(stored, old itinerary)

  Private(visitor_id, itinerary)
}

pub data ItineraryIndexes { visitor: store.Index<Text> }

pub ItineraryIndexes is store.Indexes<Text, ItineraryRow> {
  fn add_keys(edit self, _id: Text, row: ItineraryRow) { @visitor.add(row.owner) }
}

pub type Itineraries = store.Table<Text, ItineraryRow, store.InMemory, ItineraryIndexes>

pub type State {
  // By user id. Show these to others, and not email addresses.
  pub names: store.Table<Text, UserName> = store.Table(),
  pub mountain: Mountain? = none,
  pub itineraries: Itineraries = store.Table(),  // by id

  // The date on which a release with check-ins first ran.
  pub watched_from: Date? = none,

  // The nights before this one were due when the mountain was last saved. A new time zone may have
  // put the clock back since.
  pub due_until: Date? = none,

  // By itinerary id, when someone who is still overdue was found to be (src/alarms.stet).
  pub alarms: store.Table<Text, Moment> = store.Table(),
}

pub State is store.Tables

pub fn State.today(self, now: Moment) -> Date {
  claim if @mountain is some(listed) { result == listed.today(now) }

  @mountain?.today(now) else time.date(now)
}

// This is last night until 10:00 at the observatory, and tonight from then on.
pub fn State.current_night(self, now: Moment) -> Date { @today(now - 10h) }

// A night is due at 10:00 the next morning. This is none until the watch has begun.
pub fn State.due_nights(self, now: Moment) -> DueNights? {
  // Unless a new time zone has put the clock back, it's under a day since 10:00 on `until`.
  claim if result is some(due) and @mountain is some(listed) {
    spec minutes = now.ms().floor_div(60_000) + listed.time_zone.minutes_ahead
    spec since_ten = minutes - (1_440 * due.until.day_number() + 600)
    if 600 <= minutes < 2_932_897 * 1_440 {
      since_ten < 1_440 and (since_ten >= 0 or (@due_until is some(day) and day >= due.until))
    }
  }

  claim result?.from == @watched_from

  by_the_clock = @current_night(now)
  until = if @due_until is some(earlier) { max(earlier, by_the_clock) } else { by_the_clock }
  DueNights { from: try @watched_from, until: min(until, @today(now)) }
}

pub fn State.listed_mountain(self) -> Mountain {
  @mountain else fail calls.invalid("The manager hasn't listed the stops or set the policy yet.")
}

pub const database = saved_state.Database<State>.new()

// Users sign in with an email address that they've shown is theirs. Their session is in a cookie.
pub const store_options: saved_state.Options = saved_state.Options {
  members: members.Options {
    token_transport: :cookie,
    names: :confirmed_emails,
    // So that an admin who leaves can be removed by another. Any admin can then demote or disable
    // the rest, so say that in your README.
    top_role: Role.admin.rank(),
  },
}

pub State is saved_state.Stored {
  keeps_members = true
  keeps_jobs = true
  staff_role = Role.manager.rank()  // The lowest rank for an export that takes `Staff`.

  // This runs after every change, whichever mutation, job or sign-up made it. If a rule is broken,
  // nothing is saved, and the log names the first.
  fn rules(before: State, after: State, edit tx: Tx) {
    // A new table won't compile until it's listed here. Give it a rule below, if it needs one.
    State { names: _, mountain: _, itineraries: _, watched_from: _, due_until: _, alarms: _ } =
      after
    (is_manager, today) = (tx.role >= Role.manager.rank(), after.today(tx.now))

    // Otherwise a new time zone could reopen a visit that's over, or undo an arrival. Keep this one
    // here: a function only passes on the `proved require` lines below if it has one of its own.
    date_never_goes_back = tx.keeps_rule("the date never goes back", today >= before.today(tx.now))
    proved require date_never_goes_back

    access_rules(before, after, edit tx, is_manager)
    approval_rules(before, after, edit tx, is_manager, today)
    history_rules(before, after, edit tx)
    rules_on_the_past(before, after, edit tx, today)
    check_in_rules(before, after, edit tx, is_manager, today)
    overdue_rules(before, after, edit tx, today)
    policy_rules(before, after, edit tx, today)
  }
}

// ## The rules, by subject
// `keeps_rule` checks a rule on every change, and the `proved require` after it has that rule
// proved of every mutation and job. Keep them apart, since what's in a `proved require` never runs.

fn access_rules(before: State, after: State, edit tx: Tx, is_manager: Bool) {
  // This is the one rule that's checked and not proved.
  tx.guard_rule(
    "only a manager can set someone else's name",
    after.names.all_changes(before.names, (id, _, _) => id == tx.user_id) or is_manager,
  )

  managers_set_the_policy = tx.keeps_rule(
    "only a manager can change the stops or the policy",
    is_manager or after.mountain == before.mountain,
  )
  proved require managers_set_the_policy

  visitor_stays_the_same = tx.keeps_rule(
    "an itinerary never changes hands",
    after.itineraries.all_changes(before.itineraries, (_, old_row, new_row) => {
      old_row is none or new_row is none or old_row?.owner == new_row?.owner
    }),
  )
  proved require visitor_stays_the_same

  visitors_own_their_plans = tx.keeps_rule(
    "only its visitor can register, edit or cancel an itinerary",
    all_changes(before, after, change => {
      change.visitor_id == tx.user_id or (change.keeps_plan() and not change.cancels())
    }),
  )
  proved require visitors_own_their_plans

  strangers_change_nothing = tx.keeps_rule(
    "only its visitor or a manager can change an itinerary at all",
    all_changes(before, after, change => {
      change.visitor_id == tx.user_id or is_manager or change.now == change.was
    }),
  )
  proved require strangers_change_nothing
}

fn approval_rules(before: State, after: State, edit tx: Tx, is_manager: Bool, today: Date) {
  edits_remove_approval = tx.keeps_rule(
    "any edit removes approval",
    all_changes(before, after, change => change.keeps_plan() or not change.ends_approved()),
  )
  proved require edits_remove_approval

  another_manager_decides = tx.keeps_rule(
    "only a manager decides, and never on their own itinerary",
    all_changes(before, after, change => {
      not change.decides() or (is_manager and change.visitor_id != tx.user_id)
    }),
  )
  proved require another_manager_decides

  decisions_stand = tx.keeps_rule(
    "only an edit or a policy that it breaks undoes a decision",
    all_changes(before, after, change => {
      not change.undoes_decision()
        or (is_manager and change.is_called_for_by(after.mountain, today))
    }),
  )
  proved require decisions_stand

  approvals_are_earned = tx.keeps_rule(
    "only a complete itinerary that meets the policy is approved",
    all_changes(before, after, change => change.earns_any_approval(after.mountain)),
  )
  proved require approvals_are_earned

  // Only a new approval is tested, so pairs that an earlier release approved can stay.
  no_night_is_approved_twice = tx.keeps_rule(
    "no visitor is given a second approval for the same night",
    after.itineraries.all_changes(before.itineraries, (id, old_row, new_row) => {
      change = change_between(old_row, new_row)
      not (change.decides() and change.ends_approved()) or is_sole_approval(after, id)
    }),
  )
  proved require no_night_is_approved_twice
}

fn history_rules(before: State, after: State, edit tx: Tx) {
  revisions_advance = tx.keeps_rule(
    "every edit or decision makes a new revision",
    all_changes(before, after, change => change.advances_revision()),
  )
  proved require revisions_advance

  changes_are_recorded = tx.keeps_rule(
    "every change is truly recorded in the history",
    all_changes(before, after, change => change.is_recorded(tx.user_id, tx.now)),
  )
  proved require changes_are_recorded
}

fn rules_on_the_past(before: State, after: State, edit tx: Tx, today: Date) {
  past_visits_are_fixed = tx.keeps_rule(
    "a visit that's over keeps its plan and its decision",
    all_changes(before, after, change => change.spares_the_past(today)),
  )
  proved require past_visits_are_fixed

  cancellations_are_final = tx.keeps_rule(
    "a canceled itinerary can't be changed",
    all_changes(before, after, change => change.spares_a_cancellation()),
  )
  proved require cancellations_are_final

  new_dates_are_ahead = tx.keeps_rule(
    "no date is set in the past",
    all_changes(before, after, change => change.sets_no_past_date(today)),
  )
  proved require new_dates_are_ahead

  corrections_are_listed = tx.keeps_rule(
    "a night that has passed only changes by a correction that lists it",
    all_changes(before, after, change => change.records_any_correction(after.mountain, today)),
  )
  proved require corrections_are_listed

  begun_visits_are_kept = tx.keeps_rule(
    "an itinerary that has begun, or been corrected or checked in, isn't deleted",
    all_changes(before, after, change => not change.erases_the_past(today)),
  )
  proved require begun_visits_are_kept
}

fn check_in_rules(before: State, after: State, edit tx: Tx, is_manager: Bool, today: Date) {
  check_ins_are_true = tx.keeps_rule(
    "no check-in stands for a night to come, or for another place",
    all_changes(before, after, change => change.has_true_check_ins(today)),
  )
  proved require check_ins_are_true

  check_ins_match_the_history = tx.keeps_rule(
    "a check-in only comes or goes as the history says",
    all_changes(before, after, change => change.accounts_for_check_ins()),
  )
  proved require check_ins_match_the_history

  managers_take_back_and_note = tx.keeps_rule(
    "only a manager takes back a check-in or writes a note",
    all_changes(before, after, change => {
      is_manager or change.happening() is not some(:taken_back | :noted | :unwatched)
    }),
  )
  proved require managers_take_back_and_note
}

fn overdue_rules(before: State, after: State, edit tx: Tx, today: Date) {
  due = after.due_nights(tx.now)

  notes_are_on_the_overdue = tx.keeps_rule(
    "a note is on someone who is overdue, and counts from its day",
    all_changes(before, after, change => change.dates_any_note(due, today)),
  )
  proved require notes_are_on_the_overdue

  due_nights_stay_due = tx.keeps_rule(
    "a night that's due stays due",
    if before.due_nights(tx.now) is some(was) {
      due is some(now) and now.from == was.from and now.until >= was.until
    } else {
      true
    },
  )
  proved require due_nights_stay_due

  nobody_overdue_is_forgotten = tx.keeps_rule(
    "only a check-in, a note, an edit or a cancellation ends being overdue",
    all_changes(before, after, change => not change.loses_track(due)),
  )
  proved require nobody_overdue_is_forgotten

  alarms_end_once_settled = tx.keeps_rule(
    "an alarm ends when its visitor stops being overdue",
    alarms_end_in_time(before, after, due),
  )
  proved require alarms_end_once_settled
}

fn policy_rules(before: State, after: State, edit tx: Tx, today: Date) {
  outdated_approvals_go = tx.keeps_rule(
    "a new policy withdraws the approvals that break it",
    after.mountain == before.mountain or approvals_stand(after, today),
  )
  proved require outdated_approvals_go

  closing_spares_earlier_nights = tx.keeps_rule(
    "taking a stop off the list changes no earlier night",
    after.mountain == before.mountain or earlier_nights_stand(before, after, today),
  )
  proved require closing_spares_earlier_nights
}

// ## What the rules ask

// Tests each itinerary that has changed. By the claim in main.stet, only the rules can call this.
fn all_changes(before: State, after: State, holds: fn(Change) -> Bool) -> Bool {
  after.itineraries.all_changes(before.itineraries, (_, old_row, new_row) => {
    holds(change_between(old_row, new_row))
  })
}

// By the claim in main.stet, other modules can use this and `approvals_stand` only in their own
// claims.
pub fn change_between(old_row: ItineraryRow?, new_row: ItineraryRow?) -> Change {
  visitor_id = old_row?.owner else new_row?.owner else ""
  Change { visitor_id, was: contents(old_row), now: contents(new_row) }
}

// If an alarm outlasted being overdue, nobody would be mailed the next time.
fn alarms_end_in_time(before: State, after: State, due: DueNights?) -> Bool {
  claim if every id: Text {
    change_between(before.itineraries.row(id), after.itineraries.row(id)).keeps_the_watch()
  } {
    result
  }

  after.itineraries.all_changes(before.itineraries, (id, old_row, new_row) => {
    not change_between(old_row, new_row).ends_being_overdue(due) or not after.alarms.has(id)
  })
}

pub fn approvals_stand(state: State, today: Date) -> Bool {
  claim result
    == (state.mountain is some(current) and every id: Text {
      contents(state.itineraries.row(id))?.loses_approval(current, today) != true
    })

  mountain = state.mountain else return false
  ids = state.itineraries.all().keys()
  ids.all(id => contents(state.itineraries.get(id))?.loses_approval(mountain, today) != true)
}

fn earlier_nights_stand(before: State, after: State, today: Date) -> Bool {
  claim if before.mountain is some(was)
      and after.mountain is some(now)
      and every plan: Plan { keeps_earlier_nights(plan, was, now, today) } {
    result
  }

  claim if before.mountain is none { result }

  (some(was), some(now)) = (before.mountain, after.mountain) else return true
  before.itineraries.all().keys().all(id => {
    itinerary = contents(before.itineraries.get(id)) else return true
    keeps_earlier_nights(itinerary.plan, was, now, today)
  })
}

pub spec fn has_no_rival(state: State, id: Str) -> Bool {
  every other: Text {
    other == id or not takes_a_night(state.itineraries.row(other), state.itineraries.row(id))
  }
}

fn is_sole_approval(state: State, id: Str) -> Bool {
  claim result == has_no_rival(state, id)

  row = state.itineraries.get(id) else return true
  others = state.itineraries.all_with_key(it => it.visitor, row.owner).keys()
  others.all(other => other == id or not takes_a_night(state.itineraries.get(other), row))
}

// This is true if `other` is the same visitor's, and is approved for one of `row`'s nights.
fn takes_a_night(other: ItineraryRow?, row: ItineraryRow?) -> Bool {
  (some(rival), some(itinerary)) = (contents(other), contents(row)) else return false
  other?.owner == row?.owner and rival.is_approved() and rival.plan.shares_a_night(itinerary.plan)
}

fn contents(row: ItineraryRow?) -> Itinerary? {
  stored = try row
  try stored.read(private_rows.read_as(stored.owner))
}
