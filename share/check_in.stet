// A visitor's word, or a manager's, that they're where their plan has them for a night.
import time { Date }
import ./fastest
import ./mountain { Mountain }
import ./plan { Day, Place, Plan, days_after }

// `place_name` is what the place was called `at` that time.
pub data CheckIn { date: Day, place: Place, place_name: Text, at: Moment }

pub fn check_in_on(check_ins: [CheckIn], date: Date) -> CheckIn? {
  check_ins.first_where(it => it.date == date)
}

// Saving a plan removes the check-ins that don't fit it.
pub fn CheckIn.fits(self, plan: Plan) -> Bool { plan.place_on(@date) == @place }

// Returns the name of the night's place, or none if that night takes no check-in today.
pub fn place_to_confirm(plan: Plan, mountain: Mountain, date: Date, today: Date) -> Text? {
  spec number = time.days_between(plan.first_night, date)
  claim (result is not none)
    == (date <= today
      and 0 <= number <= plan.nights.size
      and (number == plan.nights.size or plan.stop_at(mountain, number) is not none))

  night = time.days_between(plan.first_night, date)
  if date > today { return none }
  if night == plan.nights.size { mountain.name } else { plan.stop_at(mountain, night)?.name }
}

// The nights before this one are spent. That's tonight too, once it's checked in.
pub fn first_open_night(check_ins: [CheckIn], today: Date) -> Date {
  claim result >= today and every it in check_ins { it.date < result }
  claim result == today or any it in check_ins { time.days_between(it.date, result) == 1 }
  claim never panics

  latest = check_ins.max_by(it => it.date) else return today
  max(today, days_after(latest.date, 1))
}

// The harm: the earliest arrival has someone sleep where they didn't check in. The page only shows
// one while the arrival night is open.
pub proof fn the_earliest_arrival_keeps_check_ins(
  mountain: Mountain,
  plan: Plan,
  check_ins: [CheckIn],
  made: CheckIn,
  today: Date,
) {
  spec open_from = first_open_night(check_ins, today)

  require check_ins.has(made) and plan.arrival() >= first_open_night(check_ins, today)

  claim if fastest.earliest(mountain, plan, open_from) is some(best) {
    best.place_on(made.date) == plan.place_on(made.date)
  }
}
