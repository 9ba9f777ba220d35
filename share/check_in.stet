// A visitor's word, or a manager's, that they're where their plan has them for a night.
import time { Date }
import ./mountain { Mountain }
import ./plan { Day, Place, Plan, days_after }

// `place_name` is what the place was called `at` that time.
pub data CheckIn { date: Day, place: Place, place_name: Text, at: Moment }

// Returns the name of the night's place, or none if that night takes no check-in today.
pub fn place_to_confirm(plan: Plan, mountain: Mountain, date: Date, today: Date) -> Text? {
  night = time.days_between(plan.first_night, date)
  if date > today { return none }
  if night == plan.nights.size { mountain.name } else { plan.stop_at(mountain, night)?.name }
}

// The nights before this one are spent. That's tonight too, once it's checked in.
pub fn first_open_night(check_ins: [CheckIn], today: Date) -> Date {
  claim result >= today and every it in check_ins { it.date < result }
  claim result == today or any it in check_ins { time.days_between(it.date, result) == 1 }
  claim never panics

  latest = check_ins.max_by(it => it.date) else return today
  max(today, days_after(latest.date, 1))
}
