// The routes that the planner offers in place of the one in its form.
import time { Date }
import ../../share/check_in { CheckIn, first_open_night }
import ../../share/fastest
import ../../share/mountain { Mountain }
import ../../share/plan { Plan }

// Keeps the nights before `night`, and goes on by the fastest way.
pub fn fix_from(
  night: Size,
  plan: Plan,
  mountain: Mountain,
  check_ins: [CheckIn],
  today: Date,
) -> Plan? {
  require night <= plan.nights.size
  claim if result is some(mended) { is_harmless(mended, plan, check_ins, today) }

  mended = try fastest.finish(mountain, plan, night)
  if may_offer(mended, plan, check_ins, today) { mended } else { none }
}

pub fn fastest_route(plan: Plan, mountain: Mountain, check_ins: [CheckIn], today: Date) -> Plan? {
  claim if result is some(best) { is_harmless(best, plan, check_ins, today) }

  best = try fastest.earliest(mountain, plan, first_open_night(check_ins, today))
  if best.nights != plan.nights and may_offer(best, plan, check_ins, today) { best } else { none }
}

fn may_offer(suggested: Plan, plan: Plan, check_ins: [CheckIn], today: Date) -> Bool {
  keeps_past_nights(suggested, plan, today)
    and keeps_check_ins(suggested, plan, check_ins)
    and is_in_time(suggested, plan, today)
}

// Only the visitor knows where they slept. A suggestion may fill a gap, but mustn't replace what
// they said, whether that's a stop or the observatory.
fn keeps_past_nights(suggested: Plan, plan: Plan, today: Date) -> Bool {
  claim result == every date: Date {
    if date < today and plan.place_on(date) is :on_the_way(some(_)) | :on_site {
      suggested.place_on(date) == plan.place_on(date)
    }
  }

  plan.first_night.through(plan.last_night()).all(date => {
    given = plan.place_on(date)
    date >= today or given is :on_the_way(none) or suggested.place_on(date) == given
  })
}

// The visitor may change a checked-in night in the form, but a suggestion may only change it back.
fn keeps_check_ins(suggested: Plan, plan: Plan, check_ins: [CheckIn]) -> Bool {
  check_ins.all(it => [it.place, plan.place_on(it.date)].has(suggested.place_on(it.date)))
}

// The server refuses to move an arrival to a day that has passed.
fn is_in_time(suggested: Plan, plan: Plan, today: Date) -> Bool {
  suggested.arrival() >= today or suggested.arrival() == plan.arrival()
}

// ## For the proofs

// A suggestion changes nothing but the nights on the way. Wherever the plan has the visitor on a
// night that has passed, they're still there, unless that night was blank. It undoes no check-in,
// and moves no arrival to a day that has passed.
spec fn is_harmless(suggested: Plan, plan: Plan, check_ins: [CheckIn], today: Date) -> Bool {
  suggested == Plan { ..plan, nights: suggested.nights }
    and (every date: Date {
      if date < today and plan.place_on(date) is :on_the_way(some(_)) | :on_site {
        suggested.place_on(date) == plan.place_on(date)
      }
    })
    and (every it in check_ins {
      if plan.place_on(it.date) == it.place { suggested.place_on(it.date) == it.place }
    })
    and (suggested.arrival() >= today or suggested.arrival() == plan.arrival())
}
