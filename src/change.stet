// The questions that `State.rules` asks about a change to an itinerary.
import time { Date }
import ../share/mountain { Mountain }
import ./itinerary { Itinerary }

// `was` is none if it's being registered, and `now` is none if it's being canceled.
pub data Change { visitor_id: Text, was: Itinerary?, now: Itinerary? }

pub fn Change.keeps_plan(self) -> Bool { @was?.plan == @now?.plan }
pub fn Change.ends_approved(self) -> Bool { @now?.decision is some(:approved(_)) }

pub fn Change.decides(self) -> Bool {
  @now is some(now) and now.decision != :undecided and now.decision != @was?.decision
}

pub fn Change.earns_any_approval(self, current: Mountain?) -> Bool {
  now = @now else return true
  :approved(mountain) = now.decision else return true
  not @decides() or (mountain == current and now.plan.verdict(mountain) is :passes)
}

pub fn Change.advances_revision(self) -> Bool {
  was = @was else return true
  now = @now else return true
  now.revision > was.revision or now == was
}

pub fn Change.spares_the_past(self, today: Date) -> Bool {
  was = @was else return true
  not was.is_over(today) or @now == was
}
