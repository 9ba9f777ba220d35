// A plan's nights, with all that the chart and the lists say about each.
import time { Date }
import ../../share/ascent { Finding }
import ../../share/mountain { Altitude, Mountain }
import ../../share/plan { Plan, first_break }
import ./wording { meters }

// A night's class has this name.
pub type Mark = fine | missing | unchecked | first_break | later_break

pub data Night {
  key index: Int,
  date: Date,
  place: Text,
  altitude: Altitude?,
  climb: Int?,  // None unless this night and the one before are both known.
  finding: Finding,
  mark: Mark,
  is_arrival: Bool,
}

// The last of these is the first night at the observatory.
pub fn of(plan: Plan, mountain: Mountain) -> List<Night> {
  spec found = plan.findings(mountain)
  claim result.size == found.size
  claim every i, night in result {
    night.index == i
      and night.finding == found[i]
      and time.days_between(plan.first_night, night.date) == i
      and (night.mark is :missing) == (found[i] is :missing)
      and (night.mark is :first_break)
        == (found[i] is :breaks(_) and every j in 0..i { found[j] is not :breaks(_) })
  }

  (altitudes, findings) = (plan.altitudes(mountain), plan.findings(mountain))
  List.filled_by(altitudes.size, i => Night {
    index: i,
    date: plan.date_of(i),
    place: place(plan, mountain, i),
    altitude: altitudes[i],
    climb: if i > 0 { climb(altitudes[i - 1], altitudes[i]) } else { none },
    finding: findings[i],
    mark: mark(findings[i], first_break(findings) == i),
    is_arrival: i == plan.nights.size,
  })
}

fn place(plan: Plan, mountain: Mountain, index: Int) -> Text {
  night = plan.nights.get(index) else return mountain.name
  if night is none { return "No stop chosen" }
  plan.stop_at(mountain, index)?.name else "No longer listed"
}

fn climb(from: Altitude?, to: Altitude?) -> Int? { (try to) - (try from) }

table mark(finding: Finding, is_first_break: Bool) -> Mark {
  :fine      | _     => :fine
  :missing   | _     => :missing
  :unchecked | _     => :unchecked
  :breaks(_) | true  => :first_break
  :breaks(_) | false => :later_break
}

pub fn Night.remark(self) -> Text {
  match @finding {
    :missing => "This night is missing."
    :unchecked => "Can't be checked until the night before has a stop."
    :breaks(:too_high(limit)) => "Too high: the limit for this night is {meters(limit)}."
    :breaks(:rest_due(owed)) =>
      "Rest first: {owed.with_noun("more night", "more nights")} before going higher."
    :fine => match @climb {
      none => "First night"
      some(0) => "Rest night"
      some(up) if up > 0 => "Up {meters(up)}"
      some(down) => "Down {meters(-down)}, a rest night"
    }
  }
}
