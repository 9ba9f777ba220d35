// What the check makes of a plan, both while it's edited and once it's saved.
import icons { Icon }
import locale
import time { Date }
import ../../share/check_in { CheckIn, first_open_night }
import ../../share/fastest
import ../../share/mountain { Mountain }
import ../../share/plan { Plan }
import ../../share/status { Status }
import ./nights { Night }
import ./wording

pub view StatusBadge(status: Status) { <span class="badge {status.tone}">{status.label}</span> }

pub view OverdueBadge(is_overdue: Bool) {
  if is_overdue { " " <span class="badge danger">"Overdue"</span> }
}

pub view CheckedIn(children: view()) {
  <span class="checked-in success"><Icon name={icons.check}/>children()</span>
}

pub view Verdict(nights: List<Night>) {
  live missing = nights.filter(night => night.mark is :missing).map(night => "{night.index + 1}")

  <div class="stack verdict" role="status">
    if nights.first_where(night => night.mark is :first_break) is some(night) {
      <div class="alert danger">
        <Icon name={icons.triangle_alert}/>
        <div>
          <strong>"Night {night.index + 1} is the first to break the policy."</strong>
          <p>"{night.place} on {wording.day(night.date)}. {night.remark()}"</p>
        </div>
      </div>
    } else if @missing.is_empty() {
      <div class="alert success">
        <Icon name={icons.circle_check}/>
        <strong>"Every night meets the policy."</strong>
      </div>
    }
    if not @missing.is_empty() {
      noun = if @missing.size == 1 { "night" } else { "nights" }
      <div class="alert warning">
        <Icon name={icons.circle_dashed}/>
        <strong>"Incomplete: there's no stop for {noun} {locale.list(@missing)}."</strong>
      </div>
    }
  </div>
}

// The earliest arrival is counted from `start`, which is the plan itself once that's saved.
pub view Arrivals(
  plan: Plan,
  start: Plan,
  mountain: Mountain,
  check_ins: List<CheckIn>,
  today: Date,
) {
  live open_from = first_open_night(check_ins, today)

  <dl class="arrivals">
    <div class="planned">
      <dt>"Planned arrival"</dt>
      <dd>{wording.day_and_year(plan.arrival())}</dd>
      <dd>"After {wording.nights(plan.nights.size)} on the way"</dd>
    </div>
    if start.arrival() >= @open_from {
      <div class="earliest">
        <dt>"Earliest possible arrival"</dt>
        if fastest.earliest(mountain, start, @open_from) is some(best) {
          <dd>{wording.day_and_year(best.arrival())}</dd>
          <dd>"With a first night on {wording.day(best.first_night)}"</dd>
          <dd>{nights.of(best, mountain).map(night => night.place).join(" → ")}</dd>
        } else if start.first_night <= today < @open_from {
          <dd>"None"</dd>
          <dd>"No route within the policy follows from tonight's check-in."</dd>
        } else if start.first_night < today {
          <dd>"None"</dd>
          <dd>"No route within the policy follows from the nights that have passed."</dd>
        } else {
          <dd>"None"</dd>
          <dd>"The listed stops don't lead there within the policy."</dd>
        }
      </div>
    }
  </dl>
}

// A line in a list of nights. `children` says where it's spent.
pub view NightRow(night: Night, children: view(), check_in: view() = view() {}) {
  <li class="night {night.mark.name}">
    <span class="night-number">{night.index + 1}</span>
    <time>{wording.day(night.date)}</time>
    <div class="place">children()</div>
    <p class="remark">{night.remark()}</p>
    check_in()
  </li>
}

pub view Place(night: Night) {
  <strong>{night.place}</strong>
  if night.altitude is some(altitude) {
    <span class="muted number">{wording.meters(altitude)}</span>
  }
}
