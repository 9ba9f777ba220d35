// A plan's fields, beside a check that follows them as they're filled in.
import editing { Draft }
import icons { Icon }
import notices
import time { Date }
import ../../share/check_in { CheckIn, check_in_on, first_open_night }
import ../../share/mountain { Mountain, Stop, upward }
import ../../share/plan { Day, Nights, Plan, max_nights, stops_on }
import ./layout { Field }
import ./nights
import ./outlook { Arrivals, CheckedIn, NightRow, Place, Verdict }
import ./profile { Profile }
import ./suggestions { fastest_route, fix_from }
import ./wording { meters }

// `saved` is none for a new visit, and `children` goes above the form's buttons.
pub view Planner(
  edit draft: Draft<Plan>,
  saved: Plan?,
  check_ins: List<CheckIn>,
  mountain: Mountain,
  today: Date,
  on.cancel,
  children: view() = view() {},
) {
  // Telescope time is usually fixed, so it's the first night that has to move.
  var fixed_arrival: Date? = none

  // The check needs only the nights, so it doesn't wait for a field that's blank.
  live plan = Plan {
    first_night: @draft.first_night.value() else today,
    nights: @draft.nights.value() else [],
    nights_on_site: @draft.nights_on_site.value() else 1,
  }

  live route = nights.of(@plan, mountain)
  live start = @plan.within_reach(saved, today)
  live lost = check_ins.filter(it => not it.fits(@plan))
  live has_set_off = saved is some(was) and was.first_night < first_open_night(check_ins, today)

  // They may set off while the form is open, and a fixed arrival mustn't move a night that's spent.
  task undo_count_back {
    run while @has_set_off

    if @fixed_arrival is not none and saved is some(was) {
      @fixed_arrival = none
      @draft.first_night.set(was.first_night)
    }
  }

  // Only the visitor's own changes call this. A task that followed the nights would also run when
  // the form is reset, and leave a new draft behind.
  fn count_back() {
    first_night = (@fixed_arrival else return).plus_days(-@draft.nights.size) else return
    @draft.first_night.set(Day.of(first_night) else return)
  }

  // This isn't in the draft, so a reset misses it. After a reload it's quoted in a notice.
  fn forget_arrival() {
    @fixed_arrival = none
    for notice in notices.all {
      if notice.kind is :text_removed and Date.parse(notice.quote) is not none {
        notice.choose(:dismiss)
      }
    }
  }

  <div class="workbench">
    <div class="stack">
      <VisitFields
        draft={edit @draft}
        fixed_arrival={edit @fixed_arrival}
        has_set_off={@has_set_off}
        on.fix_arrival={count_back()}
      />
      <section class="card stack">
        <h2>"Where you'll sleep"</h2>
        <ol class="nights">
          for night in @route {
            <NightRow night={night}>
              view check_in() {
                if check_in_on(check_ins, night.date) is some(made) {
                  <CheckInRemark made={made} is_lost={@lost.has(made)}/>
                }
              }

              if night.is_arrival {
                <Place night={night}/>
              } else {
                <StopPicker
                  stops={edit @draft.nights}
                  index={night.index}
                  date={night.date}
                  mountain={mountain}
                  on.add_or_remove={count_back()}
                />
              }
            </NightRow>
          }
        </ol>
        <div class="row">
          <button
            type="button"
            disabled={@plan.nights.size >= max_nights}
            on.click={
              _ = @draft.nights.add()
              count_back()
            }
          >
            <Icon name={icons.plus}/>"Add a night"
          </button>
          <Suggestions
            plan={@start}
            mountain={mountain}
            check_ins={check_ins}
            today={today}
            on.pick={
              @draft.nights.set(value)
              count_back()
            }
          />
        </div>
      </section>
    </div>
    <aside class="stack">
      <Verdict nights={@route}/>
      <section class="card stack">
        <Profile nights={@route}/>
        <Arrivals
          plan={@plan}
          start={@start}
          mountain={mountain}
          check_ins={check_ins}
          today={today}
        />
      </section>
      <LostCheckIns lost={@lost}/>
      children()
      <div class="row">
        <button class="primary">
          {if saved is none { "Register" } else { "Save" }}
        </button>
        <button
          type="button"
          on.click={
            form.reset()
            forget_arrival()
            on.cancel()
          }
        >
          "Cancel"
        </button>
      </div>
    </aside>
  </div>
}

view CheckInRemark(made: CheckIn, is_lost: Bool) {
  <p class="check-in">
    if is_lost {
      <small class="warning">"Saving this removes the check-in at {made.place_name}."</small>
    } else {
      <CheckedIn>"Checked in"</CheckedIn>
    }
  </p>
}

// These are named apart from the rows, since the plan may no longer have their dates.
view LostCheckIns(lost: List<CheckIn>) {
  if not lost.is_empty() {
    <div class="alert warning lost-check-ins" role="status">
      <div>
        for made in lost.sorted_by(it => it.date) key made.date {
          <p>
            "Saving this removes the check-in at {made.place_name} for {wording.day(made.date)}."
          </p>
        }
      </div>
    </div>
  }
}

view VisitFields(
  edit draft: Draft<Plan>,
  edit fixed_arrival: Date?,
  has_set_off: Bool,
  on.fix_arrival,
) {
  <section class="card stack">
    <h2>"Your visit"</h2>
    <Field label="Observing program or purpose (optional)" value={edit @draft.purpose}/>
    <div class="fields">
      <Field
        label="First night"
        type="date"
        value={edit @draft.first_night}
        on.change={@fixed_arrival = none}
        required
      />
      if not has_set_off {
        <Field
          label="Or must arrive on"
          type="date"
          value={edit @fixed_arrival}
          on.change={on.fix_arrival()}
        />
      }
      <Field label="Nights on site" type="number" value={edit @draft.nights_on_site} required/>
    </div>
  </section>
}

view StopPicker(
  edit stops: Draft<Nights>,
  index: Int,
  date: Date,
  mountain: Mountain,
  on.add_or_remove,
) {
  live number = index + 1
  live choices = upward(stops_on(mountain, date))

  <select aria-label="Stop for night {@number}" value={edit @stops[index]}>
    <option value="">"Choose a stop…"</option>
    if @stops[index].value() is some(id) and not @choices.any(stop => stop.id == id) {
      <option value={id}>"No longer listed"</option>
    }
    for stop in @choices {
      <option value={stop.id}>{choice_label(stop, mountain)}</option>
    }
  </select>
  <button
    type="button"
    class="ghost icon"
    aria-label="Repeat night {@number}"
    data-tip="Stay here another night"
    disabled={@stops.size >= max_nights}
    on.click={
      @stops.insert(index, copy @stops[index])
      on.add_or_remove()
    }
  >
    <Icon name={icons.copy_plus}/>
  </button>

  // A night's row goes by its place. With the key, the page sees that the second half of a double
  // click is on another night's button, and drops it.
  <button
    key={@stops.size}
    type="button"
    class="ghost icon"
    aria-label="Remove night {@number}"
    data-tip="Remove this night"
    on.click={
      _ = @stops.remove(index)
      on.add_or_remove()
    }
  >
    <Icon name={icons.x}/>
  </button>
}

// A closed stop's name can be used again, and the visitor has to be able to tell the two apart.
fn choice_label(stop: Stop, mountain: Mountain) -> Text {
  is_replaced = mountain.stops.any(it => it.name == stop.name and it.id != stop.id)
  "{stop.name}, {meters(stop.altitude)}{if is_replaced { " (no longer listed)" } else { "" }}"
}

view Suggestions(
  plan: Plan,
  mountain: Mountain,
  check_ins: List<CheckIn>,
  today: Date,
  on.pick: Nights,
) {
  live first_problem = plan.findings(mountain).find_where(finding => finding is not :fine) else 0

  if @first_problem > 0
      and fix_from(@first_problem, plan, mountain, check_ins, today) is some(mended) {
    <button
      type="button"
      data-tip="Keep the nights before it, and go on by the fastest way"
      on.click={on.pick(mended.nights)}
    >
      <Icon name={icons.wrench}/>"Fix from night {@first_problem + 1}"
    </button>
  }
  if fastest_route(plan, mountain, check_ins, today) is some(best) {
    <button type="button" on.click={on.pick(best.nights)}>
      <Icon name={icons.route}/>"Use the fastest route"
    </button>
  }
}
