// A plan's fields, beside a check that follows them as they're filled in.
import editing { Draft }
import icons { Icon }
import time { Date }
import ../../share/check_in { CheckIn, check_in_on }
import ../../share/mountain { Mountain, Stop, upward }
import ../../share/plan { Nights, Plan, max_nights, stops_on }
import ./fixed_arrival { DateFields, FixedArrival }
import ./layout { Field }
import ./nights { Night }
import ./outlook { Arrivals, CheckedIn, NightRow, Place, Verdict }
import ./profile { Profile }
import ./suggestions { fastest_route, fix_from }
import ./wording { meters }

// `saved` is none for a new visit, and `children` goes above the form's buttons.
pub view Planner(
  edit draft: Draft<Plan>,
  saved: Plan?,
  check_ins: List<CheckIn>,
  mountain: Mountain,
  today: Date,
  on.cancel,
  children: view() = view() {},
) {
  var arrival = FixedArrival.blank()

  // The check needs only the nights, so it doesn't wait for a field that's blank.
  live plan = Plan {
    first_night: @draft.first_night.value() else today,
    nights: @draft.nights.value() else [],
    nights_on_site: @draft.nights_on_site.value() else 1,
  }

  live route = nights.of(@plan, mountain)
  live start = @plan.within_reach(saved, today)
  live lost = check_ins.filter(it => not it.fits(@plan))

  <div class="workbench">
    <div class="stack">
      <VisitFields draft={edit @draft}>
        <DateFields
          draft={edit @draft}
          arrival={edit @arrival}
          saved={saved}
          check_ins={check_ins}
          today={today}
        />
      </VisitFields>
      <NightFields
        stops={edit @draft.nights}
        route={@route}
        start={@start}
        mountain={mountain}
        check_ins={check_ins}
        lost={@lost}
        today={today}
        on.resize={@arrival.count_back(edit @draft)}
      />
    </div>
    <aside class="stack">
      <Verdict nights={@route}/>
      <section class="card stack">
        <Profile nights={@route}/>
        <Arrivals
          plan={@plan}
          start={@start}
          mountain={mountain}
          check_ins={check_ins}
          today={today}
        />
      </section>
      <LostCheckIns lost={@lost}/>
      children()
      <Buttons
        is_new={saved is none}
        on.cancel={
          @arrival.forget()
          on.cancel()
        }
      />
    </aside>
  </div>
}

// `children` are the fields for its dates.
view VisitFields(edit draft: Draft<Plan>, children: view()) {
  <section class="card stack">
    <h2>"Your visit"</h2>
    <Field label="Observing program or purpose (optional)" value={edit @draft.purpose}/>
    <div class="fields">
      children()
      <Field label="Nights on site" type="number" value={edit @draft.nights_on_site} required/>
    </div>
  </section>
}

// The suggestions go on from `start`. `on.resize` follows each press that may change how many
// nights there are.
view NightFields(
  edit stops: Draft<Nights>,
  route: List<Night>,
  start: Plan,
  mountain: Mountain,
  check_ins: List<CheckIn>,
  lost: List<CheckIn>,
  today: Date,
  on.resize,
) {
  <section class="card stack">
    <h2>"Where you'll sleep"</h2>
    <ol class="nights">
      for night in route {
        <NightRow night={night}>
          view check_in() {
            if check_in_on(check_ins, night.date) is some(made) {
              <CheckInRemark made={made} is_lost={lost.has(made)}/>
            }
          }

          if night.is_arrival {
            <Place night={night}/>
          } else {
            <StopPicker
              stops={edit @stops}
              index={night.index}
              date={night.date}
              mountain={mountain}
              on.resize={on.resize()}
            />
          }
        </NightRow>
      }
    </ol>
    <div class="row">
      <button
        type="button"
        disabled={start.nights.size >= max_nights}
        on.click={
          _ = @stops.add()
          on.resize()
        }
      >
        <Icon name={icons.plus}/>"Add a night"
      </button>
      <Suggestions
        plan={start}
        mountain={mountain}
        check_ins={check_ins}
        today={today}
        on.pick={
          @stops.set(value)
          on.resize()
        }
      />
    </div>
  </section>
}

view Buttons(is_new: Bool, on.cancel) {
  <div class="row">
    <button class="primary">
      {if is_new { "Register" } else { "Save" }}
    </button>
    <button
      type="button"
      on.click={
        form.reset()
        on.cancel()
      }
    >
      "Cancel"
    </button>
  </div>
}

view CheckInRemark(made: CheckIn, is_lost: Bool) {
  <p class="check-in">
    if is_lost {
      <small class="warning">"Saving this removes the check-in at {made.place_name}."</small>
    } else {
      <CheckedIn>"Checked in"</CheckedIn>
    }
  </p>
}

// These are named apart from the rows, since the plan may no longer have their dates.
view LostCheckIns(lost: List<CheckIn>) {
  if not lost.is_empty() {
    <div class="alert warning lost-check-ins" role="status">
      <div>
        for made in lost.sorted_by(it => it.date) key made.date {
          <p>
            "Saving this removes the check-in at {made.place_name} for {wording.day(made.date)}."
          </p>
        }
      </div>
    </div>
  }
}

view StopPicker(edit stops: Draft<Nights>, index: Int, date: Date, mountain: Mountain, on.resize) {
  live number = index + 1
  live choices = upward(stops_on(mountain, date))

  <select aria-label="Stop for night {@number}" value={edit @stops[index]}>
    <option value="">"Choose a stop…"</option>
    if @stops[index].value() is some(id) and not @choices.any(stop => stop.id == id) {
      <option value={id}>"No longer listed"</option>
    }
    for stop in @choices {
      <option value={stop.id}>{choice_label(stop, mountain)}</option>
    }
  </select>
  <button
    type="button"
    class="ghost icon"
    aria-label="Repeat night {@number}"
    data-tip="Stay here another night"
    disabled={@stops.size >= max_nights}
    on.click={
      @stops.insert(index, copy @stops[index])
      on.resize()
    }
  >
    <Icon name={icons.copy_plus}/>
  </button>

  // A night's row goes by its place. With the key, the page sees that the second half of a double
  // click is on another night's button, and drops it.
  <button
    key={@stops.size}
    type="button"
    class="ghost icon"
    aria-label="Remove night {@number}"
    data-tip="Remove this night"
    on.click={
      _ = @stops.remove(index)
      on.resize()
    }
  >
    <Icon name={icons.x}/>
  </button>
}

// A closed stop's name can be used again, and the visitor has to be able to tell the two apart.
fn choice_label(stop: Stop, mountain: Mountain) -> Text {
  is_replaced = mountain.stops.any(it => it.name == stop.name and it.id != stop.id)
  "{stop.name}, {meters(stop.altitude)}{if is_replaced { " (no longer listed)" } else { "" }}"
}

view Suggestions(
  plan: Plan,
  mountain: Mountain,
  check_ins: List<CheckIn>,
  today: Date,
  on.pick: Nights,
) {
  live first_problem = plan.findings(mountain).find_where(finding => finding is not :fine) else 0

  if @first_problem > 0
      and fix_from(@first_problem, plan, mountain, check_ins, today) is some(mended) {
    <button
      type="button"
      data-tip="Keep the nights before it, and go on by the fastest way"
      on.click={on.pick(mended.nights)}
    >
      <Icon name={icons.wrench}/>"Fix from night {@first_problem + 1}"
    </button>
  }
  if fastest_route(plan, mountain, check_ins, today) is some(best) {
    <button type="button" on.click={on.pick(best.nights)}>
      <Icon name={icons.route}/>"Use the fastest route"
    </button>
  }
}
