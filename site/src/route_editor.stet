// Where a manager describes the observatory, sets the policy and lists the stops.
import drafts
import editing { Draft }
import icons { Icon }
import router
import widgets/toasts
import ../../share/mountain { Mountain, Policy, Stops, TimeZone, max_stops }
import ../../src/setup
import ./layout { Field, Shell }
import ./route_screen { FastestWay }
import ./wording

view RouteEditor() at "/route/edit" in Shell {
  live saved = await Server.setup.to_edit()
  var draft = Draft.of(@saved)
  live proposed = @draft.value()
  live at_risk = Server.setup.at_risk(@proposed)

  <title>"Edit the route and policy"</title>
  <h1>"Edit the route and policy"</h1>
  <form
    class="workbench full-width"
    edits={edit @draft}
    key={1}
    on.submit={
      await Server.setup.save(form)
      toasts.show("The route and policy are saved.", kind: :success)
      router.push("/route")
    }
  >
    <div class="stack">
      <drafts.Autosave name="route"/>
      <section class="card stack">
        <h2>"The observatory"</h2>
        <div class="fields">
          <Field label="Name" value={edit @draft.name} required/>
          <Field label="Altitude (m)" inputmode="numeric" value={edit @draft.altitude} required/>
          <label>
            "Time zone"
            <select value={edit @draft.time_zone}>
              for zone in TimeZone.all { <option value={zone.name}>{zone.label}</option> }
            </select>
          </label>
        </div>
      </section>
      <PolicyFields policy={edit @draft.policy}/>
      <StopFields stops={edit @draft.stops}/>
    </div>
    <aside class="stack">
      if @proposed is some(mountain) {
        <FastestWay mountain={mountain}/>
      } else {
        <p class="empty">"The fastest way up shows here once every field is filled in."</p>
      }
      if @at_risk is some(losers) and not losers.is_empty() {
        <div class="alert warning at-risk" role="status">
          <div>
            <strong>"Saving withdraws {losers.size.with_noun("approval", "approvals")}"</strong>
            for loser in losers key loser.id {
              <p>"{loser.visitor}, arriving {wording.day(loser.arrival)}"</p>
            }
          </div>
        </div>
      }
      <div class="row">
        <button class="primary">"Save"</button>
        <button
          type="button"
          on.click={
            form.reset()
            router.push("/route")
          }
        >
          "Cancel"
        </button>
      </div>
    </aside>
  </form>
}

view PolicyFields(edit policy: Draft<Policy>) {
  <section class="card stack">
    <h2>"Ascent policy"</h2>
    <div class="fields">
      <Limit
        label="Entry altitude (m)"
        hint="Anyone may come this high in one day."
        value={edit @policy.entry_altitude}
      />
      <Limit
        label="Nightly climb (m)"
        hint="The most that a night may add, above that."
        value={edit @policy.nightly_climb}
      />
    </div>
    <div class="fields">
      <Limit
        label="Rest nights"
        hint="Nights in a row without going higher."
        value={edit @policy.rest_nights}
      />
      <Limit
        label="After climbing (m)"
        hint="Added up since the last rest."
        value={edit @policy.rest_after}
      />
      <Limit
        label="Counted above (m)"
        hint="Climbing below this doesn't count."
        value={edit @policy.rest_floor}
      />
    </div>
  </section>
}

view Limit(label: Str, hint: Str, ...input) {
  <div>
    <label>
      {label} <input aria-label={label} inputmode="numeric" required .../> <small>{hint}</small>
    </label>
  </div>
}

view StopFields(edit stops: Draft<Stops>) {
  <section class="card stack">
    <h2>"Overnight stops"</h2>
    for i, stop in @stops {
      <div class="stop">
        <div>
          <input
            aria-label="Name of stop {i + 1}"
            placeholder="Name"
            value={edit @stops[i].name}
            required
          />
        </div>
        <div>
          <input
            aria-label="Altitude of stop {i + 1}"
            placeholder="Altitude"
            inputmode="numeric"
            value={edit @stops[i].altitude}
            required
          />
        </div>
        <span class="muted">"m"</span>
        <button
          type="button"
          class="ghost icon"
          aria-label="Remove stop {i + 1}"
          on.click={_ = @stops.remove(i)}
        >
          <Icon name={icons.x}/>
        </button>
      </div>
    }
    <div>
      <button
        type="button"
        disabled={@stops.size >= max_stops}
        on.click={@stops.add().id.set(Random.below(1 << 50))}
      >
        <Icon name={icons.plus}/>"Add a stop"
      </button>
    </div>
  </section>
}
