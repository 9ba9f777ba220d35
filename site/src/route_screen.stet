// The stops and the policy, as everyone reads them.
import icons { Icon }
import time
import ../../share/fastest
import ../../share/mountain { Mountain, Policy, upward }
import ../../share/plan { Plan, max_nights }
import ../../src/account
import ../../src/setup
import ./layout { Shell }
import ./nights
import ./profile { Profile }
import ./wording { meters }

view RouteScreen() at "/route" in Shell {
  live current = await Server.setup.current()
  live is_manager = await Server.account.is_manager()

  <title>"Route and policy"</title>
  <header>
    <hgroup>
      <h1>"Route and policy"</h1>
      if @current is some(mountain) { <p>"{mountain.name}, {meters(mountain.altitude)}"</p> }
    </hgroup>
    if @is_manager and @current is not none {
      <a class="button" href="/route/edit"><Icon name={icons.pencil}/>"Edit"</a>
    }
  </header>
  if @current is some(mountain) {
    <PolicySummary policy={mountain.policy}/>
    <div class="workbench">
      <FastestWay mountain={mountain}/>
      <StopList mountain={mountain}/>
    </div>
    <p class="muted">
      "This is the observatory's own policy, and not medical advice. If you feel ill, don't go higher, whatever your itinerary says."
    </p>
  } else {
    <NotSetUp is_manager={@is_manager}/>
  }
}

pub view NotSetUp(is_manager: Bool) {
  <div class="empty">
    <Icon name={icons.signpost}/>
    if is_manager {
      <p>"Visitors can register once you've listed the stops and set the policy."</p>
      <a class="button primary" href="/route/edit">"Set up the route"</a>
    } else {
      <p>"The manager hasn't listed the stops or set the policy yet."</p>
    }
  </div>
}

// Its date is never shown.
const undated = Plan { first_night: time.Date { year: 2000, month: 1, day: 1 }, nights_on_site: 1 }

pub view FastestWay(mountain: Mountain) {
  // This is for someone who has yet to set off, so no closed stop counts.
  live best = fastest.finish(Mountain { ..mountain, closed_stops: [] }, undated, 0)

  <section class="card stack fastest">
    <h2>"The fastest way up"</h2>
    if @best is some(plan) {
      route = nights.of(plan, mountain)
      <Profile nights={route} shows_dates={false}/>
      <p>
        <strong>"{wording.nights(plan.nights.size)} on the way: "</strong>
        {route.map(night => night.place).join(" → ")}
      </p>
    } else {
      <p class="alert danger">
        "Nobody can reach the observatory in {max_nights} nights by these stops without breaking the policy."
      </p>
    }
  </section>
}

view PolicySummary(policy: Policy) {
  <dl class="stats">
    <div>
      <dt>"Entry altitude"</dt>
      <dd>{meters(policy.entry_altitude)}</dd>
      <dd>"You may come this high in one day."</dd>
    </div>
    <div>
      <dt>"Nightly climb"</dt>
      <dd>{meters(policy.nightly_climb)}</dd>
      <dd>"Above that, sleep at most this much higher than the night before."</dd>
    </div>
    <div>
      <dt>"Rest"</dt>
      if policy.rest_nights == 0 {
        <dd>"None required"</dd>
      } else {
        <dd>{wording.nights(policy.rest_nights)}</dd>
        <dd>
          "Go no higher for this long after each {meters(policy.rest_after)} climbed above {meters(policy.rest_floor)}."
        </dd>
      }
    </div>
  </dl>
}

view StopList(mountain: Mountain) {
  <section class="card stack">
    <h2>"Overnight stops"</h2>
    if mountain.stops.is_empty() { <p class="empty">"No stops are listed."</p> }
    <ul class="list stops">
      for stop in upward(mountain.stops).reversed() {
        <li><div>{stop.name}</div><span class="number">{meters(stop.altitude)}</span></li>
      }
    </ul>
  </section>
}
