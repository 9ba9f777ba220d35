// The stops and the policy, as everyone reads them.
import ../../share/mountain { Mountain, Policy }
import ../../src/setup
import ./layout { Shell }
import ./wording { meters }

view RouteScreen() at "/" in Shell {
  live current = await Server.setup.current()

  <title>"Route and policy"</title>
  <header><h1>"Route and policy"</h1></header>
  if @current is some(mountain) {
    <PolicySummary policy={mountain.policy}/>
    <StopList mountain={mountain}/>
  } else {
    <p class="empty">"The manager hasn't listed the stops or set the policy yet."</p>
  }
}

view PolicySummary(policy: Policy) {
  <dl class="stats">
    <div>
      <dt>"Entry altitude"</dt>
      <dd>{meters(policy.entry_altitude)}</dd>
      <dd>"You may come this high in one day."</dd>
    </div>
    <div>
      <dt>"Nightly climb"</dt>
      <dd>{meters(policy.nightly_climb)}</dd>
      <dd>"Above that, sleep at most this much higher than the night before."</dd>
    </div>
    <div>
      <dt>"Rest"</dt>
      if policy.rest_nights == 0 {
        <dd>"None required"</dd>
      } else {
        <dd>{wording.nights(policy.rest_nights)}</dd>
        <dd>
          "Go no higher for this long after each {meters(policy.rest_after)} climbed above {meters(policy.rest_floor)}."
        </dd>
      }
    </div>
  </dl>
}

view StopList(mountain: Mountain) {
  <section>
    <h2>"Overnight stops"</h2>
    if mountain.stops.is_empty() { <p class="empty">"No stops are listed."</p> }
    <ul class="list stops">
      for stop in mountain.stops_upward().reversed() {
        <li><div>{stop.name}</div><span class="number">{meters(stop.altitude)}</span></li>
      }
    </ul>
  </section>
}
