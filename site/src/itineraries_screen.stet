// A visitor's own itineraries.
import icons { Icon }
import time { Date }
import ../../src/account
import ../../src/itineraries { ShownItinerary }
import ../../src/setup
import ./checking_in { CurrentNight, DueNight }
import ./layout { Shell }
import ./nights
import ./outlook { OverdueBadge, StatusBadge }
import ./profile { Profile }
import ./route_screen { NotSetUp }
import ./wording

view ItinerariesScreen() at "/itineraries" in Shell {
  live mine = await Server.itineraries.mine()
  live mountain = await Server.setup.current()
  live is_manager = await Server.account.is_manager()
  live today = await Server.setup.today()
  live ahead = @mine.filter(it => not it.status.is_over())
  live past = @mine.filter(it => it.status.is_over()).reversed()

  <title>"My itineraries"</title>
  <header>
    <h1>"My itineraries"</h1>
    if @mountain is not none {
      <a class="button primary" href="/itineraries/new"><Icon name={icons.plus}/>"Plan a visit"</a>
    }
  </header>
  if @mountain is none {
    <NotSetUp is_manager={@is_manager}/>
  } else if @ahead.is_empty() {
    <div class="empty">
      <Icon name={icons.tent}/>
      <p>
        "You have no visit ahead. Register where you'll sleep on the way up, and each night is checked as you go."
      </p>
    </div>
  }
  for itinerary in @ahead key itinerary.version.id {
    <ItineraryCard itinerary={itinerary} today={@today}/>
  }
  if not @past.is_empty() { <h2>"Past visits"</h2> }
  for itinerary in @past key itinerary.version.id {
    <ItineraryCard itinerary={itinerary} today={@today}/>
  }
}

view ItineraryCard(itinerary: ShownItinerary, today: Date) {
  live plan = itinerary.plan

  <article class="card itinerary">
    <div class="stack">
      <h2>
        <a href="/itineraries/{itinerary.version.id}">
          "Arriving {wording.day_and_year(@plan.arrival())}"
        </a>
      </h2>
      if not @plan.purpose.is_blank() { <p>{@plan.purpose}</p> }
      <p class="muted">
        "First night {wording.day(@plan.first_night)} · {wording.nights(@plan.nights_on_site)} on site"
      </p>
      <div>
        <StatusBadge status={itinerary.status}/>
        <OverdueBadge is_overdue={itinerary.is_overdue}/>
      </div>
      <DueNight itinerary={itinerary} today={today}/>
      <CurrentNight itinerary={itinerary} today={today}/>
    </div>
    <Profile nights={nights.of(@plan, itinerary.mountain)}/>
  </article>
}
