// The manager's week, and who is where on one of its days.
import avatar { Avatar }
import icons { Icon }
import locale
import time { Date }
import ../../share/plan { Day, days_after }
import ../../src/expected { Guest, Roster, Stage }
import ../../src/overdue
import ../../src/setup
import ./layout { Shell }
import ./outlook { CheckedIn, StatusBadge }
import ./overdue_list { OverdueList }
import ./route_screen { NotSetUp }
import ./wording { meters }

view ExpectedScreen(day: Day? = none) at "/expected" in Shell {
  live week = await Server.expected.week(day)
  live absentees = await Server.overdue.list()
  live mountain = await Server.setup.current()
  live chosen: Date = day else @week.today

  <title>"Who is expected"</title>
  if not @absentees.is_empty() { <OverdueList absentees={@absentees}/> }
  <header>
    <hgroup>
      <h1>"Who is expected"</h1>
      <p>"Each day names its arrivals. Pick one to see where everyone sleeps."</p>
    </hgroup>
    <div class="row">
      <a
        class="button icon"
        aria-label="A week earlier"
        href="/expected?day={days_after(@chosen, -7)}"
      >
        <Icon name={icons.chevron_left}/>
      </a>
      <a class="button" href="/expected">"Today"</a>
      <a
        class="button icon"
        aria-label="A week later"
        href="/expected?day={days_after(@chosen, 7)}"
      >
        <Icon name={icons.chevron_right}/>
      </a>
    </div>
  </header>
  if @mountain is none { <NotSetUp is_manager={true}/> }
  <div class="week">
    for roster in @week.days key roster.date {
      <DayTile
        roster={roster}
        is_today={roster.date == @week.today}
        is_chosen={roster.date == @chosen}
      />
    }
  </div>
  if @week.days.first_where(it => it.date == @chosen) is some(roster) {
    <DayDetail roster={roster}/>
  }
}

fn at_stage(roster: Roster, stage: Stage) -> List<Guest> {
  roster.expected.filter(it => it.stage == stage)
}

view DayTile(roster: Roster, is_today: Bool, is_chosen: Bool) {
  live arriving = at_stage(roster, :arriving)

  <a class="card day" href="/expected?day={roster.date}" aria-current={if is_chosen { "date" }}>
    <time>
      <small>
        if is_today { "Today" } else { {locale.date(roster.date, :short_weekday)} }
      </small>
      <b>{locale.date(roster.date, :month_and_day)}</b>
    </time>
    <span class="names">
      for guest in @arriving key guest.visit.id { <span class="name">{guest.visit.visitor}</span> }
    </span>
    <span class="counts">
      if not roster.unapproved.is_empty() {
        <small class="warning">"{roster.unapproved.size} not approved"</small>
      }
      <small class="on-site">"{@arriving.size + at_stage(roster, :staying).size} on site"</small>
      <small class="on-the-way">"{at_stage(roster, :on_the_way).size} on the way"</small>
    </span>
  </a>
}

view DayDetail(roster: Roster) {
  live on_site =
    at_stage(roster, :arriving) + at_stage(roster, :staying) + at_stage(roster, :leaving)
  live highest_first = at_stage(roster, :on_the_way).sorted_by(it => -(it.stop?.altitude else 0))

  <h2>{locale.date(roster.date, :full)}</h2>
  <div class="columns groups">
    <Group id="on-site" heading="At the observatory" guests={@on_site}/>
    <Group id="on-the-way" heading="On the way up" guests={@highest_first}/>
    if not roster.unapproved.is_empty() {
      <Group id="unapproved" heading="Registered, but not approved" guests={roster.unapproved}/>
    }
  </div>
}

view Group(heading: Str, guests: List<Guest>, ...section) {
  <section class="card stack" ...>
    <h3>{heading}</h3>
    if guests.is_empty() {
      <p class="muted">"Nobody is expected."</p>
    } else {
      <ul class="list">
        for guest in guests key guest.visit.id {
          <li>
            <Avatar name={guest.visit.visitor}/>
            <div>
              <a href="/itineraries/{guest.visit.id}">{guest.visit.visitor}</a>
              <small>{whereabouts(guest)}</small>
            </div>
            if guest.is_checked_in { <CheckedIn>"Checked in"</CheckedIn> }
            if not guest.visit.status.is_approved() { <StatusBadge status={guest.visit.status}/> }
          </li>
        }
      </ul>
    }
  </section>
}

fn whereabouts(guest: Guest) -> Text {
  match (guest.stage, guest.stop) {
    (:on_the_way, some(stop)) =>
      "{stop.name}, {meters(stop.altitude)} · arrives {wording.day(guest.visit.arrival)}"
    (:on_the_way, none) => "No stop for this night"
    (:arriving, some(stop)) => "Arriving from {stop.name}"
    (:arriving, none) => "Arriving"
    (:staying, _) => "Staying until {wording.day(guest.visit.departure)}"
    (:leaving, _) => "Leaving"
  }
}
