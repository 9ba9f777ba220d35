// One itinerary, as its visitor or a manager reads it.
import calls
import locale
import router
import time { Date }
import widgets/dialog
import ../../src/itineraries { HistoryEntry, Rival, ShownItinerary }
import ../../src/setup
import ./checking_in { DueNight, NightCheckIn }
import ./decision { AsLastRead, DecisionButtons }
import ./layout { Shell }
import ./nights
import ./outlook { Arrivals, NightRow, OverdueBadge, Place, StatusBadge, Verdict }
import ./overdue_list { NoteButton }
import ./profile { Profile }
import ./wording

view ItineraryScreen(id: Text) at "/itineraries/{id}" in Shell {
  live itinerary = await Server.itineraries.one(id)
  live email = await Server.itineraries.visitor_email(id)
  live rivals = await Server.itineraries.in_the_way(id)
  live today = await Server.setup.today()

  <title>"{@itinerary.visitor}'s itinerary"</title>
  <AsLastRead itinerary={@itinerary}>
    <Details itinerary={@itinerary} email={@email} rivals={@rivals} today={@today}/>
  </AsLastRead>
}

view Details(itinerary: ShownItinerary, email: Str, rivals: List<Rival>, today: Date) {
  live plan = itinerary.plan
  live route = nights.of(@plan, itinerary.mountain)

  <DueNight itinerary={itinerary} today={today}/>
  <header>
    <hgroup>
      <h1>
        "{itinerary.visitor} "
        <StatusBadge status={itinerary.status}/>
        <OverdueBadge is_overdue={itinerary.is_overdue}/>
      </h1>
      <p class="email">{email}</p>
      <p>
        if not @plan.purpose.is_blank() { "{@plan.purpose} · " }
        "{wording.nights(@plan.nights_on_site)} on site, leaving {wording.day(@plan.departure())}"
      </p>
    </hgroup>
    if itinerary.is_overdue and itinerary.may_oversee {
      <NoteButton id={itinerary.version.id} visitor={itinerary.visitor}/>
    }
    if itinerary.may_change { <VisitorButtons itinerary={itinerary}/> }
    if itinerary.may_decide {
      <DecisionButtons itinerary={itinerary} has_rival={not rivals.is_empty()}/>
    }
  </header>
  if itinerary.has_unread_correction {
    <p class="alert warning notice">
      "Nights that had passed were corrected, which removes any approval. The history lists them."
    </p>
  }
  if itinerary.history.last_where(it => not it.happening.is_report()) is some(latest) {
    <Notice latest={latest}/>
  }
  if not rivals.is_empty() { <InTheWay rivals={rivals}/> }
  <Verdict nights={@route}/>
  <div class="workbench">
    <div class="stack">
      <section class="card stack">
        <Profile nights={@route}/>
        if itinerary.status is not :canceled {
          <Arrivals
            plan={@plan}
            start={@plan}
            mountain={itinerary.mountain}
            check_ins={itinerary.check_ins}
            today={today}
          />
        }
      </section>
      <History entries={itinerary.history}/>
    </div>
    <section class="card stack">
      <h2>"Night by night"</h2>
      <ol class="nights">
        for night in @route {
          <NightRow night={night}>
            view check_in() {
              <NightCheckIn itinerary={itinerary} date={night.date} today={today}/>
            }

            <Place night={night}/>
          </NightRow>
        }
      </ol>
    </section>
  </div>
}

view VisitorButtons(itinerary: ShownItinerary) {
  live decision = calls.deciding_on(itinerary.version)

  <button
    class="ghost"
    on.click={
      is_sure = await dialog.confirm(
        "Cancel this visit?",
        detail: if itinerary.is_kept_if_canceled {
          "Its itinerary is kept as Canceled, the managers are told, and the observatory stops expecting you."
        } else {
          "Its itinerary is deleted, and the observatory stops expecting you."
        },
        accept: "Yes, cancel it",
        decline: "Keep it",
        is_destructive: true,
      )
      if is_sure {
        await Server.itineraries.cancel(@decision.seen)
        router.replace("/itineraries")
      }
    }
  >
    "Cancel visit"
  </button>
  <a class="button primary" href="/itineraries/{itinerary.version.id}/edit">"Edit"</a>
}

// Says why an itinerary has lost its approval, or didn't get one.
view Notice(latest: HistoryEntry) {
  match latest.happening {
    :sent_back => <p class="alert warning notice">
      "{latest.name} sent this back: “{latest.note}”"
    </p>
    :withdrawn => <p class="alert warning notice">
      "The stops or the policy changed, so this itinerary lost its approval."
    </p>
    :unapproved => <p class="alert notice">
      "This itinerary was edited after it was approved, so it needs approving again."
    </p>
    :canceled => <p class="alert notice">
      "This visit was canceled. Its itinerary is kept as a record."
    </p>
    else => {}
  }
}

view InTheWay(rivals: List<Rival>) {
  <div class="alert warning in-the-way">
    <div>
      <strong>"This can't be approved while it shares a night with an approved itinerary:"</strong>
      for rival in rivals.sorted_by(it => it.first_night) {
        <p>
          <a href="/itineraries/{rival.id}">
            "First night {wording.day_and_year(rival.first_night)}, leaving {wording.day_and_year(rival.departure)}"
          </a>
        </p>
      }
    </div>
  </div>
}

view History(entries: List<HistoryEntry>) {
  <section class="card stack">
    <h2>"History"</h2>
    <ol class="list history">
      for i, entry in entries key i {
        <li>
          <div>
            <span>{entry.happening.label}</span>
            if not entry.note.is_empty() { <p>"“{entry.note}”"</p> }
            if entry.check_in is some(made) {
              <p>"{wording.day(made.date)} at {made.place_name}"</p>
            }
            for night in entry.corrected_nights key night.date {
              <p>"{wording.day(night.date)}: from {night.was} to {night.now}"</p>
            }
            <small>"{entry.name}, {locale.date_time(entry.at)}"</small>
          </div>
        </li>
      }
    </ol>
  </section>
}
