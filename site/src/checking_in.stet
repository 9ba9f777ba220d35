// The buttons that check in for a night, and that take a check-in back.
import calls
import icons { Icon }
import time { Date }
import widgets/dialog
import ../../share/check_in { check_in_on, place_to_confirm }
import ../../src/check_ins { ShownCheckIn, ShownNight }
import ../../src/itineraries { ShownItinerary }
import ./nights
import ./outlook { CheckedIn }
import ./wording

// For an itinerary's card. If a new time zone has put the clock back, its night may be due
// already, and then DueNight has the button.
pub view CurrentNight(itinerary: ShownItinerary, today: Date) {
  live night = itinerary.current_night

  if itinerary.check_ins.max_by(it => it.date) is some(made) and made.date >= @night {
    <p class="check-in">
      <CheckedIn>"Checked in at {made.place_name} for {wording.day(made.date)}"</CheckedIn>
    </p>
  } else if itinerary.latest_due_night != @night {
    <NamedCheckIn
      itinerary={itinerary}
      date={@night}
      today={today}
      is_primary={not itinerary.is_overdue}
    />
  }
}

// For the card and the top of the itinerary of someone who is overdue. They may not have reached
// tonight's stop.
pub view DueNight(itinerary: ShownItinerary, today: Date) {
  date = itinerary.latest_due_night else return
  night = nights.of(itinerary.plan, itinerary.mountain).first_where(it => it.date == date)
    else panic("a night that's due is on the way, or is the arrival night")

  <div class="alert danger due-night">
    <div class="stack">
      <div>
        <strong>"The latest night that's due"</strong>
        <p>"{wording.day(date)} · {night.place}"</p>
      </div>
      <NamedCheckIn itinerary={itinerary} date={date} today={today} is_primary/>
    </div>
  </div>
}

// This is drawn only if the night takes a check-in.
view NamedCheckIn(itinerary: ShownItinerary, date: Date, today: Date, is_primary: Bool) {
  if open_place(itinerary, date, today) is some(place) {
    <p class="check-in named">
      <CheckInButton
        key={date}
        itinerary={itinerary}
        date={date}
        class={if is_primary { "primary" }}
      >
        <Icon name={icons.map_pin_check}/>"Check in at {place} for {wording.day(date)}"
      </CheckInButton>
    </p>
  }
}

// For a night's row.
pub view NightCheckIn(itinerary: ShownItinerary, date: Date, today: Date) {
  if check_in_on(itinerary.check_ins, date) is some(made) {
    <div class="row check-in">
      <CheckedIn>"Checked in"</CheckedIn>
      if itinerary.may_oversee {
        <TakeBackButton shown={ShownCheckIn { id: itinerary.version.id, check_in: made }}/>
      }
    </div>
  } else if open_place(itinerary, date, today) is not none {
    <div class="row check-in">
      <CheckInButton
        itinerary={itinerary}
        date={date}
        class="small"
        aria-label="Check in for {wording.day(date)}"
      >
        "Check in"
      </CheckInButton>
    </div>
  }
}

fn open_place(itinerary: ShownItinerary, date: Date, today: Date) -> Text? {
  if not itinerary.may_check_in { return none }
  place_to_confirm(itinerary.plan, itinerary.mountain, date, today)
}

view CheckInButton(itinerary: ShownItinerary, date: Date, children: view(), ...button) {
  live night = ShownNight { id: itinerary.version.id, date, place: itinerary.plan.place_on(date) }
  live decision = calls.deciding_on(@night)

  <button on.click={await Server.check_ins.add(@decision.seen)} ...>children()</button>
}

view TakeBackButton(shown: ShownCheckIn) {
  live decision = calls.deciding_on(shown)
  live day = wording.day(shown.check_in.date)

  <button
    class="small ghost"
    aria-label="Take back the check-in for {@day}"
    on.click={
      if await dialog.confirm("Take back the check-in for {@day}?", accept: "Take it back") {
        await Server.check_ins.take_back(@decision.seen)
      }
    }
  >
    "Take back"
  </button>
}
