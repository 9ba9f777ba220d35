// The buttons that check in for a night, and that take a check-in back.
import calls
import icons { Icon }
import time { Date }
import widgets/dialog
import ../../share/check_in { CheckIn, place_to_confirm }
import ../../src/check_ins { ShownCheckIn, ShownNight }
import ../../src/itineraries { ShownItinerary }
import ./outlook { CheckedIn }
import ./wording

// For an itinerary's card.
pub view Tonight(itinerary: ShownItinerary, today: Date) {
  if check_in_on(itinerary, today) is some(made) {
    <p class="check-in">
      <CheckedIn>"Checked in at {made.place_name} for {wording.day(today)}"</CheckedIn>
    </p>
  } else if open_place(itinerary, today, today) is some(place) {
    <p class="check-in tonight">
      <CheckInButton key={today} itinerary={itinerary} date={today} class="primary">
        <Icon name={icons.map_pin_check}/>"Check in at {place} for {wording.day(today)}"
      </CheckInButton>
    </p>
  }
}

// For a night's row.
pub view NightCheckIn(itinerary: ShownItinerary, date: Date, today: Date) {
  if check_in_on(itinerary, date) is some(made) {
    <div class="row check-in">
      <CheckedIn>"Checked in"</CheckedIn>
      if itinerary.may_oversee {
        <TakeBackButton shown={ShownCheckIn { id: itinerary.version.id, check_in: made }}/>
      }
    </div>
  } else if open_place(itinerary, date, today) is not none {
    <div class="row check-in">
      <CheckInButton
        itinerary={itinerary}
        date={date}
        class="small"
        aria-label="Check in for {wording.day(date)}"
      >
        "Check in"
      </CheckInButton>
    </div>
  }
}

fn check_in_on(itinerary: ShownItinerary, date: Date) -> CheckIn? {
  itinerary.check_ins.first_where(it => it.date == date)
}

fn open_place(itinerary: ShownItinerary, date: Date, today: Date) -> Text? {
  if not itinerary.may_check_in { return none }
  place_to_confirm(itinerary.plan, itinerary.mountain, date, today)
}

view CheckInButton(itinerary: ShownItinerary, date: Date, children: view(), ...button) {
  live night = ShownNight { id: itinerary.version.id, date, place: itinerary.plan.place_on(date) }
  live decision = calls.deciding_on(@night)

  <button on.click={await Server.check_ins.add(@decision.seen)} ...>children()</button>
}

view TakeBackButton(shown: ShownCheckIn) {
  live decision = calls.deciding_on(shown)
  live day = wording.day(shown.check_in.date)

  <button
    class="small ghost"
    aria-label="Take back the check-in for {@day}"
    on.click={
      if await dialog.confirm("Take back the check-in for {@day}?", accept: "Take it back") {
        await Server.check_ins.take_back(@decision.seen)
      }
    }
  >
    "Take back"
  </button>
}
