// A manager reads an itinerary while its visitor edits it and other things get in the way. They
// read it when they open it, and after that only when the page tells them to.
import test_tabs { BrowserTab, css }
import server/scenarios { TestClient, wait }
import ../../share/examples { plan_by }
import ../account { joined, sign_in_by_form, signed_in }
import ../itineraries { fetched, registered, replan }
import ../main { play }
import ../people { invited }
import ../setup { open_site }
import ./helpers { end_sessions, try_to_approve }

with scenarios, test_tabs

// What the manager is busy with at the moment when an edit is saved.
type Busy =
  | reading
  | on_another_screen
  | going_back_offline
  | reloading
  | in_another_window
  | signing_in_again
  | waiting_for_an_approval

type Step = edit_while(Busy) | approve | read_again_if_asked

data Desk { tab: BrowserTab, manager_id: Text, visitor: TestClient, id: Text, arrival_read: Text }

fn arrival_shown(tab: BrowserTab) -> Text { tab.texts(css(".planned dt + dd")).join("") }

// Every edit puts the visit off by a day, so the arrival tells the versions apart.
fn Desk.put_off(self) {
  replan(@visitor, @id, plan_by(from: fetched(@visitor, @id).plan.first_night.day + 1))
}

fn Desk.edit_while(self, busy: Busy) {
  match busy {
    :reading => @put_off()
    :on_another_screen => {
      @tab.click("Expected")
      @put_off()
      @tab.back()
    }
    :going_back_offline => {
      @tab.click("Expected")
      @put_off()
      @tab.set_network(:offline, optional: true)
      @tab.back()
      wait(1s)
      @tab.set_network(:ok)
    }
    :reloading => {
      @put_off()
      @tab.reload()
    }
    :in_another_window => {
      @tab.hide()
      @put_off()
      @tab.show()
    }
    :signing_in_again => {
      end_sessions(@manager_id)
      @put_off()
      sign_in_by_form(@tab, "pema", "a-password")
    }
    :waiting_for_an_approval => {
      @tab.set_network(:lost_reply(2), optional: true)
      try_to_approve(@tab)
      @check_any_approval()
      @put_off()
      wait(30s)
      @tab.set_network(:ok)
    }
  }

  wait(20s)
}

fn Desk.approve(edit self) {
  try_to_approve(@tab)
  @check_any_approval()
  if @tab.has_text(css("body"), "has changed since") { @arrival_read = arrival_shown(@tab) }
}

fn Desk.read_again_if_asked(edit self) {
  if not @tab.is_visible("Read the new version") { return }
  @tab.click("Read the new version")
  @arrival_read = arrival_shown(@tab)
}

fn Desk.check_any_approval(self) {
  saved = fetched(@visitor, @id)
  if saved.status is :approved {
    expect @arrival_read.contains("Mar {saved.plan.arrival().day},")
  }
}

test "a manager only ever approves the version that they last read" (steps: [Step; 6]) {
  set_time_limit(5m)
  play(() => {
    (_, visitor, (_, manager_id)) = (open_site(), joined("Ann"), invited("pema", :manager))
    id = registered(visitor)
    tab = signed_in("pema").open_tab("/itineraries/{id}")
    var desk = Desk { tab, manager_id, visitor, id, arrival_read: arrival_shown(tab) }
    for step in steps {
      match step {
        :edit_while(busy) => desk.edit_while(busy)
        :approve => desk.approve()
        :read_again_if_asked => desk.read_again_if_asked()
      }

      wait(1s)
    }

    // Whatever has happened, someone who does as they're asked can approve it.
    desk.read_again_if_asked()
    desk.approve()
    expect fetched(desk.visitor, desk.id).status is :approved
  })
}
