// A manager's buttons on an itinerary, and what keeps them to the version that was read.
import calls
import icons { Icon }
import json
import storage
import widgets/dialog
import widgets/toasts
import ../../src/approvals
import ../../src/itineraries { ShownItinerary }

// The server refuses a decision on a version that's out of date. But the page follows edits as they
// come, so the version that it has may be newer than the one that was read. So once a manager has
// opened a plan, this shows them no other until they ask for it. The tab's storage remembers which
// that was, since a view's vars wouldn't last through Back or a reload.
pub view AsLastRead(itinerary: ShownItinerary, children: view()) {
  live opened = storage.slot("opened {itinerary.version.id}", "", area: :session)
  live latest = json.encode(itinerary.plan)

  task remember {
    run while itinerary.may_decide

    if @opened.found is none { @opened.set(@latest) }
  }

  if itinerary.may_decide and @opened.found is some(plan) and plan != @latest {
    <h1>{itinerary.visitor}</h1>
    <p class="alert warning" role="alert">
      "{itinerary.visitor} has edited this itinerary since you opened it."
    </p>
    <button class="primary" on.click={@opened.set(@latest)}>"Read the new version"</button>
  } else {
    children()
  }
}

// `deciding_on` stops the first press after any other change, such as another manager's decision.
// It wouldn't stop a button that has just appeared, so Approve is always drawn.
pub view DecisionButtons(itinerary: ShownItinerary, has_rival: Bool) {
  live decision = calls.deciding_on(itinerary.version)
  live passes = itinerary.plan.verdict(itinerary.mountain) is :passes
  var is_sending_back = false

  <button on.click={@is_sending_back = true}>"Send back…"</button>
  <button
    class="primary"
    disabled={itinerary.status is :approved or not @passes or has_rival}
    on.click={
      await Server.approvals.approve(@decision.seen)
      toasts.show("{itinerary.visitor}'s itinerary is approved.", kind: :success)
    }
  >
    <Icon name={icons.check}/>"Approve"
  </button>
  if @is_sending_back {
    <dialog.Dialog aria-label="Send this itinerary back" on.close={@is_sending_back = false}>
      <form
        on.submit={
          await Server.approvals.send_back(@decision.seen, form)
          @is_sending_back = false
        }
      >
        <h2>"Send this itinerary back"</h2>
        if itinerary.status is :approved { <p>"This takes away its approval."</p> }
        <label>
          "What should {itinerary.visitor} change?"
          <textarea name="note" required autofocus></textarea>
        </label>
        <footer>
          <button class="primary">"Send back"</button>
          <button type="button" on.click={@is_sending_back = false}>"Cancel"</button>
        </footer>
      </form>
    </dialog.Dialog>
  }
}
