// A manager's buttons on an itinerary.
import calls
import icons { Icon }
import widgets/dialog
import widgets/toasts
import ../../src/approvals
import ../../src/itineraries { ShownItinerary }

// The server refuses a decision on a version that's out of date. But the page follows edits as they
// come, so the version may be newer than the one that was read, and `deciding_on` then stops the
// first press. It wouldn't stop a button that has just appeared, so Approve is always drawn.
pub view DecisionButtons(itinerary: ShownItinerary) {
  live decision = calls.deciding_on(itinerary.version)
  live passes = itinerary.plan.verdict(itinerary.mountain) is :passes
  var is_sending_back = false

  <button on.click={@is_sending_back = true}>"Send back…"</button>
  <button
    class="primary"
    disabled={itinerary.status is :approved or not @passes}
    on.click={
      await Server.approvals.approve(@decision.seen)
      toasts.show("{itinerary.visitor}'s itinerary is approved.", kind: :success)
    }
  >
    <Icon name={icons.check}/>"Approve"
  </button>
  if @is_sending_back {
    <dialog.Dialog aria-label="Send this itinerary back" on.close={@is_sending_back = false}>
      <form
        on.submit={
          await Server.approvals.send_back(@decision.seen, form)
          @is_sending_back = false
        }
      >
        <h2>"Send this itinerary back"</h2>
        if itinerary.status is :approved { <p>"This takes away its approval."</p> }
        <label>
          "What should {itinerary.visitor} change?"
          <textarea name="note" required autofocus></textarea>
        </label>
        <footer>
          <button class="primary">"Send back"</button>
          <button type="button" on.click={@is_sending_back = false}>"Cancel"</button>
        </footer>
      </form>
    </dialog.Dialog>
  }
}
