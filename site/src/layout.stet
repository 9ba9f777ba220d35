// What the screens share.
import avatar { Avatar }
import drafts
import icons { Icon }
import router
import widgets/dialog
import widgets/toasts
import widgets/tooltips
import ../../src/account
import ../../src/approvals
import ../../src/overdue
import ./sign_in { SignInAgain }

// Goes around every screen.
pub view Layout(children: view()) {
  <title>"Route Up the Mountain"</title>
  if Server.session_ended { <SignInAgain/> }

  // An invisible screen keeps its typing and its scroll position.
  <div class.signed-out={Server.session_ended}>children()</div>

  // The last title wins, and the screen's may be private.
  if Server.session_ended { <title>"Sign in again"</title> }
}

// Goes around the screens that need an account.
pub view Shell(children: view()) in Layout {
  live name = await Server.account.my_name()
  live is_manager = await Server.account.is_manager()

  task live { await Server.follow_changes() }

  <div class="shell">
    <header class="dark">
      <a class="brand" href="/"><Icon name={icons.mountain_snow}/>"Route Up the Mountain"</a>
      <nav>
        if @is_manager { <ManagerLinks/> }
        <NavLink section="itineraries"><Icon name={icons.tent}/>"My itineraries"</NavLink>
        <NavLink section="route"><Icon name={icons.signpost}/>"Route"</NavLink>
        if @is_manager {
          <NavLink section="people"><Icon name={icons.users}/>"People"</NavLink>
        }
      </nav>
      <div class="row">
        <a class="row account" href="/account" aria-label="Your account">
          <Avatar name={@name}/>
          <span class="wide-only">{@name}</span>
        </a>
        <button
          class="ghost icon"
          aria-label="Sign out"
          data-tip="Sign out"
          on.click={Server.sign_out("/")}
        >
          <Icon name={icons.log_out}/>
        </button>
      </div>
    </header>
    <main class="flow">
      children()
      <drafts.UnsavedDrafts/>
    </main>
  </div>
  <dialog.ConfirmDialog/>
  <toasts.ToastList/>
  <tooltips.Tooltips/>
}

view ManagerLinks() {
  live waiting = Server.approvals.count_waiting()
  live overdue_count = Server.overdue.count()

  <NavLink section="expected">
    <Icon name={icons.calendar_days}/>
    <span>
      "Expected"
      if @overdue_count is some(count) and count > 0 {
        " " <span class="overdue-count">{count}<span class="sr-only">" overdue"</span></span>
      }
    </span>
  </NavLink>
  <NavLink section="approvals">
    <Icon name={icons.clipboard_check}/>
    <span>
      "Approvals"
      if @waiting is some(count) and count > 0 {
        " " <span class="waiting">{count}</span>
      }
    </span>
  </NavLink>
}

view NavLink(section: Str, children: view()) {
  <a href="/{section}" aria-current={if router.segments() == [section] { "page" }}>
    children()
  </a>
}

pub view DoorwayLayout(children: view()) in Layout { <Doorway>children()</Doorway> }

// The frame for someone who may not be signed in.
pub view Doorway(children: view()) {
  <div class="doorway">
    <aside class="dark">
      <p class="app-name">"Route Up the Mountain"</p>
      <p>
        "Tell the observatory where you'll sleep on the way up. Each night is checked against its ascent policy."
      </p>
    </aside>
    <main class="stack">children()</main>
  </div>
}

// An input and its label. If what's typed is refused, Stet puts the reason after the label, inside
// the div.
pub view Field(label: Str, ...input) {<div><label>{label} <input .../></label></div>}
