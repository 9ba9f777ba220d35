// What several scenes share. A helper that makes one call to the server is in the tests of that
// call's module, as `approves` is in src/approvals.tests.
import test_tabs { BrowserTab, css }
import server/scenarios { TestClient, wait }
import ../../share/examples { plan_by }
import ../../share/plan { Plan }
import ../account { joined, signed_in }
import ../approvals { approved }
import ../check_ins { checks_in, wait_until }
import ../itineraries { registered }
import ../people
import ../setup { open_site }

// Opens the site, and returns Ann and her itinerary once she has checked in for each of `days` in
// March. She does that at 20:00 on each one, unless `all_on` names one evening for them all.
pub fn ann_checked_in(
  days: [Int],
  plan: Plan = plan_by(from: 1),
  all_on: Int? = none,
  is_approved: Bool = true,
) -> (TestClient, Text) {
  (dolma, ann) = (open_site(), joined("Ann"))
  id = if is_approved { approved(dolma, ann, plan) } else { registered(ann, plan) }
  if all_on is some(day) { wait_until(day, 20) }
  for day in days {
    if all_on is none { wait_until(day, 20) }
    checks_in(ann, id, day)
  }

  (ann, id)
}

// This waits for their open tabs to find out.
pub fn end_sessions(user_id: Str) {
  admin = signed_in("admin")
  for is_disabled in [true, false] { admin.send(Server.people.set_disabled(user_id, is_disabled)) }
  wait(40s)
}

pub fn try_to_approve(tab: BrowserTab) {
  if tab.is_visible("Approve") and tab.is_enabled("Approve") { tab.click("Approve") }
}

// Returns the planner's buttons that offer a route.
pub fn suggestions(tab: BrowserTab) -> List<Text> {
  tab.texts(css(".nights + .row button")).filter(it => it != "Add a night")
}

// Returns the planner's warnings of the check-ins that saving would remove.
pub fn warnings(tab: BrowserTab) -> List<Text> { tab.texts(css(".lost-check-ins p")) }
