// Whatever a visitor does in the planner, in any order.
import test_tabs { BrowserTab, css }
import server/scenarios { wait }
import ../../share/examples { march, plan_by }
import ../../share/plan { Plan }
import ../account { joined }
import ../approvals { approved }
import ../itineraries { fetched }
import ../main { play }
import ../setup { open_site }

with scenarios, test_tabs

type DayInMarch = Int where 1 <= it <= 20
type Row = Int where 1 <= it <= 7

type Step =
  | first_night(DayInMarch)
  | must_arrive(DayInMarch)
  | four_nights_on_site
  | add
  | repeat(Row)
  | remove(Row)
  | choose_upshi(Row)
  | suggestion(is_last: Bool)
  | reload
  | look_at_the_route

// A step is left out if the form doesn't offer it.
fn take_step(tab: BrowserTab, step: Step) {
  match step {
    :first_night(day) => tab.type("First night", "{march(day)}")
    :must_arrive(day) => type_if_offered(tab, "Or must arrive on", "{march(day)}")
    :four_nights_on_site => tab.type("Nights on site", "4")
    :add => tab.click("Add a night")
    :repeat(row) => click_if_offered(tab, "Repeat night {row}")
    :remove(row) => click_if_offered(tab, "Remove night {row}")
    :choose_upshi(row) => type_if_offered(tab, "Stop for night {row}", "Upshi, 3,400 m")
    :suggestion(is_last) => {
      offered = tab.texts(css(".nights + .row button"))[1..].list()
      if (if is_last { offered.last() } else { offered.first() }) is some(it) { tab.click(it) }
    }
    :reload => tab.reload()
    :look_at_the_route => {
      tab.click("Route")
      tab.back()
    }
  }

  wait(2s)
}

fn click_if_offered(tab: BrowserTab, button: Str) {
  if tab.is_visible(button) { tab.click(button) }
}

fn type_if_offered(tab: BrowserTab, field: Str, text: Str) {
  if tab.is_visible(field) { tab.type(field, text) }
}

test "whatever was done before Cancel, the form next opens as it first did" (
  steps: [Step; 5],
  is_new: Bool,
  is_new_tab: Bool,
) {
  set_time_limit(5m)
  play(() => {
    (dolma, ann) = (open_site(), joined("Ann"))
    id = approved(dolma, ann)
    (address, link) = if is_new {
      (Text("/itineraries"), "Plan a visit")
    } else {
      ("/itineraries/{id}", "Edit")
    }

    canceled = ann.open_tab(address)
    canceled.click(link)
    at_first = canceled.screen()
    for step in steps { take_step(canceled, step) }
    canceled.click("Cancel")
    wait(2s)

    tab = if is_new_tab { ann.open_tab(address) } else { canceled }
    tab.click(link)
    expect tab.screen() == at_first

    tab.type("Nights on site", "5")
    tab.click(if is_new { "Register" } else { "Save" })
    untouched = if is_new { Plan { ..plan_by([none], from: 1), purpose: "" } } else { plan_by() }
    expect ann.send(Server.itineraries.mine())[0].plan == Plan { ..untouched, nights_on_site: 5 }
  })
}
