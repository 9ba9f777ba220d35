// Whatever a visitor does in the planner, in any order.
import test_tabs { BrowserTab }
import server/scenarios { wait }
import ../../share/check_in { place_to_confirm }
import ../../share/examples { chumathang, delhi, hanle, leh, march, nyoma, plan_by }
import ../../share/plan { Nights, Plan }
import ../account { joined }
import ../approvals { approved }
import ../itineraries { fetched }
import ../main { play }
import ../setup { open_site }
import ./helpers { ann_checked_in, suggestions, warnings }

with scenarios, test_tabs

type DayInMarch = Int where 1 <= it <= 20
type Row = Int where 1 <= it <= 7

type Step =
  | first_night(DayInMarch)
  | must_arrive(DayInMarch)
  | four_nights_on_site
  | add
  | repeat(Row)
  | remove(Row)
  | choose_upshi(Row)
  | suggestion(is_last: Bool)
  | reload
  | look_at_the_route

// A step is left out if the form doesn't offer it.
fn take_step(tab: BrowserTab, step: Step) {
  match step {
    :first_night(day) => tab.type("First night", "{march(day)}")
    :must_arrive(day) => type_if_offered(tab, "Or must arrive on", "{march(day)}")
    :four_nights_on_site => tab.type("Nights on site", "4")
    :add => tab.click("Add a night")
    :repeat(row) => click_if_offered(tab, "Repeat night {row}")
    :remove(row) => click_if_offered(tab, "Remove night {row}")
    :choose_upshi(row) => type_if_offered(tab, "Stop for night {row}", "Upshi, 3,400 m")
    :suggestion(is_last) => {
      offered = suggestions(tab)
      if (if is_last { offered.last() } else { offered.first() }) is some(it) { tab.click(it) }
    }
    :reload => tab.reload()
    :look_at_the_route => {
      tab.click("Route")
      tab.back()
    }
  }

  wait(2s)
}

fn click_if_offered(tab: BrowserTab, button: Str) {
  if tab.is_visible(button) { tab.click(button) }
}

fn type_if_offered(tab: BrowserTab, field: Str, text: Str) {
  if tab.is_visible(field) { tab.type(field, text) }
}

test "whatever was done before Cancel, the form next opens as it first did" (
  steps: [Step; 5],
  is_new: Bool,
  is_new_tab: Bool,
) {
  set_time_limit(5m)
  play(() => {
    (dolma, ann) = (open_site(), joined("Ann"))
    id = approved(dolma, ann)
    (address, link) = if is_new {
      (Text("/itineraries"), "Plan a visit")
    } else {
      ("/itineraries/{id}", "Edit")
    }

    canceled = ann.open_tab(address)
    canceled.click(link)
    at_first = canceled.screen()
    for step in steps { take_step(canceled, step) }
    canceled.click("Cancel")
    wait(2s)

    tab = if is_new_tab { ann.open_tab(address) } else { canceled }
    tab.click(link)
    expect tab.screen() == at_first

    tab.type("Nights on site", "5")
    tab.click(if is_new { "Register" } else { "Save" })
    untouched = if is_new { Plan { ..plan_by([none], from: 1), purpose: "" } } else { plan_by() }
    expect ann.send(Server.itineraries.mine())[0].plan == Plan { ..untouched, nights_on_site: 5 }
  })
}

// ## On the way

type Way = slow | by_delhi | hasty | with_a_gap

table Way.nights(self) -> Nights {
  :slow       => [leh, leh, leh, leh, leh, chumathang, nyoma]
  :by_delhi   => [delhi, leh, leh, leh, chumathang, nyoma, nyoma]
  :hasty      => [leh, leh, leh, chumathang]
  :with_a_gap => [leh, leh, none, chumathang, nyoma]
}

fn Way.plan(self) -> Plan { Plan { ..plan_by(@nights(), from: 1), nights_on_site: 5 } }

type Today = Int where 1 <= it <= 8

// Returns those of `days` that can be checked in by `today`.
fn Way.open_among(self, days: [Today], today: Today) -> List<Int> {
  open = days.filter(it => place_to_confirm(@plan(), hanle(), march(it), march(today)) is not none)
  open.map(it => Int(it))
}

// With none of these does the visitor say where they were on any night.
type Help = must_arrive(DayInMarch) | suggestion(is_last: Bool)

test "the planner's help changes no place that was given for a spent night" (
  helps: [Help; 3],
  way: Way,
  today: Today,
  days: [Today; 2],
) {
  set_time_limit(5m)
  play(() => {
    confirmed = way.open_among(days, today)
    (ann, id) = ann_checked_in(confirmed, way.plan(), all_on: today, is_approved: false)
    was = fetched(ann, id)
    tab = ann.open_tab("/itineraries/{id}/edit")
    for help in helps {
      take_step(tab, match help {
        :must_arrive(day) => :must_arrive(day)
        :suggestion(is_last) => :suggestion(is_last)
      })
    }

    tab.click("Save")
    saved = fetched(ann, id)
    expect saved.check_ins == was.check_ins
    for day in 1..today {
      given = was.plan.place_on(march(day))
      if given != :on_the_way(none) { expect saved.plan.place_on(march(day)) == given }
    }
  })
}

test "the form names just the check-ins that saving removes" (
  steps: [Step; 3],
  way: Way,
  today: Today,
  days: [Today; 3],
) {
  set_time_limit(5m)
  play(() => {
    confirmed = way.open_among(days, today)
    (ann, id) = ann_checked_in(confirmed, way.plan(), all_on: today, is_approved: false)
    made = fetched(ann, id).check_ins.sorted_by(it => it.date)
    tab = ann.open_tab("/itineraries/{id}/edit")
    for step in steps { take_step(tab, step) }
    warned = warnings(tab)
    tab.click("Save")
    if tab.address().ends_with("/edit") { return }  // It would set a date in the past.

    removed = made.filter(it => not fetched(ann, id).check_ins.has(it))
    expect warned.size == removed.size
    for i, it in removed {
      expect warned[i].contains(" at {it.place_name} ")
        and warned[i].ends_with("Mar {it.date.day}.")
    }
  })
}
