// What's entered in a long form lasts until it's saved or canceled.
import test_tabs { BrowserTab, css }
import server/scenarios { TestClient, wait }
import ../../share/examples { chumathang, leh, march, plan_by, village }
import ../../share/plan { Plan }
import ../account { joined }
import ../approvals { approved }
import ../itineraries { fetched, registered }
import ../main { play }
import ../setup { open_site }

with scenarios, test_tabs

fn step_away(tab: BrowserTab) {
  wait(2s)
  if each(true, false) {
    tab.click("Route")
    tab.back()
  } else {
    tab.reload()
  }

  wait(2s)
}

test "a new itinerary's nights last through a look at the policy, or a reload" {
  play(() => {
    (_, ann) = (open_site(), joined("Ann"))
    tab = ann.open_tab("/itineraries/new")
    tab.type("First night", "2027-03-10")
    tab.type("Nights on site", "3")
    tab.click("Use the fastest route")
    tab.type("Stop for night 5", "Hanle village, 4,300 m")
    step_away(tab)
    expect tab.count(css(".night select")) == 5

    tab.click("Register")
    expect ann.send(Server.itineraries.mine()).map(it => it.plan)
      == [Plan { ..plan_by([leh, leh, leh, chumathang, village]), purpose: "" }]
    tab.visit("/itineraries/new")
    expect tab.count(css(".night select")) == 1
  })
}

test "so do the changes to a saved itinerary" {
  play(() => {
    (_, ann) = (open_site(), joined("Ann"))
    id = registered(ann)
    tab = ann.open_tab("/itineraries/{id}/edit")
    tab.click("Repeat night 2")
    tab.type("Stop for night 6", "Hanle village, 4,300 m")
    step_away(tab)
    tab.click("Save")
    expect fetched(ann, id).plan == plan_by([leh, leh, leh, leh, chumathang, village])
  })
}

test "so do a manager's stops and policy" {
  play(() => {
    dolma = open_site()
    tab = dolma.open_tab("/route/edit")
    tab.type("Nightly climb (m)", "450")
    tab.click("Add a stop")
    tab.type("Name of stop 7", "Loma")
    tab.type("Altitude of stop 7", "4150")
    tab.click("Remove stop 1")
    step_away(tab)
    tab.click("Save")

    saved = dolma.send(Server.setup.current()) else panic("the site is set up")
    expect saved.policy.nightly_climb == 450
    expect saved.stops.map(stop => stop.name)
      == ["Leh", "Hanle village", "Delhi", "Chumathang", "Upshi", "Loma"]
  })
}

test "Cancel throws away what was entered" {
  play(() => {
    dolma = open_site()
    (address, add_a_row) = each(
      ("/itineraries/new", "Add a night"),
      ("/itineraries/{registered(dolma)}/edit", "Add a night"),
      ("/route/edit", "Add a stop"),
    )
    tab = dolma.open_tab(address)
    at_first = tab.screen()
    tab.click(add_a_row)
    wait(2s)
    tab.click("Cancel")
    tab.visit(address)
    expect tab.screen() == at_first
  })
}

// Returns the same tab or a new one, at the form's `address`.
fn reopened(tab: BrowserTab, visitor: TestClient, address: Str) -> BrowserTab {
  wait(2s)
  match each("forward", "address", "second tab", "only tab") {
    "forward" => tab.forward()
    "address" => tab.visit(address)
    "second tab" => return visitor.open_tab(address)
    else => {
      tab.close()
      return visitor.open_tab(address)
    }
  }

  tab
}

test "after Cancel, Edit has the saved first night, and not one that was counted back" {
  play(() => {
    (dolma, ann) = (open_site(), joined("Ann"))
    id = approved(dolma, ann)
    canceled = ann.open_tab("/itineraries/{id}")
    canceled.click("Edit")
    at_first = canceled.screen()
    canceled.type("Or must arrive on", "2027-03-20")
    canceled.click("Repeat night 1")
    if each(false, true) { step_away(canceled) }
    canceled.click("Cancel")

    tab = reopened(canceled, ann, "/itineraries/{id}/edit")
    expect tab.value("First night") == "2027-03-10" and tab.count(css(".night select")) == 5
    expect tab.screen() == at_first
    tab.type("Nights on site", "4")
    tab.click("Save")
    saved = fetched(ann, id).plan
    expect saved == Plan { ..plan_by(), nights_on_site: 4 } and saved.arrival() == march(15)
  })
}

test "after Cancel, Plan a visit starts from today, and not from a night that was counted back" {
  play(() => {
    (_, ann) = (open_site(), joined("Ann"))
    canceled = ann.open_tab("/itineraries")
    canceled.click("Plan a visit")
    at_first = canceled.screen()
    canceled.type("Or must arrive on", "2027-03-20")
    canceled.click("Use the fastest route")
    canceled.click("Cancel")

    tab = reopened(canceled, ann, "/itineraries/new")
    expect tab.value("First night") == "2027-03-01" and tab.count(css(".night select")) == 1
    expect tab.value("Stop for night 1") == "" and tab.screen() == at_first
  })
}

test "a form that's canceled with no network keeps no arrival to count back from" {
  play(() => {
    (_, ann) = (open_site(), joined("Ann"))
    id = registered(ann)
    tab = ann.open_tab("/itineraries/{id}/edit")
    tab.type("Or must arrive on", "2027-03-20")
    tab.click("Repeat night 1")
    tab.set_network(:offline)
    tab.click("Cancel")
    expect tab.value("First night") == "2027-03-10" and tab.value("Or must arrive on") == ""
  })
}

test "a new itinerary can be taken up again the next day" {
  play(() => {
    (_, ann) = (open_site(), joined("Ann"))
    yesterdays = ann.open_tab("/itineraries/new")
    yesterdays.click("Use the fastest route")
    wait(2s)
    yesterdays.close()
    wait(24h)

    tab = ann.open_tab("/itineraries/new")
    tab.click("Continue here")
    expect tab.count(css(".night select")) == 5
  })
}

test "a double click removes one night or one stop" {
  play(() => {
    dolma = open_site()
    office = dolma.open_tab("/route/edit")
    office.double_click("Remove stop 2")
    expect office.count(css(".stop")) == 5

    tab = dolma.open_tab("/itineraries/{registered(dolma)}/edit")
    tab.double_click("Remove night 4")
    expect tab.texts(css(".column b")) == ["Leh", "Leh", "Leh", "Nyoma", "Hanle Observatory"]
  })
}
