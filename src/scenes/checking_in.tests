// A visitor or a manager checks in, through the page.
import test_tabs { css }
import server/scenarios { wait }
import ../../share/examples { chumathang, delhi, hanle, leh, nyoma, plan_by }
import ../account { joined }
import ../approvals { approved, sends_back }
import ../check_ins { checks_in, days_checked_in, takes_back, wait_until }
import ../itineraries { fetched, registered, replan }
import ../main { play }
import ../setup { open_site, set_mountain }

with scenarios, test_tabs

test "tonight's check-in takes one press, and the night's row and the day's list show it" {
  play(() => {
    (dolma, ann, bo) = (open_site(), joined("Ann"), joined("Bo"))
    (id, _) = (approved(dolma, ann, plan_by(from: 1)), approved(dolma, bo, plan_by(from: 1)))
    _ = registered(ann, plan_by(from: 20))
    wait_until(4, 20)
    phone = ann.open_tab("/")
    expect phone.texts(css("main button"))
      == ["Check in at Leh for Wed, Mar 3", "Check in at Chumathang for Thu, Mar 4"]
    phone.set_network(each(:ok, :lost_reply(1)))
    phone.click("Check in at Chumathang for Thu, Mar 4")
    wait(10s)
    expect phone.texts(css(".check-in")) == ["Checked in at Chumathang for Thu, Mar 4"]

    phone.visit("/itineraries/{id}")
    expect phone.texts(css(".night .check-in"))
      == ["Check in", "Check in", "Check in", "Checked in"]
    expect phone.texts(css(".history span, .history p"))
      == ["Registered", "Approved", "Checked in", "Thu, Mar 4 at Chumathang"]

    office = dolma.open_tab("/")
    expect office.texts(css("#on-the-way a, #on-the-way .checked-in"))
      == ["Ann", "Checked in", "Bo"]
    office.visit("/expected?day=2027-03-03")
    expect office.count(css(".checked-in")) == 0
  })
}

test "a phone that was left on My itineraries overnight offers the new night" {
  play(() => {
    (_, ann) = (open_site(), joined("Ann"))
    id = registered(ann, plan_by(from: 1))
    phone = ann.open_tab("/itineraries")
    phone.hide()
    wait_until(2, 20)
    phone.show()
    wait(5s)
    phone.click("Check in at Leh for Tue, Mar 2")
    expect days_checked_in(ann, id) == [2]
  })
}

// The picture makes this run in Chromium, which knows what lies on top of the button.
test "on a phone, the press reaches the button and not the card's link" {
  play(() => {
    (_, ann) = (open_site(), joined("Ann"))
    id = registered(ann, plan_by(from: 1))
    phone = ann.open_tab("/itineraries")
    phone.resize(390, 800)
    phone.screenshot("tonight")
    phone.click("Check in at Leh for Mon, Mar 1")
    expect days_checked_in(ann, id) == [1] and phone.address() == "/itineraries"
  })
}

test "a manager checks in an earlier night and takes it back, once the visit is over" {
  play(() => {
    (dolma, ann) = (open_site(), joined("Ann"))
    id = registered(ann, plan_by([leh, none], from: 1))
    wait_until(9, 12)
    tab = dolma.open_tab("/itineraries/{id}")
    expect tab.count(css(".night button")) == 2
    tab.click("Check in for Wed, Mar 3")
    expect days_checked_in(ann, id) == [3]
    tab.click("Take back the check-in for Wed, Mar 3")
    tab.click("Take it back")
    expect tab.count(css(".checked-in")) == 0
    expect tab.texts(css(".history span, .history p"))[1..] == [
      "Checked in", "Wed, Mar 3 at Hanle Observatory",
      "Took back a check-in", "Wed, Mar 3 at Hanle Observatory",
    ]
  })
}

test "a manager who is reading can approve after a check-in, with no second reading" {
  play(() => {
    (dolma, cy) = (open_site(), joined("Cy"))
    id = registered(cy, plan_by(from: 1))
    tab = dolma.open_tab("/itineraries/{id}")
    checks_in(cy, id, 1)
    wait(15s)
    expect tab.count(css(".checked-in")) == 1
    tab.click("Approve")
    expect fetched(cy, id).status is :approved
  })
}

test "a check-in from a screen that still shows the old place is refused" {
  play(() => {
    (dolma, ann) = (open_site(), joined("Ann"))
    id = approved(dolma, ann, plan_by(from: 1))
    wait_until(4, 20)
    tab = dolma.open_tab("/itineraries/{id}")
    tab.set_network(:late_request(5s))
    tab.click("Check in for Thu, Mar 4")
    replan(ann, id, plan_by([leh, leh, leh, leh, nyoma], from: 1))
    wait(6s)
    tab.set_network(:ok)
    wait(15s)
    expect days_checked_in(ann, id).is_empty()
    expect tab.has_text(css("body"), "has another place for that night")
  })
}

test "a check-in hides no notice, and nor does taking it back" {
  play(() => {
    (dolma, ann) = (open_site(), joined("Ann"))
    id = registered(ann, plan_by(from: 1))
    sends_back(dolma, id, "Nyoma is full.")
    checks_in(ann, id, 1)
    takes_back(dolma, id, 1)
    expect ann.open_tab("/itineraries/{id}").texts(css(".notice"))
      == ["Dolma sent this back: “Nyoma is full.”"]
  })
}

test "the earliest arrival and the fastest route keep tonight once it's checked in" {
  play(() => {
    (dolma, ann) = (open_site(), joined("Ann"))
    id = approved(dolma, ann, plan_by([delhi, leh, leh, leh, chumathang, nyoma], from: 1))
    tab = ann.open_tab("/itineraries/{id}")
    expect tab.texts(css(".earliest dt + dd")) == ["Sat, Mar 6, 2027"]
    tab.click("Check in for Mon, Mar 1")
    expect tab.texts(css(".earliest dt + dd")) == ["Sun, Mar 7, 2027"]

    tab.click("Edit")
    expect tab.texts(css(".earliest dt + dd")) == ["Sun, Mar 7, 2027"]
    expect tab.texts(css(".check-in")) == ["Checked in"]
    tab.click("Repeat night 2")
    tab.click("Use the fastest route")
    expect tab.texts(css(".column b"))[..3] == ["Delhi", "Leh", "Leh"]
    tab.type("Stop for night 1", "Leh, 3,500 m")
    expect tab.texts(css(".check-in")) == ["Saving this removes the check-in at Delhi."]
  })
}

test "a check-in stands when its stop is renamed, and the history keeps the old name" {
  play(() => {
    (dolma, ann) = (open_site(), joined("Ann"))
    id = approved(dolma, ann, plan_by([delhi, leh, leh, leh, chumathang, nyoma], from: 1))
    checks_in(ann, id, 1)
    var renamed = hanle()
    for edit stop in renamed.stops {
      if stop.id == delhi { stop.name = "New Delhi" }
    }

    set_mountain(dolma, renamed)
    tab = ann.open_tab("/itineraries/{id}")
    expect tab.texts(css(".night:first-child :is(strong, .check-in)"))
      == ["New Delhi", "Checked in"]
    expect tab.texts(css(".history p")) == ["Mon, Mar 1 at Delhi"]
  })
}

test "no suggestion replaces a checked-in night that breaks the policy, even the arrival night" {
  play(() => {
    (_, ann) = (open_site(), joined("Ann"))
    id = registered(ann, each(plan_by([leh, nyoma], from: 1), plan_by([leh], from: 1)))
    wait_until(2, 20)
    tab = ann.open_tab("/itineraries/{id}/edit")
    expect tab.is_visible("Fix from night 2") and tab.is_visible("Use the fastest route")
    checks_in(ann, id, 2)
    tab.reload()
    expect tab.texts(css(".nights + .row button")) == ["Add a night"]
    expect tab.texts(css(".earliest dt + dd")).all(it => it == "None")
  })
}
