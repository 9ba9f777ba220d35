// A stop is taken off the list after someone has slept there.
import test_tabs { BrowserTab, css }
import server/scenarios { checkpoint, wait }
import ../../share/examples { chumathang, hanle, hanle_without, leh, nyoma, plan_by, village }
import ../../share/mountain { Mountain, Stop }
import ../../share/plan { Plan }
import ../account { joined }
import ../approvals { approved, approves }
import ../itineraries { fetched, registered, replan }
import ../itinerary_mail { mails }
import ../main { play }
import ../setup { open_site, set_mountain }

with scenarios, test_tabs

fn offered(tab: BrowserTab, night: Int) -> List<Text> {
  tab.texts(css(".night:nth-child({night}) option"))
}

test "someone who has left a stop stays approved when it's taken off the list" {
  play(() => {
    (dolma, ann) = (open_site(), joined("ann"))
    id = approved(dolma, ann, plan_by(from: 1))
    wait(24h * 5)
    since = checkpoint()
    office = dolma.open_tab("/route/edit")
    office.click("Remove stop 2")
    wait(5s)
    expect office.count(css(".at-risk")) == 0
    office.click("Save")
    expect not office.texts(css(".stops div")).has("Leh")
    expect office.has_text(css(".fastest"), "Nobody can reach the observatory")

    wait(1m)
    expect fetched(ann, id).status is :approved and mails(since) == 0
    tab = ann.open_tab("/itineraries/{id}")
    expect tab.texts(css(".place strong"))[..3] == ["Leh", "Leh", "Leh"]
    expect tab.texts(css(".place .number"))[..3] == ["3,500 m", "3,500 m", "3,500 m"]
    office.visit("/expected?day=2027-03-03")
    expect office.texts(css("#on-the-way small")) == ["Leh, 3,500 m · arrives Sat, Mar 6"]

    office.close()
    tab.close()
    wait(24h)
    replan(ann, id, Plan { ..plan_by(from: 1), nights_on_site: 4 })
    expect fetched(ann, id).history.map(it => it.happening) == [:registered, :approved, :unapproved]
    approves(dolma, id)
    expect fetched(ann, id).status is :approved
  })
}

test "a stop is missing from the night of the day that it's taken off, and is offered before that" {
  play(() => {
    (dolma, ann) = (open_site(), joined("Ann"))
    id = approved(dolma, ann, plan_by(from: 1))
    wait(24h * 4)
    set_mountain(dolma, hanle_without([leh, nyoma]))
    expect fetched(ann, id).history.last()?.happening == :withdrawn

    tab = ann.open_tab("/itineraries/{id}/edit")
    expect tab.texts(css(".verdict strong")) == ["Incomplete: there's no stop for night 5."]
    expect tab.texts(css(".earliest dt + dd")) == ["Sat, Mar 6, 2027"]
    for stop in ["Leh, 3,500 m", "Nyoma, 4,180 m"] {
      expect [1, 2, 3, 4, 5].map(night => offered(tab, night).has(stop))
        == [true, true, true, true, false]
    }

    tab.type("Stop for night 5", "Hanle village, 4,300 m")
    tab.click("Save")
    approves(dolma, id)
    expect fetched(ann, id).plan == plan_by([leh, leh, leh, chumathang, village], from: 1)
  })
}

test "a gap in the past can be filled from a stop that has closed since" {
  play(() => {
    (dolma, ann) = (open_site(), joined("Ann"))
    id = registered(ann, plan_by([leh, none, leh, chumathang, nyoma], from: 1))
    wait(24h * 4)
    set_mountain(dolma, hanle_without([leh]))
    tab = ann.open_tab("/itineraries/{id}/edit")
    tab.click("Fix from night 2")
    tab.click("Save")
    expect fetched(ann, id).plan == plan_by(from: 1)
  })
}

test "a closed stop takes up no room on the list, and its name can go to a new one" {
  play(() => {
    (dolma, ann) = (open_site(), joined("Ann"))
    id = approved(dolma, ann, plan_by(from: 1))
    wait(24h * 5)
    camps = List.filled_by(29, i => Stop { id: 100 + i, name: "Camp {i}", altitude: 3_000 })
    set_mountain(dolma, Mountain {
      ..hanle(),
      stops: camps + [Stop { id: 99, name: "Leh", altitude: 100 }],
    })

    shown = fetched(ann, id)
    expect shown.status is :approved and shown.mountain.stops.size == 30
    expect shown.plan.altitudes(shown.mountain) == plan_by().altitudes(hanle())
    tab = ann.open_tab("/itineraries/{id}/edit")
    expect tab.texts(css(".night:nth-child(1) option")).filter(it => it.starts_with("Leh"))
      == ["Leh, 100 m", "Leh, 3,500 m (no longer listed)"]
  })
}

test "the route's form keeps the closed stops, and doesn't show them" {
  play(() => {
    (dolma, ann) = (open_site(), joined("Ann"))
    id = approved(dolma, ann, plan_by(from: 1))
    wait(24h * 4)
    set_mountain(dolma, hanle_without([leh]))
    wait(24h)
    office = dolma.open_tab("/route/edit")
    expect office.count(css(".stop")) == 5
    office.click("Remove stop 1")
    office.click("Add a stop")
    office.type("Name of stop 5", "Leh")
    office.type("Altitude of stop 5", "3520")
    office.click("Save")

    shown = fetched(ann, id)
    expect shown.status is :approved and shown.mountain.stops.last()?.name == "Leh"
    expect shown.mountain.closed_stops.map(it => (it.name, it.altitude, it.closed_on.day))
      == [("Nyoma", 4_180, 6), ("Leh", 3_500, 5)]
  })
}
