// A visitor reads their itineraries, through the page.
import test_tabs { css }
import server/scenarios { TestClient, wait }
import ../../share/examples {
  chumathang, delhi, hanle_without, leh, nyoma, plan_by, upshi, village,
}
import ../account { joined }
import ../approvals { approved }
import ../check_ins { checks_in, wait_until }
import ../itineraries { registered }
import ../main { play }
import ../setup { open_site, set_mountain }

with scenarios, test_tabs

test "an itinerary shows each night, marks the first to break the policy, and gives the earliest arrival" {
  play(() => {
    (_, ann) = (open_site(), joined("Ann"))
    tab = ann.open_tab(
      "/itineraries/{registered(ann, plan_by([delhi, leh, upshi, leh, nyoma, nyoma, nyoma]))}"
    )
    expect tab.texts(css("h1 .badge")) == ["Breaks the policy"]
    expect tab.is_visible("Quasars · 3 nights on site, leaving Sat, Mar 20")
    expect tab.texts(css(".verdict strong")) == ["Night 4 is the first to break the policy."]
    expect tab.texts(css(".night.first_break time")) == ["Sat, Mar 13"]
    expect tab.texts(css(".remark")) == [
      "First night",
      "Up 3,280 m",
      "Down 100 m, a rest night",
      "Rest first: 1 more night before going higher.",
      "Rest first: 2 more nights before going higher.",
      "Rest night",
      "Rest night",
      "Up 320 m",
    ]
    expect tab.texts(css(".planned dd")) == ["Wed, Mar 17, 2027", "After 7 nights on the way"]
    expect tab.texts(css(".earliest dt + dd")) == ["Mon, Mar 15, 2027"]
  })
}

test "the chart puts each night at its height, and draws the limit that was passed" {
  play(() => {
    (_, ann) = (open_site(), joined("Ann"))
    tab = ann.open_tab("/itineraries/{registered(ann, plan_by([leh, leh, leh, village]))}")
    expect tab.texts(css(".dot")) == ["3,500", "3,500", "3,500", "4,300", "4,500"]
    expect tab.texts(css(".column small")) == ["Mar 10", "Mar 11", "Mar 12", "Mar 13", "Mar 14"]
    expect tab.texts(css(".column.first_break b")) == ["Hanle village"]

    // The scale runs from 3,500 m at 15% to 4,500 m at 85%.
    expect tab.attribute(css(".first_break .dot"), "style")?.contains("71%") == true
    expect tab.attribute(css(".limit"), "style")?.contains("50%") == true
    expect tab.attribute(css(".first_break polygon"), "points") == "5,100 5,85 7,29 7,100"
  })
}

test "the list has only one's own itineraries, by arrival, with the past ones last" {
  play(() => {
    (dolma, ann, bo) = (open_site(), joined("Ann"), joined("Bo"))
    expect ann.open_tab("/").has_text(css(".empty"), "You have no visit ahead.")
    _ = registered(ann, plan_by([leh, none, chumathang], from: 20))
    _ = (approved(dolma, ann, plan_by(from: 1)), approved(dolma, ann))
    bos = registered(bo)
    wait(24h * 8)

    tab = ann.open_tab("/")
    expect tab.texts(css("h2")) == [
      "Arriving Mon, Mar 15, 2027",
      "Arriving Tue, Mar 23, 2027",
      "Past visits",
      "Arriving Sat, Mar 6, 2027",
    ]
    expect tab.texts(css(".badge")) == ["Approved", "Incomplete", "Completed", "Overdue"]
    expect tab.is_visible("First night Mon, Mar 1 · 3 nights on site")
    tab.visit("/itineraries/{bos}")
    expect tab.is_visible("That itinerary can't be found. It may have been canceled.")
  })
}

test "an open itinerary shows at once that its stop has been taken off the list" {
  play(() => {
    (dolma, ann) = (open_site(), joined("Ann"))
    tab = ann.open_tab("/itineraries/{approved(dolma, ann)}")
    set_mountain(dolma, hanle_without([nyoma]))
    wait(15s)
    expect tab.has_text(css(".notice"), "lost its approval")
    expect tab.texts(css(".verdict strong")) == ["Incomplete: there's no stop for night 5."]
    expect tab.texts(css(".night.missing .place")) == ["No longer listed"]
  })
}

test "a visit is only canceled once its visitor confirms" {
  play(() => {
    (_, ann) = (open_site(), joined("Ann"))
    tab = ann.open_tab("/itineraries/{registered(ann)}")
    tab.click("Cancel visit")
    tab.click("Keep it")
    tab.click("Cancel visit")
    tab.click("Yes, cancel it")
    expect tab.address() == "/itineraries" and tab.count(css(".itinerary")) == 0
  })
}

test "on the way, the earliest arrival keeps the nights that have passed, until arrival day" {
  play(() => {
    (_, ann) = (open_site(), joined("Ann"))
    id = registered(ann, plan_by([delhi, delhi, leh, leh, leh, chumathang, nyoma], from: 1))
    wait(24h)
    expect earliest_shown(ann, id) == ["Sun, Mar 7, 2027"]
    wait(24h * 6)
    expect earliest_shown(ann, id) == ["Mon, Mar 8, 2027"]
    wait(24h)
    expect earliest_shown(ann, id).is_empty()
  })
}

test "with no route left, the reason is tonight's check-in until that night has passed" {
  play(() => {
    (_, ann) = (open_site(), joined("Ann"))
    id = registered(ann, plan_by([leh, nyoma, nyoma, nyoma, nyoma], from: 1))
    wait_until(2, 20)
    expect earliest_shown(ann, id) == ["Sat, Mar 6, 2027"]
    checks_in(ann, id, 2)
    tab = ann.open_tab("/itineraries/{id}")
    expect tab.texts(css(".earliest dd"))
      == ["None", "No route within the policy follows from tonight's check-in."]
    tab.close()

    wait_until(3, 1)
    expect ann.open_tab("/itineraries/{id}").texts(css(".earliest dd"))
      == ["None", "No route within the policy follows from the nights that have passed."]
  })
}

fn earliest_shown(visitor: TestClient, id: Str) -> List<Text> {
  tab = visitor.open_tab("/itineraries/{id}")
  shown = tab.texts(css(".earliest dt + dd"))
  tab.close()
  shown
}
