// A visitor plans a way up, through the page.
import test_tabs { BrowserTab, css }
import server/scenarios { TestClient, wait }
import ../../share/examples { chumathang, delhi, hanle_without, leh, march, nyoma, plan_by }
import ../account { joined }
import ../approvals { approved, approves }
import ../itineraries { fetched, registered }
import ../main { play }
import ../setup { open_site, set_mountain }

with scenarios, test_tabs

fn start_planning(visitor: TestClient) -> BrowserTab {
  tab = visitor.open_tab("/")
  tab.click("Plan a visit")
  tab.type("First night", "2027-03-10")
  tab.type("Nights on site", "3")
  tab
}

fn verdict(tab: BrowserTab) -> List<Text> { tab.texts(css(".verdict strong")) }

test "the check follows each change, and a fix keeps the good nights" {
  play(() => {
    (_, ann) = (open_site(), joined("Ann"))
    tab = start_planning(ann)
    expect verdict(tab) == ["Incomplete: there's no stop for night 1."]
    expect tab.texts(css(".earliest dt + dd")) == ["Mon, Mar 15, 2027"]

    tab.type("Stop for night 1", "Delhi, 220 m")
    expect verdict(tab) == ["Night 2 is the first to break the policy."]
    tab.click("Add a night")
    tab.click("Add a night")
    expect verdict(tab) == ["Incomplete: there's no stop for nights 2 and 3."]
    tab.type("Stop for night 3", "Leh, 3,500 m")
    tab.click("Remove night 2")
    tab.click("Repeat night 2")
    expect tab.texts(css(".column b")) == ["Delhi", "Leh", "Leh", "Hanle Observatory"]

    tab.click("Fix from night 4")
    expect verdict(tab) == ["Every night meets the policy."]
    tab.click("Register")
    expect tab.texts(css("h1 .badge")) == ["Awaiting approval"]
    expect ann.send(Server.itineraries.mine())[0].plan.nights
      == plan_by([delhi, leh, leh, leh, chumathang, nyoma]).nights
  })
}

test "with a fixed arrival, the first night moves to make room" {
  play(() => {
    (_, ann) = (open_site(), joined("Ann"))
    tab = start_planning(ann)
    tab.type("Or must arrive on", "2027-03-20")
    expect tab.value("First night") == "2027-03-19"
    tab.click("Use the fastest route")
    expect tab.value("First night") == "2027-03-15"
    tab.click("Add a night")
    expect tab.value("First night") == "2027-03-14"
    tab.click("Remove night 6")
    expect tab.value("First night") == "2027-03-15"
    tab.click("Repeat night 1")
    tab.click("Register")
    saved = copy ann.send(Server.itineraries.mine())[0].plan
    expect saved.first_night == march(14) and saved.arrival() == march(20)
  })
}

test "typing a first night blanks the fixed arrival, which then moves nothing" {
  play(() => {
    (dolma, ann) = (open_site(), joined("Ann"))
    id = approved(dolma, ann)
    tab = ann.open_tab("/itineraries/{id}/edit")
    tab.type("Or must arrive on", "2027-03-20")
    expect tab.value("First night") == "2027-03-15"
    tab.type("First night", "2027-03-12")
    expect tab.value("Or must arrive on") == ""
    tab.click("Repeat night 1")
    expect tab.value("First night") == "2027-03-12"
    tab.click("Save")
    expect fetched(ann, id).plan.arrival() == march(18)
  })
}

test "a fixed arrival that's too soon isn't called possible" {
  play(() => {
    (_, ann) = (open_site(), joined("Ann"))
    tab = start_planning(ann)
    tab.type("Or must arrive on", "2027-03-04")
    tab.click("Use the fastest route")
    expect tab.value("First night") == "2027-02-27"

    // It's March 1, and the way up takes five nights.
    expect tab.texts(css(".earliest dt + dd")) == ["Sat, Mar 6, 2027"]
    expect tab.is_visible("With a first night on Mon, Mar 1")
  })
}

test "whatever first night is typed, only a visitor who has set off gets credit for past nights" {
  play(() => {
    (_, ann) = (open_site(), joined("Ann"))
    id = registered(ann, plan_by(from: 4))
    wait(24h * 5)
    (is_editing, has_route) = (each(false, true), each(false, true))
    tab = ann.open_tab(if is_editing { "/itineraries/{id}/edit" } else { "/itineraries/new" })
    if has_route and not is_editing { tab.click("Use the fastest route") }
    if is_editing and not has_route { tab.type("Stop for night 5", "Choose a stop…") }

    // It's March 6, and the way up takes five nights.
    for typed in 1..=8 {
      tab.type("First night", "{march(typed)}")
      sets_off = if is_editing and typed == 4 { 4 } else { max(typed, 6) }
      expect tab.texts(css(".earliest dt + dd")).any(it => it.contains("Mar {sets_off + 5},"))
    }
  })
}

test "a date that has passed is explained, and an incomplete itinerary is saved once" {
  play(() => {
    (_, ann) = (open_site(), joined("Ann"))
    tab = start_planning(ann)
    tab.type("First night", "2027-02-28")
    tab.click("Register")
    expect tab.is_visible("That night has already passed at the observatory.")

    tab.type("First night", "2027-03-01")
    tab.set_network(:lost_reply(1))
    tab.click("Register")
    wait(45s)
    expect tab.texts(css("h1 .badge")) == ["Incomplete"]
    expect ann.send(Server.itineraries.mine()).size == 1
  })
}

test "an edit removes an approval that came while the form was open" {
  play(() => {
    (dolma, ann) = (open_site(), joined("Ann"))
    id = registered(ann)
    tab = ann.open_tab("/itineraries/{id}")
    tab.click("Edit")
    tab.click("Repeat night 5")
    approves(dolma, id)
    wait(15s)
    expect tab.is_visible("This itinerary is approved. Saving any change removes that.")

    tab.click("Save")
    expect tab.texts(css("h1 .badge")) == ["Awaiting approval"]
    expect tab.texts(css(".history span"))
      == ["Registered", "Approved", "Edited, which removed the approval"]
  })
}

test "a night at a stop that's no longer listed can be kept or moved" {
  play(() => {
    (dolma, ann) = (open_site(), joined("Ann"))
    id = approved(dolma, ann)
    set_mountain(dolma, hanle_without([nyoma]))
    tab = ann.open_tab("/itineraries/{id}/edit")
    tab.type("Nights on site", "4")
    tab.click("Save")
    expect fetched(ann, id).status is :incomplete
    tab.click("Edit")
    tab.type("Stop for night 5", "Hanle village, 4,300 m")
    tab.click("Save")
    expect fetched(ann, id).status is :awaiting
    expect dolma.open_tab("/itineraries/{id}/edit")
      .is_visible("Only its visitor can change an itinerary.")
  })
}

test "no route is offered that would move the arrival to a day that has passed" {
  play(() => {
    (_, ann) = (open_site(), joined("Ann"))
    id = registered(ann, plan_by([leh, leh, leh, chumathang, none, none], from: 1))
    wait(24h * 5)
    tab = ann.open_tab("/itineraries/{id}/edit")
    expect tab.is_visible("Fix from night 5")

    // That route arrives on the 6th, which is now yesterday.
    wait(24h)
    tab.reload()
    expect not tab.is_visible("Use the fastest route") and not tab.is_visible("Fix from night 5")
  })
}

test "someone who has arrived can still fix a night, if that leaves their arrival as it is" {
  play(() => {
    (_, ann) = (open_site(), joined("Ann"))
    id = registered(ann, plan_by([leh, leh, leh, none, nyoma], from: 1))
    wait(24h * 6)
    tab = ann.open_tab("/itineraries/{id}/edit")
    tab.click("Fix from night 4")
    tab.click("Save")
    expect fetched(ann, id).plan == plan_by(from: 1)
  })
}

test "a fix isn't offered for a night that has been spent too high" {
  play(() => {
    (_, ann) = (open_site(), joined("Ann"))
    id = registered(ann, plan_by([leh, nyoma, nyoma, nyoma, nyoma], from: 1))
    wait(24h)
    tab = ann.open_tab("/itineraries/{id}/edit")
    expect tab.is_visible("Fix from night 2")

    wait(24h)
    tab.reload()
    expect tab.is_visible("No route within the policy follows from the nights that have passed.")
    expect not tab.is_visible("Fix from night 2")
  })
}

type Choice = Int where 0 <= it <= 6  // A stop's id, or 0 for none.
type DaysGone = Int where 0 <= it <= 6

test "no suggestion changes a stop at which the visitor has slept" (
  later: [Choice; 4],
  gone: DaysGone,
) {
  set_time_limit(2m)
  play(() => {
    (_, ann) = (open_site(), joined("Ann"))
    entered = [some(leh)] + later.map(it => if it == 0 { none } else { some(Int(it)) })
    id = registered(ann, plan_by(entered, from: 1))
    wait(24h * gone)
    tab = ann.open_tab("/itineraries/{id}/edit")
    suggestion = tab.texts(css(".nights + .row button")).get(each(1, 2)) else return
    tab.click(suggestion)
    tab.click("Save")

    saved = fetched(ann, id)
    expect saved.status is :awaiting
    for i, stop in entered {
      if i < gone and stop is not none { expect saved.plan.nights.get(i) == some(stop) }
    }
  })
}
