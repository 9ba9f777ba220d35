// A manager sees who is expected, through the page.
import test_tabs { css }
import server/scenarios { wait }
import ../../share/examples { hanle_without, leh, nyoma, plan_by }
import ../account { joined, signed_in }
import ../approvals { approved }
import ../expected
import ../itineraries { registered, replan }
import ../main { play }
import ../setup { open_site, set_mountain }

with scenarios, test_tabs

test "the week counts approved visitors, and a day says where each of them is" {
  play(() => {
    dolma = open_site()

    // On site from the 6th, and leaves on the 9th.
    _ = approved(dolma, joined("Ann"), plan_by(from: 1))

    // On site from the 9th, and leaves on the 12th.
    _ = approved(dolma, joined("Bo"), plan_by(from: 4))
    _ = approved(dolma, joined("Cy"), plan_by(from: 9))  // On site from the 14th.

    // On site from the 11th, and leaves on the 14th.
    _ = approved(dolma, joined("Di"), plan_by(from: 6))
    _ = registered(joined("Ed"), plan_by([leh, none], from: 8))  // Leaves on the 13th.

    tab = dolma.open_tab("/")
    tab.click("A week later")
    expect tab.texts(css(".day b")) == List.filled_by(7, i => "Mar {8 + i}")
    expect tab.texts(css(".names")) == ["", "Bo", "", "Di", "", "", "Cy"]
    expect tab.texts(css(".on-site")) == [1, 1, 1, 2, 1, 1, 1].map(n => "{n} on site")
    expect tab.texts(css(".on-the-way")) == [2, 2, 2, 1, 1, 1, 0].map(n => "{n} on the way")
    expect tab.texts(css(".day .warning")) == List.filled(6, "1 not approved")

    tab.click(css(".day:nth-child(2)"))
    expect tab.is_visible("Tuesday, March 9, 2027")
    expect tab.texts(css("#on-site a")) == ["Bo", "Ann"]
    expect tab.texts(css("#on-site small")) == ["Arriving from Nyoma", "Leaving"]
    expect tab.texts(css("#on-the-way a")) == ["Di", "Cy"]
    expect tab.texts(css("#on-the-way small"))
      == ["Chumathang, 3,950 m · arrives Thu, Mar 11", "Leh, 3,500 m · arrives Sun, Mar 14"]
    expect tab.texts(css("#unapproved a, #unapproved small, #unapproved .badge"))
      == ["Ed", "No stop for this night", "Incomplete"]

    tab.click(css(".day:nth-child(3)"))
    expect tab.texts(css("#on-site small")) == ["Staying until Fri, Mar 12"]
  })
}

test "a visitor who edits their itinerary stops being expected" {
  play(() => {
    (dolma, ann) = (open_site(), joined("Ann"))
    id = approved(dolma, ann, plan_by(from: 1))
    tab = dolma.open_tab("/")
    expect tab.texts(css("#on-the-way a")) == ["Ann"]
    replan(ann, id, plan_by([leh], from: 1))
    wait(15s)
    expect tab.count(css("#on-the-way a")) == 0 and tab.texts(css("#unapproved a")) == ["Ann"]
  })
}

test "a new site asks to be set up, and any day can be shown" {
  play(() => {
    tab = signed_in("admin").open_tab("/expected?day=2027-02-28")
    expect tab.is_visible("Set up the route") and tab.is_visible("Sunday, February 28, 2027")
  })
}

test "a visitor can't see who is expected" {
  play(() => {
    ann = joined("Ann")
    expect ann.open_tab("/").texts(css("nav a")) == ["My itineraries", "Route"]
    expect ann.send(Server.expected.week(none)) fails e and e.kind is :forbidden
  })
}

test "a week can run past the first or the last day that a visit may have" {
  play(() => {
    tab = signed_in("admin").open_tab("/expected?day={each("2000-01-01", "2199-12-31")}")
    expect tab.count(css(".day")) == 7
  })
}

test "a visit stays as it was approved, though its stop is later taken off the list" {
  play(() => {
    dolma = open_site()
    _ = approved(dolma, joined("Ann"), plan_by(from: 1))
    wait(24h * 8)
    set_mountain(dolma, hanle_without([nyoma]))
    tab = dolma.open_tab("/expected?day=2027-03-06")
    expect tab.texts(css("#on-site small")) == ["Arriving from Nyoma"]
    tab.visit("/approvals?pile=past")
    expect tab.texts(css("td .badge")) == ["Completed"]
  })
}
