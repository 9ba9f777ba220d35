// The route and the policy, through the page.
import test_tabs { css }
import server/scenarios
import ../account { joined, signed_in }
import ../approvals { approved }
import ../itineraries { fetched }
import ../main { play }
import ../setup { open_site }

with scenarios, test_tabs

test "a visitor reads the policy, and the stops from the top down" {
  play(() => {
    tab = joined("Ann").open_tab("/route")
    expect tab.is_visible("The manager hasn't listed the stops or set the policy yet.")
    _ = open_site()
    tab.reload()
    expect tab.texts(css(".stats dt + dd")) == ["3,500 m", "500 m", "2 nights"]
    expect tab.is_visible("Go no higher for this long after each 1,000 m climbed above 2,500 m.")
    expect tab.texts(css(".stops div"))
      == ["Hanle village", "Nyoma", "Chumathang", "Leh", "Upshi", "Delhi"]
    expect tab.texts(css(".stops .number"))
      == ["4,300 m", "4,180 m", "3,950 m", "3,500 m", "3,400 m", "220 m"]
    expect tab.texts(css(".fastest p"))
      == ["5 nights on the way: Leh → Leh → Leh → Chumathang → Nyoma → Hanle Observatory"]

    expect not tab.is_visible("Edit")
    tab.visit("/route/edit")
    expect tab.is_visible("That's only for the observatory's managers.")
  })
}

test "a manager sets the site up, and sees whether anyone could get there" {
  play(() => {
    tab = signed_in("admin").open_tab("/route")
    tab.click("Set up the route")
    for (label, text) in [
      ("Name", "Top"), ("Altitude (m)", "3400"), ("Entry altitude (m)", "3000"),
      ("Nightly climb (m)", "400"), ("Rest nights", "1"), ("After climbing (m)", "900"),
      ("Counted above (m)", "2000"),
    ] {
      tab.type(label, text)
    }

    expect tab.has_text(css(".fastest"), "Nobody can reach the observatory")
    tab.click("Add a stop")
    tab.type("Name of stop 1", "Camp")
    tab.type("Altitude of stop 1", "30000")
    tab.click("Save")
    expect tab.is_visible("Enter whole meters, from 0 to 9,000.")

    tab.type("Altitude of stop 1", "3000")
    tab.click("Add a stop")
    tab.type("Name of stop 2", "camp")
    tab.type("Altitude of stop 2", "2000")
    tab.click("Save")
    expect tab.has_text(css("form"), "each with its own name")

    tab.click("Remove stop 2")
    expect tab.texts(css(".fastest p")) == ["2 nights on the way: Camp → Camp → Top"]
    tab.click("Save")
    expect tab.is_visible("Top, 3,400 m")
    expect tab.texts(css(".stats dt + dd")) == ["3,000 m", "400 m", "1 night"]
    expect tab.has_text(css(".stats"), "each 900 m climbed above 2,000 m")
  })
}

test "a manager is told whose approval a change would withdraw, before saving it" {
  play(() => {
    dolma = open_site()
    id = approved(dolma, joined("Ann"))
    tab = dolma.open_tab("/route/edit")
    expect tab.count(css(".at-risk")) == 0
    tab.type("Rest nights", "3")
    expect tab.is_visible("Saving withdraws 1 approval")
    expect tab.texts(css(".at-risk p")) == ["Ann, arriving Mon, Mar 15"]
    expect fetched(dolma, id).status is :approved
    tab.click("Save")
    expect fetched(dolma, id).status is :breaks_policy
  })
}
