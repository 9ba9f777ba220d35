// The example in README.md, step by step.
import test_tabs { css, open_tab }
import server/scenarios { wait }
import ../account { join_by_form, signed_in }
import ../main { play }

with scenarios, test_tabs

test "a new site goes from its policy to a first check-in" {
  play(() => {
    office = signed_in("admin").open_tab("/")
    office.click("Set up the route")
    for (label, text) in [
      ("Name", "Hanle Observatory"), ("Altitude (m)", "4500"), ("Entry altitude (m)", "3500"),
      ("Nightly climb (m)", "500"), ("Rest nights", "2"), ("After climbing (m)", "1000"),
      ("Counted above (m)", "2500"),
    ] {
      office.type(label, text)
    }

    for i, (name, altitude) in [("Leh", "3500"), ("Chumathang", "3950"), ("Nyoma", "4180")] {
      office.click("Add a stop")
      office.type("Name of stop {i + 1}", name)
      office.type("Altitude of stop {i + 1}", altitude)
    }

    office.click("Save")
    expect office.has_text(css(".fastest"), "5 nights on the way")

    phone = open_tab("/", browser: "private")
    join_by_form(phone, "Ann")
    phone.click("Plan a visit")
    phone.type("Nights on site", "3")
    phone.type("Stop for night 1", "Leh, 3,500 m")
    phone.click("Add a night")
    phone.type("Stop for night 2", "Nyoma, 4,180 m")
    expect phone.is_visible("Night 2 is the first to break the policy.")
    expect phone.has_text(css(".verdict"), "Rest first")
    expect phone.texts(css(".earliest dt + dd")) == ["Sat, Mar 6, 2027"]

    phone.click("Fix from night 2")
    expect phone.is_visible("Every night meets the policy.")
    phone.click("Register")
    expect phone.texts(css(".place strong"))[..5] == ["Leh", "Leh", "Leh", "Chumathang", "Nyoma"]

    office.click(css("nav a[href='/approvals']"))
    office.click("Ann")
    office.click("Approve")
    office.click("Expected")
    expect office.texts(css("#on-the-way a, #on-the-way .checked-in")) == ["Ann"]

    wait(15s)
    phone.click("Check in for Mon, Mar 1")
    wait(15s)
    expect office.texts(css("#on-the-way a, #on-the-way .checked-in")) == ["Ann", "Checked in"]
  })
}
