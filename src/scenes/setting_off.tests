// The planner, for a visitor who has set off.
import test_tabs { css }
import server/scenarios { wait }
import ../../share/examples { chumathang, hanle, leh, march, nyoma, plan_by }
import ../../share/plan { Nights }
import ../account { joined }
import ../approvals { approved }
import ../check_ins { checks_in, days_checked_in, wait_until }
import ../correction { CorrectedNight }
import ../itineraries { fetched, registered }
import ../main { play }
import ../setup { open_site, set_mountain }
import ./helpers { ann_checked_in, suggestions, warnings }

with scenarios, test_tabs

const must_arrive = "Or must arrive on"
const slow_way: Nights = [leh, leh, leh, leh, leh, chumathang, nyoma]

test "on the way there's no arrival to count back from, and the fastest route keeps the check-ins" {
  play(() => {
    (ann, id) = ann_checked_in([1, 2], plan_by(slow_way, from: 1))
    wait_until(3, 12)
    tab = ann.open_tab("/itineraries/{id}/edit")
    expect not tab.is_visible(must_arrive)
    tab.click("Use the fastest route")
    expect warnings(tab).is_empty()
    tab.click("Save")

    saved = fetched(ann, id)
    expect saved.plan == plan_by(from: 1) and saved.plan.arrival() == march(6)
    expect days_checked_in(ann, id) == [1, 2]
    expect saved.history.all(it => it.happening is not :corrected)
  })
}

test "the form names the check-ins that a new first night would remove" {
  play(() => {
    (ann, id) = ann_checked_in([1, 2], plan_by(slow_way, from: 1))
    wait_until(3, 12)
    tab = ann.open_tab("/itineraries/{id}/edit")
    tab.type("First night", "2027-03-03")
    expect warnings(tab) == [
      "Saving this removes the check-in at Leh for Mon, Mar 1.",
      "Saving this removes the check-in at Leh for Tue, Mar 2.",
    ]

    tab.type("First night", "2027-03-01")
    expect not tab.screen().contains("removes the check-in")
  })
}

test "a row and the warning above Save name the same check-in, until its night is changed back" {
  play(() => {
    (ann, id) = ann_checked_in([1, 2], all_on: 2)
    tab = ann.open_tab("/itineraries/{id}/edit")
    tab.type("Stop for night 2", "Upshi, 3,400 m")
    expect tab.texts(css(".night .check-in"))
      == ["Checked in", "Saving this removes the check-in at Leh."]
    expect warnings(tab) == ["Saving this removes the check-in at Leh for Tue, Mar 2."]

    tab.type("Stop for night 2", "Leh, 3,500 m")
    expect tab.texts(css(".night .check-in")) == ["Checked in", "Checked in"]
    expect tab.count(css(".lost-check-ins")) == 0
  })
}

test "an arrival can be fixed on the day of the first night, until that is checked in" {
  play(() => {
    (dolma, ann) = (open_site(), joined("Ann"))
    id = approved(dolma, ann, plan_by(from: 1))
    wait_until(1, 15)
    expect ann.open_tab("/itineraries/{id}/edit").is_visible(must_arrive)
    checks_in(ann, id, 1)
    expect not ann.open_tab("/itineraries/{id}/edit").is_visible(must_arrive)
  })
}

test "an arrival that was fixed in a form that's still open has no effect once she has set off" {
  play(() => {
    (dolma, ann) = (open_site(), joined("Ann"))
    id = approved(dolma, ann, plan_by(from: 1))
    wait_until(1, 23, minute: 59)
    tab = ann.open_tab("/itineraries/{id}/edit")
    tab.type(must_arrive, each("2027-03-06", "2027-03-08"))
    if each(true, false) { checks_in(dolma, id, 1) } else { wait(1m) }
    wait(15s)
    expect not tab.is_visible(must_arrive) and tab.value("First night") == "2027-03-01"

    tab.click("Repeat night 2")
    tab.click("Save")
    expect fetched(ann, id).plan == plan_by([leh, leh, leh, leh, chumathang, nyoma], from: 1)
  })
}

// March 5, at the observatory, is too high.
const hasty_way: Nights = [leh, leh, leh, chumathang]

test "a suggestion may change tonight from the observatory to a stop" {
  play(() => {
    (_, ann) = (open_site(), joined("Ann"))
    id = registered(ann, plan_by(hasty_way, from: 1))
    wait_until(5, 12)
    tab = ann.open_tab("/itineraries/{id}/edit")
    tab.click(each("Fix from night 5", "Use the fastest route"))
    tab.click("Save")
    saved = fetched(ann, id)
    expect saved.plan == plan_by(from: 1)
    expect saved.history.map(it => it.happening) == [:registered, :edited]
  })
}

test "once a night at the observatory has passed, only the visitor can correct it" {
  play(() => {
    (_, ann) = (open_site(), joined("Ann"))
    id = registered(ann, plan_by(hasty_way, from: 1))
    wait_until(6, 12)
    tab = ann.open_tab("/itineraries/{id}/edit")
    expect suggestions(tab).is_empty()

    tab.click("Add a night")
    tab.type("Stop for night 5", "Nyoma, 4,180 m")
    tab.click("Save")
    expect fetched(ann, id).history.last()?.corrected_nights
      == [CorrectedNight { date: march(5), was: "Hanle Observatory", now: "Nyoma" }]
  })
}

test "a stricter policy brings no suggestion for someone who has slept at the observatory" {
  play(() => {
    (dolma, ann) = (open_site(), joined("Ann"))
    id = approved(dolma, ann, plan_by(from: 1))
    wait_until(5, 20)
    checks_in(ann, id, 5)
    wait_until(7, 8)
    var stricter = hanle()
    stricter.policy.rest_after = 600
    set_mountain(dolma, stricter)
    tab = ann.open_tab("/itineraries/{id}/edit")
    expect tab.is_visible("Night 6 is the first to break the policy.")
    expect suggestions(tab).is_empty()
  })
}
