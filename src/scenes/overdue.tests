// A manager sees who is overdue and writes a note, through the page.
import test_tabs { css }
import server/scenarios { wait }
import ../../share/examples { leh, plan_by }
import ../account { joined }
import ../approvals { approved, sends_back }
import ../check_ins { checks_in, days_checked_in, wait_until }
import ../itineraries { fetched, registered }
import ../main { play }
import ../setup { open_site }
import ./helpers { ann_checked_in }

with scenarios, test_tabs

test "Expected begins with those who are overdue, and an open page shows them at 10:00" {
  play(() => {
    (dolma, ann, bo) = (open_site(), joined("Ann"), joined("Bo"))
    (id, _) = (approved(dolma, ann, plan_by(from: 1)), approved(dolma, bo, plan_by(from: 4)))
    wait_until(3, 20)
    for day in [3, 1] { checks_in(ann, id, day) }
    wait_until(5, 9, minute: 59)
    (office, phone) = (dolma.open_tab("/"), ann.open_tab("/"))
    expect office.count(css("#overdue, .overdue-count")) == 0
    expect phone.texts(css(".badge")) == ["Approved"]

    wait(75s)
    expect office.texts(css("main > :first-child td")) == [
      "Ann", "Ann@example.com", "Leh, Wed, Mar 3", "Chumathang, Thu, Mar 4", "Write a note…",
      "Bo", "Bo@example.com", "None", "Leh, Thu, Mar 4", "Write a note…",
    ]

    expect office.texts(css(".overdue-count")) == ["2 overdue"]
    expect office.texts(css(".on-the-way"))[0] == "2 on the way"
    expect phone.texts(css(".badge")) == ["Approved", "Overdue"]

    phone.click("Check in at Nyoma for Fri, Mar 5")
    wait(15s)
    expect phone.texts(css(".badge")) == ["Approved"] and office.texts(css("#overdue a")) == ["Bo"]
  })
}

test "an itinerary says Overdue beside its status, even once the visit is over" {
  play(() => {
    (dolma, ann) = (open_site(), joined("Ann"))
    id = approved(dolma, ann, plan_by(from: 1))
    wait_until(12, 12)
    (office, phone) = (dolma.open_tab("/itineraries/{id}"), ann.open_tab("/itineraries/{id}"))
    for tab in [office, phone] {
      expect tab.texts(css("h1 .badge")) == ["Completed", "Overdue"]
    }

    expect office.is_visible("Write a note on Ann") and not phone.is_visible("Write a note on Ann")
  })
}

test "the card and the itinerary offer the latest night that's due, and one press settles it" {
  play(() => {
    (ann, id) = ann_checked_in([1, 2])
    (day, hour, due_day, due, place) = each(
      (5, 9, 3, "Wed, Mar 3", "Leh"),
      (5, 11, 4, "Thu, Mar 4", "Chumathang"),
      (12, 11, 6, "Sat, Mar 6", "Hanle Observatory"),
    )
    wait_until(day, hour)
    is_on_card = each(true, false)
    phone = ann.open_tab(if is_on_card { "/itineraries" } else { "/itineraries/{id}" })
    button = "Check in at {place} for {due}"
    expect phone.texts(css(".due-night p")) == ["{due} · {place}", button]
    expect phone.is_visible("Check in at Nyoma for Fri, Mar 5") == (is_on_card and due_day == 4)

    phone.click(button)
    expect days_checked_in(ann, id) == [1, 2, due_day] and not fetched(ann, id).is_overdue
    expect phone.count(css(".due-night")) == 0
  })
}

test "a missing night that's due is named, and has no button" {
  play(() => {
    (_, ann) = (open_site(), joined("Ann"))
    id = registered(ann, plan_by([leh, none, leh], from: 1))
    checks_in(ann, id, 1)
    wait_until(3, 11)
    phone = ann.open_tab(each("/itineraries", "/itineraries/{id}"))
    expect phone.texts(css(".due-night p")) == ["Tue, Mar 2 · No stop chosen"]
  })
}

// The pictures make this run in Chromium, which knows where things are.
test "on a small phone, the due night's button needs no scrolling, and tonight's doesn't take its place" {
  play(() => {
    (ann, id) = ann_checked_in([1, 2])
    wait_until(5, 11)
    (phone, button) = (ann.open_tab("/itineraries/{id}"), "Check in at Chumathang for Thu, Mar 4")
    phone.resize(320, 568)
    phone.screenshot("due_night")
    on_top = phone.bounding_box(button)
    expect 0.0 < on_top.y and on_top.y + on_top.height < phone.bounding_box(css("nav")).y

    phone.click("My itineraries")
    phone.screenshot("due_night_card")
    pressed = phone.bounding_box(button)
    phone.click(button)
    expect days_checked_in(ann, id) == [1, 2, 4] and phone.address() == "/itineraries"

    // Otherwise a second tap would check in at a stop that she hasn't reached.
    tonight = phone.bounding_box("Check in at Nyoma for Fri, Mar 5")
    expect tonight.y + tonight.height < pressed.y
  })
}

test "a manager's note takes someone off the list, and hides no notice" {
  play(() => {
    (dolma, ann) = (open_site(), joined("Ann"))
    id = approved(dolma, ann, plan_by(from: 1))
    sends_back(dolma, id, "Nyoma is full.")
    wait_until(2, 12)
    (office, stops) = (dolma.open_tab(each("/", "/itineraries/{id}")), each(false, true))
    office.click("Write a note on Ann")
    if stops { office.click("Stop watching") }
    office.type("What do you know?", "é".repeat(501))
    office.click("Save the note")
    expect office.is_visible("Say what you know, in up to 500 characters.")
    office.type("What do you know?", "é".repeat(500))
    office.click("Save the note")
    expect office.count(css("#overdue, .overdue-count, dialog")) == 0
    expect office.is_visible("Your note is in Ann's history.")
    office.close()

    phone = ann.open_tab("/itineraries/{id}")
    expect phone.texts(css(".history li:last-child :is(span, p)")) == [
      if stops { "Wrote a note, and stopped watching" } else { "Wrote a note" },
      "“{"é".repeat(500)}”",
    ]

    expect phone.texts(css(".notice")) == ["Dolma sent this back: “Nyoma is full.”"]
    phone.close()
    wait_until(3, 10)
    expect fetched(ann, id).is_overdue == not stops
  })
}

test "a note that's being written stays with its visitor when the row above goes" {
  play(() => {
    (dolma, ann, bo) = (open_site(), joined("Ann"), joined("Bo"))
    (anns, bos) = (approved(dolma, ann, plan_by(from: 1)), approved(dolma, bo, plan_by(from: 1)))
    wait_until(2, 12)
    office = dolma.open_tab("/")
    office.click("Write a note on Bo")
    office.type("What do you know?", "Phoned, fine")
    checks_in(ann, anns, 1)
    wait(6m)
    office.click("Save the note")
    expect fetched(bo, bos).history.last()?.note == "Phoned, fine"
  })
}

// The picture makes this run in Chromium, which knows where things are.
test "the note's form is laid out the same from the overdue list as from the itinerary" {
  play(() => {
    (dolma, ann) = (open_site(), joined("Ann"))
    id = approved(dolma, ann, plan_by(from: 1))
    wait_until(2, 12)
    office = dolma.open_tab("/")
    office.resize(each(1280, 390), 800)
    layouts = ["/itineraries/{id}", "/expected"].map(address => {
      office.visit(address)
      office.click("Write a note on Ann")
      office.screenshot("note")
      office.bounding_boxes(css("dialog form, dialog form *"))
    })

    expect layouts[0] == layouts[1]
  })
}
