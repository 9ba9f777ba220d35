// A manager sees who is overdue and writes a note, through the page.
import test_tabs { css }
import server/scenarios { wait }
import ../../share/examples { plan_by }
import ../account { joined }
import ../approvals { approved }
import ../check_ins { checks_in, wait_until }
import ../itineraries { fetched, seen_by }
import ../main { play }
import ../setup { open_site }

with scenarios, test_tabs

test "Expected begins with those who are overdue, and an open page shows them at 10:00" {
  play(() => {
    (dolma, ann, bo) = (open_site(), joined("Ann"), joined("Bo"))
    (id, _) = (approved(dolma, ann, plan_by(from: 1)), approved(dolma, bo, plan_by(from: 4)))
    wait_until(3, 20)
    for day in [3, 1] { checks_in(ann, id, day) }
    wait_until(5, 9, minute: 59)
    (office, phone) = (dolma.open_tab("/"), ann.open_tab("/"))
    expect office.count(css("#overdue, .overdue-count")) == 0
    expect phone.texts(css(".badge")) == ["Approved"]

    wait(75s)
    expect office.texts(css("main > :first-child td")) == [
      "Ann", "Ann@example.com", "Leh, Wed, Mar 3", "Chumathang, Thu, Mar 4", "Write a note…",
      "Bo", "Bo@example.com", "None", "Leh, Thu, Mar 4", "Write a note…",
    ]

    expect office.texts(css(".overdue-count")) == ["2 overdue"]
    expect office.texts(css(".on-the-way"))[0] == "2 on the way"
    expect phone.texts(css(".badge")) == ["Approved", "Overdue"]

    phone.click("Check in at Nyoma for Fri, Mar 5")
    wait(15s)
    expect phone.texts(css(".badge")) == ["Approved"] and office.texts(css("#overdue a")) == ["Bo"]
  })
}

test "an itinerary says Overdue beside its status, even once the visit is over" {
  play(() => {
    (dolma, ann) = (open_site(), joined("Ann"))
    id = approved(dolma, ann, plan_by(from: 1))
    wait_until(12, 12)
    (office, phone) = (dolma.open_tab("/itineraries/{id}"), ann.open_tab("/itineraries/{id}"))
    for tab in [office, phone] {
      expect tab.texts(css("h1 .badge")) == ["Completed", "Overdue"]
    }

    expect office.is_visible("Write a note on Ann") and not phone.is_visible("Write a note on Ann")
  })
}

test "a manager's note takes someone off the list, and hides no notice" {
  play(() => {
    (dolma, ann) = (open_site(), joined("Ann"))
    id = approved(dolma, ann, plan_by(from: 1))
    dolma.send(Server.approvals.send_back(seen_by(dolma, id), "Nyoma is full."))
    wait_until(2, 12)
    (office, stops) = (dolma.open_tab(each("/", "/itineraries/{id}")), each(false, true))
    office.click("Write a note on Ann")
    if stops { office.click("Stop watching") }
    office.type("What do you know?", "é".repeat(501))
    office.click("Save the note")
    expect office.is_visible("Say what you know, in up to 500 characters.")
    office.type("What do you know?", "é".repeat(500))
    office.click("Save the note")
    expect office.count(css("#overdue, .overdue-count, dialog")) == 0
    expect office.is_visible("Your note is in Ann's history.")
    office.close()

    phone = ann.open_tab("/itineraries/{id}")
    expect phone.texts(css(".history li:last-child :is(span, p)")) == [
      if stops { "Wrote a note, and stopped watching" } else { "Wrote a note" },
      "“{"é".repeat(500)}”",
    ]

    expect phone.texts(css(".notice")) == ["Dolma sent this back: “Nyoma is full.”"]
    phone.close()
    wait_until(3, 10)
    expect fetched(ann, id).is_overdue == not stops
  })
}

test "a note that's being written stays with its visitor when the row above goes" {
  play(() => {
    (dolma, ann, bo) = (open_site(), joined("Ann"), joined("Bo"))
    (anns, bos) = (approved(dolma, ann, plan_by(from: 1)), approved(dolma, bo, plan_by(from: 1)))
    wait_until(2, 12)
    office = dolma.open_tab("/")
    office.click("Write a note on Bo")
    office.type("What do you know?", "Phoned, fine")
    checks_in(ann, anns, 1)
    wait(6m)
    office.click("Save the note")
    expect fetched(bo, bos).history.last()?.note == "Phoned, fine"
  })
}
