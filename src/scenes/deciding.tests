// A manager decides on itineraries, through the page.
import test_tabs { css }
import server/scenarios { wait }
import ../../share/examples { leh, plan_by }
import ../account { joined, sign_in_by_form, signed_in }
import ../approvals { approved, sends_back }
import ../itineraries { fetched, registered, replan }
import ../main { play }
import ../people { invited }
import ../setup { open_site }
import ./helpers { end_sessions, try_to_approve }

with scenarios, test_tabs

test "itineraries are in piles, with whoever sets off first on top" {
  play(() => {
    (dolma, ann, bo) = (open_site(), joined("Ann"), joined("Bo"))
    expect dolma.open_tab("/approvals").is_visible("Nothing is waiting for approval.")
    _ = (registered(ann, plan_by(from: 12)), registered(bo), approved(dolma, ann))
    _ = registered(ann, plan_by([leh]))

    tab = dolma.open_tab("/approvals")
    expect tab.texts(css("[role=tab]"))
      == ["To approve (2)", "With visitor (1)", "Approved (1)", "Past (0)"]
    expect tab.texts(css(".waiting")) == ["2"] and tab.texts(css(".row-link")) == ["Bo", "Ann"]
    expect tab.texts(css("td"))[1..5] == ["Quasars", "Mar 10, 2027", "Mar 15, 2027", "Mar 18, 2027"]

    tab.click("Bo")
    expect tab.texts(css(".email")).map(it => it.lower_ascii()) == ["bo@example.com"]
    expect not tab.is_visible("Edit") and not tab.is_visible("Cancel visit")
    tab.click("Approve")
    expect tab.texts(css("h1 .badge")) == ["Approved"] and tab.texts(css(".waiting")) == ["1"]

    tab.visit("/approvals?pile=with_visitor")
    tab.click("Ann")
    expect tab.is_disabled("Approve")
  })
}

test "an edit that's made while the manager is reading has to be opened before a decision" {
  play(() => {
    (dolma, ann) = (open_site(), joined("Ann"))
    id = registered(ann, if each(true, false) { plan_by() } else { plan_by([leh]) })
    (tab, own_tab) = (dolma.open_tab("/itineraries/{id}"), ann.open_tab("/itineraries/{id}"))
    replan(ann, id, plan_by(from: 11))
    wait(15s)
    expect tab.is_visible("Ann has edited this itinerary since you opened it.")
    expect not tab.is_visible("Approve") and not tab.is_visible("Send back…")
    expect own_tab.texts(css(".planned dt + dd")) == ["Tue, Mar 16, 2027"]

    tab.click("Read the new version")
    expect tab.texts(css(".planned dt + dd")) == ["Tue, Mar 16, 2027"]
    tab.click("Approve")
    expect fetched(ann, id).status is :approved
  })
}

test "an edit is noticed though the browser can't store anything" {
  play(() => {
    (dolma, ann) = (open_site(), joined("Ann"))
    id = registered(ann)
    tab = dolma.open_tab("/approvals")
    tab.set_storage_full(true)
    tab.click("Ann")
    replan(ann, id, plan_by(from: 11))
    wait(15s)
    expect not tab.is_visible("Approve")
    tab.click("Read the new version")
    tab.click("Approve")
    expect fetched(ann, id).status is :approved
  })
}

test "a note that was being written when an edit came isn't sent, and isn't lost" {
  play(() => {
    (dolma, ann) = (open_site(), joined("Ann"))
    id = registered(ann)
    tab = dolma.open_tab("/itineraries/{id}")
    tab.click("Send back…")
    tab.type("What should Ann change?", "Nyoma is full.")
    replan(ann, id, plan_by(from: 11))
    wait(15s)
    expect tab.has_text(css("body"), "Nyoma is full.") and not tab.is_visible("Send back")
  })
}

test "another manager's decision stops the first press" {
  play(() => {
    (dolma, ann) = (open_site(), joined("Ann"))
    id = registered(ann)
    tab = dolma.open_tab("/itineraries/{id}")
    sends_back(signed_in("admin"), id, "The road is shut.")
    wait(15s)
    tab.click("Approve")
    expect tab.has_text(css("body"), "has changed since") and fetched(ann, id).status is :sent_back
    tab.click("Approve")
    expect fetched(ann, id).status is :approved
  })
}

test "an edit that arrives after Back isn't approved unread" {
  play(() => {
    (dolma, ann) = (open_site(), joined("Ann"))
    id = registered(ann)
    tab = dolma.open_tab("/itineraries/{id}")
    tab.click("Expected")
    replan(ann, id, plan_by(from: 11))
    tab.set_network(:offline)
    tab.back()
    expect tab.texts(css(".planned dt + dd")) == ["Mon, Mar 15, 2027"]

    tab.set_network(:ok)
    wait(20s)
    try_to_approve(tab)
    expect fetched(ann, id).status is :awaiting
  })
}

test "an edit that arrives while the manager signs in again isn't approved unread" {
  play(() => {
    (_, ann, (_, pema_id)) = (open_site(), joined("Ann"), invited("pema", :manager))
    id = registered(ann)
    tab = signed_in("pema").open_tab("/itineraries/{id}")
    end_sessions(pema_id)
    replan(ann, id, plan_by(from: 11))
    sign_in_by_form(tab, "pema", "a-password")
    wait(15s)
    try_to_approve(tab)
    expect fetched(ann, id).status is :awaiting
  })
}

test "an edit that overtakes a slow approval isn't approved" {
  play(() => {
    (dolma, ann) = (open_site(), joined("Ann"))
    id = registered(ann)
    tab = dolma.open_tab("/itineraries/{id}")
    tab.set_network(:late_request(5s))
    tab.click("Approve")
    replan(ann, id, plan_by(from: 11))
    wait(6s)
    expect tab.has_text(css("body"), "This itinerary changed while you were reading it.")
    expect fetched(ann, id).status is :awaiting
  })
}

test "a visitor reads why their itinerary was sent back" {
  play(() => {
    (dolma, ann) = (open_site(), joined("Ann"))
    address = "/itineraries/{approved(dolma, ann)}"
    office = dolma.open_tab(address)
    office.click("Send back…")
    office.type("What should Ann change?", "Nyoma is full.")
    office.click("Send back")

    tab = ann.open_tab(address)
    expect tab.is_visible("Dolma sent this back: “Nyoma is full.”")
    expect tab.texts(css("h1 .badge")) == ["Sent back"] and not tab.is_visible("Approve")
  })
}

test "a note of over 500 characters sends nothing back" {
  play(() => {
    (dolma, ann) = (open_site(), joined("Ann"))
    id = approved(dolma, ann, plan_by(from: 1))
    office = dolma.open_tab("/itineraries/{id}")
    office.click("Send back…")
    office.type("What should Ann change?", "x".repeat(501))
    office.click("Send back")
    expect office.is_visible("Say what to change, in up to 500 characters.")
    expect fetched(ann, id).history.map(it => it.happening) == [:registered, :approved]
  })
}
