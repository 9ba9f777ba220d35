// A manager approves several itineraries at once, from the list.
import test_tabs { BrowserTab, css }
import server/scenarios { TestClient, checkpoint, wait }
import ../../share/examples {
  chumathang, delhi, hanle, hanle_without, leh, march, nyoma, plan_by, upshi,
}
import ../../share/mountain { Stop }
import ../../share/plan { Plan }
import ../account { joined, signed_in }
import ../approvals { approved, approvers, approves, sends_back }
import ../expected
import ../itineraries { cancels, fetched, registered, replan, seen_by }
import ../itinerary_mail { mails }
import ../main { play }
import ../setup { open_site, set_mountain }

with scenarios, test_tabs

fn ways(tab: BrowserTab) -> List<Text> { tab.texts(css("td.way")) }

fn box(name: Str, first_night: Int = 10) -> Text {
  "Tick {name}, first night Mar {first_night}, 2027"
}

const top_box = "All on this page"

fn report(tab: BrowserTab) -> List<Text> { tab.texts(css(".report :is(strong, p)")) }

// Visitor 1 and those after each register the usual way.
fn party(size: Int, purpose: fn(Int) -> Text) -> List<Text> {
  List.filled_by(size, i => registered(joined("Visitor{i + 1}"), Plan {
    ..plan_by(),
    purpose: purpose(i + 1),
  }))
}

fn waiting(manager: TestClient) -> List<Text> {
  rows = manager.send(Server.approvals.list())
  rows.filter(it => it.visit.status is :awaiting).map(it => it.visit.visitor).sorted()
}

test "the button approves those who are ticked, and each gets an entry and a mail" {
  play(() => {
    dolma = open_site()
    ids = ["Ann", "Bo", "Cy"].map(name => registered(joined(name)))
    _ = registered(joined("Di"), plan_by([leh, leh]))
    (tab, since) = (dolma.open_tab("/approvals"), checkpoint())
    expect ways(tab) == List.filled(3, Text("Leh ×3 → Chumathang → Nyoma"))
    expect tab.is_disabled("Approve")
    for name in ["Ann", "Cy"] { tab.click(box(name)) }
    if each(false, true) { tab.double_click("Approve 2") } else { tab.click("Approve 2") }
    wait(1m)
    expect report(tab) == ["2 itineraries were approved."] and waiting(dolma) == ["Bo"]
    for id in [ids[0], ids[2]] {
      expect approvers(dolma, id) == ["Dolma"]
      expect mails(since, about: id, saying: "was approved") == 1
    }

    expect mails(since) == 2
    arriving = dolma.send(Server.expected.week(march(15))).days[0].expected
    expect arriving.map(it => (it.visit.visitor, it.stage))
      == [("Ann", :arriving), ("Cy", :arriving)]

    tab.click("With visitor (1)")
    expect tab.texts(css(".row-link")) == ["Di"] and ways(tab).is_empty()
    expect tab.count(css("table input, .tick-bar")) == 0 and not tab.is_visible("Approve")
  })
}

test "the top box ticks just the page that's shown" {
  play(() => {
    dolma = open_site()
    _ = party(30, _ => "Workshop")
    tab = dolma.open_tab("/approvals")
    shown = tab.texts(css(".row-link"))
    expect shown.size == 25
    tab.click(top_box)
    tab.click("Approve 25")
    left = tab.texts(css(".row-link")).sorted()
    expect left.size == 5 and left == waiting(dolma) and not left.any(name => shown.has(name))
    expect tab.count(css(":is(table, .tick-bar) input:checked")) == 0 and tab.is_disabled("Approve")
    expect report(tab) == ["25 itineraries were approved."]
  })
}

test "ticks last through paging, and the top box clears just the page that's shown" {
  play(() => {
    dolma = open_site()
    _ = party(27, _ => "Workshop")
    tab = dolma.open_tab("/approvals")
    tab.click(top_box)
    tab.click("Next page")
    expect not tab.is_checked(top_box)
    last_page = tab.texts(css(".row-link"))
    tab.click(top_box)
    expect tab.is_visible("Approve 27")
    tab.click("Previous page")
    expect tab.is_checked(top_box)
    tab.click(top_box)
    tab.click("Approve 2")
    expect waiting(dolma).size == 25 and not waiting(dolma).any(name => last_page.has(name))
  })
}

test "ticks last through searching and sorting, and a lost reply approves nobody twice" {
  play(() => {
    dolma = open_site()
    ids = party(15, number => if number <= 12 { "Winter school" } else { "Quasars" })
    (tab, since) = (dolma.open_tab("/approvals"), checkpoint())
    tab.type("Search", "Winter")
    wait(1s)
    tab.click(top_box)
    tab.type("Search", "")
    wait(1s)
    tab.click("Visitor")
    expect tab.count(css(".row-link")) == 15 and tab.count(css("td input:checked")) == 12
    tab.click(box("Visitor7"))
    tab.set_network(:lost_reply(1))
    tab.click("Approve 11")
    wait(1m)
    expect report(tab) == ["11 itineraries were approved."]
    expect waiting(dolma) == ["Visitor13", "Visitor14", "Visitor15", "Visitor7"]
    for i, id in ids {
      times = if i < 12 and i != 6 { 1 } else { 0 }
      expect approvers(dolma, id).size == times
      expect mails(since, about: id, saying: "was approved") == times
    }
  })
}

test "one that's canceled is named, whether or not the page knew, and the rest are approved" {
  play(() => {
    (dolma, cy) = (open_site(), joined("Cy"))
    (anns, bos, cys) = (registered(joined("Ann")), registered(joined("Bo")), registered(cy))
    (tab, canceling) = (dolma.open_tab("/approvals"), Server.itineraries.cancel(seen_by(cy, cys)))
    tab.click(top_box)
    is_overtaken = each(true, false)
    if is_overtaken {
      tab.set_network(:late_request(5s))
      tab.click("Approve 3")
      cy.send(canceling)
    } else {
      cy.send(canceling)
      wait(15s)
      tab.click("Approve 2")
    }

    wait(20s)
    reason = if is_overtaken {
      "is gone, since its visitor canceled it"
    } else {
      "was no longer waiting for approval"
    }

    expect report(tab) == [
      "2 itineraries were approved, and 1 wasn't.",
      "Cy, first night Mar 10, 2027: This itinerary {reason}.",
    ]

    expect approvers(dolma, anns) == ["Dolma"] and approvers(dolma, bos) == ["Dolma"]
  })
}

test "one that's edited after it was ticked isn't approved, even if the page has the edit" {
  play(() => {
    (dolma, ann) = (open_site(), joined("Ann"))
    (id, _) = (registered(ann), registered(joined("Bo")))
    tab = dolma.open_tab("/approvals")
    for name in ["Ann", "Bo"] { tab.click(box(name)) }
    replan(ann, id, Plan { ..plan_by(), nights_on_site: 4 })
    wait(each(0s, 15s))
    tab.click("Approve 2")
    expect waiting(dolma) == ["Ann"] and report(tab)[0] == "1 itinerary was approved, and 1 wasn't."
    expect report(tab)[1].contains("changed while you were reading")
    tab.click(box("Ann"))
    tab.click("Approve 1")
    expect waiting(dolma).is_empty() and report(tab) == ["1 itinerary was approved."]
  })
}

test "the top box doesn't take in an edit that came while the list was being read" {
  play(() => {
    (dolma, ann) = (open_site(), joined("Ann"))
    (id, _) = (registered(ann), registered(joined("Bo")))
    tab = dolma.open_tab("/approvals")
    if each(false, true) { tab.click(box("Ann")) }

    // It may leave the list and come back.
    if each(false, true) {
      replan(ann, id, plan_by([leh]))
      wait(15s)
    }

    replan(ann, id, plan_by(from: 11))
    wait(15s)
    expect tab.texts(css("td .badge")) == ["Awaiting approval", "Awaiting approval", "Changed"]
    expect tab.has_text(css(".changed"), "Changed since you first saw this list: Ann.")
    tab.click(top_box)
    tab.click("Approve 2")
    expect waiting(dolma) == ["Ann"] and report(tab)[1].contains("changed while you were reading")

    tab.click(box("Ann", first_night: 11))
    expect not tab.is_visible("Changed") and tab.count(css(".changed")) == 0
    tab.click("Approve 1")
    expect waiting(dolma).is_empty()
  })
}

test "an edit that arrives after Back isn't approved unread from the list" {
  play(() => {
    (dolma, ann) = (open_site(), joined("Ann"))
    id = registered(ann)
    tab = dolma.open_tab("/approvals")
    tab.click("Ann")
    replan(ann, id, plan_by(from: 11))
    tab.set_network(:offline)
    tab.back()
    expect tab.is_visible(box("Ann"))
    tab.set_network(:ok)
    wait(20s)
    tab.click(top_box)
    tab.click("Approve 1")
    expect waiting(dolma) == ["Ann"]
  })
}

test "no tick comes back by itself after a reload or Back" {
  play(() => {
    dolma = open_site()
    _ = registered(joined("Ann"))
    tab = dolma.open_tab("/approvals")
    tab.click(each(box("Ann"), top_box))
    wait(5s)
    if each(true, false) {
      tab.reload()
    } else {
      tab.click("Ann")
      tab.back()
    }

    wait(5s)
    expect not tab.is_checked(box("Ann")) and not tab.is_checked(top_box)
    expect tab.is_disabled("Approve")
  })
}

test "one that the button approved is a new row when an edit brings it back" {
  play(() => {
    (dolma, ann) = (open_site(), joined("Ann"))
    id = registered(ann)
    tab = dolma.open_tab("/approvals")
    for from in [11, 12] {
      tab.click(top_box)
      tab.click("Approve 1")
      expect waiting(dolma).is_empty()
      replan(ann, id, plan_by(from: from))
      wait(15s)
    }
  })
}

test "one that another manager decides on meanwhile isn't approved over them, or twice" {
  play(() => {
    (dolma, admin) = (open_site(), signed_in("admin"))
    ids = party(3, _ => "Workshop")
    tab = dolma.open_tab("/approvals")
    tab.click(top_box)
    approves(admin, ids[0])
    sends_back(admin, ids[1], "Nyoma is full.")
    tab.click("Approve 3")
    expect report(tab)[0] == "1 itinerary was approved, and 1 wasn't."
    expect ids.map(id => approvers(dolma, id).size) == [1, 0, 1]
  })
}

test "pressing again after a reply that never came approves nobody twice" {
  play(() => {
    dolma = open_site()
    ids = party(2, _ => "Workshop")
    (tab, since) = (dolma.open_tab("/approvals"), checkpoint())
    tab.click(top_box)
    tab.set_network(:lost_reply(100), optional: true)
    tab.click("Approve 2")
    tab.set_network(:offline, optional: true)
    wait(2m)
    tab.click("Approve 2")
    tab.set_network(:ok)
    wait(1m)
    for id in ids {
      expect approvers(dolma, id) == ["Dolma"]
      expect mails(since, about: id, saying: "was approved") == 1
    }
  })
}

fn already_approved(name: Str) -> Text {
  "{name}, first night Mar 10, 2027: This itinerary was already approved."
}

test "one that another manager approved is named apart, whether or not the page knew" {
  play(() => {
    (dolma, admin) = (open_site(), signed_in("admin"))
    ids = ["Ann", "Bo", "Cy", "Di"].map(name => registered(joined(name)))
    tab = dolma.open_tab("/approvals")
    tab.click(top_box)
    has_learned = each(true, false)
    if not has_learned {
      tab.set_network(:late_request(1s))
      tab.click("Approve 4")
    }

    approves(admin, ids[0])
    sends_back(admin, ids[3], "Nyoma is full.")
    wait(15s)
    if has_learned { tab.click("Approve 2") }
    reason = if has_learned {
      "was no longer waiting for approval"
    } else {
      "changed while you were reading it. Read it again before you decide"
    }

    expect report(tab) == [
      "2 itineraries were approved, and 1 wasn't.",
      "Di, first night Mar 10, 2027: This itinerary {reason}.",
      already_approved("Ann"),
    ]
  })
}

test "one that she approved in another tab isn't counted either way" {
  play(() => {
    dolma = open_site()
    ids = ["Ann", "Bo", "Cy"].map(name => registered(joined(name)))
    tab = dolma.open_tab("/approvals")
    tab.click(top_box)
    dolma.open_tab("/itineraries/{ids[0]}").click("Approve")
    wait(15s)
    tab.click("Approve 2")
    expect report(tab) == ["2 itineraries were approved.", already_approved("Ann")]
  })
}

test "those that an earlier press approved, though its replies were lost, are named apart" {
  play(() => {
    dolma = open_site()
    ids = ["Ann", "Bo", "Cy"].map(name => registered(joined(name)))
    tab = dolma.open_tab("/approvals")
    for name in ["Ann", "Bo"] { tab.click(box(name)) }
    tab.set_network(:lost_reply(100), optional: true)
    tab.click("Approve 2")
    wait(2m)
    tab.set_network(:ok)
    wait(15s)
    tab.click(box("Cy"))

    // The first press is stopped, to say that the earlier try was saved.
    for _ in 0..2 {
      tab.click("Approve 1")
      wait(2s)
    }

    expect report(tab)
      == ["1 itinerary was approved.", already_approved("Ann"), already_approved("Bo")]
    for id in ids { expect approvers(dolma, id) == ["Dolma"] }
  })
}

test "if every ticked one was already approved, the page doesn't say that none was" {
  play(() => {
    (dolma, admin) = (open_site(), signed_in("admin"))
    id = registered(joined("Ann"))
    tab = dolma.open_tab("/approvals")
    tab.click(top_box)
    approves(admin, id)
    tab.click("Approve 1")
    expect report(tab) == [already_approved("Ann")]
  })
}

test "one that was already approved is still named so after an edit brings it back" {
  play(() => {
    (dolma, admin, ann) = (open_site(), signed_in("admin"), joined("Ann"))
    (id, _) = (registered(ann), registered(joined("Bo")))
    tab = dolma.open_tab("/approvals")
    tab.click(top_box)
    approves(admin, id)
    wait(15s)
    tab.click("Approve 1")
    replan(ann, id, plan_by(from: 11))
    wait(15s)
    expect report(tab) == ["1 itinerary was approved.", already_approved("Ann")]
    expect tab.texts(css(".row-link")) == ["Ann"]
  })
}

test "one that has lost its approval by the time of the answer isn't called approved" {
  play(() => {
    (dolma, admin, ann) = (open_site(), signed_in("admin"), joined("Ann"))
    (id, _) = (registered(ann), registered(joined("Bo")))
    tab = dolma.open_tab("/approvals")
    tab.click(top_box)
    approves(admin, id)
    wait(15s)
    tab.set_network(:late_request(1s))
    tab.click("Approve 1")
    cancels(ann, id)
    wait(15s)
    expect report(tab)[0] == "1 itinerary was approved, and 1 wasn't."
  })
}

test "a manager's own is refused, and is named as approved once someone else approves it" {
  play(() => {
    dolma = open_site()
    id = registered(dolma)
    tab = dolma.open_tab("/approvals")
    tab.click(box("Dolma"))
    tab.click("Approve 1")
    refused: List<Text> = [
      "0 itineraries were approved, and 1 wasn't.",
      "Dolma, first night Mar 10, 2027: You can't decide on your own itinerary.",
    ]

    expect report(tab) == refused
    approves(signed_in("admin"), id)
    wait(15s)
    expect report(tab) == [already_approved("Dolma")]

    // Only an approval that the press found is still named once it has gone.
    replan(dolma, id, plan_by(from: 11))
    wait(15s)
    expect report(tab) == refused
  })
}

test "of two that share a night the earlier is approved, and a manager's own isn't" {
  play(() => {
    (dolma, ann) = (open_site(), joined("Ann"))
    _ = (registered(ann, plan_by(from: 11)), registered(ann), registered(dolma))
    tab = dolma.open_tab("/approvals")
    for target in [box("Ann", first_night: 11), box("Ann"), box("Dolma")] { tab.click(target) }
    tab.click("Approve 3")
    expect report(tab) == [
      "1 itinerary was approved, and 2 weren't.",
      "Dolma, first night Mar 10, 2027: You can't decide on your own itinerary.",
      "Ann, first night Mar 11, 2027: This itinerary can't be approved, since it shares a night with another that's approved.",
    ]
  })
}

// The picture makes this run in Chromium, which knows what lies on top of a box.
test "on a phone, a press reaches each box and not the row's link" {
  play(() => {
    dolma = open_site()
    _ = party(3, _ => "Winter school")
    phone = dolma.open_tab("/approvals")
    phone.resize(390, 800)
    phone.click(top_box)
    phone.click(box("Visitor2"))
    phone.screenshot("party")
    expect not phone.overflows_horizontally(css("html"))
    phone.click("Approve 2")
    expect waiting(dolma) == ["Visitor2"] and phone.address() == "/approvals"
  })
}

test "a row gives each run at one stop once, or says Direct" {
  play(() => {
    dolma = open_site()
    _ = registered(joined("Ann"), plan_by([leh, leh, leh, upshi, leh, chumathang, nyoma]))
    expect ways(dolma.open_tab("/approvals")) == ["Leh ×3 → Upshi → Leh → Chumathang → Nyoma"]

    var lenient = hanle()
    lenient.policy.entry_altitude = 4_500
    set_mountain(dolma, lenient)
    _ = registered(joined("Bo"), plan_by([], from: 9))
    expect ways(dolma.open_tab("/approvals"))[0] == "Direct"
  })
}

test "a closed stop and a new one of the same name are two runs" {
  play(() => {
    (dolma, ann) = (open_site(), joined("Ann"))
    id = registered(ann, plan_by(from: 1))
    wait(24h)
    var moved = hanle_without([leh])
    moved.stops.push(Stop { id: 7, name: "Leh", altitude: 3_500 })
    set_mountain(dolma, moved)
    replan(ann, id, plan_by([leh, 7, 7, chumathang, nyoma, nyoma], from: 1))
    expect ways(dolma.open_tab("/approvals")) == ["Leh → Leh ×2 → Chumathang → Nyoma ×2"]
  })
}

test "a corrected itinerary's row says so, and approving it there ends the warning" {
  play(() => {
    (dolma, ann) = (open_site(), joined("Ann"))
    id = approved(dolma, ann, plan_by(from: 1))
    wait(24h)
    replan(ann, id, plan_by([delhi, leh, leh, leh, chumathang, nyoma], from: 1))
    tab = dolma.open_tab("/approvals")
    expect ways(tab) == ["Delhi → Leh ×3 → Chumathang → Nyoma"]
    expect tab.texts(css("td .badge")) == ["Awaiting approval", "Corrected"]
    tab.click(box("Ann", first_night: 1))
    tab.click("Approve 1")
    own = ann.open_tab("/itineraries/{id}")
    expect own.texts(css("h1 .badge"))[0] == "Approved" and own.count(css(".notice")) == 0
  })
}

// ## Whatever happens to the ticked ones meanwhile

type Deed = approve | send_back | edit_it | cancel
type Deeds = List<(Visitor, Deed)> where it.size <= 3
type Visitor = Int where 0 <= it <= 2

// A deed that the server refuses changes nothing.
fn carry_out(deeds: Deeds, admin: TestClient, visitors: [(TestClient, Text)]) {
  for (who, deed) in deeds {
    (visitor, id) = visitors[who]
    shown = fetched(admin, id) catch _ { continue }
    match deed {
      :approve => approves(admin, id)
      :send_back => sends_back(admin, id, "Nyoma is full.")
      :edit_it => replan(visitor, id, Plan { ..shown.plan, purpose: "{shown.plan.purpose}!" })
      :cancel => cancels(visitor, id)
    }
  }
}

test "the report says of each ticked itinerary whether it's approved, whoever did it and when" (
  known: Deeds,
  unknown: Deeds,
  approved_later: Visitor?,
) {
  set_time_limit(5m)
  play(() => {
    (dolma, admin) = (open_site(), signed_in("admin"))
    names = ["Ann", "Bo", "Cy"]
    visitors = names.map(name => joined(name)).map(it => (copy it, registered(it)))
    _ = registered(joined("Di"))  // So that there's always one to approve.
    tab = dolma.open_tab("/approvals")
    tab.click(top_box)
    carry_out(known, admin, visitors)
    wait(15s)
    tab.set_network(:late_request(1s))
    tab.click(css(".tick-bar button"))
    carry_out(unknown, admin, visitors)
    wait(15s)
    if approved_later is some(who) { carry_out([(who, :approve)], admin, visitors) }
    wait(15s)

    standing = dolma.send(Server.approvals.list()).filter(it => it.visit.status is :approved)
    hers = standing.filter(it => approvers(dolma, it.visit.id).has("Dolma"))
    (lines, unapproved) = (report(tab), 4 - standing.size)
    expect lines[0].starts_with("{hers.size} itinerar")
    expect if unapproved == 0 {
      lines[0].ends_with("approved.")
    } else {
      lines[0].contains(", and {unapproved} w")
    }

    for name in names {
      own = lines.filter(it => it.starts_with(name))
      if hers.any(it => it.visit.visitor == name) {
        expect own.is_empty()
      } else {
        expect own.size == 1
        expect (own[0] == already_approved(name)) == standing.any(it => it.visit.visitor == name)
      }
    }
  })
}
