// A visitor corrects, postpones or cancels a visit that has begun.
import test_tabs { css }
import server/scenarios { TestClient, checkpoint, set_peer, wait }
import ../../share/examples { chumathang, hanle, leh, nyoma, plan_by, village }
import ../../share/mountain { Mountain }
import ../../share/plan { Plan }
import ../account { joined, signed_in }
import ../approvals { approved }
import ../expected
import ../itineraries { cancels, fetched, registered, replan, seen_by }
import ../itinerary_mail { mails }
import ../main { play }
import ../setup { open_site, set_mountain }

with scenarios, test_tabs

fn texts_at(reader: TestClient, address: Str, selector: Literal) -> List<Text> {
  tab = reader.open_tab(address)
  texts = tab.texts(css(selector))
  tab.close()
  texts
}

test "a correction lists each night that it changed, and outlasts a later edit" {
  play(() => {
    (dolma, ann) = (open_site(), joined("Ann"))
    id = registered(ann, plan_by([leh, chumathang, chumathang, chumathang, nyoma], from: 1))
    wait(24h * 3)
    replan(ann, id, plan_by(from: 1))
    expect fetched(dolma, id).status is :awaiting
    replan(ann, id, plan_by([leh, leh, leh, leh, nyoma], from: 1))
    expect texts_at(dolma, "/itineraries/{id}", ".history span, .history p") == [
      "Registered",
      "Corrected nights that had passed",
      "Tue, Mar 2: from Chumathang to Leh",
      "Wed, Mar 3: from Chumathang to Leh",
      "Edited",
    ]
  })
}

test "a correction's warning stays through other edits, until a manager decides" {
  play(() => {
    (dolma, ann) = (open_site(), joined("Ann"))
    id = approved(dolma, ann, plan_by(from: 1))
    wait(24h)
    replan(ann, id, plan_by(from: 10))
    replan(ann, id, plan_by(from: 11))
    for reader in [ann, dolma] {
      expect texts_at(reader, "/itineraries/{id}", ".notice.warning") == [
        "Nights that had passed were corrected, which removes any approval. The history lists them.",
      ]
    }

    seen = seen_by(dolma, id)
    dolma.send(each(Server.approvals.approve(seen), Server.approvals.send_back(seen, "No")))
    replan(ann, id, plan_by(from: 12))
    expect texts_at(dolma, "/itineraries/{id}", ".notice.warning").is_empty()
  })
}

test "postponing from the mountain is a correction, so a cancellation is then kept" {
  play(() => {
    (dolma, ann) = (open_site(), joined("Ann"))
    id = approved(dolma, ann, plan_by(from: 1))
    wait(24h * 2)
    replan(ann, id, plan_by(from: 10))
    expect fetched(dolma, id).status is :awaiting
    expect texts_at(dolma, "/itineraries/{id}", ".history p")
      == ["Mon, Mar 1: from Leh to no night", "Tue, Mar 2: from Leh to no night"]
    cancels(ann, id)
    expect fetched(dolma, id).status is :canceled
  })
}

test "postponing the longest visit on its last day lists every night before that" {
  play(() => {
    (_, ann) = (open_site(), joined("Ann"))
    plan = Plan { ..plan_by(List.filled(30, some(leh)), from: 1), nights_on_site: 90 }
    id = registered(ann, plan)
    wait(24h * 119)
    replan(signed_in("Ann"), id, Plan { ..plan, first_night: plan.departure() })
    listed = texts_at(signed_in("Dolma"), "/itineraries/{id}", ".history p")
    expect listed.size == 119 and listed[118] == "Sun, Jun 27: from Hanle Observatory to no night"
  })
}

test "a correction names a place as it was shown, whatever the stop is called later" {
  play(() => {
    (dolma, ann) = (open_site(), joined("Ann"))
    id = approved(dolma, ann, plan_by(from: 1))
    wait(24h * 6)
    set_mountain(dolma, with_prefix("New"))
    replan(ann, id, plan_by([leh, leh, leh, chumathang, village], from: 1))
    set_mountain(dolma, with_prefix("Newer"))
    expect texts_at(dolma, "/itineraries/{id}", ".history p")
      == ["Fri, Mar 5: from Nyoma to New Hanle village"]
  })
}

fn with_prefix(prefix: Str) -> Mountain {
  var mountain = hanle()
  for edit stop in mountain.stops { stop.name = "{prefix} {stop.name}" }
  mountain
}

test "a visit that's canceled on the way is kept, and nobody can change it or is expected" {
  play(() => {
    (dolma, ann, bo) = (open_site(), joined("Ann"), joined("Bo"))
    id = approved(dolma, ann, plan_by(from: 1))
    wait(24h * 3)
    tab = ann.open_tab("/itineraries/{id}")
    tab.click("Cancel visit")
    expect tab.has_text(css("dialog"), "Its itinerary is kept")
    tab.click("Yes, cancel it")
    expect tab.texts(css("h2, .badge")) == ["Past visits", "Arriving Sat, Mar 6, 2027", "Canceled"]
    expect texts_at(dolma, "/approvals?pile=past", "td .badge") == ["Canceled"]

    for reader in [ann, dolma] {
      expect texts_at(reader, "/itineraries/{id}", "h1 .badge, .history span")
        == ["Canceled", "Registered", "Approved", "Canceled"]
      expect texts_at(reader, "/itineraries/{id}", "main button, main .button, .earliest")
        .is_empty()
    }

    expect fetched(bo, id) fails e and e.kind is :not_found
    expect dolma.send(Server.expected.week(none)).days
      .all(day => day.expected.is_empty() and day.unapproved.is_empty())

    seen = seen_by(dolma, id)
    expect replan(ann, id, plan_by(from: 10)) fails e and e.message.contains("was canceled")
    expect cancels(ann, id) fails e and e.message.contains("was canceled")
    for deciding in [Server.approvals.approve(seen), Server.approvals.send_back(seen, "No")] {
      expect dolma.send(deciding) fails e and e.message.contains("was canceled")
    }
  })
}

test "a visit that's canceled on its first day is deleted, with no mail" {
  play(() => {
    (dolma, ann) = (open_site(), joined("Ann"))
    (id, since) = (approved(dolma, ann, plan_by(from: 1)), checkpoint())
    tab = ann.open_tab("/itineraries/{id}")
    tab.click("Cancel visit")
    expect tab.has_text(css("dialog"), "Its itinerary is deleted")
    tab.click("Yes, cancel it")
    expect fetched(dolma, id) fails e and e.kind is :not_found
    wait(1m)
    expect mails(since, to: "dolma") == 0
  })
}

test "a manager is mailed a correction, and not an ordinary edit" {
  play(() => {
    (_, ann) = (open_site(), joined("Ann"))
    id = registered(ann, plan_by([leh, chumathang, chumathang, chumathang, nyoma], from: 1))
    wait(24h * 3)
    since = checkpoint()
    replan(ann, id, plan_by(from: 1))
    wait(1m)
    expect mails(since, to: "dolma") == mails(since, to: "dolma", about: id) == 1
    replan(ann, id, plan_by([leh, leh, leh, leh, nyoma], from: 1))
    wait(1m)
    expect mails(since, to: "dolma") == mails(since, to: "dolma", about: id) == 1
  })
}

test "a correction and a cancellation are both mailed, though the relay was down for both" {
  play(() => {
    (dolma, ann) = (open_site(), joined("Ann"))
    id = approved(dolma, ann, plan_by(from: 1))
    wait(24h * 2)
    set_peer("smtp", :down, optional: true)
    replan(ann, id, plan_by(from: 10))
    cancels(ann, id)
    wait(each(30m, 24h * 4))

    since = checkpoint()
    set_peer("smtp", :ok)
    wait(31m)
    expect mails(since, to: "dolma") == mails(since, to: "dolma", about: id) == 2
    for words in ["Ann corrected", "Ann canceled"] {
      expect mails(since, to: "dolma", saying: words) == 1
    }
  })
}
