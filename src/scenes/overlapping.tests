// A visitor has more than one itinerary for the same nights.
import tasks
import test_tabs { css }
import server/scenarios { wait }
import ../../share/examples { plan_by }
import ../account { joined, signed_in }
import ../approvals { approved, approves, sends_back }
import ../expected
import ../itineraries { cancels, fetched, registered, replan, seen_by }
import ../main { play }
import ../setup { open_site }

with scenarios, test_tabs

test "a second itinerary for the same night waits, and says which one is in the way" {
  play(() => {
    (dolma, ann) = (open_site(), joined("Ann"))
    first = approved(dolma, ann, plan_by(from: 1))
    id = registered(ann, plan_by(from: 8))
    expect approves(dolma, id) fails e and e.message.contains("shares a night")
    expect fetched(ann, id).status is :awaiting
    _ = approved(dolma, joined("Bo"), plan_by(from: 1))

    (own_tab, office) = (ann.open_tab("/itineraries/{id}"), dolma.open_tab("/itineraries/{id}"))
    for tab in [own_tab, office] {
      expect tab.texts(css(".in-the-way a"))
        == ["First night Mon, Mar 1, 2027, leaving Tue, Mar 9, 2027"]
      expect tab.attribute(css(".in-the-way a"), "href") == "/itineraries/{first}"
    }

    expect office.is_disabled("Approve")

    // It may start on the day that the first one leaves.
    replan(ann, id, plan_by(from: 9))
    wait(15s)
    office.click("Read the new version")
    expect own_tab.count(css(".in-the-way")) == 0 and office.count(css(".in-the-way")) == 0
    office.click("Approve")
    expect fetched(ann, id).status is :approved and fetched(ann, first).status is :approved
  })
}

test "when two managers each approve one at the same moment, just one succeeds" {
  play(() => {
    (dolma, admin, ann) = (open_site(), signed_in("admin"), joined("Ann"))
    ids = List.filled_by(2, _ => registered(ann, plan_by(from: 1)))
    approvals = ids.map(id => Server.approvals.approve(seen_by(dolma, id)))
    simulate(only: [], () => {
      statuses = tasks.map_index(2, i => if i == 0 {
        dolma.post_call(approvals[0]).status()
      } else {
        admin.post_call(approvals[1]).status()
      })

      expect statuses.sorted() == [200, 400]
      march_6 = copy dolma.send(Server.expected.week(none)).days[5]
      winner = if statuses[0] == 200 { 0 } else { 1 }
      expect march_6.expected.map(it => (it.visit.id, it.stage)) == [(ids[winner], :arriving)]

      sends_back(dolma, ids[winner], "Take the other.")
      approves(admin, ids[1 - winner])
    })

    expect dolma.open_tab("/expected").texts(css(".on-site"))[5] == "1 on site"
  })
}

test "a canceled itinerary is in nobody's way, and nothing is in its way" {
  play(() => {
    (dolma, ann) = (open_site(), joined("Ann"))
    (first, id) = (approved(dolma, ann, plan_by(from: 1)), registered(ann, plan_by(from: 8)))
    wait(24h)
    cancels(ann, first)
    approves(dolma, id)
    expect ann.send(Server.itineraries.in_the_way(first)).is_empty()
  })
}

test "the nights of a visit that's over aren't approved again either" {
  play(() => {
    (dolma, ann) = (open_site(), joined("Ann"))
    (first, id) = (approved(dolma, ann, plan_by(from: 1)), registered(ann, plan_by(from: 8)))
    wait(24h * 8)
    expect fetched(ann, first).status is :completed
    expect approves(dolma, id) fails e and e.message.contains("shares a night")
  })
}
