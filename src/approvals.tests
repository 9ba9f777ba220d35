import calls { Edit }
import tasks
import server/scenarios { TestClient, checkpoint, kill, start, wait }
import ../share/examples { hanle, hanle_without, leh, nyoma, plan_by }
import ../share/plan { Plan }
import ./account { joined, signed_in }
import ./itineraries { cancels, fetched, registered, replan, seen_by }
import ./itinerary_mail { mails }
import ./main { play }
import ./setup { open_site }

with scenarios

// Like `sends_back` and `cancels`, this acts on the version that's saved now.
pub fn approves(manager: TestClient, id: Str) {
  manager.send(Server.approvals.approve(seen_by(manager, id)))
}

pub fn sends_back(manager: TestClient, id: Str, note: Note) {
  manager.send(Server.approvals.send_back(seen_by(manager, id), note))
}

// Registers a plan and approves it, and returns its id.
pub fn approved(manager: TestClient, visitor: TestClient, plan: Plan = plan_by()) -> Text {
  id = registered(visitor, plan)
  approves(manager, id)
  id
}

test "an edit to any field removes approval" {
  play(() => {
    (dolma, ann, plan) = (open_site(), joined("Ann"), plan_by())
    for edited in [
      Plan { ..plan, purpose: "Comets" },
      Plan { ..plan, nights_on_site: 4 },
      Plan { ..plan, nights: [some(leh)] + plan.nights },
      plan_by(from: 11),
    ] {
      id = approved(dolma, ann)
      replan(ann, id, edited)
      expect fetched(ann, id).status is :awaiting
    }
  })
}

test "an approval lasts through a save that changes nothing, and a restart" {
  play(() => {
    ann = joined("Ann")
    id = approved(open_site(), ann)
    replan(ann, id, plan_by())
    kill()
    start([])
    expect fetched(ann, id).status is :approved
  })
}

test "a decision is refused after an edit, even one that was undone" {
  play(() => {
    (dolma, ann) = (open_site(), joined("Ann"))
    id = registered(ann)
    seen = seen_by(dolma, id)
    for from in [11, 10] {
      replan(ann, id, plan_by(from: from))
      expect dolma.send(Server.approvals.approve(seen)) fails e
        and e.message.contains("while you were reading")
      expect dolma.send(Server.approvals.send_back(seen, "No")) fails e
        and e.code == "changed_elsewhere"
    }

    expect fetched(ann, id).status is :awaiting
  })
}

test "when an edit races an approval, the edited itinerary is never approved" {
  play(() => {
    (dolma, ann) = (open_site(), joined("Ann"))
    id = registered(ann)
    approving = Server.approvals.approve(seen_by(dolma, id))
    editing = Server.itineraries.update(id, Edit.of(plan_by(), plan_by(from: 11)))
    simulate(only: [], () => {
      statuses = tasks.map_index(2, i => if i == 0 {
        dolma.post_call(approving).status()
      } else {
        ann.post_call(editing).status()
      })

      history = fetched(ann, id).history.map(entry => entry.happening)
      if history == [:registered, :edited] {
        expect statuses == [400, 200]
      } else {
        expect statuses == [200, 200] and history == [:registered, :approved, :unapproved]
      }
    })

    expect fetched(ann, id).plan == plan_by(from: 11) and fetched(ann, id).status is :awaiting
  })
}

test "when a new policy races an approval, the approval is refused or withdrawn" {
  play(() => {
    (dolma, admin, ann) = (open_site(), signed_in("admin"), joined("Ann"))
    id = registered(ann)
    approving = Server.approvals.approve(seen_by(dolma, id))
    saving = Server.setup.save(Edit.of(some(hanle()), some(hanle_without([nyoma]))))
    simulate(only: [], () => {
      statuses = tasks.map_index(2, i => if i == 0 {
        dolma.post_call(approving).status()
      } else {
        admin.post_call(saving).status()
      })

      expect fetched(ann, id).status is :incomplete
      history = fetched(ann, id).history.map(entry => entry.happening)
      if history == [:registered] {
        expect statuses == [400, 200]
      } else {
        expect statuses == [200, 200] and history == [:registered, :approved, :withdrawn]
      }
    })
  })
}

test "an approval whose reply was lost isn't given again after an edit" {
  play(() => {
    (dolma, ann) = (open_site(), joined("Ann"))
    id = registered(ann)
    approving = Server.approvals.approve(seen_by(dolma, id))
    same_call = dolma.with_header("idempotency-key", "first")
    same_call.send(approving)
    replan(ann, id, plan_by(from: 11))
    same_call.send(approving)
    expect fetched(ann, id).status is :awaiting
  })
}

test "a late approval doesn't undo another manager's decision" {
  play(() => {
    dolma = open_site()
    id = registered(joined("Ann"))
    seen = seen_by(dolma, id)
    signed_in("admin").send(Server.approvals.send_back(seen, "The road is shut."))
    expect dolma.send(Server.approvals.approve(seen)) fails e and e.code == "changed_elsewhere"
  })
}

test "sending back takes away an approval, and an edit asks again" {
  play(() => {
    (dolma, ann) = (open_site(), joined("Ann"))
    id = approved(dolma, ann)
    sends_back(dolma, id, "Nyoma is full.")
    expect fetched(ann, id).status is :sent_back
    replan(ann, id, plan_by(from: 11))
    expect fetched(ann, id).status is :awaiting
  })
}

test "nothing is approved that's incomplete, breaks the policy, is one's own or is over" {
  play(() => {
    (dolma, ann) = (open_site(), joined("Ann"))
    expect approved(dolma, ann, plan_by([none])) fails e and e.message.contains("night is missing")
    expect approved(dolma, ann, plan_by([leh])) fails e and e.message.contains("breaks the policy")
    expect approved(dolma, dolma) fails e and e.message.contains("your own")

    id = registered(ann, plan_by(from: 1))
    wait(24h * 8)
    expect approves(dolma, id) fails e and e.message.contains("is over")
  })
}

test "a visitor can't decide on anything, or list everyone" {
  play(() => {
    (_, ann, bo) = (open_site(), joined("Ann"), joined("Bo"))
    seen = seen_by(ann, registered(ann))
    for deciding in [Server.approvals.approve(seen), Server.approvals.send_back(seen, "No")] {
      expect ann.send(deciding) fails e and e.kind is :forbidden
      expect bo.send(deciding) fails e and e.kind is :not_found
    }

    expect ann.send(Server.approvals.list()) fails e and e.kind is :forbidden
  })
}

// ## Several at once

pub fn versions(reader: TestClient, ids: [Text]) -> Seen<List<Version>> {
  Seen.of(ids.map(id => fetched(reader, id).version))
}

pub fn approvers(reader: TestClient, id: Str) -> List<Text> {
  fetched(reader, id).history.filter(it => it.happening is :approved).map(it => it.name)
}

test "each that can't be approved is given its reason, and the rest are approved and mailed" {
  play(() => {
    (dolma, ann, bo) = (open_site(), joined("Ann"), joined("Bo"))
    ids = [
      registered(dolma),
      registered(ann),
      registered(ann, plan_by(from: 17)),
      registered(bo, plan_by([leh])),
      registered(bo),
      registered(bo),
      registered(bo, plan_by(from: 20)),
    ]

    ticked = versions(dolma, ids + [ids[1]])
    replan(bo, ids[4], plan_by(from: 11))
    cancels(bo, ids[5])
    (unticked, since) = (registered(ann, plan_by(from: 30)), checkpoint())
    tally = dolma.send(Server.approvals.approve_each(ticked))
    expect tally.approved == [ids[1], ids[6]] and tally.already_approved == [ids[1]]
    expect tally.refused.map(it => it.id) == [ids[0], ids[2], ids[3], ids[4], ids[5]]
    expect tally.refused.map(it => it.reason) == [
      "You can't decide on your own itinerary.",
      "This itinerary can't be approved, since it shares a night with another that's approved.",
      "This itinerary can't be approved, since it breaks the policy.",
      "This itinerary changed while you were reading it. Read it again before you decide.",
      "This itinerary is gone, since its visitor canceled it.",
    ]

    wait(1m)
    for id in ids.filter(it => it != ids[5]) + [unticked] {
      times = tally.approved.count(it => it == id)
      expect approvers(dolma, id).size == times
      expect mails(since, about: id, saying: "was approved") == times
    }
  })
}

test "a visitor's request to approve several is refused, and approves nothing" {
  play(() => {
    (dolma, ann, bo) = (open_site(), joined("Ann"), joined("Bo"))
    ids = [registered(ann), registered(bo)]
    approving = Server.approvals.approve_each(versions(dolma, ids))
    expect bo.send(approving) fails e and e.kind is :forbidden
    expect ids.all(id => fetched(dolma, id).status is :awaiting)
  })
}

test "when two managers approve the same party during an edit, each approval is recorded once" {
  play(() => {
    (dolma, admin, ann, bo) = (open_site(), signed_in("admin"), joined("Ann"), joined("Bo"))
    (anns, bos) = (registered(ann), registered(bo))
    approving = Server.approvals.approve_each(versions(dolma, [anns, bos]))
    editing = Server.itineraries.update(bos, Edit.of(plan_by(), plan_by(from: 11)))
    simulate(only: [], () => {
      counted = tasks
        .map_index(3, i => if i < 2 {
          (if i == 0 { dolma } else { admin }).send(approving).approved
        } else {
          _ = bo.send(editing)
          List<Text>()
        })
        .flat_map(it => it)

      expect approvers(ann, anns).size == 1 and counted.count(id => id == anns) == 1
      expect approvers(bo, bos).size == counted.count(id => id == bos) <= 1
      expect fetched(bo, bos).status is :awaiting
    })
  })
}
