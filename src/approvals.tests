import calls { Edit }
import tasks
import server/scenarios { TestClient, kill, start, wait }
import ../share/examples { hanle, leh, plan_by }
import ../share/plan { Plan }
import ./account { joined, signed_in }
import ./itineraries { fetched, registered, replan, seen_by }
import ./main { play }
import ./setup { open_site, without_nyoma }

with scenarios

// Registers a plan and approves it, and returns its id.
pub fn approved(manager: TestClient, visitor: TestClient, plan: Plan = plan_by()) -> Text {
  id = registered(visitor, plan)
  manager.send(Server.approvals.approve(seen_by(manager, id)))
  id
}

test "an edit to any field removes approval" {
  play(() => {
    (dolma, ann, plan) = (open_site(), joined("Ann"), plan_by())
    for edited in [
      Plan { ..plan, purpose: "Comets" },
      Plan { ..plan, nights_on_site: 4 },
      Plan { ..plan, nights: [some(leh)] + plan.nights },
      plan_by(from: 11),
    ] {
      id = approved(dolma, ann)
      replan(ann, id, edited)
      expect fetched(ann, id).status is :awaiting
    }
  })
}

test "an approval lasts through a save that changes nothing, and a restart" {
  play(() => {
    ann = joined("Ann")
    id = approved(open_site(), ann)
    replan(ann, id, plan_by())
    kill()
    start([])
    expect fetched(ann, id).status is :approved
  })
}

test "a decision is refused after an edit, even one that was undone" {
  play(() => {
    (dolma, ann) = (open_site(), joined("Ann"))
    id = registered(ann)
    seen = seen_by(dolma, id)
    for from in [11, 10] {
      replan(ann, id, plan_by(from: from))
      expect dolma.send(Server.approvals.approve(seen)) fails e
        and e.message.contains("while you were reading")
      expect dolma.send(Server.approvals.send_back(seen, "No")) fails e
        and e.code == "changed_elsewhere"
    }

    expect fetched(ann, id).status is :awaiting
  })
}

test "when an edit races an approval, the edited itinerary is never approved" {
  play(() => {
    (dolma, ann) = (open_site(), joined("Ann"))
    id = registered(ann)
    approving = Server.approvals.approve(seen_by(dolma, id))
    editing = Server.itineraries.update(id, Edit.of(plan_by(), plan_by(from: 11)))
    simulate(only: [], () => {
      statuses = tasks.map_index(2, i => if i == 0 {
        dolma.post_call(approving).status()
      } else {
        ann.post_call(editing).status()
      })

      history = fetched(ann, id).history.map(entry => entry.happening)
      if history == [:registered, :edited] {
        expect statuses == [400, 200]
      } else {
        expect statuses == [200, 200] and history == [:registered, :approved, :unapproved]
      }
    })

    expect fetched(ann, id).plan == plan_by(from: 11) and fetched(ann, id).status is :awaiting
  })
}

test "when a new policy races an approval, the approval is refused or withdrawn" {
  play(() => {
    (dolma, admin, ann) = (open_site(), signed_in("admin"), joined("Ann"))
    id = registered(ann)
    approving = Server.approvals.approve(seen_by(dolma, id))
    saving = Server.setup.save(Edit.of(some(hanle()), some(without_nyoma())))
    simulate(only: [], () => {
      statuses = tasks.map_index(2, i => if i == 0 {
        dolma.post_call(approving).status()
      } else {
        admin.post_call(saving).status()
      })

      expect fetched(ann, id).status is :incomplete
      history = fetched(ann, id).history.map(entry => entry.happening)
      if history == [:registered] {
        expect statuses == [400, 200]
      } else {
        expect statuses == [200, 200] and history == [:registered, :approved, :withdrawn]
      }
    })
  })
}

test "an approval whose reply was lost isn't given again after an edit" {
  play(() => {
    (dolma, ann) = (open_site(), joined("Ann"))
    id = registered(ann)
    approving = Server.approvals.approve(seen_by(dolma, id))
    same_call = dolma.with_header("idempotency-key", "first")
    same_call.send(approving)
    replan(ann, id, plan_by(from: 11))
    same_call.send(approving)
    expect fetched(ann, id).status is :awaiting
  })
}

test "a late approval doesn't undo another manager's decision" {
  play(() => {
    dolma = open_site()
    id = registered(joined("Ann"))
    seen = seen_by(dolma, id)
    signed_in("admin").send(Server.approvals.send_back(seen, "The road is shut."))
    expect dolma.send(Server.approvals.approve(seen)) fails e and e.code == "changed_elsewhere"
  })
}

test "sending back takes away an approval, and an edit asks again" {
  play(() => {
    (dolma, ann) = (open_site(), joined("Ann"))
    id = approved(dolma, ann)
    dolma.send(Server.approvals.send_back(seen_by(dolma, id), "Nyoma is full."))
    expect fetched(ann, id).status is :sent_back
    replan(ann, id, plan_by(from: 11))
    expect fetched(ann, id).status is :awaiting
  })
}

test "nothing is approved that's incomplete, breaks the policy, is one's own or is over" {
  play(() => {
    (dolma, ann) = (open_site(), joined("Ann"))
    expect approved(dolma, ann, plan_by([none])) fails e and e.message.contains("night is missing")
    expect approved(dolma, ann, plan_by([leh])) fails e and e.message.contains("breaks the policy")
    expect approved(dolma, dolma) fails e and e.message.contains("your own")

    id = registered(ann, plan_by(from: 1))
    wait(24h * 8)
    expect dolma.send(Server.approvals.approve(seen_by(dolma, id))) fails e
      and e.message.contains("is over")
  })
}

test "a visitor can't decide on anything, or list everyone" {
  play(() => {
    (_, ann, bo) = (open_site(), joined("Ann"), joined("Bo"))
    seen = seen_by(ann, registered(ann))
    for deciding in [Server.approvals.approve(seen), Server.approvals.send_back(seen, "No")] {
      expect ann.send(deciding) fails e and e.kind is :forbidden
      expect bo.send(deciding) fails e and e.kind is :not_found
    }

    expect ann.send(Server.approvals.list()) fails e and e.kind is :forbidden
  })
}
