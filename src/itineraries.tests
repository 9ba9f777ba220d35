import server/scenarios { TestClient, anonymous, kill, start, wait }
import ../share/examples { leh, plan_by }
import ./account { joined, signed_in }
import ./main { play }
import ./setup { open_site }

with scenarios

pub fn registered(visitor: TestClient, plan: Plan = plan_by()) -> Text {
  visitor.send(Server.itineraries.register(plan))
}

pub fn fetched(reader: TestClient, id: Str) -> ShownItinerary {
  reader.send(Server.itineraries.one(id))
}

pub fn seen_by(reader: TestClient, id: Str) -> Seen<Version> {
  Seen.of(fetched(reader, id).version)
}

pub fn replan(visitor: TestClient, id: Str, plan: Plan) {
  _ = visitor.send(Server.itineraries.update(id, Edit.of(fetched(visitor, id).plan, plan)))
}

pub fn cancels(visitor: TestClient, id: Str) {
  visitor.send(Server.itineraries.cancel(seen_by(visitor, id)))
}

test "an itinerary's status follows its nights" {
  play(() => {
    (_, ann) = (open_site(), joined("Ann"))
    id = registered(ann, plan_by([leh, none]))
    expect fetched(ann, id).status is :incomplete
    replan(ann, id, plan_by([leh, leh]))
    expect fetched(ann, id).status is :breaks_policy
    replan(ann, id, plan_by())
    expect fetched(ann, id).status is :awaiting
    expect fetched(ann, id).history.map(entry => entry.happening) == [:registered, :edited]
  })
}

test "nobody registers before the site is set up" {
  play(() => {
    expect registered(joined("Ann")) fails e and e.message.contains("hasn't listed the stops")
  })
}

test "a visitor can't see, edit or cancel another's itinerary, and a manager can only see it" {
  play(() => {
    (dolma, ann, bo) = (open_site(), joined("Ann"), joined("Bo"))
    id = registered(ann)
    editing = Server.itineraries.update(id, Edit.of(plan_by(), plan_by([leh])))
    canceling = Server.itineraries.cancel(seen_by(ann, id))

    expect bo.send(Server.itineraries.mine()).is_empty()
    expect fetched(bo, id) fails e and e.kind is :not_found
    expect bo.send(Server.itineraries.visitor_email(id)) fails e and e.kind is :not_found
    expect bo.send(Server.itineraries.in_the_way(id)) fails e and e.kind is :not_found
    expect bo.send(editing) fails e and e.kind is :not_found
    expect bo.send(canceling) fails e and e.kind is :not_found
    expect fetched(anonymous(), id) fails e and e.kind is :signed_out

    expect not fetched(dolma, id).may_change and dolma.send(Server.itineraries.mine()).is_empty()
    expect dolma.send(editing) fails e and e.kind is :forbidden
    expect dolma.send(canceling) fails e and e.kind is :forbidden
  })
}

test "a screen that's behind can't overwrite or cancel a newer version" {
  play(() => {
    (_, ann) = (open_site(), joined("Ann"))
    id = registered(ann)
    canceling = Server.itineraries.cancel(seen_by(ann, id))
    replan(ann, id, plan_by(from: 12))
    editing = Server.itineraries.update(id, Edit.of(plan_by(), plan_by(from: 11)))
    expect ann.send(editing) fails e and e.code == "changed_elsewhere"
    expect ann.send(canceling) fails e and e.code == "changed_elsewhere"
  })
}

test "the first night can be tonight at the observatory, but not last night" {
  play(() => {
    (_, ann) = (open_site(), joined("Ann"))
    wait(10h)  // It's still March 1 in UTC.
    expect registered(ann, plan_by(from: 1)) fails e and e.message.contains("already passed")
    _ = registered(ann, plan_by(from: 2))
  })
}

test "someone who has set off can edit until the visit is over, but not into the past" {
  play(() => {
    (_, ann) = (open_site(), joined("Ann"))
    plan = plan_by([leh, leh], from: 1)
    id = registered(ann, plan)
    wait(72h)
    expect replan(ann, id, plan_by([leh], from: 1)) fails e and e.message.contains("your arrival")
    expect replan(ann, id, Plan { ..plan, nights_on_site: 1 }) fails e
      and e.message.contains("your stay")
    replan(ann, id, Plan { ..plan, nights_on_site: 2 })

    wait(24h)
    expect fetched(ann, id).status is :expired and not fetched(ann, id).may_change
    expect replan(ann, id, plan_by()) fails e and e.message.contains("is over")
    expect cancels(ann, id) fails e and e.message.contains("is over")
  })
}

test "an itinerary takes twenty corrections, each with its own entry, and then only other edits" {
  play(() => {
    (_, ann) = (open_site(), joined("Ann"))
    id = registered(ann, plan_by([leh], from: 1))
    wait(24h)
    for i in 0..20 {
      replan(ann, id, plan_by([if i % 2 == 0 { none } else { leh }], from: 1))
    }

    for refused in [plan_by([none], from: 1), plan_by(from: 10)] {
      expect replan(ann, id, refused) fails e and e.message.contains("20 corrections")
    }

    replan(ann, id, plan_by(from: 1))
    expect fetched(ann, id).history.map(entry => entry.happening)
      == [Happening.registered] + List.filled(20, Happening.corrected) + [Happening.edited]
  })
}

test "a visitor may have twenty visits ahead, whatever is behind them or anyone else has" {
  play(() => {
    (_, ann) = (open_site(), joined("Ann"))
    for _ in 0..20 { _ = registered(ann) }
    expect registered(ann) fails e and e.message.contains("20 visits ahead")
    _ = registered(joined("Bo"))

    wait(24h * 17)
    _ = registered(signed_in("Ann"), plan_by(from: 20))
  })
}

test "a canceled visit that's kept isn't one of the twenty" {
  play(() => {
    (_, ann) = (open_site(), joined("Ann"))
    ids = List.filled_by(20, _ => registered(ann, plan_by(from: 1)))
    wait(24h)
    cancels(ann, ids[0])
    _ = registered(ann)
    expect registered(ann) fails e and e.message.contains("20 visits ahead")
    expect ann.send(Server.itineraries.mine()).size == 21
  })
}

test "an itinerary is registered once, even if it's sent again after a restart" {
  play(() => {
    (_, ann) = (open_site(), joined("Ann"))
    same_call = ann.with_header("idempotency-key", "first")
    id = registered(same_call)
    kill()
    start([])
    expect registered(same_call) == id
    expect ann.send(Server.itineraries.mine()).map(it => it.plan) == [plan_by()]
  })
}
