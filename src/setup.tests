import server/scenarios { TestClient, anonymous, wait }
import ./account { joined, signed_in }
import ../share/examples { chumathang, hanle, hanle_without, leh, march, nyoma, plan_by, village }
import ../share/mountain { ClosedStop }
import ./approvals { approved }
import ./itineraries { fetched, registered, seen_by }
import ./main { play }
import ./people { invited }

with scenarios

// Returns Dolma, a manager who has set the site up.
pub fn open_site() -> TestClient {
  (dolma, _) = invited("Dolma", :manager)
  set_mountain(dolma, hanle())
  dolma
}

pub fn set_mountain(manager: TestClient, mountain: Mountain) {
  _ = manager.send(Server.setup.save(Edit.of(manager.send(Server.setup.current()), some(mountain))))
}

test "a visitor can't change the site, and a stranger can't read it" {
  play(() => {
    saving = Server.setup.save(Edit.of(none, some(hanle())))
    expect joined("Ann").send(saving) fails e and e.kind is :forbidden
    expect anonymous().send(Server.setup.current()) fails e and e.kind is :signed_out
  })
}

test "one manager's save doesn't overwrite another's" {
  play(() => {
    set_mountain(open_site(), hanle_without([nyoma]))
    late = Edit.of(some(hanle()), some(Mountain { ..hanle(), altitude: 4_400 }))
    expect signed_in("admin").send(Server.setup.save(late)) fails e
      and e.code == "changed_elsewhere"
  })
}

test "removing a stop withdraws just the approvals that used it, for good" {
  play(() => {
    (dolma, ann) = (open_site(), joined("Ann"))
    by_nyoma = approved(dolma, ann)
    by_village = approved(dolma, ann, plan_by([leh, leh, leh, chumathang, village], from: 20))
    expect dolma.send(Server.setup.at_risk(hanle_without([nyoma]))).map(it => it.id) == [by_nyoma]

    set_mountain(dolma, hanle_without([nyoma]))
    expect fetched(ann, by_nyoma).status is :incomplete
    expect fetched(ann, by_village).status is :approved
    set_mountain(dolma, hanle())
    expect fetched(ann, by_nyoma).status is :awaiting
  })
}

test "a manager can't say which stops have closed, or when" {
  play(() => {
    (dolma, ann) = (open_site(), joined("Ann"))
    id = approved(dolma, ann)
    later = ClosedStop { id: nyoma, name: "Nyoma", altitude: 4_180, closed_on: march(20) }
    forged = Mountain { ..hanle_without([nyoma]), closed_stops: [later] }
    expect dolma.send(Server.setup.at_risk(forged)).map(it => it.id) == [id]
    set_mountain(dolma, forged)
    expect fetched(ann, id).mountain.closed_stops == [ClosedStop { ..later, closed_on: march(1) }]
  })
}

test "a stricter policy reaches those on the way, but not those who have arrived" {
  play(() => {
    (dolma, ann) = (open_site(), joined("Ann"))
    (arrived, due_today) =
      (approved(dolma, ann, plan_by(from: 1)), approved(dolma, joined("Bo"), plan_by(from: 2)))
    wait(24h * 6)
    var stricter = hanle()
    stricter.policy.nightly_climb = 300
    set_mountain(dolma, stricter)
    expect fetched(dolma, due_today).status is :breaks_policy
    expect fetched(ann, arrived).status is :approved and fetched(ann, arrived).mountain == hanle()
    expect ann.send(Server.itineraries.to_edit(arrived)).mountain == stricter
    wait(48h)
    expect fetched(ann, arrived).status is :completed
  })
}

test "an approval goes by the policy at that moment, and not the one that was on the screen" {
  play(() => {
    dolma = open_site()
    seen = seen_by(dolma, registered(joined("Ann")))
    set_mountain(signed_in("admin"), Mountain { ..hanle(), altitude: 5_000 })
    expect dolma.send(Server.approvals.approve(seen)) fails e
      and e.message.contains("breaks the policy")
  })
}

test "a new time zone doesn't reopen a visit that's over" {
  play(() => {
    (dolma, ann) = (open_site(), joined("Ann"))
    set_mountain(dolma, Mountain { ..hanle(), time_zone: :china })
    id = approved(dolma, ann, plan_by(from: 1))

    // Her last night was March 8. It's now 01:00 on the 9th in China, and 22:30 on the 8th in
    // India.
    wait(24h * 7 + 8h)
    expect fetched(ann, id).status is :completed
    expect set_mountain(dolma, hanle()) fails e and e.message.contains("still yesterday")
    expect fetched(ann, id).status is :completed

    wait(90m)
    set_mountain(dolma, hanle())
    expect fetched(ann, id).status is :completed
  })
}
