import server/scenarios { Checkpoint, checkpoint, kill, set_peer, start, wait }
import ../share/examples { hanle, plan_by }
import ../share/plan { Plan }
import ./account { joined, signed_in }
import ./approvals { approved }
import ./before_check_ins { play_from_before_check_ins, upgrade_to_check_ins }
import ./check_ins { checks_in, takes_back, wait_until }
import ./itineraries { cancels, replan }
import ./itinerary_mail { mails }
import ./main { play }
import ./overdue { writes_note }
import ./people { invited }
import ./setup { open_site, set_mountain }

with scenarios

// Ann, Dolma and the admin have each had that many.
fn expect_mails(since: Checkpoint, id: Str, count: Int) {
  for name in ["ann", "dolma", "admin"] {
    expect mails(since, to: name, about: id, saying: "overdue") == count
  }
}

test "the visitor and the managers are mailed by 10:10, and once however long it lasts" {
  play(() => {
    (dolma, ann, _) = (open_site(), joined("ann"), joined("bo"))
    signed_in("admin").send(Server.people.set_disabled(invited("left", :manager).1, true))
    id = approved(dolma, ann, plan_by(from: 1))
    wait_until(3, 9)
    since = checkpoint()
    for day in 1..=3 { checks_in(ann, id, day) }
    wait_until(5, 9, minute: 59)
    expect mails(since) == 0
    wait(11m)
    expect_mails(since, id, 1)
    expect mails(since) == 3

    var stricter = hanle()
    stricter.policy.nightly_climb = 400
    set_mountain(dolma, stricter)
    kill()
    start([])

    // Neither of these ends it.
    wait_until(7, 12)
    checks_in(ann, id, 4)
    replan(ann, id, Plan { ..plan_by(from: 1), purpose: "Comets" })
    wait_until(12, 12)
    expect_mails(since, id, 1)
  })
}

test "taking a check-in back brings a second mail, even if it's straight away" {
  play(() => {
    (dolma, ann) = (open_site(), joined("ann"))
    (id, since) = (approved(dolma, ann, plan_by(from: 1)), checkpoint())
    wait_until(2, 19, minute: 1)
    checks_in(ann, id, 2)
    wait(each(1s, 1h))
    expect_mails(since, id, 1)
    takes_back(dolma, id, 2)
    wait(10m)
    expect_mails(since, id, 2)
  })
}

test "a second mail goes when a note runs out, and none once the watch is stopped" {
  play(() => {
    (dolma, ann) = (open_site(), joined("ann"))
    (id, since) = (approved(dolma, ann, plan_by(from: 1)), checkpoint())
    wait_until(2, 12)
    writes_note(dolma, id)
    wait_until(3, 9, minute: 59)
    expect_mails(since, id, 1)
    wait(11m)
    expect_mails(since, id, 2)
    writes_note(dolma, id, stops_watching: true)
    wait_until(5, 12)
    expect_mails(since, id, 2)
  })
}

test "a manager who is overdue gets one mail" {
  play(() => {
    (dolma, since) = (open_site(), checkpoint())
    id = approved(signed_in("admin"), dolma, plan_by(from: 1))
    wait_until(2, 12)
    for name in ["dolma", "admin"] {
      expect mails(since, to: name, about: id, saying: "overdue") == 1
    }
  })
}

test "a mail waits for the relay, unless its reader is no longer a manager" {
  play(() => {
    (dolma, ann, (_, pema_id)) = (open_site(), joined("ann"), invited("pema", :manager))
    id = approved(dolma, ann, plan_by(from: 1))
    wait_until(2, 9)
    set_peer("smtp", :down)
    wait_until(7, 12)
    signed_in("admin").send(Server.people.set_role(pema_id, :visitor))
    since = checkpoint()
    set_peer("smtp", :ok)
    wait(15m)
    expect_mails(since, id, 1)
    expect mails(since, to: "pema", about: id, saying: "overdue") == 0
  })
}

type Ending = check_in | note | postpone | cancel

test "a mail that has waited is dropped once they're no longer overdue" {
  play(() => {
    (dolma, ann) = (open_site(), joined("ann"))
    id = approved(dolma, ann, plan_by(from: 1))
    wait_until(2, 9)
    set_peer("smtp", :down)
    wait_until(2, 12)
    match Ending.all[each(0..4)] {
      :check_in => checks_in(ann, id, 1)
      :note => writes_note(dolma, id)
      :postpone => replan(ann, id, plan_by(from: 10))
      :cancel => cancels(ann, id)
    }

    since = checkpoint()
    set_peer("smtp", :ok)
    wait(30m)
    expect_mails(since, id, 0)
  })
}

test "a server that was stopped at 10:00 mails within 10 minutes of starting" {
  play_from_before_check_ins(() => {
    (dolma, ann) = (open_site(), joined("ann"))
    (id, since) = (approved(dolma, ann, plan_by(from: 1)), checkpoint())
    wait_until(4, 12)
    upgrade_to_check_ins()
    wait_until(5, 9)
    kill()
    wait_until(5, 15)
    expect_mails(since, id, 0)
    start([])
    wait(10m)
    expect_mails(since, id, 1)
  })
}

// A mail can arrive twice if the server dies just as the relay takes it.
test "whatever fails at 10:00, everyone is mailed" {
  set_time_limit(5m)
  play(() => {
    (dolma, ann) = (open_site(), joined("ann"))
    (id, since) = (approved(dolma, ann, plan_by(from: 1)), checkpoint())
    wait_until(2, 9, minute: 59)
    wait(58s)
    simulate(() => wait(5s))
    wait(30m)
    for name in ["ann", "dolma", "admin"] {
      expect mails(since, to: name, about: id, saying: "overdue") >= 1
    }
  })
}
