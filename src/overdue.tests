import server/scenarios { TestClient, kill, start }
import ../share/examples { hanle, hanle_without, leh, nyoma, plan_by }
import ../share/mountain { Mountain }
import ../share/plan { Plan }
import ./account { joined, signed_in }
import ./approvals { approved, approves, sends_back }
import ./before_check_ins { play_from_before_check_ins, upgrade_to_check_ins }
import ./check_ins { checks_in, days_checked_in, takes_back, wait_until }
import ./itineraries { cancels, fetched, registered, replan }
import ./main { play }
import ./setup { open_site, set_mountain }
import ./people

with scenarios

// Each is a name, the last check-in if there is one, and the first unanswered night.
fn overdue_now(manager: TestClient) -> List<Text> {
  listed = manager.send(Server.overdue.list())
  expect manager.send(Server.overdue.count()) == listed.size
  listed.map(it => {
    last = it.last_check_in.map(made => "{made.date.day} {made.place_name}") else "none"
    "{it.visitor}: {last}, {it.unanswered.day} {it.place}"
  })
}

test "someone who checks in each evening is never overdue" {
  play(() => {
    (dolma, ann) = (open_site(), joined("Ann"))
    id = approved(dolma, ann, plan_by(from: 1))
    for day in 1..=10 {
      wait_until(day, 20)
      expect overdue_now(dolma).is_empty()
      if day <= 6 {
        checks_in(if day < 6 { ann } else { dolma }, id, day)
      }
    }
  })
}

test "someone who goes silent is listed from 10:00, through a withdrawal, a restart and the visit's end" {
  play(() => {
    (dolma, ann) = (open_site(), joined("Ann"))
    id = approved(dolma, ann, plan_by(from: 1))
    wait_until(3, 20)
    for day in 1..=3 { checks_in(ann, id, day) }
    wait_until(5, 9, minute: 59)
    expect overdue_now(dolma).is_empty()
    wait_until(5, 10)
    expect overdue_now(dolma) == ["Ann: 3 Leh, 4 Chumathang"]

    var stricter = hanle()
    stricter.policy.nightly_climb = 400
    set_mountain(dolma, stricter)
    expect fetched(ann, id).status is :breaks_policy
    kill()
    start([])
    wait_until(12, 12)
    expect overdue_now(dolma) == ["Ann: 3 Leh, 4 Chumathang"]
    checks_in(dolma, id, 6)
    expect overdue_now(dolma).is_empty()
  })
}

test "a later night's check-in answers for an earlier one, until it's taken back" {
  play(() => {
    (dolma, ann) = (open_site(), joined("Ann"))
    id = approved(dolma, ann, plan_by(from: 1))
    wait_until(2, 10)
    expect overdue_now(dolma) == ["Ann: none, 1 Leh"]
    wait_until(2, 19)
    checks_in(ann, id, 2)
    expect overdue_now(dolma).is_empty() and days_checked_in(ann, id) == [2]
    wait_until(2, 20)
    takes_back(dolma, id, 2)
    expect overdue_now(dolma) == ["Ann: none, 1 Leh"]
  })
}

test "someone who goes back down is still watched, though they've lost their approval" {
  play(() => {
    (dolma, ann) = (open_site(), joined("Ann"))
    id = approved(dolma, ann, plan_by(from: 1))
    wait_until(4, 18)
    for day in 1..=4 { checks_in(ann, id, day) }
    replan(ann, id, plan_by([leh, leh, leh, leh, nyoma], from: 1))
    wait_until(5, 9, minute: 59)
    expect overdue_now(dolma).is_empty()
    wait_until(5, 10)
    expect overdue_now(dolma) == ["Ann: 3 Leh, 4 Leh"]
  })
}

test "an itinerary is only watched from an approval or a check-in, until it's canceled" {
  play(() => {
    (dolma, bo, cy, di) = (open_site(), joined("Bo"), joined("Cy"), joined("Di"))
    _ = registered(bo, plan_by(from: 1))
    canceled = approved(dolma, cy, plan_by(from: 1))
    checks_in(cy, canceled, 1)
    cancels(cy, canceled)
    checks_in(di, registered(di, plan_by([leh, none], from: 1)), 1)
    wait_until(each(3, 12), 10)
    expect overdue_now(dolma) == ["Di: 1 Leh, 2 no stop"]
  })
}

test "a closed stop, a disabled account and a time zone that's behind leave someone overdue" {
  play(() => {
    (dolma, ann) = (open_site(), joined("Ann"))
    _ = approved(dolma, ann, plan_by(from: 1))
    wait_until(2, 10, minute: 10)
    people = dolma.send(Server.people.list()).filter(it => it.name == "Ann")
    dolma.send(Server.people.set_disabled(people[0].id, true))
    for _ in 0..2 {
      set_mountain(dolma, Mountain { ..hanle_without([leh]), time_zone: :pakistan })
      expect overdue_now(dolma) == ["Ann: none, 1 Leh (no longer listed)"]
    }
  })
}

pub fn writes_note(manager: TestClient, id: Str, stops_watching: Bool = false) {
  manager.send(Server.overdue.write_note(id, "Phoned, fine", stops_watching))
}

test "a note lasts until 10:00 the next day, and Stop watching until the next check-in" {
  play(() => {
    (dolma, ann) = (open_site(), joined("Ann"))
    id = approved(dolma, ann, plan_by(from: 1))
    wait_until(2, 12)
    version = fetched(dolma, id).version
    expect writes_note(ann, id) fails e and e.kind is :forbidden
    writes_note(dolma, id)
    expect writes_note(dolma, id) fails e and e.message.contains("isn't overdue")
    expect fetched(ann, id).status is :approved and fetched(ann, id).version == version
    wait_until(3, 9, minute: 59)
    expect overdue_now(dolma).is_empty()
    wait_until(3, 10)
    expect overdue_now(dolma) == ["Ann: none, 1 Leh"]

    wait_until(3, 12)
    writes_note(dolma, id, stops_watching: true)
    wait_until(4, 20)
    expect overdue_now(dolma).is_empty()
    checks_in(ann, id, 4)
    wait_until(6, 9, minute: 59)
    expect overdue_now(dolma).is_empty()
    wait_until(6, 10)
    expect overdue_now(dolma) == ["Ann: 4 Chumathang, 5 Nyoma"]
  })
}

test "a new approval starts the watch again, and an edit or a sending back doesn't" {
  play(() => {
    (dolma, ann) = (open_site(), joined("Ann"))
    id = approved(dolma, ann, plan_by(from: 1))
    wait_until(2, 12)
    writes_note(dolma, id, stops_watching: true)
    wait_until(4, 12)
    replan(ann, id, Plan { ..plan_by(from: 1), purpose: "Comets" })
    sends_back(dolma, id, "Why?")
    expect overdue_now(dolma).is_empty()
    approves(dolma, id)
    expect overdue_now(dolma) == ["Ann: none, 1 Leh"]
  })
}

test "a note on a visit that's over, written before 10:00, lasts until 10:00 the next day" {
  play(() => {
    dolma = open_site()
    id = approved(dolma, joined("Ann"), plan_by(from: 1))
    wait_until(12, 9)
    writes_note(dolma, id)
    wait_until(13, 9, minute: 59)
    expect overdue_now(dolma).is_empty()
    wait_until(13, 10)
    expect overdue_now(dolma).size == 1
  })
}

test "the list is in the order of the unanswered nights, and then of the names" {
  play(() => {
    dolma = open_site()
    for (name, from) in [("Cy", 2), ("Zed", 1), ("bo", 2), ("Ann", 2), ("Di", 3)] {
      _ = approved(dolma, joined(name), plan_by(from: from))
    }

    wait_until(3, 10)
    expect dolma.send(Server.overdue.list()).map(it => it.email)
      == ["Zed", "Ann", "bo", "Cy"].map(name => "{name}@example.com")
    expect signed_in("Ann").send(Server.overdue.list()) fails e and e.kind is :forbidden
  })
}

test "no night is due that's dated before a release with check-ins first ran" {
  play_from_before_check_ins(() => {
    dolma = open_site()
    _ = approved(dolma, joined("Ann"), plan_by(from: 1))
    set_mountain(dolma, Mountain { ..hanle(), altitude: 3_500 })
    _ = approved(dolma, joined("Bo"), Plan { ..plan_by([], from: 1), nights_on_site: 1 })
    wait_until(4, 12)
    upgrade_to_check_ins()
    expect overdue_now(dolma).is_empty()

    wait_until(5, 9)
    kill()
    wait_until(5, 15)
    start([])
    expect overdue_now(dolma) == ["Ann: none, 4 Chumathang"]
  })
}
