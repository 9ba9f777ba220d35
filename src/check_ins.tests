import calls { Edit }
import tasks
import server/scenarios { TestClient, checkpoint, set_peer, wait }
import ../share/examples { chumathang, hanle_without, leh, march, nyoma, plan_by }
import ../share/status { Happening }
import ./account { joined, signed_in }
import ./approvals { approved }
import ./correction { CorrectedNight }
import ./itineraries { cancels, fetched, registered, replan, seen_by }
import ./itinerary_mail { mails }
import ./main { play }
import ./setup { open_site, set_mountain }

with scenarios

// Waits until that time in March, by the observatory's clock.
pub fn wait_until(day: Int, hour: Int, minute: Int = 0) {
  then = march(day).start_of_day() + 1h * hour + 1m * (minute - 330)
  wait(Duration.from_ms(then.ms() - checkpoint().at))
}

pub fn night_shown(reader: TestClient, id: Str, day: Int) -> Seen<ShownNight> {
  Seen.of(ShownNight { id, date: march(day), place: fetched(reader, id).plan.place_on(march(day)) })
}

pub fn checks_in(client: TestClient, id: Str, day: Int) {
  client.send(Server.check_ins.add(night_shown(client, id, day)))
}

pub fn check_in_shown(reader: TestClient, id: Str, day: Int) -> Seen<ShownCheckIn> {
  found = fetched(reader, id).check_ins.first_where(it => it.date == march(day))
  Seen.of(ShownCheckIn { id, check_in: found else panic("that night isn't checked in") })
}

pub fn takes_back(manager: TestClient, id: Str, day: Int) {
  manager.send(Server.check_ins.take_back(check_in_shown(manager, id, day)))
}

pub fn days_checked_in(reader: TestClient, id: Str) -> List<Int> {
  fetched(reader, id).check_ins.map(it => Int(it.date.day)).sorted()
}

test "each night up to the arrival takes one check-in from its own date on, and approval stays" {
  play(() => {
    (dolma, ann) = (open_site(), joined("Ann"))
    id = approved(dolma, ann, plan_by(from: 1))
    for day in 1..=6 {
      wait_until(day, 23, minute: 59)
      expect checks_in(ann, id, day + 1) fails e and e.kind is :invalid
      checks_in(if day < 6 { ann } else { dolma }, id, day)
      checks_in(ann, id, day)
    }

    expect fetched(ann, id).status is :approved
    expect fetched(ann, id).history[2..].map(it => "{it.name} at {it.check_in?.place_name else ""}")
      == [
        "Ann at Leh",
        "Ann at Leh",
        "Ann at Leh",
        "Ann at Chumathang",
        "Ann at Nyoma",
        "Dolma at Hanle Observatory",
      ]

    for day in [7, 10] {
      wait_until(day, 12)
      expect checks_in(ann, id, 7) fails e and e.kind is :invalid
    }
  })
}

test "another visitor gets the same answer as for an itinerary that doesn't exist" {
  play(() => {
    (_, ann, bo) = (open_site(), joined("Ann"), joined("Bo"))
    night = night_shown(ann, registered(ann, plan_by(from: 1)), 1).value
    replies = [night, ShownNight { ..night, id: "nothing" }].map(it => {
      bo.post_call(Server.check_ins.add(Seen.of(it)))
    })

    expect replies.all(it => it.status() == 404) and replies[0].body == replies[1].body
  })
}

test "a missing night takes no check-in, and the others do even once the visit is over" {
  play(() => {
    (dolma, ann) = (open_site(), joined("Ann"))
    id = registered(ann, plan_by([leh, none, leh], from: 2))
    wait_until(2, 20)
    checks_in(ann, id, 2)
    set_mountain(dolma, hanle_without([leh]))
    wait_until(9, 12)
    for day in [1, 3, 4] {
      expect checks_in(ann, id, day) fails e and e.kind is :invalid
    }

    checks_in(ann, id, 5)
    expect days_checked_in(ann, id) == [2, 5] and fetched(ann, id).status is :expired
  })
}

test "changing tonight's checked-in place is a correction, which removes just that check-in" {
  play(() => {
    (dolma, ann) = (open_site(), joined("Ann"))
    id = approved(dolma, ann, plan_by(from: 1))
    wait_until(4, 18)
    for day in 1..=4 { checks_in(ann, id, day) }
    (stale, since) = (night_shown(dolma, id, 4), checkpoint())
    replan(ann, id, plan_by([leh, leh, leh, leh, nyoma], from: 1))
    expect fetched(ann, id).history.last()?.corrected_nights
      == [CorrectedNight { date: march(4), was: "Chumathang", now: "Leh" }]
    expect fetched(ann, id).status is :breaks_policy and days_checked_in(ann, id) == [1, 2, 3]
    wait(1m)
    expect mails(since, to: "dolma") == 1

    expect dolma.send(Server.check_ins.add(stale)) fails e and e.code == "changed_elsewhere"
    checks_in(ann, id, 4)
    expect fetched(ann, id).check_ins.last()?.place_name == "Leh"

    // Tomorrow is still hers to change.
    replan(ann, id, plan_by([leh, leh, leh, leh, chumathang, nyoma], from: 1))
    expect fetched(ann, id).history.last()?.happening == :edited
    expect days_checked_in(ann, id) == [1, 2, 3, 4]
  })
}

test "a check-in stops no decision, and its itinerary is kept if it's canceled that day" {
  play(() => {
    (dolma, cy) = (open_site(), joined("Cy"))
    id = registered(cy, plan_by(from: 1))
    read = seen_by(dolma, id)
    checks_in(cy, id, 1)
    dolma.send(Server.approvals.approve(read))
    cancels(cy, id)
    expect fetched(cy, id).status is :canceled
    wait_until(2, 20)
    expect takes_back(dolma, id, 1) fails e and e.message.contains("was canceled")
    for client in [cy, dolma] {
      expect checks_in(client, id, 2) fails e and e.message.contains("was canceled")
    }
  })
}

test "only a manager takes back a check-in, and only the one that they saw" {
  play(() => {
    (dolma, ann) = (open_site(), joined("Ann"))
    id = approved(dolma, ann, plan_by(from: 1))
    wait_until(each(2, 12), 20)
    for day in 1..=2 { checks_in(ann, id, day) }
    expect takes_back(ann, id, 1) fails e and e.kind is :forbidden

    taking_back = Server.check_ins.take_back(check_in_shown(dolma, id, 1))
    takes_back(signed_in("admin"), id, 1)
    expect days_checked_in(ann, id) == [2] and fetched(ann, id).status.is_approved()
    expect dolma.send(taking_back) fails e and e.message.contains("already gone")
    wait(1m)
    checks_in(ann, id, 1)
    expect dolma.send(taking_back) fails e and e.code == "changed_elsewhere"
    expect fetched(ann, id).history[2..].map(it => it.happening)
      == [:checked_in, :checked_in, :taken_back, :checked_in]
  })
}

test "a check-in that was taken back still keeps a canceled itinerary" {
  play(() => {
    (dolma, ann) = (open_site(), joined("Ann"))
    id = registered(ann, plan_by(from: 1))
    checks_in(ann, id, 1)
    takes_back(dolma, id, 1)
    cancels(ann, id)
    expect fetched(ann, id).status is :canceled
  })
}

test "a check-in drops no mail that the relay has held up" {
  play(() => {
    (dolma, ann) = (open_site(), joined("Ann"))
    set_peer("smtp", :down)
    id = approved(dolma, ann, plan_by(from: 1))
    checks_in(ann, id, 1)
    wait(1m)
    since = checkpoint()
    set_peer("smtp", :ok)
    wait(10m)
    expect mails(since, to: "Ann") == 1
  })
}

test "when two check-ins race an edit of that night, none is left standing" {
  play(() => {
    (dolma, ann) = (open_site(), joined("Ann"))
    id = approved(dolma, ann, plan_by(from: 1))
    checking_in = Server.check_ins.add(night_shown(ann, id, 1))
    editing = Server.itineraries.update(id, Edit.of(plan_by(from: 1), plan_by([nyoma], from: 1)))
    simulate(only: [], () => {
      statuses = tasks.map_index(3, i => match i {
        0 => ann.post_call(checking_in).status()
        1 => dolma.post_call(checking_in).status()
        else => ann.post_call(editing).status()
      })

      history = fetched(ann, id).history[2..].map(it => it.happening)
      expected: List<Happening> = if statuses[..2].has(200) {
        [:checked_in, :corrected]
      } else {
        [:unapproved]
      }

      expect statuses[2] == 200 and history == expected and days_checked_in(ann, id).is_empty()
    })
  })
}
