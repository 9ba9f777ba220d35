import server/scenarios {
  Checkpoint, TestClient, checkpoint, kill, last_as_reply, set_peer, start, wait,
}
import ../share/examples { chumathang, hanle, hanle_without, leh, nyoma, plan_by, upshi, village }
import ../share/plan { Plan }
import ./account { joined, signed_in }
import ./approvals { approved, approves, sends_back }
import ./check_ins { wait_until }
import ./itineraries { cancels, fetched, registered, replan }
import ./main { play }
import ./people { invited }
import ./setup { open_site, set_mountain }

// Counts the mails that the relay has taken. `to` is a name, and `about` is the id of the itinerary
// that a mail links to. Whichever is left out matches any mail.
pub fn mails(since: Checkpoint, to: Str? = none, about: Str? = none, saying: Str = "") -> Int {
  sent = since.outgoing_calls(if to is some(name) { "MAIL {name}@example.com" } else { "MAIL" })
  link: Text = if about is some(id) { "https://app.example/itineraries/{id}" } else { "" }
  sent.count(it => it.body.contains(saying) and it.body.contains(link))
}

test "a visitor is mailed each decision on their own itinerary, and no other" with scenarios {
  play(() => {
    (dolma, ann, bo) = (open_site(), joined("ann"), joined("bo"))
    _ = approved(dolma, bo, plan_by([leh, leh, leh, chumathang, village]))
    wait(20s)

    since = checkpoint()
    id = approved(dolma, ann)
    expect_mail(since, 1, "was approved. It's the one that arrives on 2027-03-15.")
    set_mountain(dolma, hanle_without([nyoma]))
    expect_mail(since, 2, "lost its approval")
    sends_back(dolma, id, "Try the village.")
    expect_mail(since, 3, "was sent back")
    expect_mail(since, 3, "https://app.example/itineraries/{id}")
    expect mails(since, to: "bo") == 0
  })
}

test "an approval that the relay held up isn't mailed once it has been taken back" with scenarios {
  play(() => {
    (dolma, ann) = (open_site(), joined("ann"))
    set_peer("smtp", :down)
    id = approved(dolma, ann)
    wait(30m)

    since = checkpoint()
    set_peer("smtp", :ok)
    sends_back(dolma, id, "The road is shut.")
    wait(30m)
    expect last_as_reply(since.outgoing_calls("MAIL ann@example.com")).body.contains("sent back")
  })
}

test "a correction is mailed to each enabled manager and admin, apart from its visitor"
    with scenarios {
  play(() => {
    (_, _, (pema, _)) = (open_site(), joined("ann"), invited("pema", :manager))
    signed_in("admin").send(Server.people.set_disabled(invited("left", :manager).1, true))
    id = registered(pema, plan_by(from: 1))
    wait(24h)
    since = checkpoint()
    replan(pema, id, plan_by())
    wait(1m)
    expect mails(since) == 2
    for name in ["dolma", "admin"] {
      expect last_as_reply(since.outgoing_calls("MAIL {name}@example.com")).body
        .starts_with("pema corrected nights that had passed.")
    }
  })
}

test "a manager's mail lasts through a restart, but isn't sent once they've left" with scenarios {
  play(() => {
    (_, ann, (_, pema_id)) = (open_site(), joined("ann"), invited("pema", :manager))
    id = registered(ann, plan_by(from: 1))
    wait(24h)
    set_peer("smtp", :down)
    cancels(ann, id)
    signed_in("admin").send(
      each(Server.people.set_role(pema_id, :visitor), Server.people.set_disabled(pema_id, true))
    )
    wait(1m)
    kill()
    start([])

    since = checkpoint()
    set_peer("smtp", :ok)
    wait(30m)
    expect mails(since, to: "dolma") == 1
    expect mails(since, to: "pema") == 0
  })
}

test "an approval that the relay held up isn't mailed after a correction or a kept cancellation"
    with scenarios {
  play(() => {
    (dolma, ann) = (open_site(), joined("ann"))
    id = registered(ann, plan_by(from: 1))
    wait(24h)
    set_peer("smtp", :down)
    approves(dolma, id)
    wait(1m)
    if each(true, false) { replan(ann, id, plan_by()) } else { cancels(ann, id) }

    since = checkpoint()
    set_peer("smtp", :ok)
    wait(30m)
    expect mails(since, to: "ann") == 0
  })
}

// Returns the subject and the text of each mail to `name`.
fn inbox(since: Checkpoint, name: Str) -> List<(Text, Text)> {
  since.outgoing_calls("MAIL {name}@example.com").map(it => (it.header("subject"), it.body))
}

fn linked(subject: Str, news: Str, id: Str) -> (Text, Text) {
  (subject, "{news}\n\nSee where it stands now:\nhttps://app.example/itineraries/{id}\n")
}

test "each kind of mail lasts through an outage and a restart, and goes once to its own readers"
    with scenarios {
  play(() => {
    (dolma, ann, bo, cy) = (open_site(), joined("Ann"), joined("Bo"), joined("Cy"))
    (anns, bos) = (registered(ann), registered(bo, plan_by(from: 1)))
    cys = approved(dolma, cy, plan_by(from: 1))
    wait_until(2, 9)
    set_peer("smtp", :down)
    approves(dolma, anns)
    replan(bo, bos, plan_by([upshi, leh, leh, chumathang, nyoma], from: 1))
    wait_until(2, 11)
    kill()
    since = checkpoint()
    start([])
    set_peer("smtp", :ok)
    wait(3h)

    approval = "Your itinerary was approved. It's the one that arrives on 2027-03-15."
    expect inbox(since, "Ann") == [linked("Your itinerary was approved", approval, anns)]
    reminder = "You're overdue: a night on your way up has no check-in. Please check in, or tell the observatory where you are."
    expect inbox(since, "Cy") == [linked("You're overdue to check in", reminder, cys)]
    for name in ["dolma", "admin"] {
      expect inbox(since, name).sorted() == [
        linked(
          "A visitor corrected nights that had passed",
          "Bo corrected nights that had passed.",
          bos,
        ),
        linked(
          "A visitor is overdue",
          "Cy is overdue: a night on their way up has no check-in.",
          cys,
        ),
      ]
    }

    expect mails(since) == 6
  })
}

test "the mail about a correction outwaits an outage of five days" with scenarios {
  play(() => {
    (_, bo) = (open_site(), joined("Bo"))
    id = registered(bo, plan_by(from: 1))
    wait_until(2, 9)
    set_peer("smtp", :down)
    replan(bo, id, plan_by([upshi, leh, leh, chumathang, nyoma], from: 1))
    wait(24h * 5)
    since = checkpoint()
    set_peer("smtp", :ok)
    wait(3h)
    for name in ["dolma", "admin"] {
      expect mails(since, to: name, about: id, saying: "Bo corrected") == 1
    }

    expect mails(since) == 2
  })
}

test "the mail about a lost approval outwaits an outage of 40 hours, but not one of 80"
    with scenarios {
  play(() => {
    (dolma, ann) = (open_site(), joined("Ann"))
    since = checkpoint()
    id = approved(dolma, ann, plan_by(from: 20))
    wait(1m)
    expect mails(since, to: "Ann", saying: "was approved") == 1
    set_peer("smtp", :down)
    set_mountain(dolma, hanle_without([nyoma]))
    outage = each(40h, 80h)
    wait(outage)

    back_up = checkpoint()
    set_peer("smtp", :ok, optional: true)
    wait(3h)
    subject = "Your itinerary lost its approval, since the stops or the policy changed"
    withdrawal = linked(subject, "{subject}. It's the one that arrives on 2027-03-25.", id)
    expect inbox(back_up, "Ann") == if outage == 40h { [withdrawal].list() } else { [] }
  })
}

fn expect_mail(since: Checkpoint, count: Int, in_latest: Str) {
  wait(20s)
  sent = since.outgoing_calls("MAIL ann@example.com")
  expect sent.size == count and last_as_reply(sent).body.contains(in_latest)
}

test "mail that an earlier release left waiting is found under the same name, and can be read" {
  expect [DecisionQueue.name, RecordQueue.name, OverdueQueue.name]
    == ["notices", "alerts", "alarms"]
  decision = `{"visitor_id":"v","itinerary_id":"i","arrival":"2027-03-15","news":"sent_back"}`
  expect json.decode_saved<DecisionMail>(decision).news is :sent_back
  record = `{"manager_id":"m","visitor_id":"v","itinerary_id":"i","deed":"canceled"}`
  expect json.decode_saved<RecordMail>(record).deed is :canceled
  overdue = `{"reader_id":"m","visitor_id":"v","itinerary_id":"i"}`
  expect json.decode_saved<OverdueMail>(overdue).reader_id == "m"
}

// ## A relay that comes and goes

type Act = approve | send_back | withdraw | edit_plan | cancel
type Visit = first | second

// An act on one of Ann's two visits, and whether the relay is up for the half hour that follows.
data Step { act: Act, visit: Visit, is_relay_up: Bool }

// `news` is the words of the mail that would be true now, if any would.
data Standing { id: Text, news: Text? = none, was_mailed: Bool = false }

fn tell_of(edit standing: Standing, take news: Text?) {
  standing = Standing { id: standing.id, news }
}

// Only the first visit goes by Nyoma. They're far enough apart for both to be approved.
fn plan_for(visit: Visit) -> Plan {
  if visit is :first { plan_by() } else { plan_by([leh, leh, leh, chumathang, village], from: 30) }
}

fn take_step(edit standings: List<Standing>, dolma: TestClient, ann: TestClient, step: Step) {
  edit standing = standings[Int(step.visit)]
  saved = fetched(ann, standing.id)
  match step.act {
    :approve => {
      approves(dolma, standing.id)
      if saved.status is not :approved { tell_of(edit standing, "was approved") }
    }
    :send_back => {
      sends_back(dolma, standing.id, "No.")
      tell_of(edit standing, "was sent back")
    }
    :withdraw => {
      some(some(shut)) = saved.plan.nights.last() else panic("both plans end at a stop")
      set_mountain(dolma, hanle_without([shut]))
      set_mountain(dolma, hanle())
      if saved.status is :approved { tell_of(edit standing, "lost its approval") }
    }
    :edit_plan => {
      replan(ann, standing.id, Plan { ..saved.plan, nights_on_site: saved.plan.nights_on_site + 1 })
      tell_of(edit standing, none)
    }
    :cancel => {
      cancels(ann, standing.id)
      standing = Standing { id: registered(ann, plan_for(step.visit)) }
    }
  }
}

test "each mail is true when it's sent, and the latest decision is always mailed" (steps: [Step; 8])
    with scenarios {
  set_time_limit(2m)
  play(() => {
    (dolma, ann) = (open_site(), joined("ann"))
    var standings = Visit.all.map(visit => Standing { id: registered(ann, plan_for(visit)) })
    for i, step in steps {
      since = checkpoint()
      take_step(edit standings, dolma, ann, step)
      is_relay_up = step.is_relay_up or i == steps.size - 1
      set_peer("smtp", if is_relay_up { :ok } else { :down }, optional: true)
      wait(30m)
      for sent in since.outgoing_calls("MAIL ann@example.com") {
        at = standings.find_where(it => sent.body.contains(it.id))
        expect at is some(visit)
          and standings[visit].news is some(news)
          and sent.body.contains(news)
        standings[at else panic("it was found")].was_mailed = true
      }

      set_peer("smtp", :down, optional: true)
    }

    expect standings.all(it => it.was_mailed == (it.news is not none))
  })
}
