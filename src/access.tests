import calls { Seen }
import server/access_test { Customer }
import server/scenarios { TestClient, anonymous }
import server/two_worlds
import ../share/check_in { CheckIn }
import ../share/examples { hanle, leh, march, plan_by }
import ./account { joined, signed_in }
import ./check_ins { ShownCheckIn, ShownNight, checks_in, takes_back }
import ./itineraries { registered, replan, seen_by }
import ./main { play }
import ./overdue
import ./people { invited }
import ./setup { open_site, set_mountain }
import ./approvals { approved }

// This fails if a user can see or change what's another's, or use what's only for managers. It
// finds each export by itself.
test "each route keeps users apart" with scenarios {
  set_time_limit(5m)
  access_test.run(play, set_up_users, [
    :shared("/_calls/account/join"),
    :shared("/_calls/reset/*"),
    :shared("/_calls/setup/current"),
    :shared("/_calls/setup/today"),
  ])
}

// The test above lets a `:shared` route send anything. This one plays a scene twice, changing only
// a secret, and fails if any route then sends an outsider something different.
test "only a manager can tell what another's email address is" with scenarios {
  set_time_limit(5m)
  two_worlds.run(play, worlds => {
    (admin, (bo, _)) = (signed_in("admin"), invited("bo"))
    _ = worlds.secretly_either(
      owner: admin,
      outsiders: [bo, anonymous()],
      () => admin.post_call(Server.people.invite("Ann", "ann@example.com", :visitor)),
      () => admin.post_call(Server.people.invite("Ann", "amy@example.com", :visitor)),
    )

    try_to_report(bo, "nothing")
  })
}

test "Bo can't tell whether Ann has an itinerary" with scenarios {
  set_time_limit(5m)
  two_worlds.run(play, worlds => {
    (_, ann, bo) = (open_site(), joined("Ann"), joined("Bo"))
    _ = worlds.secretly(owner: ann, outsiders: [bo, anonymous()], () => {
      ann.post_call(Server.itineraries.register(plan_by()))
    })

    replan(bo, registered(bo), plan_by(from: 11))
    try_to_report(bo, "nothing")
  })
}

test "Bo can't tell what a manager has decided about Ann's itinerary" with scenarios {
  set_time_limit(5m)
  two_worlds.run(play, worlds => {
    (dolma, ann, bo) = (open_site(), joined("Ann"), joined("Bo"))
    (_, seen) = (registered(bo), seen_by(dolma, registered(ann)))
    _ = worlds.secretly_either(
      owner: dolma,
      outsiders: [bo, anonymous()],
      () => dolma.post_call(Server.approvals.approve(seen)),
      () => dolma.post_call(Server.approvals.send_back(seen, "Nyoma is full.")),
    )

    try_to_report(bo, seen.value.id)
  })
}

// two_worlds can't make up the arguments for these calls.
fn try_to_report(outsider: TestClient, id: Str) {
  night = ShownNight { id, date: march(1), place: :on_the_way(leh) }
  made = CheckIn { date: march(1), place: night.place, place_name: "Leh", at: Moment.epoch() }
  for client in [copy outsider, anonymous()] {
    _ = client.post_call(Server.check_ins.add(Seen.of(night)))
    _ = client.post_call(Server.check_ins.take_back(Seen.of(ShownCheckIn { id, check_in: made })))
    _ = client.post_call(Server.overdue.write_note(id, "Phoned", false))
  }
}

// List what a lower role may use after `except`, so that a route that's added later is refused too.
const only_for_admins = """
  /_calls/people/* except /_calls/people/list /_calls/people/invite /_calls/people/withdraw
  /_calls/people/set_disabled
  """

// This is called for each of two users, on one server. If the test can't make an export work, it
// prints a line to add here, and a release waits for that.
fn set_up_users(name: Str) -> Customer {
  (user, signed_out, admin) = (joined(name), joined("old-{name}"), signed_in("admin"))
  expect signed_out.post("/_calls/sign_out", "").status() == 204
  ((clerk, _), (leaver, leaver_id)) =
    (invited("clerk-{name}", :manager), invited("left-{name}", :manager))
  set_mountain(admin, hanle())
  _ = admin.send(Server.setup.at_risk(hanle()))
  _ = (registered(user), approved(admin, user))  // The second is in the way of the first.
  begun = registered(user, plan_by(from: 1))
  checks_in(user, begun, 1)
  takes_back(admin, begun, 1)
  checks_in(user, begun, 1)
  Customer {
    people: [user],
    staff: [copy admin, copy clerk],  // They may see every user's data.
    staff_only: [
      "/_calls/approvals/*", "/_calls/expected/*", "/_calls/people/*", "/_calls/setup/save",
      "/_calls/setup/to_edit", "/_calls/setup/at_risk", "/_calls/check_ins/take_back",
      "/_calls/overdue/*",
    ],
    refused: [(signed_out, "/_calls/account/my_name"), (clerk, only_for_admins)],
    leavers: [(leaver, admin.new_call(Server.people.set_disabled(leaver_id, true)))],
  }
}
