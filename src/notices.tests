import server/scenarios { checkpoint, last_as_reply, set_peer, wait }
import ../share/examples { chumathang, leh, plan_by, village }
import ./account { joined }
import ./approvals { approved }
import ./itineraries { seen_by }
import ./main { play }
import ./setup { open_site, set_mountain, without_nyoma }

test "a visitor is mailed each decision on their own itinerary, and no other" with scenarios {
  play(() => {
    (dolma, ann, bo) = (open_site(), joined("ann"), joined("bo"))
    _ = approved(dolma, bo, plan_by([leh, leh, leh, chumathang, village]))
    wait(20s)

    since = checkpoint()
    id = approved(dolma, ann)
    expect_mail(since, 1, "was approved. It's the one that arrives on 2027-03-15.")
    set_mountain(dolma, without_nyoma())
    expect_mail(since, 2, "lost its approval")
    dolma.send(Server.approvals.send_back(seen_by(dolma, id), "Try the village."))
    expect_mail(since, 3, "was sent back")
    expect_mail(since, 3, "https://app.example/itineraries/{id}")
    expect since.outgoing_calls("MAIL bo@example.com").is_empty()
  })
}

test "an approval that the relay held up isn't mailed once it has been taken back" with scenarios {
  play(() => {
    (dolma, ann) = (open_site(), joined("ann"))
    set_peer("smtp", :down)
    id = approved(dolma, ann)
    wait(30m)

    since = checkpoint()
    set_peer("smtp", :ok)
    dolma.send(Server.approvals.send_back(seen_by(dolma, id), "The road is shut."))
    wait(30m)
    expect last_as_reply(since.outgoing_calls("MAIL ann@example.com")).body.contains("sent back")
  })
}

fn expect_mail(since: scenarios.Checkpoint, count: Int, in_latest: Str) {
  wait(20s)
  sent = since.outgoing_calls("MAIL ann@example.com")
  expect sent.size == count and last_as_reply(sent).body.contains(in_latest)
}
