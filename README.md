# Route Up the Mountain

This app registers visitors to a high observatory, and checks that they climb to it slowly enough. A manager lists the overnight stops with their altitudes, and sets the site's ascent policy. Astronomers say where they'll sleep on the way up. The app marks the first night that breaks the policy, shows the earliest arrival that the stops allow, and offers a route that works.

The manager approves each itinerary or sends it back, and sees who is expected each day. Visitors check in each night on the way, and the managers are told of anyone who goes silent.

The app checks the policy that it's given, and isn't medical advice. [NOTES.md](NOTES.md) has its rules in full.

## Trying it
You need Stet, and Node 22.15 or later. Run this in the project's folder, and leave it running:

    ADMIN_EMAIL=you@example.com ADMIN_PASSWORD=a-long-password stet run --watch

1. **Sign in.** Open http://127.0.0.1:8081, and sign in with that address and password. You're an admin, who can do all that a manager can. An admin also appoints managers under People, and can demote or disable any other admin.
2. **Enter a policy and stops.** Press "Set up the route", and fill in these fields.

   | Field | Value |
   |-|-|
   | Name | Hanle Observatory |
   | Altitude (m) | 4500 |
   | Entry altitude (m) | 3500 |
   | Nightly climb (m) | 500 |
   | Rest nights | 2 |
   | After climbing (m) | 1000 |
   | Counted above (m) | 2500 |

   Press "Add a stop" for each of Leh at 3500, Chumathang at 3950 and Nyoma at 4180, and then press "Save". The page says that the fastest way up takes five nights.
3. **Join as a visitor.** Nobody can approve their own itinerary, so open the same address in a private window, and press "Create an account". Enter ann@example.com, the name Ann and a long password, and press "Join". No mail is sent while you try the app, so copy her code from the terminal, and press "Join" again.
4. **See a bad night marked.** As Ann, press "Plan a visit". Leave the first night as today, and enter 3 under "Nights on site". Choose Leh for night 1, press "Add a night", and choose Nyoma for night 2. The page says "Night 2 is the first to break the policy.", since she has to rest at Leh first. The earliest possible arrival is five days from today.
5. **Register.** Press "Fix from night 2". The route becomes three nights at Leh, one at Chumathang and one at Nyoma, and the page says "Every night meets the policy." Press "Register".
6. **Approve it.** In your own window, open Approvals, press Ann's name, and press "Approve". Expected now lists her as on the way.
7. **Check in.** In Ann's window, press "Check in" beside night 1. Expected then marks her as checked in. If she misses a night, she heads that page as overdue from 10:00 the next morning, and you're both mailed.

## What's proved, and what's only tested
The proofs cover the server's rules, the check of each night and the search for a route. They say what an answer is, and not that one always comes. They trust Stet's store to keep what's saved, and to say who is calling and when. They say nothing of what an earlier release saved.

These are proved:
- **Access.** A request can look inside an itinerary only for its visitor or a manager. Another visitor who tries to open, edit, cancel or check in for it can't tell that it exists. Only its visitor registers, edits or cancels it. Only a manager changes the stops or the policy, or decides on an itinerary, and never on their own.
- **The check.** A night breaks the policy exactly when it's too high or skips a rest, unless the night before is missing. The night that's picked for marking is the first such, and a missing night makes an itinerary incomplete. Removing a stop changes no earlier night.
- **The earliest arrival.** The route that's found meets the policy, and keeps the first night's date and the nights on the way that have passed or are checked in. No other such route arrives sooner, and one is found if any takes 30 nights or fewer.
- **Approval.** Only a complete itinerary that meets the policy is approved, and never one that shares a night with another that's approved for its visitor. Any edit removes approval, and a decision on a version from before that edit is refused. A change of stops or policy withdraws the approvals that it breaks, for those who have yet to arrive.
- **History.** Canceling deletes an itinerary, unless its first night has passed or it has had a correction or a check-in. Every other change is entered with who made it and when, and only a run of ordinary edits is merged. An edit to a night that has passed or is checked in is entered as a correction, with its date.
- **Who is expected.** Each day lists just the visits that cover it and aren't canceled, and just the approved ones are expected.
- **Check-ins.** A check-in is only made for a night that has come, at the plan's place. The overdue list has just the watched visitors who have an unanswered night and no note that's still running. Only a check-in, a note, an edit or a cancellation takes someone off it.

The server also checks the rules in src/state.stet on every change. The planner checks each suggested route before offering it, so that none replaces a place given for a past night, or undoes a check-in.

Everything else depends on the tests:
- The page is only tested, apart from the logic named above. So it isn't proved that it sends the version that a manager read or ticked, or gives the search the right plan.
- All mail and accounts are only tested, and so are the time zones' offsets and the limits on visits and corrections.
- A visitor is watched once they're approved or check in. That's only tested, and so is the date from which nights are due. So it isn't proved that every approved visitor who goes silent is noticed.
- It's only tested that a fair registration, edit, cancellation or change of policy succeeds and saves what was sent.
- The lists' names and order are only tested, and so is that Approvals has every itinerary.
- It's only tested that registering, and a visitor's other requests, give no hint of anyone else's itinerary.

The tests run the real page against the real server, with stale screens, lost replies, restarts and races, though each race is tried in only about ten orders. src/model.tests compares the server with a plain model, over random histories.

## Known limits
For a visitor:
- "Or must arrive on" is blank after Back or a reload, so adding a night then moves the arrival. Enter the date again.
- The mail about a decision or a lost approval can be given up, if the relay is down for three days or refuses it, as for a full mailbox. Only the log says so.
- Someone who arrived late can't always say so, since no edit may move the arrival to a day that has passed, or change a visit that's over.
- Someone on site who extends their stay after the policy has tightened may never be approved again, since their past nights are judged by the new policy.
- Someone who is sent back after an approval, and stays at home, becomes overdue unless they cancel.
- Two itineraries for the same night have check-in buttons that look alike, and pressing one doesn't count for the other.

For a manager:
- A row that's unticked while the Approve button waits for the server is still approved.
- Leaving "To approve" before that button has its answer loses the report of what it did.
- An edit that's made while you read an itinerary's own page isn't marked "Changed" in the list, unless that tab had shown the list before.
- Searching Approvals for some statuses finds nothing. They include "Awaiting approval", "Corrected", "Breaks the policy" and "Ended unapproved".
- Removing a stop stalls the waiting itineraries that use it. They become incomplete and leave "To approve", with no mail. Someone who sleeps there on that same day can't check in for it.
- Anyone who joins can flood the managers' mail, by registering, checking in and canceling over and over. Nobody can delete the rows that this leaves under "Past".
- Every admin that ADMIN_EMAIL adds is named "Admin", and nobody who has joined can be renamed.

## Working on it
share/ has the policy, the check and the search, which both sides use, and it starts at share/ascent.stet. src/ is the server, and src/scenes/ has the tests that go through the page. site/ is the page, which starts in site/src/app.stet. [AGENTS.md](AGENTS.md) has what to know before you change them.

To check a change, run `stet prove --thorough` and then `stet test --thorough --scripts`. A few tests need Chromium. After changing a saved type, run `stet accept`.

The page uses Stet's look, data table, tabs, dialogs, drafts, toasts, tooltips, avatars and icons. It leaves out two parts that might have fitted: combobox, since a plain select does for 30 stops, and extra/sortable, since a night's place in the list is its date. The nights and the stops are short lists in a fixed order, so they aren't data tables. "To approve" draws its own tick boxes over the data table's `selection` module, since the table's own ticks are cleared by a search.

## Putting it online
Stet's pages are experimental, and `stet doc KNOWN.pages` lists their known bugs.

For a hosting service, run `stet release --verify --target x86_64-linux-gnu` and then `stet deploy docker`, which adds a Dockerfile and out/backup. Ship everything in out/, and give it these settings. `stet doc DEPLOY BACKUPS` has the rest.
- HOST=0.0.0.0 serves other machines, and PORT is 8080 by default. HOSTS lists the names that people call it by, separated by commas, such as notes.example.com or a router's nas.lan or nas.fritz.box. The server refuses any other, apart from an address or a local name such as localhost.
- STET_BEHIND_PROXY=https says that a proxy in front of it handles TLS. With no proxy, as on a local network, set it to `none`. Passwords and cookies then travel unencrypted.
- DATA is the folder that it saves in, which has to be on a disk that lasts. After the first start, set DATA_THERE=1, so that it won't start empty if that disk is missing. Back it up with `out/backup --from FOLDER --to NEW_FOLDER`, and never with cp.
- ADMIN_EMAIL and ADMIN_PASSWORD add an admin. Use an address that's yours, since its mail can reset the password. If no admin can sign in, a new address adds another.
- SMTP is the mail relay's HOST:PORT, and SMTP_LOGIN is user:password@HOST if it needs a login. MAIL_FROM is the sender's address, and SITE_URL is where a mail's links lead.

The server looks for overdue visitors every five minutes, so keep it running, with a working relay. A mail can arrive twice if the server dies just as the relay takes it.
