# Route Up the Mountain

Visitor registration for a high observatory. The manager lists the overnight stops and sets the site's ascent policy. Astronomers say where they'll sleep on the way up, and as they do, the app marks the first night that breaks the policy, shows the earliest arrival that the stops allow, and offers a route that works. The manager approves itineraries, singly or a whole party from the list, or sends them back, and sees who is expected where each day. A visitor who has set off can still correct, postpone or cancel, but that leaves a record, and the managers are mailed.

Visitors check in each night on the way up, or a manager does it for them. Someone who hasn't been heard from by 10:00 the next morning is overdue: they head the managers' list, they and the managers are mailed, and their own page offers the latest night that's due.

It checks the policy that it's given, and isn't medical advice. [NOTES.md](NOTES.md) has the rules, and the questions that are still open.

## Starting it

    ADMIN_EMAIL=you@example.com ADMIN_PASSWORD=a-long-password stet run --watch

That needs Node 22.15 or later. Open http://127.0.0.1:8081, sign in, and press "Set up the route". Anyone can join as a visitor, with a code that's mailed to them, and `stet run` prints the mail. An admin appoints managers under People, and can demote or disable any other admin.

`stet prove --thorough` and `stet test --thorough --scripts` check it, and a few tests need Chromium. After changing a saved type, run `stet accept`.

## What's proved
The proofs are about calls that return. They take Stet's store on trust, and that it says truly who is calling and when.

Of every change that the server can make, now or by a mutation that's added later (src/state.stet):
- Any edit removes approval.
- An itinerary is only approved if it's complete and meets the policy as it is then.
- An itinerary is never given an approval while it shares a night with an approved one of the same visitor.
- Only a manager approves or sends back, and never their own itinerary.
- A decision isn't undone while the plan stays, unless its visitor cancels, or it's an approval that the stops or the policy no longer allow and the visitor has yet to arrive.
- Only a manager changes the stops or the policy, and afterward nobody who has yet to arrive holds an approval that they don't allow.
- Taking a stop off the list changes neither its name nor its altitude for any itinerary's night that has passed.
- Only its visitor registers, edits or cancels an itinerary, and nobody but they or a manager changes it in any way. Once the visit is over its plan and decision can't change, and once it's canceled nothing can.
- No first night, arrival or last night is moved to a day that has passed, and a new time zone never turns the date back.
- Each edit, decision, withdrawal or kept cancellation raises its revision. Each change to an itinerary puts an entry in its history that says what was done, by whom and when. No entry is rewritten or dropped, except an ordinary edit by the next one.
- An edit is entered as a correction exactly when it changes what the itinerary says of a date that has passed, or that's checked in, and the entry lists just those dates (src/correction.stet). The words for each date's old and new place are only tested.
- An itinerary whose first night has passed, or that has a correction or has ever had a check-in, is never deleted. Canceling keeps just those, and deletes any other with its history (src/itineraries.stet).
- A check-in is only made for a night that has come, up to the arrival, at the plan's place. It only goes when a manager takes it back or an edit changes that place, and such an edit always removes it.
- A check-in, taking one back and a note leave the plan, the decision and the revision as they were. Only a manager takes one back or writes a note, and a note is only on someone who is overdue.
- No change ends being overdue but a check-in, a note, or the visitor's edit or cancellation. No change, even of time zone, stops a night from being due.

Those rules are also checked on every change. They don't cover rows that another release saved. What they mean by today, arrived and losing an approval has claims of its own (share/mountain.stet, src/itinerary.stet).

Of decisions (src/approvals.stet, src/itineraries.stet):
- An itinerary is shown with the revision that its plan belongs to.
- Approving and sending back succeed exactly when a manager names the saved revision of someone else's itinerary, for a visit that isn't over or canceled. To be approved it also has to pass and share no night with another approved one of its visitor's, or be approved already. Each changes that itinerary alone, and leaves its plan as it was.
- So if a visitor edits after a manager has opened an itinerary, neither decision succeeds on what was opened. That the page sends the revision which the manager read is only tested. A new mutation that decides would need these claims too, since the rules can't see a request.
- A request to approve several succeeds exactly for a manager. It changes no itinerary but those that it reports as approved. Each of those was named at its saved revision, wasn't approved before, and gains just one entry in its history, so a repeated request records nothing twice.
- One that can't be approved doesn't stop the rest: none that was named at its saved revision is left that could still be approved, and each that isn't approved is reported. The reasons' words, the order and the mail are only tested.
- A row of the list has the revision that its dates belong to. Its way up and its "Corrected" are only tested, and so is that the page sends just the ticked rows, at the revisions that were read.

Of check-ins and who is overdue (src/check_ins.stet, src/itinerary.stet, src/overdue.stet):
- Checking in succeeds exactly when the visitor or a manager names the plan's place for a night that has come, and that isn't missing or after the arrival, on an itinerary that isn't canceled. It records that date and place. Making it again changes nothing. That the page sends the place which it showed, and the name that's kept, are only tested.
- Someone who is watched is overdue exactly when a night on the way or the arrival night is due, neither it nor a later one is checked in, and no note is still running. A night is due from 10:00 the next morning (src/state.stet). Who is watched, and the date of the first run, are only tested.
- The managers' list has everyone who is overdue and nobody else, each with their first unanswered night. Its order, names, addresses, places and last check-ins are only tested.
- The night that's picked for someone who is overdue is their last unanswered one, and a check-in for it ends being overdue. Showing it, with its place and its button, is only tested.
- A manager can write a note on just those who are overdue, and it takes them off the list.

Of the check (share/ascent.stet, share/plan.stet):
- A night is blamed exactly when it's too high after the night before, or skips a rest that's due. The night after a missing one isn't judged.
- The reason is right, and so is its figure. After the same earlier nights, a night that's too high would pass at the limit and at nothing above it. A rest that's due ends after just the nights that it asks for, though the climb may then be too high.
- An itinerary is incomplete exactly when a night has no stop that counts for its date.
- A stop that's taken off the list counts as it did for every night before that day, and for none from then on. That the planner offers it for just those nights is only tested.
- The night that's picked for marking is the first that's blamed (site/src/nights.stet). Drawing it, and putting its reason in words, is only tested.
- A plan's nights are on consecutive dates from its first, and its arrival and departure follow from them.

Of the earliest arrival (share/fastest.stet):
- It comes with a plan that passes the check, sets off on the same day and keeps the nights that have passed or are checked in. No other such plan arrives sooner, and if there's any within 30 nights, one is found.
- It keeps each checked-in night's place (share/check_in.stet). That the suggestions do is only tested.
- It's never a day that has passed, unless the planned arrival is too.
- In a form, it's never counted from a night that has passed, unless that's the saved first night (share/plan.stet). That the page passes the right nights to the search is only tested.
- "Fix from night N" likewise gives the shortest passing plan that sets off on the same day and keeps the nights before N. Picking N, and not offering a fix that replaces a night already spent, is only tested.

Of who is expected (src/expected.stet):
- Each day lists just the itineraries that aren't canceled and are between their first night and the day of leaving, and counts as expected just the approved ones. It counts itineraries, so someone for whom an earlier release approved two for the same night still counts twice.
- Each is rightly said to be on the way, arriving, staying or leaving, and any stop that's shown is their plan's for that night. That a stop is shown when there is one, with which name and altitude, who is checked in, and that no itinerary is listed twice, is only tested.

Of privacy (src/access.stet, src/privacy.stet):
- Apart from the server's rules and the job that mails who is overdue, only one function can look inside a saved itinerary, and it does so just for its visitor or a manager.
- A visitor's list has all of their own itineraries, and no others.
- Any itinerary that's said to be in the way of another is the same visitor's, is approved, shares a night with it, and is given its true dates. That none is left out is only tested.
- When a visitor opens, edits, cancels, checks in or tries to decide on one itinerary or several, or asks for a manager's lists, the reply or the refusal is the same whatever someone else's itinerary holds, and whether or not it exists. For their own list, what's in the way, registering, trying to take back a check-in or write a note, and looking up an email address, that's only tested. Nothing checks how long a reply takes.

## What's checked at run time
That only a manager sets someone else's name is checked on every change. The limits on what's entered, such as 30 stops or 90 nights on site, are checked as each request is read.

## What's only tested
That the list of approvals has every itinerary, and that each screen gets the right status, dates and version of the stops for one. Also everything else on the page, mail, including when and how often it goes for someone who is overdue, accounts, the time zones' offsets, the limits of 20 visits and 20 corrections, the preview of a policy's withdrawals, and that a fair registration, edit, cancellation, taking back or change of policy succeeds and saves what was sent.

The tests run the real page against the real server, with stale screens, races, lost replies and restarts. Each race is tried in only about a dozen orders. src/expected.tests plays drawn histories of edits, cancellations, decisions, check-ins, notes, new policies, closed stops and passing days, and after each step compares the server's rosters, lists, corrections and overdue mail with a plain model's. Other drawn tests interrupt a manager who is reading, press the planner's suggestions for someone on the way, and cut off the mail relay. The upgrade's tests use this release's server, with the watch not begun, in place of the last release.

## Where things are
- share/ has the policy, the check and the search, which both sides may use. Start at ascent.stet. share/proofs/ has the search's lemmas.
- src/ is the server, and src/scenes/ has the tests that go through the page.
- site/ is the page, which starts in site/src/app.stet.

The page uses Stet's look, data table, tabs, dialogs, drafts, toasts, tooltips, avatars and icons. It leaves out two parts that might have fitted: combobox, since a plain select does for 30 stops, and extra/sortable, since a night's place in the list is its date. The nights and the stops are short lists in a fixed order, so they aren't data tables. "To approve" draws its own tick boxes over the data table's `selection` module, since the table's own ticks are cleared by a search.

## Putting it online
Stet's pages are experimental, and `stet doc KNOWN.pages` lists their known bugs.

For a hosting service, run `stet release --verify --target x86_64-linux-gnu` and then `stet deploy docker`, which adds a Dockerfile and out/backup. Ship everything in out/, and give it these settings. `stet doc DEPLOY BACKUPS` has the rest.
- HOST=0.0.0.0 serves other machines, and PORT is 8080 by default. HOSTS lists the names that people call it by, separated by commas, such as notes.example.com or a router's nas.lan or nas.fritz.box. The server refuses any other, apart from an address or a local name such as localhost.
- STET_BEHIND_PROXY=https says that a proxy in front of it handles TLS. With no proxy, as on a local network, set it to `none`. Passwords and cookies then travel unencrypted.
- DATA is the folder that it saves in, which has to be on a disk that lasts. After the first start, set DATA_THERE=1, so that it won't start empty if that disk is missing. Back it up with `out/backup --from FOLDER --to NEW_FOLDER`, and never with cp.
- ADMIN_EMAIL and ADMIN_PASSWORD add an admin. Use an address that's yours, since its mail can reset the password. If no admin can sign in, a new address adds another.
- SMTP is the mail relay's HOST:PORT, and SMTP_LOGIN is user:password@HOST if it needs a login. MAIL_FROM is the sender's address, and SITE_URL is where a mail's links lead.

The server looks for overdue visitors every five minutes, so keep it running, with a working relay. A mail can arrive twice if the server dies just as the relay takes it.
