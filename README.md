# Route Up the Mountain

Visitor registration for a high observatory. The manager lists the overnight stops and sets the site's ascent policy. Astronomers say where they'll sleep on the way up, and as they do, the app marks the first night that breaks the policy, shows the earliest arrival that the stops allow, and offers a route that works. The manager approves itineraries, singly or a whole party from the list, or sends them back, and sees who is expected where each day. A visitor who has set off can still correct, postpone or cancel, but that leaves a record, and the managers are mailed.

Visitors check in each night on the way up, or a manager does it for them. Someone who hasn't been heard from by 10:00 the next morning is overdue: they head the managers' list, they and the managers are mailed, and their own page offers the latest night that's due.

It checks the policy that it's given, and isn't medical advice. [NOTES.md](NOTES.md) has the rules, and the questions that are still open.

## Starting it

    ADMIN_EMAIL=you@example.com ADMIN_PASSWORD=a-long-password stet run --watch

That needs Node 22.15 or later. Open http://127.0.0.1:8081, sign in, and press "Set up the route". Anyone can join as a visitor, with a code that's mailed to them, and `stet run` prints the mail. An admin appoints managers under People, and can demote or disable any other admin.

`stet prove --thorough` and `stet test --thorough --scripts` check it, and a few tests need Chromium. After changing a saved type, run `stet accept`.

## What's proved
The proofs cover the server's rules, the check of each night and the planner's suggestions. **What the page shows and sends is only tested, and so is all mail.** So it's proved that the server approves only the versions that a request names, but not that the page names the ones which the manager read or ticked, or reports the answer rightly. [REVIEWS.md](REVIEWS.md) has the bugs that were found there.

The proofs say what an answer is, and not that one always comes. They trust Stet's store to keep what's saved, and to say truly who is calling and when.

Every change to the data keeps these rules, even one by code that's added later (src/state.stet):
- Any edit removes approval.
- An itinerary is only approved if it's complete and meets the policy as it is then.
- An itinerary is never given an approval while it shares a night with an approved one of the same visitor.
- Only a manager approves or sends back, and never their own itinerary.
- A decision stands until the visitor edits or cancels, or a manager decides again. The one exception is an approval that the stops or the policy no longer allow, for someone who has yet to arrive.
- Only a manager changes the stops or the policy, and afterward nobody who has yet to arrive holds an approval that they don't allow.
- Taking a stop off the list changes neither its name nor its altitude for a night that has passed. Editing a listed stop does change them.
- Only its visitor registers, edits or cancels an itinerary, and nobody but they or a manager changes it in any way. Once the visit is over its plan and decision can't change, and once it's canceled nothing can.
- No first night, arrival or last night is moved to a day that has passed, and a new time zone never turns the date back.
- Each edit, decision, withdrawal or kept cancellation makes a new version of the itinerary.
- Each change to an itinerary puts an entry in its history that says what was done, by whom and when. No entry is rewritten or dropped, except that a run of ordinary edits is one entry.
- An edit is entered as a correction exactly when it changes a night that has passed or is checked in, and the entry lists just those dates (src/correction.stet). The names of the old and new places are only tested.
- An itinerary whose first night has passed, or that has ever had a correction or a check-in, is never deleted. Canceling keeps just those, and deletes any other with its history (src/itineraries.stet).
- A check-in is only made for a night that has come, up to the arrival, at the plan's place. It goes just when a manager takes it back, or an edit changes or drops that night.
- A check-in, taking one back and a note leave the plan, the decision and the version as they were. Only a manager takes one back or writes a note, and a note is only on someone who is overdue.
- No change ends being overdue but a check-in, a note, or the visitor's edit or cancellation. No change, even of time zone, stops a night from being due.

The server also checks those rules on every change. They say nothing of what an earlier release saved.

Decisions (src/approvals.stet, src/itineraries.stet):
- The server gives each itinerary with the number of the version that its plan belongs to. So does each row of the list, for its dates. A row's way up and its "Corrected" are only tested.
- Sending back succeeds exactly when a manager names the latest version of someone else's itinerary, for a visit that isn't over or canceled.
- So does approving, if the itinerary also passes the check and shares no night with another that's approved for its visitor, or is approved already.
- A decision changes that itinerary alone, and leaves its plan as it was.
- So if a visitor edits after a manager has opened an itinerary, neither decision succeeds on the version that was opened. Any new way to decide would need its own proof of this.
- Only a manager can approve several at once. That changes just the itineraries that the reply calls newly approved. Each was named at its latest version, wasn't approved before, and gains one entry in its history, so a repeat records nothing twice.
- One that can't be approved doesn't stop the rest, and the reply lists it. Its reason, and which of two that overlap is approved, are only tested.
- The reply never lists as refused one that was approved beforehand, and each that it calls already approved is approved. The page's report, which also covers rows that it didn't send, is only tested.

Check-ins and who is overdue (src/check_ins.stet, src/itinerary.stet, src/overdue.stet):
- Checking in succeeds exactly when the visitor or a manager names the plan's place for a night that has come, unless that night is missing or after the arrival, or the visit is canceled. It records that date and place, and making it again changes nothing. The name that's kept for the place is only tested.
- Someone who is watched is overdue exactly when a night on the way or the arrival night is due, neither it nor a later one is checked in, and no note is still running. A night is due from 10:00 the next morning (src/state.stet).
- Who is watched is only tested, and so is the date before which no night is due. So it isn't proved that everyone who is approved and goes silent is noticed.
- The managers' list has everyone who is overdue and nobody else, each with their first unanswered night. Its order, names, addresses, places and last check-ins are only tested.
- The night that's picked for someone who is overdue is their last unanswered one, and a check-in for it ends being overdue. It may be a missing night, which takes no check-in.
- A manager can write a note on just those who are overdue, and it takes them off the list.

The check (share/ascent.stet, share/plan.stet):
- A night breaks the policy exactly when it's too high after the night before, or skips a rest that's due. The night after a missing one isn't judged.
- The reason and its figure are right. A night that's too high would pass at the limit that's given, and at nothing above it. A rest ends after just the nights that are asked for, though the climb may then be too high.
- An itinerary is incomplete exactly when a night has no stop that counts for its date.
- A stop that's taken off the list counts as it did for every night before that day, and for none from then on.
- The night that's picked for marking is the first that breaks the policy (site/src/nights.stet).
- A plan's nights are on consecutive dates from its first, and its arrival and departure follow from them.

The search for the earliest arrival (share/fastest.stet):
- It finds a plan that passes the check, sets off on the same day, and keeps the nights on the way that have passed or are checked in (share/check_in.stet). No other such plan arrives sooner, and if there's any within 30 nights, one is found.
- Its arrival is never a day that has passed, unless the planned arrival is too.
- For a form, it's never counted from a night that has passed, unless that's the saved first night (share/plan.stet).
- "Fix from night N" likewise finds the shortest passing plan that sets off on the same day and keeps the nights before N.
- Neither suggestion changes a past night that the plan has at a stop or at the observatory, undoes a check-in that the plan keeps, or moves the arrival to a day that has passed (site/src/suggestions.stet). That one is offered whenever it could be is only tested.
- Which plan the form gives them, and what it does with their answer, is only tested. So is "Or must arrive on".

Who is expected (src/expected.stet):
- Each day lists just the itineraries that aren't canceled and are between their first night and the day of leaving, and just the approved ones are expected. Someone for whom an earlier release approved two for the same night counts twice.
- Each is rightly said to be on the way, arriving, staying or leaving, and any stop that's given is the plan's.
- It's only tested that a stop is given when there is one, with the right name and altitude, that check-ins are marked, and that no itinerary is listed twice.

Privacy (src/access.stet, src/privacy.stet):
- A request can look inside an itinerary only for its visitor or a manager. The server's own rules, and its search for who is overdue, can read them all.
- A visitor's list has all of their own itineraries, and no others.
- Any itinerary that's said to be in the way of another is the same visitor's, is approved, shares a night with it, and is given its true dates. That none is left out is only tested.
- When a visitor opens, edits, cancels, checks in, tries to decide or asks for a manager's lists, the answer is the same whatever someone else's itinerary holds, and whether or not it exists.
- For their other requests that's only tested: their own list, what's in the way, registering, trying to take back a check-in or write a note, and looking up an email address. Nothing checks how long a reply takes.

## What's checked at run time
That only a manager sets someone else's name is checked on every change. The limits on what's entered, such as 30 stops or 90 nights on site, are checked as each request is read.

## What's only tested
That the list of approvals has every itinerary, and that each screen gets the right status, dates and version of the stops for one. Also the page, including Cancel, the warning of lost check-ins and the night that a card offers. Also mail, including when and how often it goes for someone who is overdue, accounts, the time zones' offsets, the limits of 20 visits and 20 corrections, the preview of a policy's withdrawals, and that a fair registration, edit, cancellation, taking back or change of policy succeeds and saves what was sent.

The tests run the real page against the real server, with stale screens, races, lost replies and restarts. Each race is tried in only about a dozen orders. src/model.tests plays drawn histories of edits, cancellations, decisions, check-ins, notes, new policies, closed stops and passing days, and after each step compares the server's rosters, lists, corrections and overdue mail with a plain model's. Other drawn tests interrupt a manager who is reading, use the planner before Cancel and for someone on the way, read a card at different hours, change ticked itineraries around a manager's press, and cut off the mail relay. The upgrade's tests use this release's server, with the watch not begun, in place of the last release.

## Where things are
- share/ has the policy, the check and the search, which both sides may use. Start at ascent.stet. share/proofs/ has the search's lemmas.
- src/ is the server, and src/scenes/ has the tests that go through the page.
- site/ is the page, which starts in site/src/app.stet.

The page uses Stet's look, data table, tabs, dialogs, drafts, toasts, tooltips, avatars and icons. It leaves out two parts that might have fitted: combobox, since a plain select does for 30 stops, and extra/sortable, since a night's place in the list is its date. The nights and the stops are short lists in a fixed order, so they aren't data tables. "To approve" draws its own tick boxes over the data table's `selection` module, since the table's own ticks are cleared by a search.

## Putting it online
Stet's pages are experimental, and `stet doc KNOWN.pages` lists their known bugs.

For a hosting service, run `stet release --verify --target x86_64-linux-gnu` and then `stet deploy docker`, which adds a Dockerfile and out/backup. Ship everything in out/, and give it these settings. `stet doc DEPLOY BACKUPS` has the rest.
- HOST=0.0.0.0 serves other machines, and PORT is 8080 by default. HOSTS lists the names that people call it by, separated by commas, such as notes.example.com or a router's nas.lan or nas.fritz.box. The server refuses any other, apart from an address or a local name such as localhost.
- STET_BEHIND_PROXY=https says that a proxy in front of it handles TLS. With no proxy, as on a local network, set it to `none`. Passwords and cookies then travel unencrypted.
- DATA is the folder that it saves in, which has to be on a disk that lasts. After the first start, set DATA_THERE=1, so that it won't start empty if that disk is missing. Back it up with `out/backup --from FOLDER --to NEW_FOLDER`, and never with cp.
- ADMIN_EMAIL and ADMIN_PASSWORD add an admin. Use an address that's yours, since its mail can reset the password. If no admin can sign in, a new address adds another.
- SMTP is the mail relay's HOST:PORT, and SMTP_LOGIN is user:password@HOST if it needs a login. MAIL_FROM is the sender's address, and SITE_URL is where a mail's links lead.

The server looks for overdue visitors every five minutes, so keep it running, with a working relay. A mail can arrive twice if the server dies just as the relay takes it.
