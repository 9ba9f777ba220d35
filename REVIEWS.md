# Reviews

## 2027-01-08, of 8e5c3fc
Four bugs, all in the page. None was found in the server.

What was tried:
- The built server, with a real mail relay: a stranger and another visitor at 17 calls, a manager reaching above their rank, two managers racing an edit, a repeat across a kill, control characters and Tibetan in names, a full mailbox, the last allowed date, and 15,000 ticks in one request.
- The page, in scenes and partly in Chromium: approving from the list with lost replies, no network, a restart, searches, paging, the keyboard, long names on a phone and 1,000 rows. Also the overdue mail's link when signed out, 26 people overdue, two people editing the route or one plan, the planner's drafts, a hard search over 30 stops, and random steps as a visitor and as a manager.

### Bugs
Each starts afresh on March 1, 2027, at the Hanle example, with Dolma as a manager. All four were seen in Chromium, apart from the lost replies in 2, which were in the simulated browser.

**1. "Use the fastest route" drops nights that were spent and checked in, with no warning.**
- Input: Ann is approved for Leh ×5, Chumathang and Nyoma from March 1, arriving on March 8. March 1 and 2 are checked in. On March 3 she opens Edit, enters her own arrival, March 8, under "Or must arrive on", and presses "Use the fastest route" and then Save.
- Right: March 1 and 2 stay at Leh, checked in, or the button isn't offered. NOTES.md says that the planner "never replaces one that they entered, or a night that's checked in". The earliest arrival that the form shows before the press keeps them: "With a first night on Mon, Mar 1", arriving on March 6.
- Seen: the first night becomes March 3, and the earliest arrival March 8. The form doesn't show its warning "Saving this removes the check-in". Saving removes both check-ins, and records a correction of March 1 and 2 "from Leh to no night", which she never asked for.

**2. The list says that itineraries weren't approved when they were.**
- Input: Ann, Bo and Cy await approval. Dolma ticks Ann and Bo and presses "Approve 2", and every reply is lost for two minutes (`:lost_reply(100)`). Both are approved, and leave the list. With the network back she ticks Cy and presses "Approve 1", is told that her earlier try was saved, and presses again.
- Right: "1 itinerary was approved." Her own press approved the other two. The ticket has the page say how many were approved, and NOTES.md says that a ticked row which leaves the list "isn't counted".
- Seen: "1 itinerary was approved, and 2 weren't.", with Ann and Bo each named as "no longer waiting for approval". Nothing says that they're approved.
- It needs no bad network. She ticks all three, opens Ann in a second tab and approves her there, and presses "Approve 2". All three are approved, and the page says "2 itineraries were approved, and 1 wasn't." Another manager's approval does the same.

**3. A row that's unticked while the button waits is approved anyway.**
- Input: three await approval. With no network, Dolma ticks all three and presses "Approve 3". Three seconds later she unticks one and presses the button again. The network returns three seconds after that.
- Right: either the box can't be unticked while the press waits, or that one isn't approved. "The button approves nothing that isn't ticked", and no request had reached the server.
- Seen: the box clears, and the button spins as "Approve 2". Then "3 itineraries were approved.", including the unticked one. It was ticked at the first press, so the fault may be only in what the screen offers.

**4. The planner doesn't keep "Or must arrive on".**
- Input: in a new itinerary, Ann enters March 20 under "Or must arrive on" and 3 nights on site, and presses "Use the fastest route". She looks at Route and goes Back, or reloads. Then she repeats night 1 and registers.
- Right: she arrives on March 20, as she does without the look at Route. NOTES.md says that what's entered in the planner stays until it's saved or canceled.
- Seen: the other fields come back and that one is blank, with a notice that quotes the date. She's registered to arrive on March 21.

### For the owner to decide
Each was tried, and is as NOTES.md says or allows.
- **From midnight to 10:00, the card offers only the coming night.** Ann last checked in on March 3. At 07:00 on March 5, in Chumathang, her card's one button is "Check in at Nyoma for Fri, Mar 5". If she presses it, a stop that she hasn't reached is confirmed, and silence that night raises no alarm. Should the card offer last night too?
- **The mail that an approval is lost can be given up for good.** It never went after the relay was down for 80 hours, and a "sent back" mail was given up at the first "552 mailbox full". Only the log says so, and the visitor may go on believing that they're approved. Should these be tried until they go, as the managers' mail is?
- **An edit made while a manager reads the itinerary's own page isn't marked in the list,** if that tab hadn't shown the list before. The row has the new version with no "Changed", and the top box approves it.
- **Leaving "To approve" before the button's answer loses its report.** Of Ann's two that overlap, one was refused, and nothing said so.
- **If a stop closes on the day that someone sleeps there, they can't check in for it.** Once overdue, Ann's card says "Thu, Mar 4 · No longer listed", without the name that the managers' list gives, and its one button is for tonight's stop.
- **Someone on site who extends their stay after the policy has tightened can't be approved again.** Their past nights break the new policy, so "At the observatory" says "Nobody is expected", and they're listed as not approved.
- **A visitor who is sent back after an approval, and stays at home, becomes overdue** unless they cancel.

## 2027-01-08, of a91ff9d
A second review, which looked where the first didn't. Three more bugs, all seen in the page, in Chromium. None was found in the server. The code is the same, so the four above are still open.

What was tried:
- The built server: upgrades from the data of three earlier releases, with mail waiting, and going back again. A relay with TLS, a wrong login and an untrusted certificate. A manager's address that bounces, defers or is slow, with 40 mails waiting for it, which held up nobody else's. Odd values of ADMIN_EMAIL and SITE_URL, two servers on one folder, and 5,000 itineraries.
- Scenes, partly in Chromium: Cancel and reloads in the long forms, suggestions after the arrival day, the lists' search, invitations, a manager who is demoted with a page open, and dialogs that are overtaken by a change. Also a check-in with no signal, a full disk or a power cut, a server's clock that jumps, altitudes such as "3,500", far time zones, and 16 nights on a phone.
- Not tried: backups, since this machine lacks the tool that `stet deploy docker` needs.

### Bugs
Each starts afresh on March 1, 2027, at the Hanle example, with Dolma as a manager.

**1. Cancel in the planner leaves a changed first night behind, and the next Save stores it.**
- Input: Ann is approved for Leh ×3, Chumathang and Nyoma from March 10. She opens Edit, enters March 20 under "Or must arrive on", repeats night 1, and presses Cancel. She opens Edit again, changes only "Nights on site" to 4, and saves.
- Right: the form opens with the saved plan, and her first night stays March 10. NOTES.md says that what's entered stays "until it's saved or canceled".
- Seen: it opens with a first night of March 15, under "You typed this earlier, and it hasn't been saved". She never typed that date, and the form showed March 14 when she canceled. Saving moves her whole visit by five days. "Plan a visit" keeps a first night after Cancel too.
- On the way, it loses check-ins. Ann is approved for Leh ×5, Chumathang and Nyoma from March 1, and checks in on March 1 and 2. On March 3 she tries March 12 there, repeats night 3, and cancels. The next day, in a new tab, she changes only "Nights on site". Her first night becomes March 5, both check-ins go with no warning, and a correction records March 1 to 3 "from Leh to no night".

**2. The planner's suggestions replace a night at the observatory that has passed.**
- Input: Ann registers Leh ×3 and Chumathang from March 1, so her night at the observatory on March 5 is marked as too high. It isn't checked in. On March 6 she opens Edit, presses "Fix from night 5" or "Use the fastest route", and saves.
- Right: neither is offered, as when the night that was spent too high is at a stop. README.md says that the search "keeps the nights that have passed", and NOTES.md that the planner never replaces a past night's stop "that they entered".
- Seen: March 5 becomes Nyoma, a stop that she never named, and the form says "Every night meets the policy", with no word that a past night has changed. It awaits approval, with a correction "from Hanle Observatory to Nyoma".
- It also reaches someone who kept the policy. Ann is approved for the usual way from March 1, and last checks in on March 5. At 08:00 on March 7 Dolma lowers "After climbing" to 600 m. Both buttons then move Ann's March 6, and that coming night, from the observatory to Nyoma.
- A test in src/scenes/planning.tests expects both buttons in the first case, so this may have been meant. If so, it's README.md and NOTES.md that are wrong.

**3. Searching Approvals for what a row's Status says can find nothing.**
- Input: Ann's row under "To approve" says "Awaiting approval" and "Corrected". Bo's, under "With visitor", says "Breaks the policy". Dolma searches each tab for those words.
- Right: the row is found, as it is for "Sent back" and "Incomplete".
- Seen: "No results" for each of the three, and for "Ended unapproved" under "Past". So a manager who searches for "Corrected" before ticking a whole party is told that there are none.

### For the owner to decide
Each was tried, and is as NOTES.md says or allows.
- **Removing a stop silently stalls the itineraries that await approval.** Dolma removes Nyoma, and adds it again before saving. The form warns of nothing. Ann's becomes Incomplete and leaves "To approve", with no mail and no entry in its history, so each waits for the other. Should the form name these too, and their visitors be mailed?
- **Someone who arrives late can't always say so.** Ann was due on March 6, arrives on the 7th, and has a signal on the 8th. Adding her extra night at Nyoma is refused, since it "would move your arrival to a day that has passed". With one night on site, her visit is Completed on the 7th while she's still on the road. It can't be edited, and a new one is checked from sea level, so it can't be approved.
- **Anyone who joins can flood the managers' mail.** Registering for tonight, checking in and canceling, over and over, sent a manager 1,000 mails in six seconds. It also left 1,000 rows under "Past" that nobody can delete. The overdue mail goes to the same inbox.
- **Two itineraries for the same night have the same check-in button.** If Ann presses the one on her unapproved spare, she's overdue on the approved one the next morning.
- **Every admin that ADMIN_EMAIL adds is named "Admin",** and nobody who has joined can be renamed. So a history can't say which of two approved.
