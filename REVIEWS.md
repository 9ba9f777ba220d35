# Reviews

## 2027-01-08, of 8e5c3fc
Four bugs, all in the page. None was found in the server.

What was tried:
- The built server, with a real mail relay: a stranger and another visitor at 17 calls, a manager reaching above their rank, two managers racing an edit, a repeat across a kill, control characters and Tibetan in names, a full mailbox, the last allowed date, and 15,000 ticks in one request.
- The page, in scenes and partly in Chromium: approving from the list with lost replies, no network, a restart, searches, paging, the keyboard, long names on a phone and 1,000 rows. Also the overdue mail's link when signed out, 26 people overdue, two people editing the route or one plan, the planner's drafts, a hard search over 30 stops, and random steps as a visitor and as a manager.

### Bugs
Each starts afresh on March 1, 2027, at the Hanle example, with Dolma as a manager. All four were seen in Chromium, apart from the lost replies in 2, which were in the simulated browser.

**1. "Use the fastest route" drops nights that were spent and checked in, with no warning.**
- Input: Ann is approved for Leh ×5, Chumathang and Nyoma from March 1, arriving on March 8. March 1 and 2 are checked in. On March 3 she opens Edit, enters her own arrival, March 8, under "Or must arrive on", and presses "Use the fastest route" and then Save.
- Right: March 1 and 2 stay at Leh, checked in, or the button isn't offered. NOTES.md says that the planner "never replaces one that they entered, or a night that's checked in". The earliest arrival that the form shows before the press keeps them: "With a first night on Mon, Mar 1", arriving on March 6.
- Seen: the first night becomes March 3, and the earliest arrival March 8. The form doesn't show its warning "Saving this removes the check-in". Saving removes both check-ins, and records a correction of March 1 and 2 "from Leh to no night", which she never asked for.

**2. The list says that itineraries weren't approved when they were.**
- Input: Ann, Bo and Cy await approval. Dolma ticks Ann and Bo and presses "Approve 2", and every reply is lost for two minutes (`:lost_reply(100)`). Both are approved, and leave the list. With the network back she ticks Cy and presses "Approve 1", is told that her earlier try was saved, and presses again.
- Right: "1 itinerary was approved." Her own press approved the other two. The ticket has the page say how many were approved, and NOTES.md says that a ticked row which leaves the list "isn't counted".
- Seen: "1 itinerary was approved, and 2 weren't.", with Ann and Bo each named as "no longer waiting for approval". Nothing says that they're approved.
- It needs no bad network. She ticks all three, opens Ann in a second tab and approves her there, and presses "Approve 2". All three are approved, and the page says "2 itineraries were approved, and 1 wasn't." Another manager's approval does the same.

**3. A row that's unticked while the button waits is approved anyway.**
- Input: three await approval. With no network, Dolma ticks all three and presses "Approve 3". Three seconds later she unticks one and presses the button again. The network returns three seconds after that.
- Right: either the box can't be unticked while the press waits, or that one isn't approved. "The button approves nothing that isn't ticked", and no request had reached the server.
- Seen: the box clears, and the button spins as "Approve 2". Then "3 itineraries were approved.", including the unticked one. It was ticked at the first press, so the fault may be only in what the screen offers.

**4. The planner doesn't keep "Or must arrive on".**
- Input: in a new itinerary, Ann enters March 20 under "Or must arrive on" and 3 nights on site, and presses "Use the fastest route". She looks at Route and goes Back, or reloads. Then she repeats night 1 and registers.
- Right: she arrives on March 20, as she does without the look at Route. NOTES.md says that what's entered in the planner stays until it's saved or canceled.
- Seen: the other fields come back and that one is blank, with a notice that quotes the date. She's registered to arrive on March 21.

### For the owner to decide
Each was tried, and is as NOTES.md says or allows.
- **From midnight to 10:00, the card offers only the coming night.** Ann last checked in on March 3. At 07:00 on March 5, in Chumathang, her card's one button is "Check in at Nyoma for Fri, Mar 5". If she presses it, a stop that she hasn't reached is confirmed, and silence that night raises no alarm. Should the card offer last night too?
- **The mail that an approval is lost can be given up for good.** It never went after the relay was down for 80 hours, and a "sent back" mail was given up at the first "552 mailbox full". Only the log says so, and the visitor may go on believing that they're approved. Should these be tried until they go, as the managers' mail is?
- **An edit made while a manager reads the itinerary's own page isn't marked in the list,** if that tab hadn't shown the list before. The row has the new version with no "Changed", and the top box approves it.
- **Leaving "To approve" before the button's answer loses its report.** Of Ann's two that overlap, one was refused, and nothing said so.
- **If a stop closes on the day that someone sleeps there, they can't check in for it.** Once overdue, Ann's card says "Thu, Mar 4 · No longer listed", without the name that the managers' list gives, and its one button is for tonight's stop.
- **Someone on site who extends their stay after the policy has tightened can't be approved again.** Their past nights break the new policy, so "At the observatory" says "Nobody is expected", and they're listed as not approved.
- **A visitor who is sent back after an approval, and stays at home, becomes overdue** unless they cancel.
