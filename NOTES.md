# Notes

## Rules that always hold
Who may see and do what:
- Someone who isn't signed in sees nothing, and can only join, sign in or reset a password.
- A visitor sees the stops, the policy and their own itineraries, and learns nothing of anyone else's. A manager sees every itinerary, and who is expected each day.
- Only its visitor registers, edits or cancels an itinerary. They or a manager may check in for it. Only a manager approves it, sends it back, takes back a check-in or writes a note on someone who is overdue. Nobody else can change it in any way.
- Nobody approves or sends back their own itinerary, even a site's only manager.
- Only a manager changes the stops or the policy. An admin is a manager who also gives out roles.

The check:
- Every night is checked against the one before it, and so is the first night at the observatory. A missing night makes an itinerary incomplete.
- The night that's marked is the first that breaks the policy. The limit, or the count of rest nights, that's given for a bad night is exactly what it takes to mend that fault.
- The earliest arrival can be reached within the policy by the stops that count for each night, and no earlier day can.
- Taking a stop off the list never changes how an earlier night is judged. It counts, with its last name and altitude, for the nights dated before that day, and is a missing night from then on.

Approval:
- Only a complete itinerary that meets the policy is approved. A manager can make no exception, even for a night that was spent before the policy came.
- No visitor is given a second approval for the same night, on the way or on site.
- A manager never approves a version that they weren't shown, even if it was edited while they were reading.
- Any edit removes approval. Otherwise a decision stands until the visitor cancels, a manager decides again, or the stops or the policy change so that they don't allow an approved itinerary. That always withdraws its approval, unless the arrival day is already behind.
- The list's button approves nothing that wasn't ticked when it was pressed, and the list never reports an approved itinerary as not approved.
- Each approval is recorded once, even if the button is pressed twice or its reply is lost.

The history and the past:
- An itinerary's history says truly what was done, by whom and when. No entry is rewritten or dropped, except that a run of ordinary edits is one entry.
- Only the visitor's own choice changes a place given for a *spent* night, which is one that has passed or is checked in. What an itinerary said of such a night never changes or vanishes without a lasting record that managers can read.
- Once a visit is over, nobody can change its plan or its decision. Once it's canceled, nobody can change its itinerary at all.
- No date can be set in the past, and today's date never goes back.
- Nothing from a canceled form is ever saved.

Checking in:
- No check-in stands for a night still to come, or for a place other than the one that was confirmed.
- A check-in, taking one back and a note never change a plan or a decision. Nor do they stop a decision by a manager who is reading, hide a notice, or drop the mail about a decision.
- Someone who is overdue stays on the managers' list until a check-in, a manager's note, or their own edit or cancellation settles it, wherever they are. A lost approval, a closed stop, a disabled account, a new time zone or the visit's end never does.

## Other rules
Dates and limits:
- "Today" is the date at the observatory, whose time zone the manager picks. A new zone applies at once, so near midnight it can end a visit. One in which it's still yesterday is refused until midnight there.
- A night has the date of its evening, and has passed when that's before today. The arrival day is the date of the first night at the observatory. A visit is over the day after its last night on site.
- There can be 30 listed stops. A visit has up to 30 nights on the way and 90 on site, and a visitor can have 20 visits ahead. A manager's note has 1 to 500 characters.

The policy and the stops:
- The first night is checked against sea level. Since visitors fly in to high towns, the policy has an entry altitude that anyone may reach in one day. Someone who lives high up gets no credit for it.
- A rest is due once the climbs since the last rest add up to the manager's figure. Only height above a floor, which the manager also sets, counts. A rest is the required number of nights in a row, none higher than the night before. Going down counts as a rest night, but doesn't cancel what was climbed.
- A night that's both too high and skips a rest is blamed for the rest first.
- The night after a missing one isn't checked. Later ones are, as if the visitor were rested, so an itinerary can be incomplete and also have a night marked.
- A new policy, or a listed stop's new altitude or name, applies to nights that have passed too, and a new name leaves no record. So to list another place, remove the stop and add a new one. The exception is an approved itinerary after its arrival day, which is shown against the stops and the policy that it was approved under.
- The planner offers a closed stop for just the nights that it counts for. Its name can go to a new stop, and they're then two stops, with the old one marked as no longer listed. A stop that was taken off before the app kept closed stops counts for no night.

The planner:
- An itinerary can be saved while it's incomplete or breaks the policy. One that passes goes to the manager with no further step. Saving one without changing it isn't an edit.
- The earliest arrival is counted from the itinerary's own first night, and keeps the spent nights. If a form's first night has passed and isn't the saved one, it's counted from today.
- A suggested route may fill in a past night that has no stop, but never moves the arrival to a day that has passed.
- A date under "Or must arrive on" counts the first night back from it, as nights are added and removed, until the visitor types a first night. It isn't offered once the saved first night is spent, and if an open form has a date there by then, its first night goes back to the saved one. A first night that was counted back earlier, in a form that was left unsaved, comes back like one that was typed.
- The planner names each check-in that saving would remove, by date and place, even if the plan no longer has that date.
- What's entered in the planner or the route's form, apart from "Or must arrive on", stays in that browser, for that account, until it's saved or canceled. After Cancel, Edit opens with the saved plan and "Plan a visit" afresh, in any tab that has no unsaved entries of its own.

Corrections and cancellations:
- An edit that changes what the itinerary says of a spent night is a correction, even if it fills in a missing night or postpones the visit. Its entry in the history lists each date with the old place and the new, by the names that they had then. The history and the mail speak of "nights that had passed", even for tonight. The itinerary shows a warning, and its row under "To approve" says "Corrected", until a manager next approves it or sends it back. An itinerary takes 20 corrections, and after that only other edits.
- Canceling keeps an itinerary whose first night has passed, or that has ever had a correction or a check-in, and deletes any other. One that's kept is shown as Canceled among the past visits, with its history. It isn't approved, is on no day's list, and isn't one of the 20 visits ahead.

Deciding:
- If an itinerary is edited after a manager has opened it, that tab says so in its place until they ask for the new version. A new tab starts with the latest.
- A manager can send an itinerary back with a note, which also removes any approval. The visitor's next edit asks again.
- An itinerary that shares a night with an approved one of the same visitor can be saved and awaits approval, and the screen gives the other's dates. If that visit is over, it blocks this one for good. One may start on the day that another leaves.
- A withdrawn approval doesn't return if the policy is changed back.
- Only approved visitors are counted as expected, by their planned dates, even if they're overdue or their account is disabled. The others are listed apart.

Approving from the list:
- Under "To approve", a row shows its nights on the way, with a run at one stop given once, or else "Direct".
- The top box ticks or clears just the page that's shown. Ticks last through searching, sorting and paging, and the button counts those that are out of sight. They go once the button has its answer, or on leaving "To approve", even to open a row.
- The ticked ones are approved in the order of their first nights, each as if from its own page. So of one visitor's two that share a night, the earlier is approved. The page says how many were, and names each of the others with the reason. That includes one that had left the list, which the button neither counts nor approves.
- A ticked one that was already approved, by anyone or by an earlier press, is named apart, and is in neither count. So is one that's approved while the report is still shown. If there are no others, no count is given.
- A row that has changed since that tab first listed it says "Changed". It's refused, even if the top box ticks it afterward, until its own box is ticked anew or the page is reloaded. Once the button has approved it, it counts as new if it comes back.

Check-ins:
- Each night on the way, and the arrival night, takes one check-in, from its own date on, even once the visit is over. A missing night takes none. It needs no approval, and making it again adds nothing.
- From 10:00 at the observatory, an itinerary's card offers tonight's check-in, or says that it's made. Before 10:00 it never offers the coming night. It offers last night, if that takes a check-in and neither it nor tonight has one. Otherwise it names the later of the two that's checked in, if any. The itinerary's own page offers each night from its date on.
- A check-in is refused if the screen showed another place, but not if the stop has only been renamed. Taking one back is refused if it's no longer the one that the manager's screen showed.
- The history keeps who checked in, when, and the name that the itinerary then showed. A check-in, taking one back and a note each end a run of edits there.
- Changing a checked-in night's place removes that check-in. Closing its stop doesn't, even if that makes it a missing night.

Overdue:
- An itinerary is watched once it has ever been approved or checked in, even by a check-in that was taken back, until it's canceled.
- Each night on the way, missing or not, and the arrival night, is due at 10:00 the next morning at the observatory. It stays due if a new time zone puts the clock back. Nights dated before the first run of a release with check-ins are never due.
- A watched visitor is overdue while a night is due, and neither it nor a later one is checked in. Their card and the top of their itinerary then name the latest night that's due, and its place, with a check-in button unless it's a missing night.
- Expected lists each overdue itinerary in the order of its first unanswered night, and then of its visitor's name, whatever its case. The last check-in is the one for the latest night.
- After a manager's note, which the visitor can read in the history, they aren't overdue again until 10:00 on the next day, even if it's written before 10:00. With "Stop watching", that itinerary also isn't watched until its next approval or check-in. A manager may do either on their own itinerary.

Mail:
- A visitor is mailed when their itinerary is approved, sent back, or loses its approval to a change of stops or policy. That mail is dropped if the itinerary is edited, canceled or decided on again before it goes.
- Each correction, and each cancellation that's kept, is mailed to the managers, apart from the visitor. No later change to the itinerary drops that mail, and it's tried until the relay takes it.
- Each time that someone becomes overdue, they and the managers are mailed once, within 10 minutes. A visitor is mailed even if their account is disabled. The mail is tried until the relay takes it, and dropped if they stop being overdue.
- Mail to the managers goes to every manager and admin whose account is enabled, including one who has yet to accept their invitation. It's dropped for one who has been demoted or disabled before it goes.
