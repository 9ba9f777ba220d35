# Notes

## Open questions
There are none.

## Rules that always hold
Who may see and do what:
- Someone who isn't signed in sees nothing, and can only join, sign in or reset a password.
- A visitor sees the stops, the policy and their own itineraries, and learns nothing of anyone else's.
- Only its visitor can register, edit or cancel an itinerary. Not even a manager can.
- Nobody but its visitor or a manager can change anything about an itinerary.
- A manager sees every itinerary, and who is expected each day.
- Only a manager can change the stops or the policy, approve an itinerary or send one back.
- Only its visitor and the managers can make or see an itinerary's check-ins. Only a manager can take one back, or write a note on someone who is overdue.
- An admin is a manager who also gives out roles.

The check:
- Every night is checked against the one before it, and so is the first night at the observatory.
- A missing night makes an itinerary incomplete.
- Taking a stop off the list never changes how an earlier night is judged.
- The night that's marked is the first that breaks the policy.
- The limit, or the count of rest nights, that's given for a bad night is exactly what it takes to mend that fault.
- The earliest arrival can be reached within the policy by the stops that count for each night, and no earlier day can.

Approval:
- Only a complete itinerary that meets the policy is approved. A manager can make no exception, even for a night that was spent before the policy came.
- Any edit removes approval.
- A manager never approves a version that they weren't shown, even if it was edited while they were reading.
- The list's button approves nothing that isn't ticked.
- The list never reports an approved itinerary as not approved.
- Each approval is recorded once, even if the button is pressed twice or its reply is lost.
- Nobody approves their own itinerary, even a site's only manager.
- No visitor is given a second approval for the same night, on the way or on site.
- A decision stands until the visitor edits or cancels, a manager decides again, or a change of stops or policy withdraws an approval that it breaks.
- An itinerary's history says truly what was done, by whom and when. No entry is rewritten or dropped, except that a run of ordinary edits is one entry.
- What an itinerary said of a night that has passed never changes or vanishes without a lasting record that managers can read.
- Nobody who has yet to arrive holds an approval that today's stops and policy wouldn't allow.
- Once a visit is over, nobody can change its plan or its decision. Once it's canceled, nobody can change its itinerary at all.
- No date can be set in the past, and today's date never goes back.

The forms:
- Nothing from a canceled form is ever saved.
- Only the visitor's own choice changes a place given for a night that has passed or is checked in.

Checking in:
- No check-in stands for a night still to come, or for a place other than the one that was confirmed.
- Checking in never changes a plan or a decision, and nor does taking one back or writing a note.
- Someone who is overdue stays on the managers' list until a check-in, a manager's note, or their own edit or cancellation settles it. A lost approval, a closed stop, a disabled account, a new time zone or the visit's end never does.

## Other rules
- "Today" is the date at the observatory, whose time zone the manager picks. A new zone applies at once, so near midnight it can end a visit. One in which it's still yesterday is refused until midnight there.
- A night has the date of its evening. The arrival day is the date of the first night at the observatory.
- The first night is checked against sea level. Since visitors fly in to high towns, the policy has an entry altitude that anyone may reach in one day. Someone who lives high up gets no credit for it.
- A rest is due once the climbs since the last rest add up to the manager's figure. Only height above a floor, which the manager also sets, counts. A rest is the required number of nights in a row, none higher than the night before. Going down counts as a rest night, but doesn't cancel what was climbed.
- An itinerary can be saved while it's incomplete or breaks the policy. One that passes goes to the manager with no further step.
- A night has passed when its date is before today. An edit that changes what the itinerary says of such a date is a correction, even if it fills in a missing night or postpones the visit. Once tonight is checked in, it counts as having passed for this, in the history's words and the mail's too. It has its own entry in the history, which lists each date with the old place and the new, by the names that they had then. An itinerary takes 20 corrections, and after that only other edits.
- A corrected itinerary shows a warning until a manager next approves it or sends it back.
- The planner may offer a stop for a past night that has none, but never replaces a past night at a stop or at the observatory, or a night that's checked in. The visitor can correct any night by hand.
- Once the saved first night has passed or is checked in, "Or must arrive on" isn't offered and has no effect. If an open form has a date there by then, its first night goes back to the saved one. A first night that was counted back earlier, in a form that was left unsaved, comes back like one that was typed. The visitor can always type a new first night.
- The planner names each check-in that saving would remove, by date and place, even if the plan no longer has that date.
- What's entered in the planner or the route's form stays in that browser, for that account, until it's saved or canceled. After Cancel, Edit opens with the saved plan and "Plan a visit" afresh, in any tab that has no unsaved entries of its own.
- Saving an itinerary without changing it isn't an edit.
- A stop that's taken off the list still counts, with its last name and altitude, for nights dated before that day, and the planner offers it for just those. From that day's night on it's a missing night, as is any night at a stop that was taken off before the app kept closed stops.
- A renamed stop is the same stop. Renaming leaves no record, and nights that have passed show the new name. So to list another place, remove the stop and add a new one.
- A closed stop doesn't count toward the 30, and its name can go to a new stop. The planner then marks the old one as no longer listed.
- A new policy, or a listed stop's new altitude, applies to nights that have passed too.
- A night that's both too high and skips a rest is blamed for the rest first.
- The night after a missing one isn't checked. Later ones are, as if the visitor were rested, so an itinerary can be incomplete and also have a night marked.
- The earliest arrival is counted from the itinerary's own first night, and keeps the nights that have passed or are checked in. If a form's first night has passed and isn't the saved one, it's counted from today. The planner offers no route that would move the arrival to a day that has passed.
- If an itinerary is edited after a manager has opened it, that tab says so in its place until they ask for the new version. A new tab starts with the latest.
- A manager can send an itinerary back with a note, which also removes any approval. The visitor's next edit asks again.
- An itinerary that shares a night with an approved one of the same visitor, even one that's over, can be saved and awaits approval. An approved visit that's over can't be sent back, so it blocks the other for good. The screen gives its dates. One may start on the day that another leaves, and pairs that an earlier release approved stay so.
- A change of policy or stops withdraws the approvals that no longer pass, unless the arrival day is already behind. The others stand. A withdrawn approval doesn't return if the policy is changed back.
- After its arrival day, an approved itinerary is shown against the stops and the policy that it was approved under.
- Only approved visitors are counted as expected. The others are listed apart. Someone whose account is disabled is still expected, until a manager sends their itinerary back.
- A visit is over the day after its last night on site. Until then its visitor can cancel it.
- Canceling keeps an itinerary whose first night has passed, or that has a correction or has ever had a check-in, and deletes any other. One that's kept is shown as Canceled among the past visits, with its history. It isn't approved, is on no day's list, and isn't one of the 20 visits ahead.
- A visitor is mailed when their itinerary is approved, sent back, or loses its approval to a change of stops or policy. A mail that hasn't gone yet is dropped if the itinerary changes again.
- Each correction, and each cancellation that's kept, is mailed with a link to every manager and admin whose account is enabled, apart from the visitor. That includes one who has yet to accept their invitation. No later change to the itinerary drops that mail, and it's tried until the relay takes it, unless its reader has been demoted or disabled by then.
- There can be 30 stops. A visit has up to 30 nights on the way and 90 on site, and a visitor can have 20 visits ahead.

Approving from the list:
- Under "To approve", a row shows its nights on the way, with a run at one stop given once, or else "Direct". A closed stop and a new one of the same name are two stops. The row says "Corrected" while its itinerary has that warning.
- The top box ticks or clears just the page that's shown. Ticks last through searching, sorting and paging, and the button counts those that are out of sight. They go once the button has its answer, or on leaving "To approve", even to open a row.
- The ticked ones are approved in the order of their first nights, each as if from its own page. So of one visitor's two that share a night, the earlier is approved. The page says how many were, and names each of the others with the reason.
- A ticked one that was already approved, by anyone or by an earlier press, is named apart, and is in neither count. So is one that's approved while the report is still shown. If there are no others, no count is given.
- A row that has changed since that tab first listed it says "Changed". It's refused, even if the top box ticks it afterward, until its own box is ticked anew or the page is reloaded. Once the button has approved it, it counts as new if it comes back.
- A ticked row that leaves the list isn't counted by the button or approved, and is named after the next press.

Check-ins:
- Each night on the way, and the arrival night, takes one check-in, from its own date on, even once the visit is over. A missing night takes none. It needs no approval, and making it again adds nothing.
- From 10:00 at the observatory, an itinerary's card offers tonight's check-in, or says that it's made. Before 10:00 it never offers the coming night. It offers last night, if that takes a check-in and neither it nor tonight has one, even if the visit is over. Otherwise it names the later of the two that's checked in, if any. The itinerary's own page offers each night from its date on.
- A check-in is refused if the screen showed another place, but not if the stop has only been renamed. The history keeps who, when, and the name that the itinerary then showed.
- Changing a checked-in night's place removes that check-in. Closing its stop doesn't, even if that makes it a missing night.
- Taking a check-in back is refused if it's no longer the one that the manager's screen showed.
- A check-in, taking one back and a note don't stop a decision by a manager who is reading, hide a notice, or drop the mail about a decision. Each ends a run of edits in the history.

Overdue:
- An itinerary is watched once it has ever been approved or checked in, even by a check-in that was taken back, until it's canceled.
- Each night on the way, missing or not, and the arrival night, is due at 10:00 the next morning at the observatory. It stays due if a new time zone puts the clock back. Nights dated before the first run of a release with check-ins are never due.
- A watched visitor is overdue while a night is due, and neither it nor a later one is checked in. Statuses, withdrawals and each day's counts still go by the planned dates.
- While someone is overdue, their card and the top of their itinerary name the latest night that's due, and its place. It has a check-in button unless it's a missing night.
- A visitor may end being overdue by canceling or postponing, wherever they are.
- Expected lists each overdue itinerary in the order of its first unanswered night, and then of its visitor's name, whatever its case. The last check-in is the one for the latest night.
- Each time that someone becomes overdue, they and every enabled manager and admin are mailed once, within 10 minutes. A visitor is mailed even if their account is disabled. The mail is tried until the relay takes it, and dropped if they stop being overdue, or for a manager who has been demoted or disabled by then.
- A manager's note on someone who is overdue has 1 to 500 characters, and its visitor can read it in the history. They aren't overdue again until 10:00 on the next day, even if it's written before 10:00. With "Stop watching", that itinerary also isn't watched until its next approval or check-in.
- A manager may write the note on their own itinerary, and stop its watch.
