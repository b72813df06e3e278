# Notes

## Open questions about the spec
None is open.

## Rules that must always hold

### Who may do what
- Nobody sees anything of the farm until they've been invited and have signed in.
- A **scout** sees the whole farm, reports fields, and withdraws their own reports.
- A **manager** also records rains, sends crews, keeps the lists of fields and crews, sets the time zone, withdraws anyone's report and invites scouts.
- An **admin** also gives out roles.
- Only managers and admins see people's email addresses.
- Nobody reports in someone else's name.

### The drying order
- One field is said to dry before another only after doing so after two different earlier rains, and never the reverse. For a pair of fields, a rain is an earlier one once a later rain has fallen on either. A reversal counts at once, even after the latest rain.
- Two checks teach or undo the order only if they were made on the same day, after the same rain, and neither while a rain fell on its field.
- Order never lists a field above one that dries before it, unless they're on a circle.

### The board
- A scout's report since its field's latest rain always outranks an inference, however old the report is.
- No field is fit or probably fit on the strength of a check from before its latest rain, or from a field that this rain missed. A check from before its own field's latest rain is no sign of any other, however late the check or the rain is entered. It still teaches the order, and so can change which fields a newer check marks.
- A field with signs both ways is never called probably fit.
- Recording, correcting or deleting a rain never opens a field to crews unless the manager was shown that field's name and agreed.

### Crews
- A crew is only sent to a field that's fit or probably fit at that moment. Restarting a trip, or giving it another crew or field, counts as sending.
- A crew is never in two fields at once, and one that's out is shown until its trip ends.
- A trip gives one check at most, however often Finished is pressed and by whom, and none if it was called back or is still under way.
- A trip's check counts for nothing if, from the sending to the press, both included, a rain stopped on its field or a report that isn't withdrawn found that field too wet. It then gives no status or sign, neither teaches nor undoes the order, is in no rain's log and ends no errand. This goes by when things happened, however late they're entered or corrected. So a late rain can bring back an errand whose two hours aren't up, and if the cause goes, the check counts again.

### Forms
- A form never closes because of the answer to another.

### What's saved
- Every farm that an earlier release saved still opens, with all of its fields, crews and reports, even if two of its names match. Its rains fell everywhere unless they say otherwise, and a trip that it finished without a check never gets one.
- A rain misses only the fields that a manager was shown and left unticked. It fell on all others, including those retired then or added later.
- No check or rain is dated in the future.
- A report is never reworded or erased, unless it's in the sample farm. A mistaken one is withdrawn, and stays in the field's history.
- A field's number is never used twice, even after the sample is cleared.

## Other rules that a user would notice

### Times
- Every time is shown and entered in the farm's time zone, whose midnight ends a day. In the hour that the clocks change, a check is read as the earlier time and a rain as the later.
- A typed time means the start of its minute, and "Just now" keeps its seconds. So a "Just now" fit check outranks a wet check or a rain that's typed with the same minute.
- "Just now" is when the scout chose an answer, or when the manager first pressed Save with it chosen, even if that press was turned away. Finished is dated by its first press, unless the screen was left or reloaded, and never before the crew was sent. Both go by the server's clock, however late they reach the server.
- "Just now" is refused for a check if its form has been open over 15 minutes, or its field's latest rain is later than when the form was opened. It's refused for a rain 15 minutes after the first try at saving it, even if that time was spent at the question. The form then asks for the time.

### Rains
- A rain's time is when it stopped. A check at that very moment counts as before it, and one at the very moment that it began was made while it fell. A check that was made while it fell is in its field's history, but in no rain's log.
- Both rain forms say that blank hours count as 12, and such a rain's hours still show as blank.
- A field's latest rain is the last to end of those that fell on it. That decides which of its checks count, and how its history is split. If the farm's latest rain missed it, its card and its page say so, with when its own stopped.
- Recording, correcting or deleting a rain moves the checks around it, by their times.
- Each of those asks first if it would make a field fit or probably fit that's neither at that moment, and not about one that would only open later, as at midnight. The question says what each would become, and cancelling leaves the form as it was typed. Deleting always asks, and anything else saves at once.
- Confirming saves nothing if by then it would open a field that the question didn't name, and it asks again. A field that was named still counts if its status or its name has changed meanwhile.
- A new rain is refused if someone recorded a later one than the manager knew of while the form was open, wherever either fell.
- Recording a rain that isn't the farm's latest gives a warning, which says whether any field has started over.

### Where a rain fell
- A field may have an area, which only serves to tick several fields at once. Areas' names match as fields' names do, and the rain forms spell an area as its oldest farmed field does. If only some farmed fields have one, the last box is "No area", which ticks the rest.
- "Some fields" starts with nothing ticked, and saving it so is refused. A field that's added while it's open comes in ticked. Searching the list changes no tick, and "Tick all" and "Untick all" then cover only what was found.
- A correction that changes a rain's ticks has to leave a farmed field ticked. Its time, hours and inches can be corrected even if every field that it fell on is retired.
- Correcting a rain to "Whole farm" reaches any retired field that it had missed. A correction under "Some fields" leaves the fields that it didn't show as they were.
- "It fell on 12 of 60 fields" counts the fields that are farmed today. A rain's page names all that it missed, even retired ones, and its log has only checks that follow it on their own field.

### Checks and signs
- A field's last check stands, whichever was entered last. Of two at the same moment, the wet one does.
- A fit check is a sign until the next rain, and a wet one only on its own day. After that day, the board shows a wet report's age and asks for another look.
- A field with signs both ways becomes probably fit once its wet sign goes, as at midnight or when the wet field is retired.
- Checks from before a field's first rain teach nothing, though they count on the board until one falls on it.
- If a field is reported both ways in a day, it leads others only if it ended the day fit. It then lags only behind those that were fit while it was still wet.
- If A dries before B and B before C, A dries before C only once it has itself done so twice.
- Order starts from how many fields each dries before, less how many it dries after, and moves a field down only to get below one that dries before it. A pair on a circle moves nothing. Fields with nothing learned are last.

### Visits
- A visit settles a field that's unknown, or one that was too wet on an earlier day. It isn't said to settle a slower field if what it found would undo their order.
- Visits are ranked by how many fields they settle whatever is found. Ties go to the one that could settle more, and then to the larger field.
- One scout at a time can be on the way to a field. That errand ends when the field is reported, when they cancel, or after two hours.

### Crews
- A crew stays out until a manager ends its trip. Meanwhile it can't be removed, and its field can't be retired.
- A trip's check is a report in the name of the manager who pressed Finished. The field's card and history say which crew finished, and when, even once that crew is removed. Withdrawing the check leaves the trip finished and the crew free.
- If that check doesn't count, the trip still ends. The manager is told why, and the field's history says so too. If there was both a rain and a wet report, they name the rain.
- Crews lists the latest 200 trips.

### Fields
- A new or changed name of a field is refused if it matches another field's, and a crew's if it matches another crew's.
- A field is retired and not deleted, and its reports count again if it's brought back.
- The sample loads only into an empty farm. Clearing it erases everything but accounts and the time zone.
