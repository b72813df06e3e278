# Notes

## Open questions about the spec
None is open. Questions 1 to 17 have been decided, and are at the end.

## Rules that must always hold

### Who may do what
- Nobody sees anything of the farm until they've been invited and have signed in.
- A **scout** sees the whole farm, reports fields, and withdraws their own reports.
- A **manager** also records rains, sends crews, keeps the lists of fields and crews, sets the time zone, withdraws anyone's report and invites scouts.
- An **admin** also gives out roles.
- Only managers and admins see people's email addresses.

### The board
- One field is said to dry before another only after doing so after two earlier rains, and never the reverse.
- A scout's report since its field's latest rain always outranks an inference.
- A check made before its field's latest rain never makes a field fit or counts as a sign, however late the check or the rain is entered. It only teaches the order.
- No field is fit or probably fit on the strength of a check made before that field's latest rain, or made in a field which that rain missed.
- Checks that follow different rains never teach or undo the drying order.
- A check made while a rain fell on its field, by its own hours or else by 12, never teaches or undoes the drying order.
- A trip's check counts for nothing if its field was rained on, or found too wet, while the crew was out.
- Order never lists a field above one that dries before it, unless they're on a circle.
- A field with signs both ways is never called probably fit.
- Recording, correcting or deleting a rain never opens a field to crews unless the manager was shown that field's name and agreed.

### Forms
- A form never closes because of the answer to another.

### What's saved
- Every farm that an earlier release saved still opens, with all of its fields, crews and reports. Its rains fell everywhere, unless they say otherwise.
- A rain misses only the fields that a manager was shown and left unticked. It fell on all others, including those retired then or added later.
- Nobody reports in someone else's name.
- No check or rain is dated in the future.
- A report is never reworded or erased, unless it's in the sample farm. A mistaken one is withdrawn, and stays in the field's history.
- A field's number is never used twice, even after the sample is cleared.
- A crew is only sent to a field that's fit or probably fit at that moment. Restarting a trip, or giving it another crew or field, counts as sending.
- A crew is never in two fields at once, and one that's out is shown until its trip ends.
- A trip gives one check at most, however often Finished is pressed, and by whom.
- A trip that was called back, or is still under way, gives none.

## Other rules that a user would notice
- Every time is shown and entered in the farm's time zone, whose midnight ends a day.
- A rain's time is when it stopped. A check at that very moment counts as before it.
- A rain with no hours counts as having fallen for 12, whenever it was saved. Both rain forms say so, and its hours still show as blank.
- A check at the very moment that a rain began was made while it fell. Such checks are in their fields' histories, but not in any rain's log.
- A field's latest rain is the last to end of those that fell on it. That decides which of its checks count, and how its history is split.
- Checks from before a field's first rain teach nothing, though they count on the board until one falls on it.
- A sign, fit or wet, passes between two fields only if the faster field's latest rain also fell on the slower.
- For a pair of fields, a rain is an earlier one once a later rain has fallen on either.
- A field may have an area, and areas' names match as fields' names do. The rain forms spell an area as its oldest farmed field does. Changing a field's area changes no rain.
- "Some fields" starts with nothing ticked, and saving it so is refused. A field that's added while it's open comes in ticked. Searching the list changes no tick, and "Tick all" and "Untick all" then cover only what was found.
- If some farmed fields have an area and others don't, the last of the areas' boxes is "No area", which ticks those that have none.
- "It fell on 12 of 60 fields" counts the fields that are farmed today. A rain's page names all that it missed, even retired ones, and its log has only checks that follow it on their own field.
- A field that the farm's latest rain missed says so on its card and its page, with when its own latest stopped.
- Recording a rain that isn't the farm's latest gives a warning, which says whether any field has started over.
- Recording, correcting or deleting a rain moves the checks around it, by their times.
- Recording, correcting or deleting any rain asks first if it would make a field fit or probably fit that's neither at that moment. The question says what each would become, and cancelling leaves the form as it was typed. Deleting always asks, and anything else saves at once.
- Confirming saves nothing if by then it would open a field that the question didn't name, and it asks again. A field that was named still counts if its status or its name has changed meanwhile.
- A field's last check stands, whichever was entered last. Of two at the same moment, the wet one does.
- If a field is reported both ways in a day, it leads others only if it ended the day fit. It then lags only behind those that were fit while it was still wet.
- In the hour that the clocks change, a check is read as the earlier time and a rain as the later.
- "Just now" is when the scout chose an answer, or when the manager first pressed Save with it chosen, even if that press was turned away, and however late it reaches the server. It goes by the server's clock.
- "Just now" is refused for a check if its form has been open over 15 minutes, or its field's latest rain is later than when the form was opened. It's refused for a rain 15 minutes after the first try at saving it, even if that time was spent at the question. The form then asks for the time.
- A manager's new rain is refused if someone recorded a later one than they knew of while their form was open, wherever either fell.
- Order starts from how many fields each dries before, less how many it dries after, and moves a field down only to get below one that dries before it. A pair on a circle moves nothing. Fields with nothing learned are last.
- A visit settles a field that's unknown, or one that was too wet on an earlier day. It isn't said to settle a slower field if what it found would undo their order.
- One scout at a time can be on the way to a field. That ends when the field is reported, when they cancel, or after two hours.
- A crew stays out until a manager ends its trip. The board warns while its field isn't fit or probably fit.
- Finished adds a fit check of the trip's field, in the name of the manager who pressed it. It's a report like any other, and also ends a scout's errand there. The field's card and history say which crew finished, and when, even once that crew is removed.
- That check is dated when Finished was pressed, by the server's clock, however late that reaches the server. If it has to be pressed again, the first press counts, unless the screen was left or reloaded. It's never dated before the crew was sent.
- That check counts for nothing if, from the sending to the press, both included, a rain stopped on its field or a report that isn't withdrawn found the field too wet. It then gives no status or sign, neither teaches nor undoes the order, is in no rain's log and ends no errand. The trip still ends.
- That goes by when things happened, however late they're entered or corrected, and covers every saved trip. So a late rain can bring back an errand whose two hours aren't up, and if the cause goes, the check counts again.
- The manager who presses Finished is told if the check doesn't count, and why, and the field's history says so too. If there was both a rain and a wet report, they name the rain.
- Withdrawing that check leaves the trip finished and the crew free. A trip that was finished before trips gave checks has none.
- A field's name is refused if it matches another field's, and a crew's if it matches another crew's. Case and white space at the ends are ignored, and any run of white space counts as one space.
- Names that already match stay as they are. Either field can be edited, but any change to its name has to leave it matching no other.
- A field is retired and not deleted, and its reports count for nothing until it's brought back.
- A field can't be retired while a crew is in it, and a crew can't be removed while it's out.
- A field's page lists all its reports, since the board learns from them all. Crews lists the latest 200 trips.
- The sample loads only into an empty farm. Clearing it erases everything but accounts and the time zone.

### Questions that the owner has decided
1. **Does "twice" mean two days or two rains?** Two rains. One slow week isn't a pattern.
2. **Does the latest rain teach anything?** It can't be one of the two, since the spec says "earlier rains". But a reversal counts at once, since it also says "never".
3. **If A dries before B, and B before C, does A dry before C?** Only once A has itself done so twice.
4. **Do only today's checks mark other fields?** A wet check does so only on its own day, since the ground keeps drying. A fit one does so until the next rain.
5. **Does an old wet report outrank a fresh inference?** Yes, since the spec says "always". The board shows its age, and asks for another look.
6. **Is it a reversal if B is fit on Monday and A is wet on Tuesday?** No. Only same-day reports are compared.
7. **What does a visit settle, before anyone knows what it will find?** The fields that it settles either way. Ties go to the visit that could settle more, and then to the larger field.
8. **May a manager send a crew to a field that isn't fit or probably fit?** No. One who knows better reports the field first.
9. **Can a check from before the latest rain, entered late, still teach the order?** Yes, since earlier rains are what the board learns from. So it can change which fields are probably fit, but only where a check since the rain found a slower field fit. It never makes a field fit.
10. **Should a field with mixed signs become probably fit with no new check?** It does once its wet sign goes: at midnight, or when the wet field is retired.
11. **Should correcting a rain warn if that makes fields fit again?** Yes. It names them, and asks first.
12. **Within one minute, which comes first?** A typed time means the start of its minute, and "Just now" keeps its seconds. So a "Just now" fit check outranks a wet check or a rain that's typed with the same minute.
13. **Should other changes that open fields name them first?** Yes. Recording and deleting a rain ask as correcting one does.
14. **Should the question name a field that the change would only open later?** No. If it leaves a field with mixed signs, that field becomes probably fit at midnight (10), unnamed.
15. **Does correcting a rain to "Whole farm" reach a retired field that it had missed?** Yes, since that's the safer reading. Only a correction under "Some fields" leaves the fields that it didn't show as they were.
16. **Can a rain be corrected once every field that it fell on is retired?** Its time, hours and inches can, though nothing is ticked. Any change to its ticks has to leave a farmed field ticked.
17. **Should Finished count as a fit check if the field has been rained on, or found too wet, since the crew was sent?** No. The crew may have done its work before that.
