# Reviews

## 2027-01-08: independent review
I read the spec, the claims and the code, and then tried the built server and the page: lost signal and slow requests, stale screens, restarts, the years 0 and 9999, the nights that the clocks change, odd names and zones, managers acting on admins' invitations, the keyboard, 2,000 random steps in Chromium, a farm of 600 fields, and 100,000 reports on one day.

### Bugs, all fixed
1. **A check from before a rain could mark fields fit.** A scout with no signal said "Fit, just now" at 3:00 and got through at 3:12. A shower stopped at 3:10. The field should have been unknown, but it was fit, and three more were probably fit. A rain that was held up had the same fault, and turned a field reported too wet into a probably fit one.
2. **The Board tab didn't work.** It showed an error on every screen, and a keyboard couldn't reach it.
3. **Any scout could take the board down for everyone.** After 12,000 reports of two fields on one day, it ran out of memory on every request.
4. **A report of a sample field could mark a real field fit,** if it arrived after the sample was cleared and that field was added. It's refused now.
5. **A mistaken report couldn't be withdrawn once its field had 100 later ones,** though it still taught the order.

### For the owner to decide
I saw each of these, and left it as it is. The numbers are NOTES.md's questions. The owner has since decided them all, and NOTES.md has today's rules.
- **Old checks that are entered late can make a field probably fit (9).** With Home fit today, two late reports of Orchard from earlier rains moved Orchard from unknown to probably fit, so a crew could be sent. If the spec's "can't mark a field fit" covers that, late reports would have to wait for the next rain before they teach.
- **Mixed signs can turn into probably fit with no new check (10).** Ridge was wet and Creek fit, so Home was unknown. At midnight, or on retiring Ridge, Home became probably fit. It could stay unknown until someone looks.
- **A slip in correcting a rain gives no warning (11).** Moving the latest rain to the wrong year made four fields fit, from checks that came before it. The form could ask first.
- **A reversal across two days isn't one (6).** Slough was fit one day and Ridge still wet the next, and Ridge was still said to dry first. That follows the spec's "same-day", but it's strong evidence the other way.
- **A rain with no hours can teach a false reversal.** Slough was fit in the morning, and Ridge wet during that afternoon's rain, which undid their order. The hours could be required.
- **Within a minute, fit can beat wet (12).** A field showed "Fit" and "Too wet", both at 3:00, and stayed fit. Rounding every time to the minute would favor wet, but a scout couldn't then correct a wrong tap at once.
- **Names can look alike.** "North 40" is accepted with one space and with two, and the cards look the same.

### What the claims permit
- They start at a call's arguments, so a page that gives the wrong time or field meets them all. Bugs 1 and 4 were there.
- They say nothing of a call's time or memory (bug 3), or of the page (bug 2).
- None says that withdrawing a report, deleting a rain or retiring a field takes effect. src/survey.tests covers those.
- An empty or poor list of suggested visits would meet them. That's only tested.

## 2027-01-09: second independent review
I read the spec, the claims and the code. On the built server I tried strangers, eight callers sending a crew or ending its trip at once, a kill and restart, extreme dates for "Just now", times that the clocks skipped or repeated, odd names, and farms of 300 to 1,000 fields over many seasons. On the page I tried lost signal and lost replies, reloading with a form open, changes behind an open question, the tables' searches, a phone's width, and random steps in Chromium.

Below, "the ticket's farm" is the one in the cases of "Count a finished trip as a fit check". Ridge dries before Home, and both before Slough. Slough is fit, so the others are probably fit, and Planter 1 has been at Home since 9:00 AM on May 26.

### Bugs, worst first, none fixed yet
1. **A big farm that scouts a lot can no longer record a rain, so its fields stay open to crews.**
   - Input: 600 fields and 20 weekly rains. Every field is reported on each of the two days after each rain, with about a quarter fit on the first and three quarters on the second, in much the same order each time. That's 24,000 reports. A manager then records the next rain.
   - Right: it's saved and the board starts over. The spec is for a large farm, and nothing states a limit.
   - Seen: it's refused with 413, "this needs more than a request's memory limit of 268435456 bytes: nothing was saved, so ask for less at once". It's the same after a restart, and for a rain on one field. Correcting a rain and asking to delete one fail too. The board went on showing 449 fields as fit or probably fit, and a crew could be sent.
   - It also happened with 300 fields all checked for four days after each of 65 rains, and with 200 of 600 checked on five days after each of 71. With 80 of 300 checked a day, 240 rains were fine.
2. **A Finished that's pressed again after a reload marks a field fit on work from before the rain.**
   - Input: on the ticket's farm, Meg presses Finished on the board at 11:00 with no signal, and is told to try again. A rain stops at 11:10 and is recorded. At 11:15 she has a signal, reloads the board, and presses Finished again. Looking at Rains and going Back does the same as the reload.
   - Right: the check is dated 11:00, and all three fields are unknown, as they are if she doesn't reload. NOTES.md says that the first press counts if it's pressed again on the same screen, and the spec that a check from before the rain can't mark a field fit.
   - Seen: the check is dated 11:15. Home is fit and Ridge probably fit, with no warning.
3. **A late answer to one report closes the form for the next field, and that report is lost.**
   - Input: on the ticket's farm, Sam saves "Fit" for Ridge from the board, and loses his signal before the reply comes. After a minute he presses Cancel. Five minutes later he opens Report on Home and chooses "Too wet". The signal then comes back.
   - Right: Home's form stays open with his answer, since he hasn't saved or cancelled it.
   - Seen: it closes by itself, and the page says "Your report on Ridge is saved" and "The change that this page was checking on was saved after all". Home has no report and stays probably fit. Nothing says that it was dropped, unless he had typed a note. If he had already pressed Save on Home, the form closes too, and a third notice says "That wasn't saved" without naming a field.
   - "Record a rain" does the same: a late answer to the first rain closes a second form.
4. **Searching Recent trips misses words that its rows show.**
   - Input: on the ticket's farm, Crews has the row "Today at 9:00 AM, Planter 1, Home, Planting, Probably fit, meg, Still out". Search for "Planting", "Still out" or "Today".
   - Right: that row is found.
   - Seen: "No results" for each. Also, a trip that's shown as sent on May 26 at 8:00 PM is found by "May 27", and not by "8:00 PM".

### For the owner to decide
I saw each of these. The first four are gaps that README.md or NOTES.md already names.
- **Finished opens a field after a rain or a wet report (NOTES.md 17).** Home was too wet at 10:00, a rain stopped at 10:30, and Finished at 11:00 made Home fit and Ridge probably fit. The board was warning about that very crew, and the press asked nothing. A press that failed on the board and is repeated on Crews does the same as bug 2. It could ask when the crew finished, if the field is no longer fit or probably fit.
- **A failed press of Finished counts however old it is.** One that never got through dated the next day's press as "yesterday at 11:00 AM". "Just now" asks for the time after 15 minutes, and this could too.
- **A second rain makes the board forget that one field is soaked.** A shower fell on Ridge alone, and Ridge was found too wet. After another rain on the whole farm that night, Slough was fit, and Ridge became probably fit. Inches play no part, so the second rain could be a sprinkle.
- **Blank hours cut both ways.** Slough was fit and Ridge too wet at 8:00 AM, which undid their order. Recording a rain that stopped at 6:00 PM, with no hours, brought the order back, and Ridge was probably fit the next day. And a wet check 15 hours before the end of a rain with no hours undid an order. The hours could be required.
- **An evening's Finished can undo the order.** Ridge was too wet at 6:00 AM and nobody went back. Finished at Home at 9:00 PM counted as Home drying first, which ends that pair for good unless a report is withdrawn. That follows the spec's "same-day", but crews often finish late.
- **Names can still look alike.** "North 40" was accepted again with a zero-width space in it, and with a Cyrillic "о". An area that's named "No area" gives the rain forms two boxes with that label.

### What the claims permit
- They say nothing of a call's memory (bug 1), or of the page (bugs 2 to 4). No claim says that a rain is ever accepted.
- A correction that leaves a rain's time alone is judged by the code that shows that time, so a slip there would meet the claim.
- None says that withdrawing a report, deleting a rain or retiring a field takes effect, as the first review found.
